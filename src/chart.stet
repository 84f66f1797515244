// The chart table: all that's known, set out so that nobody has to scroll back or take notes.
// It repeats the evidence, and leaves the reasoning to the player.
import ./cast { Cast }
import ./game { Game }
import ./night { Thing, all_suspects }
import ./page { Page }
import ./places { Place }

pub fn tell_chart(edit page: Page, cast: Cast, game: Game) {
  page.say("What's known to lie where:")
  for place in Place.all {
    page.item("  {place.number()} {place.title}".pad_end(19), contents(cast, game, place))
  }

  tell_losses(edit page, cast, game)
}

fn contents(cast: Cast, game: Game, place: Place) -> Text {
  if game.notebook.dragged.has(place) {
    layers = game.night.tangle(place).reversed().map(thing => cast.label(thing))
    return "HAULED: {layers.join(" over ")}"
  }

  things = game.notebook.things_at(place)
  if things.is_empty() { "-" } else { things.map(thing => cast.label(thing)).join(", ") }
}

pub fn tell_losses(edit page: Page, cast: Cast, game: Game) {
  page.say("What they lost, earliest first:")
  for suspect in all_suspects {
    losses = game.night.account(suspect).map(thing => short_name(cast, thing)).join(", then ")
    state = if game.cleared.has(suspect) and game.notebook.alibi(suspect) is some(alibi) {
      " (asleep: too {alibi.name})"
    } else {
      ""
    }

    page.item("  {cast.name(suspect)}".pad_end(9), losses + state)
  }
}

fn short_name(cast: Cast, thing: Thing) -> Text {
  if thing is :gear(_, :anchor) { "ANCHOR" } else { cast.noun(thing) }
}
