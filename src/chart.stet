// The chart table: all that's known, set out so that nobody has to scroll back or take notes.
// It repeats the evidence, and leaves the reasoning to the player.
import ./cast { Cast }
import ./night { Suspect, Thing, all_suspects }
import ./notebook { Notebook }
import ./page { Page }
import ./places { Place }

pub fn tell_chart(edit page: Page, cast: Cast, notebook: Notebook, cleared: [Suspect]) {
  page.say("What's known to lie where:")
  for place in Place.all { tell_place_row(edit page, cast, notebook, place) }

  tell_losses(edit page, cast, notebook, cleared)
}

// Picks out the chart's rows that have one thing in them.
pub fn tell_following(
  edit page: Page,
  cast: Cast,
  notebook: Notebook,
  cleared: [Suspect],
  thing: Thing,
) {
  page.say("You follow {cast.label(thing)}:")
  for place in notebook.places_of(thing) { tell_place_row(edit page, cast, notebook, place) }

  owner = thing.owner() else return
  page.say("What {cast.name(owner)} lost, earliest first:")
  tell_losses_row(edit page, cast, notebook, cleared, owner)
}

fn tell_place_row(edit page: Page, cast: Cast, notebook: Notebook, place: Place) {
  page.item("  {place.number()} {place.title}".pad_end(19), contents(cast, notebook, place))
}

fn contents(cast: Cast, notebook: Notebook, place: Place) -> Text {
  if notebook.tangle(place) is some(tangle) {
    layers = tangle.reversed().map(thing => cast.label(thing))
    return "HAULED: {layers.join(" over ")}"
  }

  things = notebook.things_at(place)
  if things.is_empty() { "-" } else { things.map(thing => cast.label(thing)).join(", ") }
}

pub fn tell_losses(edit page: Page, cast: Cast, notebook: Notebook, cleared: [Suspect]) {
  page.say("What they lost, earliest first:")
  for suspect in all_suspects { tell_losses_row(edit page, cast, notebook, cleared, suspect) }
}

fn tell_losses_row(
  edit page: Page,
  cast: Cast,
  notebook: Notebook,
  cleared: [Suspect],
  suspect: Suspect,
) {
  losses = notebook.account(suspect).map(thing => short_name(cast, thing)).join(", then ")
  state = if cleared.has(suspect) { " (asleep: {why_asleep(notebook, suspect)})" } else { "" }
  page.item("  {cast.name(suspect)}".pad_end(9), losses + state)
}

// A timing says more than an end does, so it's shown whichever reason the call gave.
fn why_asleep(notebook: Notebook, suspect: Suspect) -> Text {
  if notebook.timing(suspect) is some(timing) { "too {timing.name}" } else { "with an end" }
}

fn short_name(cast: Cast, thing: Thing) -> Text {
  if thing is :gear(_, :anchor) { "ANCHOR" } else { cast.noun(thing) }
}
