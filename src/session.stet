// One sitting of the game: it takes a line, and returns the reply.
import ./arrival { tell_arrival, tell_confession }
import ./cast { Cast }
import ./chart { tell_chart, tell_losses }
import ./commands { Command, Slip }
import ./deck { tell_haul, tide_report }
import ./game { Game }
import ./night { all_suspects }
import ./page { Page, listed }
import ./places { Place }
import ./puzzle { night_for }

pub type Session { seed: Int, cast: Cast, game: Game, pub readonly is_over: Bool = false }

pub fn Session.new(seed: Int) -> Session {
  Session { seed, cast: Cast.for_seed(seed), game: Game.new(night_for(seed)) }
}

pub fn Session.opening(self) -> Page {
  var page = Page.new()
  tell_arrival(edit page, @cast, @game.night, @seed)
  tell_help(edit page)
  page
}

pub fn Session.reply(edit self, line: Str) -> Page {
  var page = Page.new()
  command = commands.parse(line, @cast) catch slip {
    page.say(@explain(slip))
    return page
  }

  match command {
    :drag(place) => @drag(edit page, place)
    :ask(suspect) => tell_confession(edit page, @cast, @game.night, suspect)
    :chart => {
      tell_chart(edit page, @cast, @game)
      page.say(tide_report(@game))
    }
    :help => tell_help(edit page)
    :quit => @leave(edit page)
    :nothing => {}
  }

  page
}

fn Session.drag(edit self, edit page: Page, place: Place) {
  match @game.drag(place) {
    :hauled => {
      tell_haul(edit page, @cast, @game, place)
      tell_losses(edit page, @cast, @game)
    }
    :already_dragged => page.say("You've already had up all that there is at {place.title}.")
    :tide_has_turned => page.say("The mate shakes her head.")
  }

  page.say(tide_report(@game))
}

fn Session.leave(edit self, edit page: Page) {
  page.say("You cast off. The same night will be waiting at --seed {@seed}.")
  @is_over = true
}

fn Session.explain(self, slip: Slip) -> Text {
  match slip {
    :unknown_verb => "The mate didn't catch that. Type help for the commands."
    :which_place => {
      places = Place.all.map(place => "{place.number()} {place.title}")
      "Drag where? Type drag and one place, by name or number. There's {listed(places)}."
    }
    :which_person => {
      names = all_suspects.map(suspect => Text(@cast.name(suspect)))
      "Who? Put one name after the command. There's {listed(names)}."
    }
  }
}

table Help | usage: Str   | meaning: Str {
  drag     | "drag PLACE" | "haul up what lies there (by name or number)"
  chart    | "chart"      | "see all that you know so far"
  ask      | "ask NAME"   | "hear a confession again"
  quit     | "help, quit" | "show this list, or leave"
}

fn tell_help(edit page: Page) {
  page.gap()
  for help in Help.all { page.item("  {help.usage}".pad_end(26), help.meaning) }
}
