// Tells the player what to type: the list of commands, and what was wrong with a line.
import ./cast { Cast }
import ./commands { Slip }
import ./night { all_suspects }
import ./page { Page, listed }
import ./places { Place }

table Help | usage: Str              | meaning: Str {
  drag     | "drag PLACE"            | "haul up what lies there (by name or number)"
  radio    | "radio NAME early/late" | "clear someone whose anchor you can prove fell before the cut, or after it"
  end      | "radio NAME end"        | "clear someone whose anchor lies with a severed end"
  because  | "because THING, THING"  | "give your working, from a severed end to their anchor"
  last     | "name NAME"             | "name the last, and make the splice"
  chart    | "chart"                 | "see all that you know so far"
  follow   | "follow THING"          | "see where one thing lies, and what's with it"
  ask      | "ask NAME"              | "hear a confession again"
  hint     | "hint"                  | "ask the mate what she'd do"
  quit     | "help, quit"            | "show this list, or leave"
}

pub fn tell_help(edit page: Page, is_hard: Bool) {
  page.gap()
  for help in Help.all {
    if is_hard or help != :because { page.item("  {help.usage}".pad_end(26), help.meaning) }
  }
}

pub fn tell_slip(edit page: Page, cast: Cast, slip: Slip) { page.say(explain(slip, cast)) }

fn explain(slip: Slip, cast: Cast) -> Text {
  match slip {
    :unknown_verb | :unclear_answer | :spare_word =>
      "The mate didn't catch that. Type help for the commands."
    :which_place => {
      places = Place.all.map(place => "{place.number()} {place.title}")
      "Drag where? Type drag and one place, by name or number. There's {listed(places)}."
    }
    :which_person =>
      "Who? Put one name after the command. There's {listed(cast.names(all_suspects))}."
    :which_thing(number) =>
      "The mate covers the handset. \"I can't tell which thing is number {number} in that list.\""
    :wrong_ends(suspect) => "The mate covers the handset. \"Go from the end to {cast.name(suspect)}'s anchor, or the other way.\""
    :follow_what => "Follow what? Type follow and one thing from the chart."
  }
}
