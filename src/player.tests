// A player who knows only what's printed, for tests of the whole game.
import ./places { Place }
import ./session { Session }
import ./typing { between, one_line, say }

// `tangles` has the names that each haul printed, from top to bottom.
pub data Playthrough { opening: Text, tangles: List<(Place, List<Text>)>, ending: Text }

fn layers_in(lines: [Text]) -> List<Text> {
  labels = ["  On top: ", "  Below:  ", "  Bottom: "]
  layers = lines.filter(line => labels.any(label => line.starts_with(label)))
  layers.map(line => Text(line[10..].cut(',').0))
}

// Does whatever the mate advises, until the game ends.
pub fn play_by_hints(seed: Int) -> Playthrough {
  var session = Session.new(seed), tangles = List<(Place, List<Text>)>()
  opening = one_line(session.opening().text())
  for _ in 0..10 {
    hint = say(edit session, "hint")
    if between(hint, "I'd drag ", ".") is some(title) {
      place = Place.all.first_where(place => place.title == title) else panic("no such place")
      tangles.push((place, layers_in(session.reply("drag {title}").lines)))
    } else if between(hint, "to let ", " sleep") is some(name) {
      for reason in ["early", "late", "end"] { _ = session.reply("radio {name} {reason}") }
    } else {
      name = between(hint, "There's only ", " left") else panic("the mate is stuck: {hint}")
      return Playthrough { opening, tangles, ending: say(edit session, "name {name}") }
    }
  }

  panic("five hauls, four calls and a name weren't enough")
}
