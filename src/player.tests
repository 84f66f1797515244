// A player who knows only what's printed, for tests of the whole game.
import ./places { Place }
import ./session { Session }

// `tangles` has the names that each haul printed, from top to bottom.
pub data Playthrough { opening: Text, tangles: List<(Place, List<Text>)>, ending: Text }

pub fn one_line(lines: [Text]) -> Text { lines.join(" ").words().list().join(" ") }

pub fn between(text: Str, start: Str, end: Str) -> Text? {
  (_, rest) = text.cut_text(start)
  (found, after) = (try rest).cut_text(end)
  _ = try after
  found
}

fn layers_in(lines: [Text]) -> List<Text> {
  labels = ["  On top: ", "  Below:  ", "  Bottom: "]
  layers = lines.filter(line => labels.any(label => line.starts_with(label)))
  layers.map(line => Text(line[10..].cut(',').0))
}

// Does whatever the mate advises, until the game ends.
pub fn play_by_hints(seed: Int) -> Playthrough {
  var session = Session.new(seed), tangles = List<(Place, List<Text>)>()
  opening = one_line(session.opening().lines)
  for _ in 0..10 {
    hint = one_line(session.reply("hint").lines)
    if between(hint, "I'd drag ", ".") is some(title) {
      place = Place.all.first_where(place => place.title == title) else panic("no such place")
      tangles.push((place, layers_in(session.reply("drag {title}").lines)))
    } else if between(hint, "to let ", " sleep") is some(name) {
      for reason in ["early", "late", "end"] { _ = session.reply("radio {name} {reason}") }
    } else {
      name = between(hint, "There's only ", " left") else panic("the mate is stuck: {hint}")
      return Playthrough { opening, tangles, ending: one_line(session.reply("name {name}").lines) }
    }
  }

  panic("five hauls, four calls and a name weren't enough")
}
