// Reads what the player types. It forgives case, punctuation and spare words, but since a haul
// can't be taken back, it never picks between two things that a line might mean.
import ./places { Place }

pub type Command = drag(Place) | help | quit | nothing

pub type Slip = unknown_verb | which_place

pub fn parse(line: Str) -> Command {
  words = words_of(line)
  verb = words.first() else return :nothing
  rest = words[1..]
  match verb {
    "drag" | "haul" | "d" => :drag(place_in(rest))
    "help" | "?" => :help
    "quit" | "exit" | "q" => :quit
    else => fail Slip.unknown_verb
  }
}

const punctuation = ascii_set(".,;:!\"")

fn words_of(text: Str) -> List<Text> {
  plain = text.lower_ascii().replace("'", "").replace("’", "")
  plain.words().map(word => Text(word.trim_chars(punctuation))).filter(word => not word.is_empty())
}

// A name can be shortened to its first three letters.
fn mentions(words: [Text], title: Str) -> Bool {
  words_of(title).any(full => words.any(word => word.size >= 3 and full.starts_with(word)))
}

fn place_in(words: [Text]) -> Place {
  [place] = Place.all.filter(place => words.has("{place.number()}") or mentions(words, place.title))
    else fail Slip.which_place
  place
}
