// Reads what the player types. It forgives case, punctuation and spare words, but since a haul
// can't be taken back, it never picks between two things that a line might mean.
import ./cast { Cast }
import ./night { Suspect, all_suspects }
import ./notebook { Alibi }
import ./places { Place }

pub type Command =
  | drag(Place)
  | radio(Suspect, Alibi?)
  | reason(Alibi)
  | name(Suspect)
  | yes
  | no
  | ask(Suspect)
  | chart
  | hint
  | help
  | quit
  | nothing

pub type Slip = unknown_verb | which_place | which_person

pub fn parse(line: Str, cast: Cast) -> Command {
  words = words_of(line)
  verb = words.first() else return :nothing
  rest = words[1..]
  match verb {
    "drag" | "haul" | "d" => :drag(place_in(rest))
    "radio" | "clear" | "call" | "r" => :radio(person_in(rest, cast), alibi_in(rest))
    "too" | "early" | "late" => :reason(alibi_in(words) else fail Slip.unknown_verb)
    "name" | "accuse" => :name(person_in(rest, cast))
    "yes" | "y" => :yes
    "no" | "n" => :no
    "ask" => :ask(person_in(rest, cast))
    "chart" | "notes" | "look" | "c" => :chart
    "hint" | "mate" => :hint
    "help" | "?" => :help
    "quit" | "exit" | "q" => :quit
    else => fail Slip.unknown_verb
  }
}

const punctuation = ascii_set(".,;:!\"")

fn words_of(text: Str) -> List<Text> {
  plain = text.lower_ascii().replace("'", "").replace("’", "")
  plain.words().map(word => Text(word.trim_chars(punctuation))).filter(word => not word.is_empty())
}

// A name can be shortened to its first three letters.
fn mentions(words: [Text], title: Str) -> Bool {
  words_of(title).any(full => words.any(word => word.size >= 3 and full.starts_with(word)))
}

fn place_in(words: [Text]) -> Place {
  [place] = Place.all.filter(place => words.has("{place.number()}") or mentions(words, place.title))
    else fail Slip.which_place
  place
}

fn person_in(words: [Text], cast: Cast) -> Suspect {
  mentioned = all_suspects.filter(
    suspect => mentions(words, cast.name(suspect)) or mentions(words, cast.member(suspect).trade)
  )
  [suspect] = mentioned else fail Slip.which_person
  suspect
}

fn alibi_in(words: [Text]) -> Alibi? {
  [alibi] = Alibi.all.filter(alibi => words.has(alibi.name)) else return none
  alibi
}
