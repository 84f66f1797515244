// Reads what the player types. It forgives case, punctuation and spare words, but never picks
// between two things that a line might mean. A haul or an ending can't be taken back, so for those
// it has to understand every word.
part commands_hard, commands_things

import unicode
import ./cast { Cast }
import ./night { Suspect, Thing, all_suspects, all_things, anchor_of }
import ./notebook { Reason, Timing }
import ./places { Place }
import ./workings { Working }

pub type Command =
  | drag(Place)
  | radio(Suspect, Reason?)
  | reason(Reason)
  | working(Working)
  | slip_in_working(Suspect, Timing, Slip)
  | unasked_working
  | name(Suspect)
  | yes
  | no
  | ask(Suspect)
  | chart
  | follow(Thing)
  | hint
  | help
  | quit
  | nothing

// A question that the next command may answer.
pub type Question = early_or_late(Suspect) | how_do_you_know(Suspect, Timing) | name_anyway(Suspect)

pub type Slip =
  | unknown_verb
  | which_place
  | which_person
  | which_thing(Int)
  | wrong_ends(Suspect)
  | follow_what

const call_verbs: List<Str> = ["radio", "clear", "call", "r"]
const answer_verbs: List<Str> = ["too", "early", "late", "end"]

pub fn parse(typed: Str, cast: Cast) -> Command {
  line = with_plain_apostrophes(typed)
  words = words_of(line)
  verb = words.first() else return :nothing
  rest = words[1..]
  match verb {
    "drag" | "haul" | "d" => :drag(place_in(rest))
    _ if call_verbs.has(verb) => call_in(rest, line, cast)
    _ if answer_verbs.has(verb) => :reason(answer_in(words, line, cast))
    "name" | "accuse" => :name(person_in(rest, line, cast))
    "yes" | "y" if is_only_polite(rest) => :yes
    "no" | "n" => :no
    "ask" => :ask(person_in(rest, line, cast))
    "chart" | "notes" | "look" | "c" => :chart
    "follow" => :follow(thing_to_follow(after_verb(line), cast))
    "hint" | "mate" => :hint
    "help" | "?" => :help
    "quit" | "exit" | "q" if is_only_polite(rest) => :quit
    else => fail Slip.unknown_verb
  }
}

// This comes before any other reading of a line, so the rest only has to know one apostrophe.
fn with_plain_apostrophes(text: Str) -> Text {
  var plain = ""
  for c in text.chars {
    plain.push_char(if c is '’' | '´' | '‘' | 'ʼ' | '`' { '\'' } else { c })
  }

  plain
}

const punctuation = ascii_set(".,;:!\"")

fn words_of(text: Str) -> List<Text> {
  plain = text.lower_ascii().replace("'", "")
  plain.words().map(word => Text(word.trim_chars(punctuation))).filter(word => not word.is_empty())
}

// The rest of a line, with the commas and apostrophes that its words would lose.
fn after_verb(line: Str) -> Text {
  typed = line.words().list()
  at = typed.find_where(word => not words_of(word).is_empty()) else panic("the line has a verb")
  typed[at + 1..].join(" ")
}

// These can't change what a line means.
const polite_words: List<Str> = ["now", "please"]
const words_about_dragging: List<Str> = ["at", "grapnel", "number", "place", "the", "up"]

fn is_only_polite(words: [Text]) -> Bool { words.all(word => polite_words.has(word)) }

// These are also the start of Herring Hole, Seal Skerry and the shepherd.
const everyday_words: List<Str> = ["her", "sea", "she"]

// A name can be shortened to its first three letters. If that makes an everyday word, it's only a
// name when it stands alone.
fn is_short_for(word: Str, title: Str, is_alone: Bool) -> Bool {
  word.size >= 3
    and (is_alone or not everyday_words.has(word))
    and words_of(title).any(full => full.starts_with(word))
}

fn place_in(words: [Text]) -> Place {
  [place] = Place.all.filter(place => spells_out(words, place)) else fail Slip.which_place
  place
}

// The words give this place, and say nothing else.
fn spells_out(words: [Text], place: Place) -> Bool {
  naming = words.filter(word => not polite_words.has(word) and not words_about_dragging.has(word))
  not naming.is_empty()
    and naming.all(
      word => word == "{place.number()}"
        or is_short_for(word, place.title, is_alone: words.size == 1)
    )
}

// Splits words at any mark that's left in them, so that none can hide a name or a reason.
fn bare_words(words: [Text]) -> List<Text> { words_of(without_marks(words.join(" "))) }

// Each byte of a mark becomes a space, so the words stay where they were.
fn without_marks(text: Str) -> Text {
  var spaced = ""
  for c in text.chars {
    if unicode.is_letter(c) or c.is_digit() {
      spaced.push_char(c)
    } else {
      for _ in 0..c.utf8_size() { spaced.push(' ') }
    }
  }

  spaced
}

// Their name or trade, whole or cut short. It may have an "s", which is all that's left of "'s".
fn is_word_for(word: Str, cast: Cast, suspect: Suspect, is_alone: Bool) -> Bool {
  [cast.name(suspect), cast.member(suspect).trade].any(
    title => is_short_for(word, title, is_alone)
      or (word.strip_suffix("s") is some(stem) and is_short_for(stem, title, is_alone))
  )
}

fn people_in(words: [Text], cast: Cast) -> List<Suspect> {
  bare = bare_words(words)
  all_suspects.filter(
    suspect => bare.any(word => is_word_for(word, cast, suspect, is_alone: bare.size == 1))
  )
}

// "Oskar'll" isn't a word for Oskar, but it's enough to stop a line from going to someone else.
fn people_in_contractions(line: Str, cast: Cast) -> List<Suspect> {
  pieces = words_of(without_marks(line.words().filter(word => word.has('\'')).join(" ")))
  all_suspects.filter(
    suspect => pieces.any(piece => is_word_for(piece, cast, suspect, is_alone: false))
  )
}

fn person_in(words: [Text], line: Str, cast: Cast) -> Suspect {
  [suspect] = people_in(words, cast) else fail Slip.which_person
  if people_in_contractions(line, cast).any(other => other != suspect) { fail Slip.which_person }
  suspect
}

// A line's words have lost their apostrophes.
const denials: List<Str> = ["isnt", "never", "not", "wasnt"]

// "Late, over the end" is how a player would put a timing, so "end" is mostly a spare word, even if
// the timing is mistyped. It counts only in a line that has "with", or where a reason goes.
fn reason_in(bare: [Text], is_end_in_place: Bool) -> Reason? {
  if bare.any(word => denials.has(word)) { return none }
  match Reason.all.filter(reason => bare.has(reason.name)) {
    [:end] if not is_end_in_place and not bare.has("with") => none
    [reason] | [reason, :end] => reason
    else => none
  }
}

fn call_in(words: [Text], line: Str, cast: Cast) -> Command {
  suspect = person_in(words, line, cast)
  bare = bare_words(words)
  :radio(suspect, reason_in(bare, is_end_in_place: has_end_after(bare, cast, suspect)))
}

fn has_end_after(bare: [Text], cast: Cast, suspect: Suspect) -> Bool {
  for at in 1..bare.size {
    if bare[at] == "end" and is_word_for(bare[at - 1], cast, suspect, is_alone: false) {
      return true
    }
  }

  false
}

// This answers the mate's question about one person, so it mustn't bring in another.
fn answer_in(words: [Text], line: Str, cast: Cast) -> Reason {
  people = people_in(words, cast) + people_in_contractions(line, cast)
  if not people.is_empty() { fail Slip.unknown_verb }
  reason_in(bare_words(words), is_end_in_place: words[0] == "end") else fail Slip.unknown_verb
}
