// Reads what the player types. It forgives case, punctuation and spare words, but never picks
// between two things that a line might mean. A haul or an ending can't be taken back, so for those
// it has to understand every word.
part commands_hard, commands_things

import ./cast { Cast }
import ./names { Name }
import ./night { Suspect, Thing, all_suspects, all_things, anchor_of }
import ./notebook { Reason, Timing }
import ./places { Place }
import ./words { Line, Word, cut_at_keyword, has_stray_mark, made_plain, words_of }
import ./workings { Working }

pub type Command =
  | drag(Place)
  | radio(Suspect, Reason?)
  | reason(Reason)
  | working(Working)
  | slip_in_working(Suspect, Timing, Slip)
  | unasked_working
  | name(Suspect)
  | yes
  | no
  | ask(Suspect)
  | chart
  | follow(Thing)
  | hint
  | help
  | quit
  | nothing

// A question that the next command may answer.
pub type Question = early_or_late(Suspect) | how_do_you_know(Suspect, Timing) | name_anyway(Suspect)

pub type Slip =
  | unknown_verb
  | unclear_answer  // to "too early, or too late?"
  | spare_word      // after a yes or a quit
  | which_place
  | which_person
  | which_thing(Int)
  | wrong_ends(Suspect)
  | follow_what

const call_verbs: List<Str> = ["radio", "clear", "call", "r"]
const answer_verbs: List<Str> = ["too", "early", "late", "end"]

pub fn parse(typed: Str, cast: Cast) -> Command { command_in(Line(made_plain(typed)), cast) }

fn command_in(line: Line, cast: Cast) -> Command {
  match line.head {
    "" => :nothing
    "drag" | "haul" | "d" => :drag(place_in(line.rest))
    _ if call_verbs.has(line.head) => call_in(words_of(line.rest), cast)
    _ if answer_verbs.has(line.head) => :reason(answer_in(line, cast))
    "name" | "accuse" => :name(person_in(words_of(line.rest), people_names(cast)))
    "yes" | "y" => if is_only_polite(line.rest) { :yes } else { fail Slip.spare_word }
    "no" | "n" => :no
    "ask" => :ask(person_in(words_of(line.rest), people_names(cast)))
    "chart" | "notes" | "look" | "c" => :chart
    "follow" => :follow(thing_to_follow(line.rest, cast))
    "hint" | "mate" => :hint
    "help" | "?" => :help
    "quit" | "exit" | "q" => if is_only_polite(line.rest) { :quit } else { fail Slip.spare_word }
    else => fail Slip.unknown_verb
  }
}

// These can't change what a line means.
const polite_words: List<Str> = ["now", "please"]
const words_about_dragging: List<Str> = ["at", "grapnel", "number", "place", "the", "up"]

fn is_only_polite(text: Str) -> Bool {
  words_of(text).all(word => polite_words.has(word.spelling)) and not has_stray_mark(text)
}

// These are also short for Herring Hole, Seal Skerry and the shepherd, but only if they stand
// alone.
const everyday_words: List<Str> = ["her", "sea", "she", "shes"]

fn is_word_for(spelling: Str, name: Name, is_alone: Bool) -> Bool {
  name.fits(spelling) and (is_alone or not everyday_words.has(spelling))
}

// The text has to give one place, and say nothing else.
fn place_in(text: Str) -> Place {
  if has_stray_mark(text) { fail Slip.which_place }
  var words = words_of(text)
  is_alone = words.size == 1
  words.retain(
    word => not polite_words.has(word.spelling) and not words_about_dragging.has(word.spelling)
  )
  if words.is_empty() { fail Slip.which_place }
  [place] = Place.all.filter(place => spells_out(words, place, is_alone)) else fail Slip.which_place
  place
}

const place_names: List<Name> = Place.all.map(place => Name(place.title))

fn spells_out(words: [Word], place: Place, is_alone: Bool) -> Bool {
  number = "{place.number()}"
  name = place_names[Int(place)]
  words.all(word => word.spelling == number or is_word_for(word.spelling, name, is_alone))
}

// What each suspect goes by.
fn people_names(cast: Cast) -> List<Name> {
  cast.members.map(islander => Name("{islander.name} {islander.trade}", takes_s: true))
}

fn is_named_in(words: [Word], name: Name, is_alone: Bool) -> Bool {
  words.any(word => is_word_for(word.spelling, name, is_alone))
}

// "Oskar'll" isn't a word for Oskar, but it's enough to stop a line from going to someone else.
fn is_mentioned_in(words: [Word], name: Name, is_alone: Bool) -> Bool {
  is_named_in(words, name, is_alone)
    or words.any(
      word => word.joined_pieces().any(piece => is_word_for(piece, name, is_alone: false))
    )
}

fn person_in(words: [Word], people: [Name]) -> Suspect {
  is_alone = words.size == 1
  mentioned = all_suspects.filter(suspect => is_mentioned_in(words, people[suspect], is_alone))
  [suspect] = mentioned else fail Slip.which_person
  if not is_named_in(words, people[suspect], is_alone) { fail Slip.which_person }
  suspect
}

fn says(words: [Word], spelling: Str) -> Bool { words.any(word => word.spelling == spelling) }

const denials: List<Str> = ["isnt", "never", "not", "wasnt"]

// "Late, over the end" is how a player would put a timing, so "end" is mostly a spare word, even if
// the timing is mistyped. It counts only in a line that has "with", or where a reason goes.
fn reason_in(words: [Word], is_end_in_place: Bool) -> Reason? {
  if words.any(word => denials.has(word.spelling)) { return none }
  match Reason.all.filter(reason => says(words, reason.name)) {
    [:end] if not is_end_in_place and not says(words, "with") => none
    [reason] | [reason, :end] => reason
    else => none
  }
}

fn call_in(words: [Word], cast: Cast) -> Command {
  people = people_names(cast)
  suspect = person_in(words, people)
  :radio(suspect, reason_in(words, is_end_in_place: has_end_after(words, people[suspect])))
}

fn has_end_after(words: [Word], name: Name) -> Bool {
  for at in 1..words.size {
    if words[at].spelling == "end" and is_word_for(words[at - 1].spelling, name, is_alone: false) {
      return true
    }
  }

  false
}

// This answers the mate's question about one person, so it mustn't bring in another.
fn answer_in(line: Line, cast: Cast) -> Reason {
  words = words_of(line.head) + words_of(line.rest)
  if people_names(cast).any(name => is_mentioned_in(words, name, is_alone: false)) {
    fail Slip.unclear_answer
  }

  reason_in(words, is_end_in_place: line.head == "end") else fail Slip.unclear_answer
}
