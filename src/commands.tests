import unicode
import ./islanders { islanders }
import ./samples { sample_cast }

fn parsed(line: Str) -> Command { parse(line, sample_cast()) }

test "a place goes by its number, its name, or the start of either word" {
  expect parsed(
    each("drag 9", "DRAG Widow's Elbow.", "  d wid", "haul at the elbow", "drag widow’s")
  ) == :drag(:widow)
}

test "every place can be dragged by its full name" (place: Place) {
  expect parsed("drag {place.title}") == :drag(place)
}

test "a line that doesn't pick out one place drags none" {
  expect parsed(
    each("drag", "drag 0", "drag 10", "drag -1", "drag 1 2", "drag gull rock", "drag s")
  ) fails :which_place
}

fn cannot_be_taken_back(line: Str) -> Bool {
  command = parsed(line) catch _ { return false }
  command is :drag(_) | :yes | :quit
}

// The islanders' speeches are a sample of ordinary English about the sea, and they name no place.
test "ordinary words after a command never spend a haul or end the game" {
  verb = each("drag", "yes", "quit")
  for islander in islanders {
    words = [
      islander.errand,
      islander.dread,
      islander.relief,
      islander.sender,
      islander.message,
    ].join(" ")
      .words()
      .list()
    for at in 0..words.size - 1 {
      expect not cannot_be_taken_back("{verb} {words[at..at + 2].join(" ")}")
    }
  }
}

type Spelling = number | title | first_word | last_word | three_letters

fn spell(place: Place, spelling: Spelling) -> Text {
  match spelling {
    :number => "{place.number()}"
    :title => place.title
    :first_word => place.title.cut(' ').0
    :last_word => place.title.cut(' ').1 else panic("a title has two words")
    :three_letters => place.title[..3]
  }
}

test "a place is dragged however its name is given" {
  place = each(Place.all)
  expect parsed("drag {spell(place, each(Spelling.all))}") == :drag(place)
  expect parsed("Haul up the grapnel at {place.title} now, please.") == :drag(place)
}

test "a second place stops a haul, whatever is stuck to its name" (
  first: (Place, Spelling),
  second: (Place, Spelling),
  before: Text,
  after: Text,
) {
  if first.0 == second.0 { return }
  both: List<Text> = [spell(first.0, first.1), before + spell(second.0, second.1) + after]
  expect not cannot_be_taken_back("drag {each(both, both.reversed()).join(" ")}")
}

expect parsed("drag gulls") fails :which_place
expect parsed("drag sea") == :drag(:seal)
expect parsed(" \t") == :nothing
expect parsed("dance") fails :unknown_verb

test "each other verb means what the usual one does" {
  (other, usual) = each(
    ("clear bea late", "radio bea late"),
    ("call tam end", "radio tam end"),
    ("r tam", "radio tam"),
    ("accuse the baker", "name morag"),
    ("y", "yes"),
    ("n", "no"),
    ("notes", "chart"),
    ("look", "chart"),
    ("c", "chart"),
    ("mate", "hint"),
    ("?", "help"),
    ("exit now", "quit"),
    ("q", "quit"),
  )
  expect parsed(other) == parsed(usual)
}

test "everyone goes by name or by trade, and is mistaken for nobody else" (
  seed: Int,
  suspect: Suspect,
) {
  cast = Cast.for_seed(seed)
  islander = cast.member(suspect)
  for word in [islander.name, islander.trade] {
    expect parse("ask the {word}", cast) == :ask(suspect)
    expect parse("ask {word[..3]}", cast) == :ask(suspect)
  }
}

test "a line that doesn't pick out one of the five asks nobody" {
  expect parsed(each("ask", "ask oskar", "ask morag and tam")) fails :which_person
}

expect parsed("radio Morag, too late!") == :radio(0, :late)
expect parsed("clear the crabber") == :radio(3, none)
expect parsed("radio tam early or late") == :radio(3, none)
expect parsed("too early") == :reason(:early)
expect parsed("radio tam, with an END.") == :radio(3, :end)
expect parsed("radio tam early, under the end") == :radio(3, :early)
expect parsed("radio tam can't be late") == :radio(3, :late)
expect parsed("name not tam") == :name(3)
expect parsed("radio tam end late") == :radio(3, :late)
expect parsed("radio tam early or late, with an end") == :radio(3, none)
expect parsed("end") == :reason(:end)
expect parsed("late, over the end") == :reason(:late)
expect parsed("end, tam") fails :unclear_answer
expect parsed("Yes, please!") == :yes
expect parsed("quit now") == :quit
expect parsed("yes, no wait") fails :spare_word
expect parsed("quit now?") fails :spare_word
expect parsed("quit?") fails :unknown_verb

test "'she' in a sentence isn't the shepherd" {
  cast = Cast { members: copy islanders[3..] }
  expect parse("radio Bea, she was too late", cast) == :radio(1, :late)
  expect parse("radio she was too late", cast) fails :which_person
}

// Whatever isn't a letter or a digit. An apostrophe is one too, and stands for a quote here.
type Mark = Char where not unicode.is_letter(it) and not it.is_digit()

fn marked(word: Str, marks: (Mark, Mark)) -> Text { "{marks.0}{word}{marks.1}" }

test "two people are never taken for one, whatever marks are around a name" (
  first: Suspect,
  second: Suspect,
  marks: (Mark, Mark),
) {
  if first == second { return }
  cast = sample_cast()
  other = marked(each(cast.name(second), cast.member(second).trade), marks)
  expect parsed("{each("radio", "name", "ask")} {cast.name(first)} or {other}") fails :which_person

  // The mate may have asked this about anyone.
  expect parsed("too late {other}") fails _
}

const name_endings: List<Str> = ["", "s", "'s", "'S"]

// Their name and their trade, whole and cut to each length.
fn ways_to_name(cast: Cast, suspect: Suspect) -> List<Text> {
  var ways = List<Text>()
  for title in [cast.name(suspect), cast.member(suspect).trade] {
    for size in 3..=title.size { ways.push(title[..size]) }
  }

  ways
}

test "every word for a person counts in every command, whatever its ending and marks" (
  seed: Int,
  suspect: Suspect,
  marks: (Mark, Mark),
) {
  cast = Cast.for_seed(seed)
  ending = each(name_endings)
  for way in ways_to_name(cast, suspect) {
    word = marked(way + ending, marks)
    expect parse("ask {word}", cast) == :ask(suspect)
    expect parse("name {word}", cast) == :name(suspect)
    expect parse("radio {word}", cast) == :radio(suspect, none)
    if way == "she" {
      expect parse("radio {word} anchor was late", cast) fails :which_person
      expect parse("too late {word}", cast) == :reason(:late)
    } else {
      expect parse("radio {word} anchor was late", cast) == :radio(suspect, :late)
      expect parse("too late {word}", cast) fails :unclear_answer
    }

    for thing in all_things.filter(thing => thing.owner() == suspect) {
      entry = "{word.replace(",", "")} {cast.noun(thing)}"  // A comma would end the entry.
      expect parse("follow {entry}", cast) == :follow(thing)
      expect things_listed("end, {entry}, anchor", cast, 0)[1] == thing
    }
  }
}

test "a call, an answer or a naming never goes to one person when its line names another" (
  seed: Int,
  first: Suspect,
  second: Suspect,
  marks: (Mark, Mark),
) {
  if first == second { return }
  cast = Cast.for_seed(seed)
  name = cast.name(first)
  ending = each(name_endings + ["'d", "'ll"])
  for way in ways_to_name(cast, second).filter(way => way != "she") {
    other = marked(way + ending, marks)
    for line in ["radio {name} late {other}", "radio {other} late {name}", "name {other} {name}"] {
      expect parse(line, cast) fails :which_person
      expect parse_hard("{line} because end, anchor", cast, none, []) fails :which_person
    }

    expect parse("late {other}", cast) fails :unclear_answer
  }
}

test "two reasons are never taken for one, whatever marks are around them" (marks: (Mark, Mark)) {
  both = each("early or {marked("late", marks)}", "{marked("early", marks)} or late")
  expect parsed("radio tam {both}") == :radio(3, none)
  expect parsed("too {both}") fails _
}

const typed_denials: List<Str> = [
  "not", "never", "isn't", "isnt", "isn’t", "wasn't", "wasnt", "wasn’t",
]

type CallWord = early | late | end | too | was | really

test "a denial anywhere in a line leaves it no reason, whatever marks are around it" (
  words: List<CallWord>,
  position: Size,
  marks: (Mark, Mark),
  is_shouted: Bool,
) {
  denial = each(typed_denials)
  var line = words.map(word => Text(word.name))
  line.insert(
    position % (line.size + 1),
    marked(if is_shouted { denial.upper_ascii() } else { denial }, marks),
  )

  rest = line.join(" ")
  expect parsed("radio tam {rest}") == :radio(3, none)
  expect parsed("radio {rest} tam") == :radio(3, none)
  if ["too", "early", "late", "end"].any(verb => line[0] == verb) {
    expect parsed(rest) fails :unclear_answer
  } else {
    expect parsed(rest) fails :unknown_verb
  }

  expect parsed("too {rest}") fails :unclear_answer
}

const reason_words: List<Str> = [
  "end", "with", "tam", "crab's", "the", "ltae", "early", "late", "not",
]

// The reason that README.md says these words give, with the verb among them.
fn reason_meant(words: [Str]) -> Reason? {
  if words.has("not") or (words.has("early") and words.has("late")) { return none }
  if words.has("early") { return :early }
  if words.has("late") { return :late }
  line = words.join(" ")
  is_after_the_person = line.contains("tam end") or line.contains("crab's end")
  if words[0] == "end" or is_after_the_person or (words.has("with") and words.has("end")) {
    :end
  } else {
    none
  }
}

test "every short call and answer gives just the reason that its words mean" {
  cast = sample_cast()
  verb = each("radio", "end", "too", "late")
  gaps = [" ", ", ", " - ", "/"]
  count = reason_words.size
  for number in 0..count.pow(4) {
    rest = List.filled_by(4, at => reason_words[number / count.pow(at) % count])
    line = "{verb} {rest.join(gaps[number % gaps.size])}"
    meant = reason_meant([verb] + rest)
    has_person = rest.has("tam") or rest.has("crab's")
    if verb == "radio" and has_person {
      expect parse(line, cast) == :radio(3, meant)
    } else if verb != "radio" and not has_person and meant is some(reason) {
      expect parse(line, cast) == :reason(reason)
    } else {
      expect parse(line, cast) fails _
    }
  }
}

test "a word that only contains a denial is forgiven like any other" {
  expect parsed("radio tam late, {each("note", "knot", "nevertheless")}") == :radio(3, :late)
}

// In the sample cast, listener 4 is Bea.
fn things_listed(list: Str, cast: Cast = sample_cast(), listener: Suspect = 4) -> List<Thing> {
  working_in(made_plain(list), cast, listener, :late).things
}

fn thing_called(entry: Str) -> Thing { things_listed("end, {entry}, anchor")[1] }

test "a thing goes by any words of its name, and its owner by name or trade" {
  expect thing_called(
    each(
      "pot",
      "The CRAB pot!",
      "tam pot",
      "Tam's pot",
      "tam’s pot",
      "tams pot",
      "pot the crabber's",
    )
  ) == :gear(3, :keepsake)
  expect thing_called(each("morag's anchor", "the baker's rope", "mor anc", "BAK'S ANC"))
    == anchor_of(0)
  expect thing_called(each("end", "the severed end", "sev")) == :cable
}

test "'your' is the listener, and so is an anchor with no owner" {
  expect thing_called(each("your anchor", "anchor", "the rope", "anc rop")) == anchor_of(4)
  expect thing_called("your string") == :gear(4, :line)
}

test "an entry that fits no thing, or several, is a slip" {
  expect thing_called(
    each("fog", "po", "pots", "your pot", "morag's pot", "oskar's anchor", "end anchor", "not pot")
  ) fails :which_thing(2)
  expect thing_called(each("bea", "your", "the", "cra", "crabber", "crab cra")) fails :which_thing(
    2
  )
}

test "of several things that fit, it's the only one that does with no word cut short" {
  expect thing_called(
    each(
      "crab",
      "the crab",
      "tam crab",
      "Tam's crab",
      "tams crab",
      "crabber crab",
      "crabber's crab",
    )
  ) == :gear(3, :keepsake)
  expect thing_called(each("crab anchor", "crab rop")) == anchor_of(3)
  expect thing_called("crab line") == :gear(3, :line)
  expect things_listed("end, your crab, anchor", sample_cast(), 3)[1] == :gear(3, :keepsake)
}

test "marks around a word with 's don't change which thing it is" (marks: (Mark, Mark)) {
  word = marked(each("crab's", "'crab's'", "pot's"), marks)
  expect thing_called(word) == :gear(3, :keepsake)
}

test "the first unclear entry is counted as it was typed, and comes before wrong ends" {
  expect things_listed("anchor, pot, fog, mist, end") fails :which_thing(3)
  expect things_listed("pot, fog") fails :which_thing(2)
}

test "a list runs from the end to the listener's anchor, or back" {
  expect things_listed(
    each(
      "end, pot, tin, anchor",
      "anchor,tin,pot,end",
      ", end,, pot, tin, rope,",
      "end, 's, pot 's, tin, rope",
      "end, ???, pot, tin, rope",
    )
  ) == [:cable, :gear(3, :keepsake), :gear(0, :keepsake), anchor_of(4)]
  expect things_listed(
    each(
      "",
      "end",
      "anchor",
      "pot, anchor",
      "end, tam's anchor",
      "end, anchor, end",
      "end, anchor, pot",
    )
  ) fails :wrong_ends(4)
}

test "every thing goes by its name on the chart, whole or cut short" (
  seed: Int,
  listener: Suspect,
) {
  cast = Cast.for_seed(seed)
  for thing in all_things {
    label = cast.label(thing)
    var entries: List<Text> = [
      label,
      label.words().map(word => Text(word.first_bytes(3))).join(" "),
    ]
    if thing.owner() is some(owner) {
      entries.push("the {cast.member(owner).trade}'s {cast.noun(thing)}")
      if owner == listener { entries.push("your {cast.noun(thing)}") }
    }

    for entry in entries {
      expect things_listed("end, {entry}, anchor", cast, listener)[1] == thing
      if entry.starts_with("your ") {
        expect parse("follow {entry}", cast) fails :follow_what
      } else {
        expect parse("follow {entry}", cast) == :follow(thing)
      }
    }
  }
}

test "a thing to follow is named as in a working" {
  expect parsed(
    each("follow crab", "follow tam's crab", "  FOLLOW\tThe Crabber’s POT!", "\" Follow, pot, \"")
  ) == :follow(:gear(3, :keepsake))
  expect parsed(each("follow crab anchor", "follow cra's rop")) == :follow(anchor_of(3))
  expect parsed(each("follow end", "follow the severed end")) == :follow(:cable)
}

test "following no thing, or several, is a slip" {
  name = each(
    "",
    ",",
    "the",
    "fog",
    "lights",
    "bea",
    "cra",
    "crabber",
    "pot please",
    "pot, tin",
    "crab, anchor",
  )
  expect parsed("follow {name}") fails :follow_what
}

test "nobody is listening when a thing is followed" {
  expect parsed(
    "follow {each("anchor", "rope", "your anchor", "your pot", "your")}"
  ) fails :follow_what
}
