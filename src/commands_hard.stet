// Reads the working that the hard game asks for. Here no word is spare: each has to fit its thing.
part of commands

// A working is read here, where nothing can be changed, so that a slip in it costs nothing.
pub fn parse_hard(line: Str, cast: Cast, question: Question?, asleep: [Suspect]) -> Command {
  (start, list) = cut_at_because(line) else return parse(line, cast)
  opening = words_of(start)
  verb = opening.first() else {
    :how_do_you_know(suspect, timing) = question else return :unasked_working
    return :working(working_in(list, cast, suspect, timing))
  }

  if not call_verbs.has(verb) and not answer_verbs.has(verb) { return parse(line, cast) }
  command = parse(start, cast)
  (suspect, timing) = timing_given(command, question) else return command
  if asleep.has(suspect) { return command }
  :working(working_in(list, cast, suspect, timing))
}

// Who a call or an answer to the mate says was too early or too late.
fn timing_given(command: Command, question: Question?) -> (Suspect, Timing)? {
  match command {
    :radio(suspect, some(alibi)) => (suspect, try alibi.timing())
    :reason(alibi) if question is :early_or_late(suspect) => (suspect, try alibi.timing())
    else => none
  }
}

fn cut_at_because(line: Str) -> (Str, Str)? {
  at = try " {without_marks(line).lower_ascii()} ".find_bytes(" because ")
  (line[..at], line[at + "because".size..])
}

fn working_in(list: Str, cast: Cast, suspect: Suspect, timing: Timing) -> Working {
  names = all_things.map(thing => words_for(thing, cast, suspect))
  var things = List<Thing>()
  for entry in list.split(',') {
    words = entry_words(entry)
    if words.is_empty() { continue }
    things.push(thing_in(words, names, suspect) else fail Slip.which_thing(things.size + 1))
  }

  if things.last() == :cable { things.reverse() }
  if things.first() != :cable or things.last() != anchor_of(suspect) {
    fail Slip.wrong_ends(suspect)
  }

  Working { suspect, timing, things }
}

fn entry_words(entry: Str) -> List<Text> {
  typed = entry.lower_ascii().replace("’", "'")
  plain = typed.words().map(word => Text(word.trim_chars(punctuation).trim_suffix("'s")))
  bare_words(words_of(plain.join(" ")))
}

// The words that a thing goes by. Its owner may have an "s", for those who type no apostrophes.
fn words_for(thing: Thing, cast: Cast, listener: Suspect) -> List<Text> {
  owner = thing.owner() else return words_of(cast.noun(thing))
  your = if owner == listener { "your" } else { "" }
  name = cast.name(owner)
  trade = cast.member(owner).trade
  words_of("{your} {name} {name}s {trade} {trade}s {cast.noun(thing)}")
}

// `names` has the words for each thing, by its index.
fn thing_in(words: [Text], names: [List<Text>], listener: Suspect) -> Thing? {
  fitting = all_things.filter(thing => words.all(word => fits(word, names[thing.index()])))
  if fitting is [thing] { return thing }

  // Only an anchor with no owner fits just the five anchors.
  if fitting == all_suspects.map(suspect => anchor_of(suspect)) { return anchor_of(listener) }

  uncut = fitting.filter(thing => words.all(word => fits_whole(word, names[thing.index()])))
  if uncut is [thing] { thing } else { none }
}

fn fits(word: Str, name: [Text]) -> Bool {
  word == "the" or name.any(full => full == word or (word.size >= 3 and full.starts_with(word)))
}

fn fits_whole(word: Str, name: [Text]) -> Bool { word == "the" or name.has(word) }
