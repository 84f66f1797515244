// Reads the name of one thing. Here no word is spare: each has to fit its thing.
part of commands

// The text is read as one entry of a working, with nobody listening.
fn thing_to_follow(text: Str, cast: Cast) -> Thing {
  entries = text.split(',').map(entry => entry_words(entry))
  [words] = entries.filter(entry => not entry.is_empty()) else fail Slip.follow_what
  names = all_things.map(thing => words_for(thing, cast, listener: none))
  thing_in(words, names, listener: none) else fail Slip.follow_what
}

fn entry_words(entry: Str) -> List<Text> {
  typed = entry.lower_ascii()
  plain = typed.words().map(word => Text(word.trim_chars(punctuation).trim_suffix("'s")))
  bare_words(words_of(plain.join(" ")))
}

// The words that a thing goes by. Its owner may have an "s", for those who type no apostrophes.
fn words_for(thing: Thing, cast: Cast, listener: Suspect?) -> List<Text> {
  owner = thing.owner() else return words_of(cast.noun(thing))
  your = if owner == listener { "your" } else { "" }
  name = cast.name(owner)
  trade = cast.member(owner).trade
  words_of("{your} {name} {name}s {trade} {trade}s {cast.noun(thing)}")
}

// `names` has the words for each thing, by its index.
fn thing_in(words: [Text], names: [List<Text>], listener: Suspect?) -> Thing? {
  fitting = all_things.filter(thing => words.all(word => fits(word, names[thing.index()])))
  if fitting is [thing] { return thing }

  // Only an anchor with no owner fits just the five anchors.
  if fitting == all_suspects.map(suspect => anchor_of(suspect)) { return anchor_of(try listener) }

  uncut = fitting.filter(thing => words.all(word => fits_whole(word, names[thing.index()])))
  if uncut is [thing] { thing } else { none }
}

fn fits(word: Str, name: [Text]) -> Bool {
  word == "the" or name.any(full => full == word or (word.size >= 3 and full.starts_with(word)))
}

fn fits_whole(word: Str, name: [Text]) -> Bool { word == "the" or name.has(word) }
