// Reads the name of one thing. Here no word is spare: each has to fit its thing.
part of commands

// The text is read as one entry of a working, with nobody listening.
fn thing_to_follow(text: Str, cast: Cast) -> Thing {
  entries = text.split(',').map(entry => entry_words(entry))
  [words] = entries.filter(entry => not entry.is_empty()) else fail Slip.follow_what
  names = all_things.map(thing => words_for(thing, cast, listener: none))
  thing_in(words, names, listener: none) else fail Slip.follow_what
}

// An "'s" is dropped, whatever marks are around its word.
fn entry_words(entry: Str) -> List<Text> {
  spaced = entry.lower_ascii().split('\'').map(piece => without_marks(piece)).join("'")
  words_of(spaced.words().map(word => Text(without_possessive(word))).join(" "))
}

fn without_possessive(word: Str) -> Str {
  var unquoted = word
  while unquoted.strip_suffix("'") is some(shorter) { unquoted = shorter }
  unquoted.trim_suffix("'s")
}

// `owner` has the name and the trade, which `words` has too.
data ThingName { words: List<Text>, owner: List<Text> = [] }

// The words that a thing goes by. Its owner may have an "s", for those who type no apostrophes.
fn words_for(thing: Thing, cast: Cast, listener: Suspect?) -> ThingName {
  owner = thing.owner() else return ThingName { words: words_of(cast.noun(thing)) }
  your = if owner == listener { "your" } else { "" }
  name = cast.name(owner)
  trade = cast.member(owner).trade
  ThingName {
    words: words_of("{your} {name} {name}s {trade} {trade}s {cast.noun(thing)}"),
    owner: words_of("{name} {trade}"),
  }
}

// `names` has the words for each thing, by its index.
fn thing_in(words: [Text], names: [ThingName], listener: Suspect?) -> Thing? {
  fitting = all_things.filter(thing => words.all(word => fits(word, names[thing.index()])))
  if fitting is [thing] { return thing }

  // Only an anchor with no owner fits just the five anchors.
  if fitting == all_suspects.map(suspect => anchor_of(suspect)) { return anchor_of(try listener) }

  uncut = fitting.filter(thing => words.all(word => fits_whole(word, names[thing.index()])))
  if uncut is [thing] { thing } else { none }
}

fn fits(word: Str, name: ThingName) -> Bool {
  fits_whole(word, name)
    or is_cut_from(word, name.words)
    or (word.strip_suffix("s") is some(stem) and is_cut_from(stem, name.owner))
}

fn fits_whole(word: Str, name: ThingName) -> Bool { word == "the" or name.words.has(word) }

fn is_cut_from(word: Str, words: [Text]) -> Bool {
  word.size >= 3 and words.any(full => full.starts_with(word))
}
