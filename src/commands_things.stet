// Reads the name of one thing. Here no word is spare: each has to fit its thing.
part of commands

// The text is read as one entry of a working, with nobody listening.
fn thing_to_follow(text: Str, cast: Cast) -> Thing {
  entries = text.split(',').map(entry => entry_spellings(entry))
  [entry] = entries.filter(entry => not entry.is_empty()) else fail Slip.follow_what
  thing_in(entry, thing_names(cast, listener: none), listener: none) else fail Slip.follow_what
}

// In an entry, any word may have an "'s", and one that stands alone is no word.
fn entry_spellings(text: Str) -> List<Text> {
  words_of(text).map(word => word.without_possessive()).filter(spelling => not spelling.is_empty())
}

data ThingName { noun: Name, owner: Name? }

// What each thing goes by, in the order of `all_things`.
fn thing_names(cast: Cast, listener: Suspect?) -> List<ThingName> {
  people = people_names(cast)
  all_things.map(thing => {
    your = if listener is not none and thing.owner() == listener { "your" } else { "" }
    ThingName {
      noun: Name("the {your} {cast.noun(thing)}"),
      owner: thing.owner().map(owner => people[owner]),
    }
  })
}

fn ThingName.fits(self, entry: [Text], may_be_cut: Bool) -> Bool {
  entry.all(
    spelling => @noun.fits(spelling, may_be_cut)
      or (@owner is some(owner) and owner.fits(spelling, may_be_cut))
  )
}

fn thing_in(entry: [Text], names: [ThingName], listener: Suspect?) -> Thing? {
  fitting = all_things.filter(thing => names[thing.index()].fits(entry, may_be_cut: true))
  if fitting is [thing] { return thing }

  // Only an anchor with no owner fits just the five anchors.
  if fitting == all_suspects.map(suspect => anchor_of(suspect)) { return anchor_of(try listener) }

  uncut = fitting.filter(thing => names[thing.index()].fits(entry, may_be_cut: false))
  if uncut is [thing] { thing } else { none }
}
