// A slow model that knows nothing of chains or of the notebook. What's been `seen` is some lists of
// things, each in the order that they fell.
import ./night { Suspect, Thing, all_suspects, anchor_of }

// Returns an order of falling that agrees with every list, or none if they contradict each other.
pub fn retell(seen: [List<Thing>]) -> List<Thing>? {
  var untold = copy seen, story = List<Thing>()
  loop {
    untold.retain(things => not things.is_empty())
    if untold.is_empty() { return story }

    firsts = untold.map(things => things[0])
    next = try firsts.first_where(thing => untold.all(things => not things[1..].has(thing)))
    story.push(next)
    for edit things in untold { things.retain(thing => thing != next) }
  }
}

// Supposes that the suspect's anchor and the cut were one event, so the story has no cable.
pub fn retell_blaming(suspect: Suspect, seen: [List<Thing>]) -> List<Thing>? {
  anchor = anchor_of(suspect)
  retell(seen.map(things => things.map(thing => if thing == :cable { anchor } else { thing })))
}

pub fn could_have_done_it(suspect: Suspect, seen: [List<Thing>]) -> Bool {
  retell_blaming(suspect, seen) is not none
}

pub fn still_suspected(seen: [List<Thing>]) -> List<Suspect> {
  all_suspects.filter(suspect => could_have_done_it(suspect, seen))
}

// Whether the evidence leaves no other way round.
pub fn is_known_before(seen: [List<Thing>], earlier: Thing, later: Thing) -> Bool {
  earlier != later and retell(seen + [[later, earlier]]) is none
}

// The two could lie this way up, and then the suspect couldn't have done it.
pub fn would_clear(seen: [List<Thing>], under: Thing, over: Thing, suspect: Suspect) -> Bool {
  hoped = seen + [[under, over]]
  not could_have_done_it(suspect, hoped) and retell(hoped) is not none
}

// README.md's definition, for a place that hasn't been dragged and is known to have these things.
pub fn is_lead(seen: [List<Thing>], suspects: [Suspect], things: [Thing]) -> Bool {
  things.has(:cable)
    or suspects.any(
      suspect => things.any(
        under => things.any(over => under != over and would_clear(seen, under, over, suspect))
      )
    )
}
