// Puts an anchor's timing into steps that can be read out, from the severed end to the anchor.
import ./night { Suspect, Thing, anchor_of }
import ./notebook { Entry, Notebook, Source, Timing }

// For a `late` timing the source shows that `to` fell after `from`, and for `early`, before.
pub data Step { from: Thing, to: Thing, source: Source }

// The player's own proof of a timing: the things that lead from the severed end to the anchor.
pub data Working { suspect: Suspect, timing: Timing, things: List<Thing> }
  where things.first() == :cable and things.last() == anchor_of(suspect)

// A step that no single account or tangle shows.
pub data Gap { from: Thing, to: Thing }

// Finds a source for each of the player's steps, or fails at the first that has none. A notebook
// has the accounts and then the hauls in their order, so the first entry is the one to cite.
pub fn steps_of(notebook: Notebook, working: Working) -> List<Step> {
  var steps = List<Step>()
  for at in 1..working.things.size {
    from = working.things[at - 1]
    to = working.things[at]
    entry = notebook.entries.first_where(entry => beyond(entry, from, working.timing).has(to))
      else fail Gap { from, to }
    steps.push(Step { from, to, source: entry.source })
  }

  steps
}

// Returns as few steps as will do, or none if the notebook doesn't give this timing.
pub fn steps_to(notebook: Notebook, suspect: Suspect, timing: Timing) -> List<Step>? {
  var reached = Set.of([Thing.cable]), routes = Deque<List<Step>>()
  routes.push_back([])
  while routes.pop_front() is some(route) {
    from = route.last()?.to else Thing.cable
    if from == anchor_of(suspect) { return route }

    for entry in notebook.entries {
      for to in beyond(entry, from, timing) {
        if reached.has(to) { continue }
        reached.add(to)
        routes.push_back(route + [Step { from, to, source: entry.source }])
      }
    }
  }

  none
}

// The things that an entry puts further from the cut than this one.
fn beyond(entry: Entry, thing: Thing, timing: Timing) -> [Thing] {
  at = entry.things.find(thing) else return []
  match timing {
    :early => entry.things[..at]
    :late => entry.things[at + 1..]
  }
}
