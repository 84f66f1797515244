// Puts an anchor's timing into steps that can be read out, from the severed end to the anchor.
import ./night { Suspect, Thing, anchor_of }
import ./notebook { Entry, Notebook, Source, Timing }

// For a `late` timing the source shows that `to` fell after `from`, and for `early`, before.
pub data Step { from: Thing, to: Thing, source: Source }

// Returns as few steps as will do, or none if the notebook doesn't give this timing.
pub fn steps_to(notebook: Notebook, suspect: Suspect, timing: Timing) -> List<Step>? {
  var reached = Set.of([Thing.cable]), routes = Deque<List<Step>>()
  routes.push_back([])
  while routes.pop_front() is some(route) {
    from = route.last()?.to else Thing.cable
    if from == anchor_of(suspect) { return route }

    for entry in notebook.entries {
      for to in beyond(entry, from, timing) {
        if reached.has(to) { continue }
        reached.add(to)
        routes.push_back(route + [Step { from, to, source: entry.source }])
      }
    }
  }

  none
}

// The things that an entry puts further from the cut than this one.
fn beyond(entry: Entry, thing: Thing, timing: Timing) -> [Thing] {
  at = entry.things.find(thing) else return []
  match timing {
    :early => entry.things[..at]
    :late => entry.things[at + 1..]
  }
}
