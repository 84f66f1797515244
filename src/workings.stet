// Puts an anchor's timing into steps that can be read out, from the severed end to the anchor.
part workings_proofs

import ./chains { night_span }
import ./evidence { Telling, is_seen_before }
import ./night { Night, Suspect, Thing, anchor_of, thing_at, thing_count }
import ./notebook { Entry, Notebook, Source, Timing }
import ./places { Place }

// For a `late` timing the source shows that `to` fell after `from`, and for `early`, before.
pub data Step { from: Thing, to: Thing, source: Source }

// The player's own proof of a timing: the things that lead from the severed end to the anchor.
pub data Working { suspect: Suspect, timing: Timing, things: List<Thing> }
  where things.first() == :cable and things.last() == anchor_of(suspect)

// One account or one hauled tangle has `to` falling after `from` for `late`, or before for `early`.
pub spec fn is_step_shown(
  night: Night,
  dragged: [Place],
  timing: Timing,
  from: Thing,
  to: Thing,
) -> Bool {
  match timing {
    :early => is_seen_before(night, dragged, to, from)
    :late => is_seen_before(night, dragged, from, to)
  }
}

pub spec fn Working.is_shown(self, night: Night, dragged: [Place]) -> Bool {
  every at in 1..@things.size {
    is_step_shown(night, dragged, @timing, @things[at - 1], @things[at])
  }
}

// A step that no single account or tangle shows.
pub data Gap { from: Thing, to: Thing }

// Finds a source for each of the player's steps, or fails at the first that has none.
pub fn steps_of(notebook: Notebook, working: Working) -> List<Step> {
  claim every night: Night {
    if notebook.is_record_of(night) { succeeds == working.is_shown(night, notebook.dragged) }
  }

  claim if succeeds {
    result.size == working.things.size - 1 and every at in 0..result.size {
      result[at].from == working.things[at] and result[at].to == working.things[at + 1]
    }
  }

  var steps = List<Step>()
  for at in 1..working.things.size {
    from = working.things[at - 1]
    to = working.things[at]
    source = source_of(notebook, working.timing, from, to) else fail Gap { from, to }
    steps.push(Step { from, to, source })
  }

  steps
}

// A notebook has the accounts and then the hauls in their order, so the first is the one to cite.
fn source_of(notebook: Notebook, timing: Timing, from: Thing, to: Thing) -> Source? {
  claim every night: Night {
    if notebook.is_record_of(night) {
      (result is not none) == is_step_shown(night, notebook.dragged, timing, from, to)
    }
  } by {
    entries_show_the_steps(notebook, night, timing, from, to)
  }

  notebook.entries.first_where(entry => beyond(entry, from, timing).has(to))?.source
}

// Returns as few steps as will do, or none if the notebook doesn't give this timing.
pub fn steps_to(notebook: Notebook, suspect: Suspect, timing: Timing) -> List<Step>? {
  claim if result is some(steps) {
    is_route(notebook, timing, steps) and end_of(steps) == anchor_of(suspect)
  }

  claim every night: Night {
    if notebook.is_record_of(night) and notebook.timing(suspect) == timing { result is not none }
  }

  var routes: List<List<Step>> = [[]], done = 0
  while done < routes.size {
    invariant every route in routes { is_route(notebook, timing, route) }
    invariant every at in 0..done {
      end_of(routes[at]) != anchor_of(suspect) and every to: Thing {
        if has_step(notebook, timing, end_of(routes[at]), to) { reaches(routes, to) }
      }
    }

    route = routes[done]
    if end_of(route) == anchor_of(suspect) { return route }
    branch_out(edit routes, route, notebook, timing)
    done += 1
  }

  prove every night: Night {
    if notebook.is_record_of(night) { notebook.timing(suspect) != timing }
  } by {
    no_way_out(notebook, night, timing, routes, suspect)
  }

  none
}

// Adds a route to each new thing that's one step further than this route goes.
fn branch_out(
  edit routes: List<List<Step>>,
  route: List<Step>,
  notebook: Notebook,
  timing: Timing,
) {
  proved require is_route(notebook, timing, route)
  claim is_growth(notebook, timing, old routes, routes)
  claim every to: Thing {
    if has_step(notebook, timing, end_of(route), to) { reaches(routes, to) }
  }

  from = end_of(route)
  for entry in notebook.entries {
    spec before = routes
    for at, to in beyond(entry, from, timing) {
      invariant is_growth(notebook, timing, before, routes)
      invariant every thing in beyond(entry, from, timing)[..at] { reaches(routes, thing) }

      if not reaches(routes, to) {
        routes.push(route + [Step { from, to, source: entry.source }])
      }
    }
  }
}

fn end_of(route: [Step]) -> Thing { route.last()?.to else Thing.cable }

fn reaches(routes: [List<Step>], thing: Thing) -> Bool {
  routes.any(route => end_of(route) == thing)
}

// The things that an entry puts further from the cut than this one.
fn beyond(entry: Entry, thing: Thing, timing: Timing) -> [Thing] {
  at = entry.things.find(thing) else return []
  match timing {
    :early => entry.things[..at]
    :late => entry.things[at + 1..]
  }
}
