// Why a working is accepted just when the evidence shows its steps, and why every timing has one.
// None of this is built into the program.
part of workings

spec fn has_step(notebook: Notebook, timing: Timing, from: Thing, to: Thing) -> Bool {
  any entry in notebook.entries { beyond(entry, from, timing).has(to) }
}

proof fn entries_show_the_steps(
  notebook: Notebook,
  night: Night,
  timing: Timing,
  from: Thing,
  to: Thing,
) {
  require notebook.is_record_of(night)

  claim has_step(notebook, timing, from, to)
    == is_step_shown(night, notebook.dragged, timing, from, to)

  prove every entry in notebook.entries {
    beyond(entry, from, timing).has(to)
      == (entry.things.has(from) and entry.things.has(to) and is_further(night, timing, from, to))
  }

  if from.owner() is some(owner) and to.owner() == owner {
    prove notebook.entries[owner].things.has(from) and notebook.entries[owner].things.has(to)
  }
}

spec fn is_further(night: Night, timing: Timing, from: Thing, to: Thing) -> Bool {
  match timing {
    :early => night.minute(to) < night.minute(from)
    :late => night.minute(to) > night.minute(from)
  }
}

// Steps that are each shown chain together, and so time the anchor.
pub proof fn working_gives_a_timing(notebook: Notebook, night: Night, working: Working) {
  require notebook.is_record_of(night), working.is_shown(night, notebook.dragged)

  claim notebook.timing(working.suspect) == working.timing

  chain_is_known(notebook, night, working, working.things.size - 1)
}

proof fn chain_is_known(notebook: Notebook, night: Night, working: Working, end: Int) {
  require notebook.is_record_of(night), working.is_shown(night, notebook.dragged)
  require 1 <= end < working.things.size

  claim match working.timing {
    :early => notebook.order.fell_before(working.things[end], :cable)
    :late => notebook.order.fell_before(:cable, working.things[end])
  }

  if end > 1 { chain_is_known(notebook, night, working, end - 1) }
}

// Each step starts where the last one ended, and some entry shows it.
pub spec fn is_route(notebook: Notebook, timing: Timing, steps: [Step]) -> Bool {
  every at in 0..steps.size {
    has_step(notebook, timing, if at == 0 { Thing.cable } else { steps[at - 1].to }, steps[at].to)
  }
}

pub proof fn route_is_shown(notebook: Notebook, night: Night, steps: [Step], working: Working) {
  require notebook.is_record_of(night), is_route(notebook, working.timing, steps)
  require working.things.size == steps.size + 1
  require every at in 0..steps.size { working.things[at + 1] == steps[at].to }

  claim working.is_shown(night, notebook.dragged)

  prove every at in 1..working.things.size {
    is_step_shown(
      night,
      notebook.dragged,
      working.timing,
      working.things[at - 1],
      working.things[at],
    )
  } by {
    entries_show_the_steps(
      notebook,
      night,
      working.timing,
      working.things[at - 1],
      working.things[at],
    )
  }
}

// Routes have been added, and none has been changed.
spec fn is_growth(
  notebook: Notebook,
  timing: Timing,
  before: [List<Step>],
  after: [List<Step>],
) -> Bool {
  before.size <= after.size
    and (every at in 0..before.size { identical(after[at], before[at]) })
    and (every at in before.size..after.size { is_route(notebook, timing, after[at]) })
    and every thing: Thing {
      if reaches(before, thing) { reaches(after, thing) }
    }
}

// If no step leads out of what's been reached from the end, the rest could all have fallen on the
// other side of the cut.
proof fn no_way_out(
  notebook: Notebook,
  night: Night,
  timing: Timing,
  routes: [List<Step>],
  suspect: Suspect,
) {
  require notebook.is_record_of(night),
    reaches(routes, :cable),
    not reaches(routes, anchor_of(suspect))
  require every from: Thing {
    every to: Thing {
      if reaches(routes, from) and has_step(notebook, timing, from, to) { reaches(routes, to) }
    }
  }

  claim notebook.timing(suspect) != timing

  prove every from: Thing {
    every to: Thing {
      has_step(notebook, timing, from, to)
        == is_step_shown(night, notebook.dragged, timing, from, to)
    }
  } by {
    entries_show_the_steps(notebook, night, timing, from, to)
  }

  telling = Telling {
    minutes: range_list(0, thing_count).map(index => moved(night, timing, routes, thing_at(index))),
  }

  prove every thing: Thing { telling.minute(thing) == moved(night, timing, routes, thing) }

  prove telling.fits_evidence(night, notebook.dragged)
}

// When a thing falls in a telling that moves all that no route reaches to the other side of the
// cut.
spec fn moved(night: Night, timing: Timing, routes: [List<Step>], thing: Thing) -> Int {
  if reaches(routes, thing) { return night.minute(thing) }
  night.minute(thing) + if timing == :early { night_span() } else { -night_span() }
}
