// Why the steps that the notebook's entries show are just those that the evidence does. None of
// this is built into the program.
part of reasons

spec fn has_step(notebook: Notebook, timing: Timing, from: Thing, to: Thing) -> Bool {
  any entry in notebook.entries { beyond(entry, from, timing).has(to) }
}

proof fn entries_show_the_steps(
  notebook: Notebook,
  night: Night,
  timing: Timing,
  from: Thing,
  to: Thing,
) {
  require notebook.is_record_of(night)

  claim has_step(notebook, timing, from, to)
    == is_step_shown(night, notebook.dragged, timing, from, to)

  prove every entry in notebook.entries {
    beyond(entry, from, timing).has(to)
      == (entry.things.has(from) and entry.things.has(to) and is_further(night, timing, from, to))
  } by {
    beyond_is_further(entry, night, timing, from, to)
  }

  if from.owner() is some(owner) and to.owner() == owner {
    prove notebook.entries[owner].things.has(from) and notebook.entries[owner].things.has(to)
  }

  prove every turn in 0..notebook.dragged.size {
    is_listing(night, :haul(notebook.dragged[turn]), notebook.entries[suspect_count + turn].things)
  }
}

spec fn is_further(night: Night, timing: Timing, from: Thing, to: Thing) -> Bool {
  match timing {
    :early => night.minute(to) < night.minute(from)
    :late => night.minute(to) > night.minute(from)
  }
}

proof fn beyond_is_further(entry: Entry, night: Night, timing: Timing, from: Thing, to: Thing) {
  require night.is_earliest_first(entry.things)

  claim beyond(entry, from, timing).has(to)
    == (entry.things.has(from) and entry.things.has(to) and is_further(night, timing, from, to))
}

// Steps that are each shown chain together, and so time the anchor.
pub proof fn working_gives_a_timing(notebook: Notebook, night: Night, working: Working) {
  require notebook.is_record_of(night), working.is_shown(night, notebook.dragged)

  claim notebook.timing(working.suspect) == working.timing

  chain_is_known(notebook, night, working, working.things.size - 1)
}

proof fn chain_is_known(notebook: Notebook, night: Night, working: Working, end: Int) {
  require notebook.is_record_of(night), working.is_shown(night, notebook.dragged)
  require 1 <= end < working.things.size

  claim match working.timing {
    :early => notebook.order.fell_before(working.things[end], :cable)
    :late => notebook.order.fell_before(:cable, working.things[end])
  }

  prove is_step_shown(
    night,
    notebook.dragged,
    working.timing,
    working.things[end - 1],
    working.things[end],
  )

  if end > 1 { chain_is_known(notebook, night, working, end - 1) }
}
