// Why the notebook's chains find all that the evidence proves. Where there's no chain, these proofs
// build a telling of the night that shows why. None of this is built into the program.
import ./evidence { Telling, is_decided, is_proved_innocent, is_ruled_out_by_order }
import ./night { Night, Suspect, Thing, anchor_of, thing_at, thing_count }
import ./notebook { Notebook }
import ./order { Order }

// A night's minutes are 64-bit Ints, so any two are less than this far apart. A thing that's moved
// by this much passes all that stayed, and keeps its order among those that moved with it. Numbers
// in proofs have no limit, so the move can't overflow.
pub spec fn night_span() -> Int { 1 << 64 }

// Some call is backed exactly when the evidence proves the suspect innocent.
pub proof fn clearing_is_proof(notebook: Notebook, night: Night, suspect: Suspect) {
  require notebook.is_record_of(night)

  claim notebook.can_clear(suspect) == is_proved_innocent(night, notebook.dragged, suspect)

  timing_is_proof(notebook, night, suspect)
}

// An anchor has a timing exactly when no telling that fits the evidence could blame it.
pub proof fn timing_is_proof(notebook: Notebook, night: Night, suspect: Suspect) {
  require notebook.is_record_of(night)

  claim (notebook.timing(suspect) is not none)
    == is_ruled_out_by_order(night, notebook.dragged, suspect)

  if notebook.timing(suspect) is none {
    telling = Telling {
      minutes: range_list(0, thing_count)
        .map(index => retold(notebook.order, night, suspect, thing_at(index))),
    }

    prove telling.fits_evidence(night, notebook.dragged)
    prove telling.blames(suspect)
  }
}

// When a thing falls in a telling that blames a suspect who has no timing. Their anchor and the cut
// are at 0. What's known to come before either is moved far earlier, and the rest far later.
spec fn retold(order: Order, night: Night, suspect: Suspect, thing: Thing) -> Int {
  if thing == :cable or thing == anchor_of(suspect) { return 0 }
  is_earlier = order.fell_before(thing, :cable) or order.fell_before(thing, anchor_of(suspect))
  night.minute(thing) + if is_earlier { -night_span() } else { night_span() }
}

pub proof fn solved_is_decided(notebook: Notebook, night: Night) {
  require notebook.is_record_of(night)

  claim notebook.is_solved() == is_decided(night, notebook.dragged)

  prove every suspect: Suspect {
    notebook.can_clear(suspect) == is_proved_innocent(night, notebook.dragged, suspect)
  } by {
    clearing_is_proof(notebook, night, suspect)
  }

  prove not notebook.can_clear(night.culprit)
}

// The notebook puts one thing before another exactly when every telling that fits does.
pub proof fn order_is_proof(notebook: Notebook, night: Night, a: Thing, b: Thing) {
  require notebook.is_record_of(night)

  claim notebook.order.fell_before(a, b) == every telling: Telling {
    if telling.fits_evidence(night, notebook.dragged) { telling.minute(a) < telling.minute(b) }
  }

  telling = Telling {
    minutes: range_list(0, thing_count)
      .map(index => sunk(notebook.order, night, b, thing_at(index))),
  }

  prove every thing: Thing {
    telling.minute(thing) == sunk(notebook.order, night, b, thing)
  }

  prove telling.fits_evidence(night, notebook.dragged)
}

// When a thing falls in a telling that moves `under`, and all that's known to precede it, far
// earlier.
pub spec fn sunk(order: Order, night: Night, under: Thing, thing: Thing) -> Int {
  night.minute(thing) - if order.is_or_fell_before(thing, under) { night_span() } else { 0 }
}
