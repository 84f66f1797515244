// Why the three reasons miss no kind of proof. Whoever can't be cleared did it on some night that
// has shown the player just the same. None of this is built into the program.
import ./chains { clearing_is_proof }
import ./evidence { Telling, is_proved_innocent, is_seen_with_an_end, look_alike, seen_far_end }
import ./night { Fall, Night, Suspect, Thing, thing_at, thing_count }
import ./notebook { Notebook }
import ./places { Place }

pub proof fn clearing_is_certainty(notebook: Notebook, night: Night, suspect: Suspect) {
  require notebook.is_record_of(night)

  claim notebook.can_clear(suspect) == every other: Night {
    if look_alike(night, other, notebook.dragged) { other.culprit != suspect }
  }

  dragged = notebook.dragged
  clearing_is_proof(notebook, night, suspect)
  prove every other: Night {
    if look_alike(night, other, dragged) { not is_proved_innocent(night, dragged, other.culprit) }
  } by {
    twin_casts_doubt(night, other, dragged)
  }

  prove every telling: Telling {
    if telling.fits_evidence(night, dragged)
        and telling.blames(suspect)
        and not is_seen_with_an_end(night, dragged, suspect) {
      any other: Night {
        look_alike(night, other, dragged) and other.culprit == suspect
      }
    }
  } by {
    telling_has_a_twin(telling, night, dragged, suspect)
  }
}

proof fn twin_casts_doubt(night: Night, other: Night, dragged: [Place]) {
  require look_alike(night, other, dragged)

  claim not is_proved_innocent(night, dragged, other.culprit)

  telling = Telling {
    minutes: range_list(0, thing_count).map(index => other.minute(thing_at(index))),
  }

  prove every thing: Thing { telling.minute(thing) == other.minute(thing) }

  // The other night's own history fits what was seen, and blames its culprit.
  prove telling.fits_evidence(night, dragged)
  prove telling.blames(other.culprit)
}

proof fn telling_has_a_twin(telling: Telling, night: Night, dragged: [Place], suspect: Suspect) {
  require telling.fits_evidence(night, dragged), telling.blames(suspect)
  require not is_seen_with_an_end(night, dragged, suspect)

  claim any other: Night {
    look_alike(night, other, dragged) and other.culprit == suspect
  }

  prove every a: Thing {
    every b: Thing {
      (rank(telling, a) < rank(telling, b)) == (telling.minute(a) < telling.minute(b))
    }
  } by {
    earlier_counts_fewer(telling, a, b, thing_count)
    earlier_counts_fewer(telling, b, a, thing_count)
  }

  falls = twin_falls(telling, night, dragged, thing_count)
  twin = Night.from_falls(suspect, falls)
  prove twin is not none
  if twin is some(other) {
    prove every thing: Thing {
      other.minute(thing) == rank(telling, thing)
        and other.fall(thing).place == night.fall(thing).place
        and other.fall(thing).far_end == seen_far_end(night, dragged, thing)
    }

    prove look_alike(night, other, dragged)
  }
}

// Fills in the things whose index is below `end`.
spec fn twin_falls(
  telling: Telling,
  night: Night,
  dragged: [Place],
  end: Int,
) -> [Fall; thing_count] {
  claim if end <= thing_count {
    every index in 0..end {
      result[index] == twin_fall(telling, night, dragged, thing_at(index))
    }
  }

  if end <= 0 or end > thing_count { return [night.fall(:cable); thing_count] }
  var falls = twin_falls(telling, night, dragged, end - 1)
  falls[end - 1] = twin_fall(telling, night, dragged, thing_at(end - 1))
  falls
}

// A far end that hasn't been seen is left out, so that it can't lie with a severed end.
spec fn twin_fall(telling: Telling, night: Night, dragged: [Place], thing: Thing) -> Fall {
  Fall {
    minute: rank(telling, thing),
    place: night.fall(thing).place,
    far_end: seen_far_end(night, dragged, thing),
  }
}

// A telling's minutes can be any size, so a night uses the number of things that fell earlier.
spec fn rank(telling: Telling, thing: Thing) -> Int { count_earlier(telling, thing, thing_count) }

// This counts among the things whose index is below `end`.
spec fn count_earlier(telling: Telling, thing: Thing, end: Int) -> Int {
  claim 0 <= result <= max(end, 0)

  if end <= 0 or end > thing_count { return 0 }
  count_earlier(telling, thing, end - 1)
    + Int(telling.minute(thing_at(end - 1)) < telling.minute(thing))
}

proof fn earlier_counts_fewer(telling: Telling, a: Thing, b: Thing, end: Int) {
  require 0 <= end <= thing_count

  claim if telling.minute(a) <= telling.minute(b) {
    count_earlier(telling, a, end) + Int(a.index() < end and telling.minute(a) < telling.minute(b))
      <= count_earlier(telling, b, end)
  }

  if end > 0 { earlier_counts_fewer(telling, a, b, end - 1) }
}
