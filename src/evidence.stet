// What a player has been told or shown of a night, after dragging some places. Only claims use
// this. It's written from the night itself, so that the notebook can be held to it.
import ./night { Night, Suspect, Thing, anchor_of }
import ./places { Place }

// One islander's account has both things, or one of the tangles that were hauled.
pub spec fn are_seen_together(night: Night, dragged: [Place], a: Thing, b: Thing) -> Bool {
  (a.owner() is not none and a.owner() == b.owner()) or any place in dragged {
    night.fall(a).lies_at(place) and night.fall(b).lies_at(place)
  }
}

pub spec fn is_seen_before(night: Night, dragged: [Place], a: Thing, b: Thing) -> Bool {
  are_seen_together(night, dragged, a, b) and night.minute(a) < night.minute(b)
}

// An account or the meter gives one end of each thing. The other is seen once either is hauled.
pub spec fn seen_far_end(night: Night, dragged: [Place], thing: Thing) -> Place? {
  fall = night.fall(thing)
  if any place in dragged { fall.lies_at(place) } { fall.far_end } else { none }
}

pub spec fn is_seen_at(night: Night, dragged: [Place], thing: Thing, place: Place) -> Bool {
  night.fall(thing).place == place or seen_far_end(night, dragged, thing) == place
}

// A player who has dragged these places has been told and shown just the same of both nights.
pub spec fn look_alike(one: Night, other: Night, dragged: [Place]) -> Bool {
  opaque

  every a: Thing {
    one.fall(a).place == other.fall(a).place
      and seen_far_end(one, dragged, a) == seen_far_end(other, dragged, a)
      and every b: Thing {
        is_seen_before(one, dragged, a, b) == is_seen_before(other, dragged, a, b)
      }
  }
}

// One way that the night might have gone: a minute for each thing, by its index.
pub spec data Telling { minutes: List<Int> }

pub spec fn Telling.minute(self, thing: Thing) -> Int { @minutes.get(thing.index()) else 0 }

pub spec fn Telling.is_earliest_first(self, things: [Thing]) -> Bool {
  every i in 1..things.size { @minute(things[i - 1]) < @minute(things[i]) }
}

pub spec fn Telling.fits_evidence(self, night: Night, dragged: [Place]) -> Bool {
  every a: Thing {
    every b: Thing {
      if is_seen_before(night, dragged, a, b) { @minute(a) < @minute(b) }
    }
  }
}

// The suspect's anchor fell as the cable parted, and nothing else happened at once.
pub spec fn Telling.blames(self, suspect: Suspect) -> Bool {
  @minute(anchor_of(suspect)) == @minute(:cable) and every a: Thing {
    every b: Thing {
      if a != b and a != :cable and b != :cable { @minute(a) != @minute(b) }
    }
  }
}

pub spec fn is_proved_innocent(night: Night, dragged: [Place], suspect: Suspect) -> Bool {
  is_ruled_out_by_order(night, dragged, suspect) or is_seen_with_an_end(night, dragged, suspect)
}

pub spec fn is_seen_with_an_end(night: Night, dragged: [Place], suspect: Suspect) -> Bool {
  any place: Place {
    is_seen_at(night, dragged, anchor_of(suspect), place)
      and is_seen_at(night, dragged, :cable, place)
  }
}

pub spec fn is_ruled_out_by_order(night: Night, dragged: [Place], suspect: Suspect) -> Bool {
  every telling: Telling {
    if telling.fits_evidence(night, dragged) { not telling.blames(suspect) }
  }
}

// This is README.md's definition of a lead.
pub spec fn is_lead(night: Night, dragged: [Place], place: Place) -> Bool {
  opaque

  if dragged.has(place) { return false }
  if is_seen_at(night, dragged, :cable, place) { return true }
  any under: Thing {
    any over: Thing {
      is_seen_at(night, dragged, under, place)
        and is_seen_at(night, dragged, over, place)
        and any suspect: Suspect { would_clear(night, dragged, under, over, suspect) }
    }
  }
}

// The two things could lie this way up, and that would rule out someone who isn't ruled out yet.
pub spec fn would_clear(
  night: Night,
  dragged: [Place],
  under: Thing,
  over: Thing,
  suspect: Suspect,
) -> Bool {
  opaque

  not is_proved_innocent(night, dragged, suspect)
    and (any telling: Telling { telling.fits_with(night, dragged, under, over) })
    and every telling: Telling {
      if telling.fits_with(night, dragged, under, over) { not telling.blames(suspect) }
    }
}

pub spec fn Telling.fits_with(
  self,
  night: Night,
  dragged: [Place],
  under: Thing,
  over: Thing,
) -> Bool {
  @fits_evidence(night, dragged) and @minute(under) < @minute(over)
}

// The evidence rules out everyone but the culprit.
pub spec fn is_decided(night: Night, dragged: [Place]) -> Bool {
  every suspect: Suspect {
    is_proved_innocent(night, dragged, suspect) == (suspect != night.culprit)
  }
}

// Until the night is decided there's a haul left and a lead to spend it on, whichever leads are
// picked.
pub spec fn is_on_course(night: Night, dragged: [Place]) -> Bool {
  decreases 5 - dragged.size

  if is_decided(night, dragged) { return true }
  if dragged.size >= 5 { return false }
  (any place: Place { is_lead(night, dragged, place) }) and every place: Place {
    if is_lead(night, dragged, place) { is_on_course(night, dragged + [place]) }
  }
}
