// What a player has been told or shown of a night, after dragging some places. Only claims use
// this. It's written from the night itself, so that the notebook can be held to it.
import ./night { Night, Thing }
import ./places { Place }

// One islander's account has both things, or one of the tangles that were hauled.
pub spec fn are_seen_together(night: Night, dragged: [Place], a: Thing, b: Thing) -> Bool {
  (a.owner() is not none and a.owner() == b.owner()) or any place in dragged {
    night.fall(a).lies_at(place) and night.fall(b).lies_at(place)
  }
}

pub spec fn is_seen_before(night: Night, dragged: [Place], a: Thing, b: Thing) -> Bool {
  are_seen_together(night, dragged, a, b) and night.minute(a) < night.minute(b)
}
