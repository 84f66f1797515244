// Where the clues say to drag next. This sees only the notebook, as the player does.
part leads_proofs

import ./chains { clearing_is_proof, night_span, sunk }
import ./evidence { Telling, is_lead, would_clear }
import ./night { Night, Suspect, Thing, anchor_of, thing_at, thing_count }
import ./notebook { Notebook, Timing }
import ./order { Order }
import ./places { Place }

pub data Lead { place: Place, clue: Clue }

// Why a place is worth dragging.
pub type Clue = severed_end | meeting(Meeting)

// Two things that lie together, and would show this timing if they lie the right way up.
// For `late`, the marker is known to have fallen after the cut, and the link no later than the
// suspect's anchor, so the hope is that the link is on top. For `early`, it's all the other way.
pub data Meeting { suspect: Suspect, timing: Timing, marker: Thing, link: Thing }

pub fn leads(notebook: Notebook) -> List<Lead> {
  claim every night: Night {
    if notebook.is_record_of(night) {
      every place: Place {
        result.any(lead => lead.place == place) == is_lead(night, notebook.dragged, place)
      }
    }
  }

  prove every night: Night {
    every place: Place {
      if notebook.is_record_of(night) {
        is_lead(night, notebook.dragged, place) == is_lead_for(notebook, notebook.in_doubt(), place)
      }
    }
  } by {
    lead_is_for_those_in_doubt(notebook, night, place)
  }

  leads_for(notebook, notebook.in_doubt())
}

// The leads, and also the places that might time an anchor that's known to lie with an end. That
// end is a lead until the anchor is timed, so these never outlast the leads.
pub fn timing_leads(notebook: Notebook) -> List<Lead> {
  claim every night: Night {
    if notebook.is_record_of(night) {
      every place: Place {
        if is_lead(night, notebook.dragged, place) { result.any(lead => lead.place == place) }
      }
    }
  }

  claim every night: Night {
    if notebook.is_record_of(night) and not result.is_empty() {
      any place: Place { is_lead(night, notebook.dragged, place) }
    }
  }

  prove every night: Night {
    every place: Place {
      if notebook.is_record_of(night) {
        is_lead(night, notebook.dragged, place) == is_lead_for(notebook, notebook.in_doubt(), place)
      }
    }
  } by {
    lead_is_for_those_in_doubt(notebook, night, place)
  }

  prove every night: Night {
    every suspect: Suspect {
      if notebook.is_record_of(night)
          and notebook.timing(suspect) is none
          and notebook.can_clear(suspect) {
        any place: Place { is_lead(night, notebook.dragged, place) }
      }
    }
  } by {
    untimed_end_is_a_lead(notebook, night, suspect)
  }

  found = leads_for(notebook, notebook.untimed())
  prove if not found.is_empty() { is_lead_for(notebook, notebook.untimed(), found[0].place) }
  found
}

fn leads_for(notebook: Notebook, suspects: [Suspect]) -> List<Lead> {
  proved require every suspect in suspects { notebook.timing(suspect) is none }
  claim every place: Place {
    result.any(lead => lead.place == place) == is_lead_for(notebook, suspects, place)
  }

  Place.all.filter_map(place => clue_at(notebook, suspects, place)
    .map(clue => Lead { place, clue }))
}

fn clue_at(notebook: Notebook, suspects: [Suspect], place: Place) -> Clue? {
  proved require every suspect in suspects { notebook.timing(suspect) is none }
  claim (result is not none) == is_lead_for(notebook, suspects, place)

  if notebook.dragged.has(place) { return none }
  things = notebook.things_at(place)
  if things.has(:cable) { return :severed_end }
  promising_meeting(notebook, suspects, things).map(meeting => :meeting(meeting))
}

fn promising_meeting(notebook: Notebook, suspects: [Suspect], things: [Thing]) -> Meeting? {
  proved require not things.has(:cable)
  proved require every suspect in suspects { notebook.timing(suspect) is none }
  claim (result is not none) == any suspect in suspects {
    any under in things {
      any over in things { completes_chain(notebook, under, over, suspect) }
    }
  }

  for done, suspect in suspects {
    invariant every other in suspects[..done] {
      every a in things {
        every b in things { not may_clear(notebook, other, a, b) }
      }
    }

    for marker in things {
      for link in things {
        for timing in Timing.all {
          meeting = Meeting { suspect, timing, marker, link }
          if meeting.is_promising(notebook) { return meeting }
        }
      }
    }
  }

  none
}

spec fn may_clear(notebook: Notebook, suspect: Suspect, marker: Thing, link: Thing) -> Bool {
  Meeting { suspect, timing: :early, marker, link }.is_promising(notebook)
    or Meeting { suspect, timing: :late, marker, link }.is_promising(notebook)
}

fn Meeting.is_promising(self, notebook: Notebook) -> Bool {
  order = notebook.order
  anchor = anchor_of(@suspect)
  match @timing {
    :late => order.fell_before(:cable, @marker)
      and order.is_or_fell_before(@link, anchor)
      and not order.is_or_fell_before(@link, @marker)
    :early => order.fell_before(@marker, :cable)
      and order.is_or_fell_before(anchor, @link)
      and not order.is_or_fell_before(@marker, @link)
  }
}
