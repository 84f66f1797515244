// Where the clues say to drag next. This sees only the notebook, as the player does.
import ./night { Suspect, Thing, anchor_of }
import ./notebook { Alibi, Notebook }
import ./places { Place }

pub data Lead { place: Place, reason: Reason }

pub type Reason = severed_end | meeting(Meeting)

// Two things that lie together, and would give the suspect this alibi if they lie the right way up.
// For `late`, the marker is known to have fallen after the cut, and the link no later than the
// suspect's anchor, so the hope is that the link is on top. For `early`, it's all the other way.
pub data Meeting { suspect: Suspect, alibi: Alibi, marker: Thing, link: Thing }

pub fn leads(notebook: Notebook) -> List<Lead> {
  Place.all.filter_map(place => reason_to_drag(notebook, place)
    .map(reason => Lead { place, reason }))
}

fn reason_to_drag(notebook: Notebook, place: Place) -> Reason? {
  if notebook.dragged.has(place) { return none }
  things = notebook.things_at(place)
  if things.has(:cable) { return :severed_end }

  for suspect in notebook.without_alibi() {
    for marker in things {
      for link in things {
        for alibi in Alibi.all {
          meeting = Meeting { suspect, alibi, marker, link }
          if meeting.is_promising(notebook) { return :meeting(meeting) }
        }
      }
    }
  }

  none
}

fn Meeting.is_promising(self, notebook: Notebook) -> Bool {
  order = notebook.order
  anchor = anchor_of(@suspect)
  match @alibi {
    :late => order.fell_before(:cable, @marker)
      and order.is_or_fell_before(@link, anchor)
      and not order.is_or_fell_before(@link, @marker)
    :early => order.fell_before(@marker, :cable)
      and order.is_or_fell_before(anchor, @link)
      and not order.is_or_fell_before(@marker, @link)
  }
}
