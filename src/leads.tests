import ./puzzle { night_for }
import ./reader { Reader }
import ./samples { notebook_after, sample_night }

fn leads_after(places: [Place]) -> List<Lead> { leads(notebook_after(sample_night(), places)) }

test "the first lead is the end that the meter found" {
  expect leads_after([]) == [Lead { place: :kettle, clue: :severed_end }]
}

test "one severed end leads to the other" {
  expect leads_after([:kettle]).has(Lead { place: :chapel, clue: :severed_end })
}

test "a line from under the severed end leads to the anchor that it meets" {
  meeting = Meeting { suspect: 4, timing: :early, marker: :gear(3, :line), link: anchor_of(4) }
  expect leads_after([:kettle, :chapel]).has(Lead { place: :herring, clue: :meeting(meeting) })
}

test "a late anchor leads to something that was lost before another anchor" {
  meeting = Meeting { suspect: 2, timing: :late, marker: anchor_of(1), link: :gear(2, :keepsake) }
  expect leads_after([:kettle]).has(Lead { place: :puffin, clue: :meeting(meeting) })
}

// Suspect 1's line fell after the cut, and suspect 4's keepsake lies with it. But that was lost
// after suspect 4's anchor, so neither way up would say anything about the anchor.
test "a meeting that could prove nothing is no lead" {
  notebook = notebook_after(sample_night(), [:kettle])
  expect notebook.things_at(:mussel) == [:gear(1, :line), :gear(4, :keepsake)]
  expect leads(notebook).all(lead => lead.place != :mussel)
}

test "a place that's been dragged is no lead" { expect leads_after(Place.all).is_empty() }

test "the game's leads are those that the printed text gives, wherever one has dragged" (
  seed: Int,
  places: List<Place>,
) {
  reader = Reader.after(seed, places)
  notebook = notebook_after(night_for(seed), reader.tangles.keys())
  expect leads(notebook).map(lead => lead.place) == reader.leads()
}
