// Other nights that a player can't tell from the real one, as the slow model finds them.
import ./model { retell_blaming }
import ./night { Fall, Night, Suspect, all_suspects, all_things, anchor_of, thing_count }
import ./places { Place }
import ./samples { sample_night }

// A night that shows just what this one has at these places, but on which the suspect did it. Its
// minutes are all new, and a thing that hasn't been hauled has lost its far end.
pub fn twin_of(night: Night, dragged: [Place], suspect: Suspect) -> Night? {
  seen =
    all_suspects.map(teller => night.account(teller)) + dragged.map(place => night.tangle(place))
  story = try retell_blaming(suspect, seen)
  var falls = [Fall { minute: 0, place: :chapel, far_end: none }; thing_count]
  for thing in all_things {
    fall = night.fall(thing)
    minute = story.find(if thing == :cable { anchor_of(suspect) } else { thing })
      else panic("all was told")
    is_hauled = dragged.any(place => fall.lies_at(place))
    falls[thing.index()] = Fall {
      minute,
      place: fall.place,
      far_end: if is_hauled { fall.far_end } else { none },
    }
  }

  Night.from_falls(suspect, falls)
}

test "after one haul, three people could have done it without a word being different" {
  expect all_suspects.filter(suspect => twin_of(sample_night(), [:kettle], suspect) is not none)
    == [2, 3, 4]
}
