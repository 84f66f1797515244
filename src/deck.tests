import ./night { all_suspects, all_things }
import ./puzzle { night_for }
import ./reader { Reader }
import ./session { sample_session }
import ./typing { last_reply }

test "a haul is told from top to bottom, with where each long thing leads" {
  var session = sample_session()
  expect session.reply("drag kettle").text().starts_with("""

    The grapnel goes down at Kettle Rock. The swell boils around the rock while
    you wait. Up comes a tangle:

      On top: Morag's anchor rope, sawn through, with crumbs in the cut. It trails
              off to Gull Ledge.
      Below:  Ewan's bicycle bell, which gives one wet ting.
      Bottom: A SEVERED END of the cable, its glass threads glittering. A furrow
              in the mud runs to the other end, at Chapel Point.
    """)
}

test "a sixth haul shows nothing" {
  expect last_reply(sample_session(), ["drag 1", "drag 2", "drag 3", "drag 4", "drag 5", "drag 6"])
    == "The mate shakes her head. The tide has turned, and the grapnel is stowed. Radio whoever you can clear, and then name the last."
}

test "the confessions, the meter, the tangles and their far ends are printed as the night has them" (
  seed: Int,
  places: [Place; 7],
) {
  night = night_for(seed)
  var reader = Reader.after(seed, []), dragged = List<Place>()
  expect reader.accounts == all_suspects.map(suspect => night.account(suspect))
  for place in places {
    var shown = Set<(Thing, Place)>()
    for thing in all_things {
      fall = night.fall(thing)
      shown.add((thing, fall.place))
      if fall.far_end is some(far_end) and (dragged.has(fall.place) or dragged.has(far_end)) {
        shown.add((thing, far_end))
      }
    }

    expect reader.sightings == shown
    expect reader.tangles == Map.of(dragged, hauled => (hauled, night.tangle(hauled)))

    reader.drag(place)
    if dragged.size < 5 { dragged.push_unique(place) }
  }
}
