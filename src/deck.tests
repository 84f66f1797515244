import ./night { all_suspects, all_things }
import ./puzzle { night_for }
import ./reader { Reader }

test "the confessions, the meter, the tangles and their far ends are printed as the night has them" (
  seed: Int,
  places: [Place; 7],
) {
  night = night_for(seed)
  var reader = Reader.after(seed, []), dragged = List<Place>()
  expect reader.accounts == all_suspects.map(suspect => night.account(suspect))
  for place in places {
    var shown = Set<(Thing, Place)>()
    for thing in all_things {
      fall = night.fall(thing)
      shown.add((thing, fall.place))
      if fall.far_end is some(far_end) and (dragged.has(fall.place) or dragged.has(far_end)) {
        shown.add((thing, far_end))
      }
    }

    expect reader.sightings == shown
    expect reader.tangles == Map.of(dragged, hauled => (hauled, night.tangle(hauled)))

    reader.drag(place)
    if dragged.size < 5 { dragged.push_unique(place) }
  }
}
