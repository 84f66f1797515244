// The single history of the night: what fell to the seabed, where and when. Each islander's
// account and each tangle is read from it, which is why they can't disagree.
import ./places { Place }

pub const suspect_count = 5
pub type Suspect = Int where 0 <= it < suspect_count
pub const all_suspects: List<Suspect> = [0, 1, 2, 3, 4]

// Everyone lost three things: an anchor with its rope, something small and something long.
pub type Gear = anchor | keepsake | line

// The cable counts as a thing that fell, since its severed ends landed on whatever was there.
pub type Thing = cable | gear(Suspect, Gear)

pub const thing_count = 16
pub type ThingIndex = Int where 0 <= it < thing_count
pub const all_things: List<Thing> = List.filled_by(thing_count, index => thing_at(index))

pub fn anchor_of(suspect: Suspect) -> Thing { :gear(suspect, :anchor) }

pub fn thing_at(index: ThingIndex) -> Thing {
  claim result.index() == index

  if index == thing_count - 1 { :cable } else { :gear(index / 3, Gear.all[index % 3]) }
}

pub fn Thing.index(self) -> ThingIndex {
  match self {
    :cable => thing_count - 1
    :gear(suspect, gear) => suspect * 3 + Int(gear)
  }
}

pub fn Thing.owner(self) -> Suspect? {
  match self {
    :cable => none
    :gear(suspect, _) => suspect
  }
}

// A thing went down at `place`. If it's long, its other end lies at `far_end`, which nobody saw.
// Minutes are counted from nightfall.
pub data Fall { minute: Int, place: Place, far_end: Place? }

pub fn Fall.lies_at(self, place: Place) -> Bool { @place == place or @far_end == place }

// `falls` is in the order of `all_things`.
pub type Night { pub readonly culprit: Suspect, falls: [Fall; thing_count] }
  claim is_coherent(@culprit, @falls)

// The cable parted at the moment that the culprit's anchor fell. Nothing else happened at once,
// and those two lie apart, so any two things in a tangle have a definite order.
fn is_coherent(culprit: Suspect, falls: [Fall; thing_count]) -> Bool {
  cut = Thing.cable.index()
  blow = anchor_of(culprit).index()
  falls[cut].minute == falls[blow].minute
    and not falls[cut].lies_at(falls[blow].place)
    and not (falls[blow].far_end is some(far_end) and falls[cut].lies_at(far_end))
    and every a in 0..cut {
      every b in 0..a { falls[a].minute != falls[b].minute }
    }
}

// Returns none if the falls don't make a coherent history.
pub fn Night.from_falls(culprit: Suspect, falls: [Fall; thing_count]) -> Night? {
  if is_coherent(culprit, falls) { Night { culprit, falls } } else { none }
}

pub fn Night.fall(self, thing: Thing) -> Fall { @falls[thing.index()] }

pub fn Night.minute(self, thing: Thing) -> Int { @fall(thing).minute }

pub spec fn Night.is_earliest_first(self, things: [Thing]) -> Bool {
  every i in 0..things.size {
    every j in 0..i { @minute(things[j]) < @minute(things[i]) }
  }
}

// What one islander lost, earliest first.
pub fn Night.account(self, suspect: Suspect) -> List<Thing> {
  claim @is_earliest_first(result)
  claim every thing: Thing { result.has(thing) == (thing.owner() == suspect) }

  @earliest_first(all_things.filter(thing => thing.owner() == suspect))
}

// What lies at one place, from the bottom up.
pub fn Night.tangle(self, place: Place) -> List<Thing> {
  claim @is_earliest_first(result)
  claim every thing: Thing { result.has(thing) == @fall(thing).lies_at(place) }

  @earliest_first(all_things.filter(thing => @fall(thing).lies_at(place)))
}

// All that fell, earliest first. The cable comes just after the anchor that cut it.
pub fn Night.history(self) -> List<Thing> {
  claim result.size == thing_count and every thing: Thing { result.has(thing) }
  claim result.map(thing => @minute(thing)).is_sorted()

  @earliest_first(all_things)
}

fn Night.earliest_first(self, things: [Thing]) -> List<Thing> {
  proved require things.all_distinct(thing => thing)
  claim every thing: Thing { result.has(thing) == things.has(thing) }
  claim if not (things.has(:cable) and things.has(anchor_of(@culprit))) {
    @is_earliest_first(result)
  }

  sorted = things.sorted_by(thing => @minute(thing))

  // No thing appears twice, and only the cable and the culprit's anchor share a minute.
  proof permutation_distinct(sorted, things, thing => thing)

  sorted
}
