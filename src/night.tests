import ./samples { sample_falls, sample_night }

test "each thing has an index of its own" (thing: Thing) {
  expect all_things[thing.index()] == thing
}

test "a tangle has what lies there, by either end, in the order that it fell" {
  expect sample_night().tangle(:kettle) == [:cable, :gear(1, :keepsake), :gear(0, :anchor)]
  expect sample_night().tangle(:chapel) == [:gear(3, :line), :cable]
}

test "an account has one islander's losses, in the order that they fell" {
  expect sample_night().account(1) == [:gear(1, :keepsake), :gear(1, :line), :gear(1, :anchor)]
}

test "the history has the cable part just after the culprit's anchor falls" {
  history = sample_night().history()
  expect history.size == thing_count
  expect history[7..9] == [:gear(2, :anchor), :cable]
}

test "a night that blames the wrong anchor is refused" {
  expect Night.from_falls(each(0, 1, 3, 4), sample_falls) is none
}

test "a night that leaves the order of a tangle open is refused" {
  var falls = sample_falls
  match each(0..3) {
    0 => falls[1].minute = falls[3].minute
    1 => falls[anchor_of(2).index()].place = :chapel
    else => falls[anchor_of(2).index()].far_end = :kettle
  }

  expect Night.from_falls(2, falls) is none
}
