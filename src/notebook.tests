import ./samples { notebook_after, sample_night }

test "the accounts alone clear nobody" {
  expect Notebook.open(sample_night()).without_alibi() == [0, 1, 2, 3, 4]
}

test "an anchor rope over a crab pot that rests on the severed end came too late" {
  expect notebook_after(sample_night(), [:kettle]).alibi(0) == :late
}

test "an anchor that was dropped after something on the severed end came too late" {
  expect notebook_after(sample_night(), [:kettle]).alibi(1) == :late
}

test "an anchor that was dropped before something under the severed end came too early" {
  expect notebook_after(sample_night(), [:chapel]).alibi(3) == :early
}

test "two hauls can prove what neither does alone" {
  expect notebook_after(sample_night(), [each(Place.chapel, Place.herring)]).alibi(4) is none
  expect notebook_after(sample_night(), [:chapel, :herring]).alibi(4) == :early
}

test "dragging everywhere leaves the culprit" {
  notebook = notebook_after(sample_night(), Place.all)
  expect notebook.without_alibi() == [2]
  expect notebook.is_solved()
}

test "a far end is unknown until the thing is hauled up" {
  expect notebook_after(sample_night(), []).things_at(:chapel) == [:gear(3, :line)]
  expect notebook_after(sample_night(), [:kettle]).things_at(:chapel) == [:gear(3, :line), :cable]
}
