import ./samples { notebook_after, sample_night }

test "the accounts alone clear nobody" {
  expect Notebook.open(sample_night()).untimed() == [0, 1, 2, 3, 4]
}

test "an anchor rope over a keepsake that rests on the severed end came too late" {
  expect notebook_after(sample_night(), [:kettle]).timing(0) == :late
}

test "an anchor that was dropped after something on the severed end came too late" {
  expect notebook_after(sample_night(), [:kettle]).timing(1) == :late
}

test "an anchor that was dropped before something under the severed end came too early" {
  expect notebook_after(sample_night(), [:chapel]).timing(3) == :early
}

test "two hauls can prove what neither does alone" {
  expect notebook_after(sample_night(), [each(Place.chapel, Place.herring)]).timing(4) is none
  expect notebook_after(sample_night(), [:chapel, :herring]).timing(4) == :early
}

test "dragging everywhere leaves the culprit" {
  notebook = notebook_after(sample_night(), Place.all)
  expect notebook.untimed() == [2]
  expect notebook.is_solved()
}

test "a far end is unknown until the thing is hauled up" {
  expect notebook_after(sample_night(), []).things_at(:chapel) == [:gear(3, :line)]
  expect notebook_after(sample_night(), [:kettle]).things_at(:chapel) == [:gear(3, :line), :cable]
}
