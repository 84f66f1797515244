import ./places { Place }
import ./samples { notebook_after, sample_cast, sample_night }

fn advice_after(places: [Place], awake: [Suspect]) -> Text {
  notebook = notebook_after(sample_night(), places)
  advice(sample_cast(), notebook, awake, 5 - places.size).replace("\n", " ")
}

expect advice_after([], [0, 1, 2, 3, 4]).ends_with("I'd drag Kettle Rock.")

expect advice_after([:kettle], [1, 2, 3, 4])
  .starts_with("There's enough on deck to let Ewan sleep.")

expect advice_after([:kettle, :chapel, :herring], [2]) == "There's only Priya left. Go gently."

test "the mate says why a lead might clear someone" {
  expect advice_after([:kettle, :chapel, :gull], [2, 4]).starts_with(
    "We know that Tam's float line fell before the cut, and lies with Bea's anchor rope. If we find Bea's anchor rope underneath, then Bea was too early."
  )
}

test "once the tide has turned, the mate gives no lead" {
  expect advice_after([:gull, :mussel, :otter, :puffin, :widow], [0, 1, 2, 3, 4])
    .ends_with("on a guess.")
}
