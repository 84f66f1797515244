import ./samples { notebook_after, sample_cast, sample_night }

test "a confession gives each loss with its place, in the order that they happened" {
  var page = Page.new()
  tell_confession(edit page, sample_cast(), notebook_after(sample_night(), []), 0)
  expect page.text() == """

    MORAG, the baker, is still floury to the elbows.
      "My brother keeps the lighthouse. He turned sixty and wanted no fuss, so I
      rowed the fuss out to him.
      - First, at Seal Skerry, I bailed with the spare cake tin and threw out the
        tin as well.
      - Later, at Gull Ledge, I anchored to mend the icing, snagged something, and
        sawed through the rope with a bread knife.
      - Last, at Gull Ledge, I let the wind have the bunting.
      I felt it twang. Sixty years without a fuss, and now this."
    """
}

test "the opening says where to begin" {
  var page = Page.new()
  tell_arrival(edit page, sample_cast(), notebook_after(sample_night(), []), 1, is_hard: false)
  expect page.lines.join(" ").contains("One end's at Kettle Rock.")
}
