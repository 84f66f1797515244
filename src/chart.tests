import ./game { Game }
import ./samples { sample_cast, sample_night }

test "the chart has the accounts, the hauls and the far ends that they showed, and no more" {
  var game = Game.new(sample_night()), page = Page.new()
  _ = game.drag(:kettle)
  tell_chart(edit page, sample_cast(), game.notebook, game.cleared)
  expect page.text() == """

    What's known to lie where:
      1 Chapel Point   Tam's float line, the severed end
      2 Gull Ledge     Morag's anchor rope, Morag's bunting
      3 Herring Hole   Bea's anchor rope
      4 Kettle Rock    HAULED: Morag's anchor rope over Ewan's bicycle bell over
                       the severed end
      5 Mussel Bank    Ewan's red twine, Bea's handbell
      6 Otter Steps    Priya's anchor rope, Tam's crab pot
      7 Puffin Stack   Ewan's anchor rope, Priya's soup flask
      8 Seal Skerry    Morag's cake tin, Bea's kite string
      9 Widow's Elbow  Priya's bandage, Tam's anchor rope

    What they lost, earliest first:
      Morag  cake tin, then ANCHOR, then bunting
      Ewan   bicycle bell, then red twine, then ANCHOR
      Priya  soup flask, then ANCHOR, then bandage
      Tam    ANCHOR, then float line, then crab pot
      Bea    ANCHOR, then handbell, then kite string
    """
}
