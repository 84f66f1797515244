import ./deck { tide_report }
import ./game { Game }
import ./reader { Reader }
import ./samples { sample_cast, sample_night }
import ./typing { one_line, say }

test "the chart has the accounts, the hauls and the far ends that they showed, and no more" {
  var game = Game.new(sample_night()), page = Page.new()
  _ = game.drag(:kettle)
  tell_chart(edit page, sample_cast(), game.notebook, game.cleared)
  expect page.text() == """

    What's known to lie where:
      1 Chapel Point   Tam's float line, the severed end
      2 Gull Ledge     Morag's anchor rope, Morag's bunting
      3 Herring Hole   Bea's anchor rope
      4 Kettle Rock    HAULED: Morag's anchor rope over Ewan's bicycle bell over
                       the severed end
      5 Mussel Bank    Ewan's red twine, Bea's handbell
      6 Otter Steps    Priya's anchor rope, Tam's crab pot
      7 Puffin Stack   Ewan's anchor rope, Priya's soup flask
      8 Seal Skerry    Morag's cake tin, Bea's kite string
      9 Widow's Elbow  Priya's bandage, Tam's anchor rope

    What they lost, earliest first:
      Morag  cake tin, then ANCHOR, then bunting
      Ewan   bicycle bell, then red twine, then ANCHOR
      Priya  soup flask, then ANCHOR, then bandage
      Tam    ANCHOR, then float line, then crab pot
      Bea    ANCHOR, then handbell, then kite string
    """
}

// Things that haven't been hauled are listed by owner, so that their order is no clue.
test "the chart repeats what has been printed, and no more" (seed: Int, places: List<Place>) {
  var reader = Reader.after(seed, places), expected = "What's known to lie where:"
  for index, place in Place.all {
    things = reader.things_at(place).map(thing => reader.label(thing))
    listing = if reader.tangles.get(place) is some(tangle) {
      "HAULED: {tangle.reversed().map(thing => reader.label(thing)).join(" over ")}"
    } else if things.is_empty() {
      "-"
    } else {
      things.join(", ")
    }

    expected.add(" {index + 1} {place.title} {listing}")
  }

  expected.add(" What they lost, earliest first:")
  for suspect, account in reader.accounts {
    losses = account.map(thing => reader.noun(thing).replace("anchor rope", "ANCHOR"))
    expected.add(" {reader.people[suspect].name} {losses.join(", then ")}")
  }

  expect say(edit reader.session, "chart") == "{expected} {tide_report(5 - reader.tangles.size)}"
}
