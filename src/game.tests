import ./night { Thing, anchor_of }
import ./samples { sample_falls, sample_night }

test "the tide turns after five hauls" {
  var game = Game.new(sample_night())
  for place in Place.all[..5] { expect game.drag(place) == :hauled }
  expect game.drag(:widow) == :tide_has_turned
  expect game.notebook.dragged == Place.all[..5]
}

test "dragging a place again costs nothing" {
  var game = Game.new(sample_night())
  expect game.drag(:kettle) == :hauled
  expect game.drag(:kettle) == :already_dragged
  expect game.hauls_left() == 4
}

test "a call needs evidence, even if what it says is true" {
  var game = Game.new(sample_night())
  expect game.radio(0, :late) == :unproved
  _ = game.drag(:kettle)
  expect game.radio(0, :early) == :unproved
  expect game.radio(0, :late) == :cleared
  expect game.radio(0, :late) == :already_cleared
  expect game.hasty_calls == 2
  expect game.awake() == [1, 2, 3, 4]
}

test "the radio still works after the tide has turned, for all but the culprit" {
  var game = Game.new(sample_night())
  for place in Place.all[..5] { _ = game.drag(place) }
  for suspect in all_suspects {
    for reason in Reason.all { _ = game.radio(suspect, reason) }
  }

  expect game.awake() == [2]
}

test "an anchor that's known to lie with a severed end is a reason, but has no timing until it's hauled" {
  var falls = sample_falls
  falls[anchor_of(4).index()].place = falls[Thing.cable.index()].place
  var game = Game.new(Night.from_falls(2, falls) else panic("the night is still coherent"))
  expect game.radio(4, each(Reason.early, Reason.late)) == :unproved
  expect leads(game.notebook).map(lead => lead.place) == [:kettle]

  var unhauled = copy game
  expect unhauled.radio(4, :end) == :cleared

  _ = game.drag(:kettle)
  expect game.radio(4, each(Reason.early, Reason.end)) == :cleared
}

test "a working with a gap is a hasty call, even for someone who could be cleared" {
  var game = Game.new(sample_night())
  _ = game.drag(:kettle)
  leap = Working { suspect: 1, timing: :late, things: [:cable, anchor_of(1)] }
  whole = Working { ..leap, things: [:cable, :gear(1, :keepsake), anchor_of(1)] }
  expect game.show_working(leap) == :unproved(Gap { from: :cable, to: anchor_of(1) })
  expect game.cleared.is_empty()
  expect game.show_working(whole) is :cleared([_, _])
  expect game.show_working(each(leap, whole)) == :already_cleared
  expect game.cleared == [1] and game.hasty_calls == 1
}
