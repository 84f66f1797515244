import ./samples { sample_cast, sample_night }

fn sample_session() -> Session {
  Session { seed: 1, cast: sample_cast(), game: Game.new(sample_night()) }
}

// Returns the reply to the last line, as one line.
fn Session.play(edit self, lines: [Str]) -> Text {
  var reply = ""
  for line in lines { reply = @reply(line).text().words().list().join(" ") }
  reply
}

fn last_reply(lines: [Str]) -> Text {
  var session = sample_session()
  session.play(lines)
}

test "a haul is told from top to bottom, with where each long thing leads" {
  var session = sample_session()
  expect session.reply("drag kettle").text().starts_with("""

    The grapnel goes down at Kettle Rock. The swell boils around the rock while
    you wait. Up comes a tangle:

      On top: Morag's anchor rope, sawn through, with crumbs in the cut. It trails
              off to Gull Ledge.
      Below:  Ewan's bicycle bell, which gives one wet ting.
      Bottom: A SEVERED END of the cable, its glass threads glittering. A furrow
              in the mud runs to the other end, at Chapel Point.
    """)
}

test "slips and repeats cost no haul" {
  expect last_reply(["drag 4", "drga 1", "drag 1 2", "", "help", "drag 4"])
    == "You've already had up all that there is at Kettle Rock. There's time for 4 more hauls."
}

test "a sixth haul shows nothing" {
  expect last_reply(["drag 1", "drag 2", "drag 3", "drag 4", "drag 5", "drag 6"])
    == "The mate shakes her head. The tide has turned, and the grapnel is stowed."
}

test "the chart and the confessions can be had again for nothing" {
  expect last_reply(["ask the baker"]).starts_with("MORAG, the baker")
  expect last_reply(["drag 4", "ask tam", "chart"]).ends_with("There's time for 4 more hauls.")
}
