import ./night { Fall, Gear, Night, Thing, all_suspects, all_things, anchor_of, thing_count }
import ./samples { sample_cast, sample_night }
import ./typing { last_reply, say, say_all }

// A session's fields are private, so the tests of other modules use these.
pub fn session_with(take game: Game, take cast: Cast, seed: Int, is_hard: Bool = false) -> Session {
  Session { seed, is_hard, cast, game }
}

pub fn game_of(session: Session) -> read Game { session.game }

pub fn cast_of(session: Session) -> read Cast { session.cast }

pub fn sample_session() -> Session {
  session_with(Game.new(sample_night()), sample_cast(), seed: 1)
}

test "a haul is told from top to bottom, with where each long thing leads" {
  var session = sample_session()
  expect session.reply("drag kettle").text().starts_with("""

    The grapnel goes down at Kettle Rock. The swell boils around the rock while
    you wait. Up comes a tangle:

      On top: Morag's anchor rope, sawn through, with crumbs in the cut. It trails
              off to Gull Ledge.
      Below:  Ewan's bicycle bell, which gives one wet ting.
      Bottom: A SEVERED END of the cable, its glass threads glittering. A furrow
              in the mud runs to the other end, at Chapel Point.
    """)
}

test "slips and repeats cost no haul" {
  expect last_reply(sample_session(), ["drag 4", "drga 1", "drag 1 2", "", "help", "drag 4"])
    == "You've already had up all that there is at Kettle Rock. There's time for 4 more hauls."
}

test "a line that's only partly understood costs no haul" {
  line = each(
    "drag for her anchor",
    "drag the sea bed",
    "drag the sea",
    "drag 2 or 4?",
    "drag gull or ketle",
    "drag anywhere but 5",
  )

  expect last_reply(sample_session(), [line, "chart"]).ends_with("There's time for 5 more hauls.")
}

test "a line that's only partly understood doesn't end the game" {
  var session = sample_session()
  _ = say_all(edit session, [
    "name tam",
    each("yes, no wait", "yes, name priya", "quit calling her"),
  ])
  expect not session.is_over
}

test "a sixth haul shows nothing" {
  expect last_reply(sample_session(), ["drag 1", "drag 2", "drag 3", "drag 4", "drag 5", "drag 6"])
    == "The mate shakes her head. The tide has turned, and the grapnel is stowed. Radio whoever you can clear, and then name the last."
}

test "the chart and the confessions can be had again for nothing" {
  expect last_reply(sample_session(), ["ask the baker"]).starts_with("MORAG, the baker")
  expect last_reply(sample_session(), ["drag 4", "ask tam", "chart"])
    .ends_with("There's time for 4 more hauls.")
}

test "the help has a row for following, under the chart's" {
  expect last_reply(sample_session(), ["help"])
    .contains("know so far follow THING see where one thing lies, and what's with it ask NAME")
}

test "a call reads out the proof, and is answered with relief" {
  reply = last_reply(sample_session(), ["drag kettle", "radio ewan late"])
  expect reply.contains(
    "At Kettle Rock, your bicycle bell lay over the severed end. You lost the anchor rope after the bicycle bell."
  )
  expect reply.contains("You were too late.") and reply.contains("so I can sign for it")
  expect reply.ends_with("Morag, Priya, Tam and Bea are still awake.")
}

test "an early proof can go through an account" {
  expect last_reply(sample_session(), ["drag chapel", "radio tam early"]).contains(
    "At Chapel Point, your float line lay under the severed end. You lost the anchor rope before the float line. Your anchor was down"
  )
}

test "a proof can run through someone else's gear" {
  reply = last_reply(sample_session(), ["drag chapel", "drag herring", "radio bea early"])
  expect reply.contains("At Chapel Point, Tam's float line lay under the severed end.")
  expect reply.contains("At Herring Hole, your anchor rope lay under Tam's float line.")
}

test "someone whose anchor lies with an end can be cleared after the tide has turned" {
  var session = Session.new(0)
  _ = say_all(edit session, ["drag 1", "drag 2", "drag 3", "drag 4", "drag 9"])
  _ = say_all(edit session, ["radio yusuf early", "radio oskar early", "radio morag early"])
  reply = say(edit session, "radio nuala end")
  expect reply.starts_with(
    "\"Nuala, this is the repair ship. Your anchor rope lies with a severed end at Otter Steps, so it fell either before the cut or after it. It wasn't you.\" The radio hisses for a moment. \"D'you hear that, Fly?"
  )
  expect reply.ends_with("Only one is still burning, and it's time to name the last.")
  expect say(edit session, "name tam").contains("4 of 4 cleared, 5 hauls, 0 hasty calls")
}

test "an end clears someone before the first haul, and the chart gives their timing once it's known" {
  var session = Session.new(2)
  expect say(edit session, "radio priya early").starts_with("\"Too early?\" says Priya.")
  expect say(edit session, "radio priya late").starts_with("\"Too late?\" says Priya.")
  expect say(edit session, "radio priya").ends_with("Was Priya too early, or too late?\"")
  expect say(edit session, "end").contains("lies with a severed end at Kettle Rock, so")
  expect say(edit session, "chart").contains("then bandage (asleep: with an end) Nuala")
  expect say(edit session, "radio priya end") == "Priya is in the clear, and fast asleep."
  expect say(edit session, "drag kettle").contains("then bandage (asleep: too late) Nuala")
}

// Tam did it. Nuala's anchor does lie with an end, and Yusuf can be proved too early.
test "an end that isn't on the chart is a hasty call, true or not" {
  var session = Session.new(0)
  for name in ["Tam", "Nuala", "Morag"] {
    expect say(edit session, "radio {name} end").starts_with("\"With a severed end?\" says {name}.")
  }

  expect say_all(edit session, ["drag herring", "radio morag end"])
    .contains("end at Widow's Elbow, so")
  expect say(edit session, "drag widow").contains("then ANCHOR (asleep: too early)")
  for name in ["Yusuf", "Tam"] {
    expect say(edit session, "radio {name} end").starts_with("\"With a severed end?\" says {name}.")
  }

  expect session.game.hasty_calls == 5
}

test "of two places with an end, the call gives the lower-numbered, hauled or not" {
  var session = Session.new(5)
  expect say_all(edit session, ["drag widow", "radio oskar end"]).contains("end at Otter Steps, so")
  expect say(edit session, "chart").contains("then string of lights (asleep: too early)")
}

test "the help has a row for an end, under the other radio row" {
  expect last_reply(sample_session(), ["help"]).contains(
    "or after it radio NAME end clear someone whose anchor lies with a severed end name NAME"
  )
}

test "a call without a reason asks for one, and waits through a slip but not a command" {
  expect last_reply(sample_session(), ["drag 4", "radio morag"])
    .ends_with("Was Morag too early, or too late?\"")
  expect last_reply(sample_session(), ["drag 4", "radio morag", "ltae", "", "late"])
    .contains("It wasn't you.")
  expect last_reply(sample_session(), ["drag 4", "radio morag", "chart", "late"])
    .starts_with("Who was?")
}

test "someone who's been cleared stays asleep" {
  expect last_reply(sample_session(), [
    "drag 4",
    "radio morag late",
    each("radio morag", "radio morag early"),
  ]) == "Morag is in the clear, and fast asleep."
  expect last_reply(sample_session(), ["drag 4", "radio morag late", "chart"])
    .contains("bunting (asleep: too late)")
}

// Players pass seeds on to each other, so a change to this number breaks a promise. It moves if the
// drawing changes, or the check of fairness, or the order of the islanders.
test "the first hundred seeds give the nights and the casts that they always have" {
  var facts = ""
  for seed in 0..100 {
    session = Session.new(seed)
    facts.add("{session.cast.names(all_suspects)} {session.game.night.culprit}")
    for thing in all_things {
      fall = session.game.night.fall(thing)
      facts.add(" {fall.minute} {fall.place.number()} {fall.far_end?.number() else 0}")
    }
  }

  var checksum = 0
  for byte in facts.bytes { checksum = (checksum * 257 + byte) % 1_000_000_007 }
  expect checksum == 399_020_294
}

type Typed = command(Verb, Int, Text) | working(Int, Text, Text) | anything(Text)
type Verb = drag | radio | early | late | end | ask | chart | follow | hint | help | accuse | yes

test "nothing that's typed breaks the game or overflows a line" (seed: Int, typed: List<Typed>) {
  var session = Session.new(seed, is_hard: each(false, true))
  cast = Cast.for_seed(seed)
  expect session.opening().lines.all(line => line.size <= 78)
  for each_line in typed {
    line = match each_line {
      :command(verb, pick, rest) =>
        "{verb.name} {pick.floor_mod(9) + 1} {cast.name(pick.floor_mod(5))} {rest}"
      :working(pick, before, list) =>
        "radio {cast.name(pick.floor_mod(5))} late {before}because {list}"
      :anything(text) => text
    }

    expect session.reply(line).lines.all(printed => printed.size <= 78)
    if session.is_over { break }
  }
}
