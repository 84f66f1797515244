import ./samples { sample_cast, sample_night }
import ./typing { hard_game, last_reply, not_caught, say, say_all }

// A session's fields are private, so the tests of other modules use these.
pub fn session_with(take game: Game, take cast: Cast, seed: Int, is_hard: Bool = false) -> Session {
  Session { seed, is_hard, cast, game }
}

pub fn game_of(session: Session) -> read Game { session.game }

pub fn cast_of(session: Session) -> read Cast { session.cast }

pub fn sample_session() -> Session {
  session_with(Game.new(sample_night()), sample_cast(), seed: 1)
}

test "slips and repeats cost no haul" {
  expect last_reply(sample_session(), ["drag 4", "drga 1", "drag 1 2", "", "help", "drag 4"])
    == "You've already had up all that there is at Kettle Rock. There's time for 4 more hauls."
}

test "a line that's only partly understood costs no haul" {
  line = each(
    "drag for her anchor",
    "drag the sea bed",
    "drag the sea",
    "drag 2 or 4?",
    "drag gull or ketle",
    "drag anywhere but 5",
  )

  expect last_reply(sample_session(), [line, "chart"]).ends_with("There's time for 5 more hauls.")
}

test "a line that's only partly understood doesn't end the game" {
  var session = sample_session()
  _ = say_all(edit session, [
    "name tam",
    each("yes, no wait", "yes, name priya", "quit calling her"),
  ])
  expect not session.is_over
}

test "a refused haul says why, and only a new place spends one" {
  var session = Session.new(42)
  for line in ["drag", "drag 10", "drag 2 or 4", "drag her anchor", "drag gulls"] {
    expect say(edit session, line)
      == "Drag where? Type drag and one place, by name or number. There's 1 Chapel Point, 2 Gull Ledge, 3 Herring Hole, 4 Kettle Rock, 5 Mussel Bank, 6 Otter Steps, 7 Puffin Stack, 8 Seal Skerry and 9 Widow's Elbow."
  }

  expect say_all(edit session, ["drag her", "drag 3"])
    == "You've already had up all that there is at Herring Hole. There's time for 4 more hauls."
  expect say_all(edit session, [
    "Haul up the grapnel at Gull Ledge now, please.",
    "d 1",
    "drag ott",
  ]).ends_with("The water is going slack. There's time for one more haul.")
  expect say_all(edit session, ["drag elbow", "drag 5"]).starts_with("The mate shakes her head.")
  expect say(edit session, "drag 1")
    .starts_with("You've already had up all that there is at Chapel Point. The tide has turned")
}

test "quitting says how to play that night again, and no more" {
  expect last_reply(Session.new(42), ["q"])
    == "You cast off. The same night will be waiting at --seed 42."

  var session = hard_game(42, ["drag 3", "radio bea late"])
  for line in ["too close, with an end", "quit calling her"] {
    expect say(edit session, line) == not_caught
  }

  expect say_all(edit session, ["notes", "?", "because end, kite, anchor"])
    .starts_with("\"Bea, this is")
  expect say(edit session, "exit now")
    == "You cast off. The same night will be waiting at --seed 42 --hard."
  expect session.is_over
}

test "the chart and the confessions can be had again for nothing" {
  expect last_reply(sample_session(), ["ask the baker"]).starts_with("MORAG, the baker")
  expect last_reply(sample_session(), ["drag 4", "ask tam", "chart"])
    .ends_with("There's time for 4 more hauls.")
}

test "a call without a reason asks for one, and waits through a slip but not a command" {
  expect last_reply(sample_session(), ["drag 4", "radio morag"])
    .ends_with("Was Morag too early, or too late?\"")
  expect last_reply(sample_session(), ["drag 4", "radio morag", "ltae", "", "late"])
    .contains("It wasn't you.")
  expect last_reply(sample_session(), ["drag 4", "radio morag", "chart", "late"])
    .starts_with("Who was?")
}

test "someone who's been cleared stays asleep" {
  expect last_reply(sample_session(), [
    "drag 4",
    "radio morag late",
    each("radio morag", "radio morag early"),
  ]) == "Morag is in the clear, and fast asleep."
  expect last_reply(sample_session(), ["drag 4", "radio morag late", "chart"])
    .contains("bunting (asleep: too late)")
}

type Typed = command(Verb, Int, Text) | working(Int, Text, Text) | anything(Text)
type Verb = drag | radio | early | late | end | ask | chart | follow | hint | help | accuse | yes

test "nothing that's typed breaks the game or overflows a line" (seed: Int, typed: List<Typed>) {
  var session = Session.new(seed, is_hard: each(false, true))
  cast = Cast.for_seed(seed)
  expect session.opening().lines.all(line => line.size <= 78)
  for each_line in typed {
    line = match each_line {
      :command(verb, pick, rest) =>
        "{verb.name} {pick.floor_mod(9) + 1} {cast.name(pick.floor_mod(5))} {rest}"
      :working(pick, before, list) =>
        "radio {cast.name(pick.floor_mod(5))} late {before}because {list}"
      :anything(text) => text
    }

    expect session.reply(line).lines.all(printed => printed.size <= 78)
    if session.is_over { break }
  }
}
