// Who and what the game hears in a call, an answer or a naming. These tests play whole games, and
// commands.tests reads single lines.
import ./session { Session, game_of, sample_session }
import ./typing { last_reply, not_caught, say, say_all }

test "a line with two people, or both reasons, makes no call" {
  var session = sample_session()
  _ = say(edit session, "radio morag")
  _ = say_all(edit session, [
    each("radio morag or tam? late", "radio tam early or late?", "too late, tam"),
  ])
  expect game_of(session).hasty_calls == 0
}

test "a line with two people names neither" {
  expect last_reply(sample_session(), ["name morag or tam?"]).starts_with("Who?")
}

test "'not late' isn't taken for late" {
  var session = Session.new(42)
  question = "The mate holds on to the handset. \"Was Bea too early, or too late?\""
  expect say_all(edit session, ["drag mussel", "radio bea not late"]) == question
  expect say(edit session, "late, not") == not_caught
  expect say(edit session, "radio bea wasn't late") == question
  expect say(edit session, "radio bea never end") == question
  expect game_of(session).hasty_calls == 0
  expect say(edit session, "radio bea late, over the end").contains("You were too late.")
}

test "a reason that isn't understood is asked for, though its line has an end" {
  var session = Session.new(42)
  _ = say(edit session, "drag 3")
  for line in ["radio bea ltae, over the end", "radio bea later than the end"] {
    expect say(edit session, line).ends_with("Was Bea too early, or too late?\"")
  }

  expect say(edit session, "late").starts_with("\"Bea, this is")
  expect say(edit session, "radio oskar after the end").ends_with("too early, or too late?\"")
  expect say_all(edit session, ["drag 5", "radio oskar, your anchor lies with a severed end"])
    .contains("lies with a severed end at Mussel Bank")
  expect game_of(session).hasty_calls == 0
}

test "Oskar's anchor is a word about Oskar" {
  var session = Session.new(312)
  expect say_all(edit session, [
    "drag seal",
    "radio Oskar's anchor was late, it lies over the crab pot",
  ]).starts_with("Who?")
  expect say(edit session, "radio Oskar late, over Tam's pot").starts_with("Who?")
  expect say(edit session, "radio Oskar's anchor was late").starts_with("\"Oskar, this is")
  expect say(edit session, "radio the docs anchor was early").starts_with("\"Priya, this is")
}

test "a name with 's counts in a call, an answer and a naming" {
  var session = Session.new(42)
  expect say_all(edit session, ["drag 5", "radio Bea's anchor was late, tell Oskar"])
    .starts_with("Who?")
  expect say_all(edit session, ["radio yusuf", "late, Bea's anchor I mean"])
    .starts_with("The mate didn't catch that.")
  expect say(edit session, "name Yusuf's anchor, not Bea").starts_with("Who?")
  expect say(edit session, "name Yusuf's anchor").ends_with("Name Yusuf anyway?\" (yes or no)")
  expect say_all(edit session, ["no", "radio bea, she's late"]).starts_with("\"Bea, this is")
}

test "an owner who's cut short needs no apostrophe" {
  var session = Session.new(42)
  expect say_all(edit session, ["follow {each("mech's", "mechs", "(mech's)")} hose"])
    .starts_with("You follow Yusuf's fuel hose:")
}

test "a contraction picks nobody, but stops a line from going to someone else" {
  var session = Session.new(42)
  _ = say(edit session, "drag 3")
  for line in [
    "radio Oskar'll be late",
    "radio bea late, Oskar'd say",
    "name Yusuf, Bea'll agree",
  ] {
    expect say(edit session, line)
      == "Who? Put one name after the command. There's Yusuf, Bea, Nuala, Morag and Oskar."
  }

  expect say(edit session, "radio end bea").ends_with("Was Bea too early, or too late?\"")
  for line in ["too near the end", "late, Oskar'll know"] {
    expect say(edit session, line) == not_caught
  }

  expect say(edit session, "too late, she'd gone").starts_with("\"Bea, this is")
  expect say(edit session, "radio she's").ends_with("Was Nuala too early, or too late?\"")
}
