// The hard game, as its player sees it.
import ./notebook { Timing }
import ./session { Session }
import ./typing { hard_game, last_reply, not_caught, say, say_all }

const unasked = "Who was? Type radio NAME early or late first."

fn unclear(number: Int) -> Text {
  "The mate covers the handset. \"I can't tell which thing is number {number} in that list.\""
}

fn slow_down(name: Str, step: Str) -> Text {
  "\"Slow down,\" says {name}. No single tangle or account has {step}, so you say that you'll call back."
}

// On seed 42 Yusuf did it, and Mussel Bank shows that Bea and Oskar were too late.
test "early or late is asked for its working, provable or not, and is no hasty call" {
  name = each("Bea", "Nuala", "Yusuf")
  timing = each("early", "late")
  var session = hard_game(42, ["drag mussel"])
  question = "\"Too {timing}?\" says {name}. \"How do you know?\" Type because, and the things that lead from the end to the anchor, with commas between."
  expect say(edit session, "radio {name} {timing}") == question
  _ = say(edit session, "radio {name}")
  expect say(edit session, "too {timing}") == question
  _ = say(edit session, "name yusuf")
  expect say(edit session, "yes").contains("0 of 4 cleared, 1 haul, 0 hasty calls")
}

test "a working that's shown clears someone as usual" {
  var session = hard_game(42, ["drag mussel", "radio bea late"]), ordinary = Session.new(42)
  _ = ordinary.reply("drag mussel")
  expect session.reply(each("because end, anchor", "Because: anchor,end.")).lines
    == ordinary.reply("radio bea late").lines
  expect say(edit session, "because end, anchor") == unasked
  expect say(edit session, "radio bea late") == "Bea is in the clear, and fast asleep."
}

test "the question waits while I look things up, and through a slip" {
  line = each("chart", "ask bea", "hint", "help", "", "fog", "because fog", "because end")
  expect last_reply(hard_game(42), ["drag mussel", "radio bea late", line, "because end, anchor"])
    .contains("It wasn't you.")
}

test "the question waits while I follow things, but whoever asked it isn't listening" {
  var session = hard_game(42, ["drag herring", "drag kettle", "radio nuala late"])
  expect say(edit session, "follow nuala's anchor").starts_with("You follow Nuala's anchor rope:")
  expect say(edit session, each("follow your anchor", "follow anchor", "follow kite because"))
    .starts_with("Follow what?")
  expect say(edit session, "because end, kite, anchor").contains("It wasn't you.")
}

test "any other command drops the question" {
  line = each("drag 1", "drag mussel", "radio oskar", "radio oskar end", "name bea", "no")
  expect last_reply(hard_game(42), ["drag mussel", "radio bea late", line, "because end, anchor"])
    == unasked
}

test "the mate's questions still don't wait" {
  expect last_reply(hard_game(42), [
    "radio bea",
    each("chart", "follow end", "because end, anchor"),
    "late",
  ]) == "Who was? Type radio NAME late."
}

test "a working that nobody asked for isn't read" {
  expect last_reply(hard_game(42), [each("because end, anchor", "because fog", "because")])
    == unasked
}

test "a slip in a working says what's wrong" {
  var session = hard_game(42, ["drag herring", "drag kettle", "radio nuala late"])
  expect say(edit session, "because end, string, anchor") == unclear(2)
  expect say(edit session, "because end, kite, crab pot") == unclear(3)
  expect say(edit session, each("because kite, anchor", "because end, kite, morag's anchor"))
    == "The mate covers the handset. \"Go from the end to Nuala's anchor, or the other way.\""
  expect say(edit session, "because END, Bea's kit, nua anc").starts_with(
    "\"Nuala, this is the repair ship. At Herring Hole, Bea's kite string lay over the severed end. At Kettle Rock, your anchor rope lay over Bea's kite string. The cable was already cut"
  )
}

test "a working with a gap is a hasty call, and ends the question" {
  var session = hard_game(42, ["drag herring", "radio bea early"])
  expect say(edit session, "because anchor, kite, end")
    == slow_down("Bea", "Bea's kite string falling before the severed end")
  expect say(edit session, "because end, kite, anchor") == unasked
  _ = say(edit session, "name yusuf")
  expect say(edit session, "yes").contains("0 of 4 cleared, 1 haul, 1 hasty call,")
}

test "crab is Tam's crab pot, and crab anchor is his anchor" {
  expect last_reply(hard_game(0), ["drag kettle", "radio tam late because end, crab, crab anchor"])
    == slow_down("Tam", "Tam's crab pot falling after the severed end")
}

test "an end needs no working" {
  expect last_reply(hard_game(42), ["drag mussel", "radio oskar end"]).contains("It wasn't you.")
  expect last_reply(hard_game(42), ["radio oskar end"])
    .starts_with("\"With a severed end?\" says Oskar.")
}

test "the working can follow the reason, in a call or an answer to the mate" {
  hauls: List<Str> = ["drag herring", "drag seal"]
  list = "end, Oskar's lights, the baker's anchor"
  expected = last_reply(hard_game(42), hauls + ["radio morag late", "because {list}"])
  expect expected.starts_with(
    "\"Morag, this is the repair ship. At Herring Hole, Oskar's string of lights lay over the severed end. At Seal Skerry, your anchor rope lay over Oskar's string of lights. The cable"
  )

  reason = each("late because", "too late,BECAUSE", "late — because:")
  expect last_reply(hard_game(42), hauls + ["radio morag {reason} {list}"]) == expected
  expect last_reply(hard_game(42), hauls + ["radio morag", "{reason} {list}"]) == expected
}

test "only the words before because give the person and the reason" {
  expect last_reply(hard_game(42), ["radio because bea, late"]).starts_with("Who?")
  expect last_reply(hard_game(42), [
    "drag mussel",
    each("radio bea because end", "radio bea not late because"),
  ]).ends_with("Was Bea too early, or too late?\"")
  expect last_reply(hard_game(42), ["radio bea late because end, not early, anchor"]) == unclear(2)
  expect last_reply(hard_game(42), ["late because end, anchor"]) == "Who was? Type radio NAME late."
}

test "a with after because doesn't make end a reason" {
  var session = hard_game(42, ["drag 5"])
  expect say(edit session, "radio bea over the end because it lies with it")
    .ends_with("Was Bea too early, or too late?\"")
  expect say(edit session, "end").starts_with("\"Bea, this is")
  expect say(edit session, "radio the fiddler, end, I think").starts_with("\"Oskar, this is")
}

test "a working is ignored for an end, and for someone who's asleep" {
  var session = hard_game(42, ["drag mussel", "radio oskar"])
  expect say(edit session, each("radio oskar end because bunting", "end because not bea, late"))
    .contains("Your anchor rope lies with a severed end at Mussel Bank, so")
  expect say(
    edit session,
    each("radio oskar late because fog", "radio oskar early because end, rope"),
  ) == "Oskar is in the clear, and fast asleep."
}

test "a slip in a working on the reason's line takes the place of any question" {
  slip = each("radio morag late because end, bea, anchor", "radio morag late because end")
  expect last_reply(hard_game(42), ["drag mussel", "radio bea late", slip, "because end, anchor"])
    == slow_down("Morag", "Morag's anchor rope falling after the severed end")
  expect last_reply(hard_game(42), ["radio bea", slip, "because end, anchor"])
    .contains("says Morag.")
  expect not hard_game(42, ["name bea", slip, "yes"]).is_over
}

test "any other slip leaves any question standing, though its line has a working" {
  slip = each("radio morg late because end", "radio morag or oskar late because end, anchor")
  expect last_reply(hard_game(42), ["drag mussel", "radio bea late", slip, "because end, anchor"])
    .starts_with("\"Bea, this is")
  expect last_reply(hard_game(42), ["radio bea", slip, "late"])
    .starts_with("\"Too late?\" says Bea.")
  expect hard_game(42, ["name bea", slip, "yes"]).is_over
}

test "a working for whoever waited before the slip doesn't reach them" {
  expect last_reply(hard_game(42), [
    "drag herring",
    "drag kettle",
    "radio nuala late",
    "radio morag late because end, bea, anchor",
    "because END, Bea's kit, nua anc",
  ]).contains("Go from the end to Morag's anchor")
}

test "a retyped working goes to the call that it slipped in" {
  var session = hard_game(42, ["drag 3", "radio bea early"])
  expect say(edit session, "radio bea late because end, kyte, anchor") == unclear(2)
  expect say(edit session, "because end, kite, anchor").starts_with("\"Bea, this is")

  _ = session.reply("radio yusuf late")
  expect say(edit session, "radio oskar late because lights, anchor").contains("to Oskar's anchor")
  expect say(edit session, "because end, fids lights, anchor").starts_with("\"Oskar, this is")

  _ = session.reply("drag kettle")
  expect say(edit session, "radio nuala late because end, string, anchor") == unclear(2)
  _ = session.reply("follow kite")
  expect say(edit session, "because END, Bea's kit, nua anc").starts_with("\"Nuala, this is")

  _ = say_all(edit session, ["drag seal", "radio morag"])
  expect say(edit session, "late because end, lihgts, anchor") == unclear(2)
  expect say(edit session, "because end, lights, anchor").starts_with("\"Morag, this is")
  expect say(edit session, "name yusuf").contains("4 of 4 cleared, 3 hauls, 0 hasty calls")
}

test "I don't lose the question while answering it" {
  var session = hard_game(42, ["drag 3"])
  question = say(edit session, "radio bea late")
  for line in ["end, kite, anchor", "End, Bea's kite, anchor"] {
    expect say(edit session, line) == question
  }

  expect say(edit session, "because end, kite, anchor").starts_with("\"Bea, this is")
  _ = session.reply("radio oskar late")
  expect say(edit session, "late because end, lights, anchor").starts_with("\"Oskar, this is")

  _ = say_all(edit session, ["drag kettle", "drag seal", "radio nuala early"])
  expect say(edit session, "too late").starts_with("\"Too late?\" says Nuala.")
  for line in ["early or late", "early, Yusuf's I mean"] {
    expect say(edit session, line) == not_caught
  }

  expect say(edit session, "because end, kite, anchor").starts_with("\"Nuala, this is")
  _ = session.reply("radio morag early")
  expect say(edit session, "late because end, lights, anchor").starts_with("\"Morag, this is")
  expect say(edit session, "late") == "Who was? Type radio NAME late."
  expect say(edit session, "name yusuf").contains("4 of 4 cleared, 3 hauls, 0 hasty calls")
}

test "while someone waits, a line that begins like an answer never loses them" {
  start = hard_game(42, ["drag herring"])
  var waiting = copy start
  question = say(edit waiting, "radio bea {each("early", "late")}")
  first = each("end", "End,", "end,kite", "early", "late", "too")
  middles = ["", "early", "late", "end", "with an end", "not", "bea", "Oskar's", "kite, anchor"]
  for middle in middles {
    for list in ["", Given.kite.text, Given.mistyped.text] {
      line = "{first} {middle} {list}"
      var session = copy waiting, other = copy start
      reply = say(edit session, line)

      // The other game is left where this one should be.
      _ = other.reply("radio bea")
      as_an_answer = say(edit other, line)
      if first.lower_ascii().starts_with("end") {
        expect reply == question
        other = copy waiting
      } else if as_an_answer == not_caught or as_an_answer.starts_with("\"With a severed end?") {
        expect reply == not_caught
        other = copy waiting
      } else {
        expect reply == as_an_answer
      }

      for next in [Given.kite.text, "name yusuf", "yes"] {
        expect say(edit session, next) == say(edit other, next)
      }
    }
  }
}

type Listener = bea | oskar | yusuf

// After a haul at Herring Hole, the kite shows that Bea was late, and the lights that Oskar was.
table Given | text: Str                     | is_slip: Bool {
  kite      | "because end, kite, anchor"   | false
  lights    | "because end, lights, anchor" | false
  mistyped  | "because end, kyte, anchor"   | true
  cut_short | "because end, kite"           | true
}

type Turn =
  | call(Listener, Timing, Given?)
  | answer_the_mate(Listener, Timing, Given?)
  | retype(Given)
  | look

// The careful player gives each working once, without a slip, on a line with its person and reason.
test "a working is judged for the last person and reason that I gave, and a slip costs nothing" (
  turns: List<Turn>,
) {
  var session = hard_game(42, ["drag herring"]), careful = copy session
  var waiting: (Listener, Timing)? = none
  for turn in turns {
    var start = "", given: Given? = none
    match turn {
      :call(who, timing, working) | :answer_the_mate(who, timing, working) => {
        if say(edit careful, "radio {who.name}").ends_with("fast asleep.") { continue }
        start = "radio {who.name} {timing.name}"
        if turn is :answer_the_mate(_, _, _) {
          _ = session.reply("radio {who.name}")
          start = timing.name
        }

        waiting = (who, timing)
        given = working
      }
      :retype(working) => given = working
      :look => {
        expect say(edit session, "chart") == say(edit careful, "chart")
        continue
      }
    }

    list = given?.text else ""
    reply = say(edit session, "{start} {list}")
    (who, timing) = waiting else {
      expect reply == unasked
      continue
    }

    if given is some(working) and working.is_slip {
      expect reply.starts_with("The mate covers the handset.")
    } else {
      expect reply == say(edit careful, "radio {who.name} {timing.name} {list}")
      if given is not none { waiting = none }
    }
  }

  for line in ["name yusuf", "yes"] { expect say(edit session, line) == say(edit careful, line) }
}

test "because is a spare word in other commands, and so is a word that only contains it" {
  expect last_reply(hard_game(42), ["name because yusuf"])
    .ends_with("Name Yusuf anyway?\" (yes or no)")
  expect last_reply(hard_game(42), ["drag 5 because"]).starts_with("Drag where?")
  expect not hard_game(42, ["name bea", "yes because", "quit because"]).is_over
  expect last_reply(hard_game(42), ["radio bea late becauses"]).starts_with("\"Too late?\"")
}

test "a step that isn't shown gets the same words, true or not" {
  name = each("Nuala", "Yusuf")
  expect last_reply(hard_game(42), ["drag herring", "radio {name} late because end, kite, anchor"])
    == slow_down(name, "{name}'s anchor rope falling after Bea's kite string")
  expect last_reply(hard_game(42), ["drag herring", "radio bea late because end, anchor"])
    == slow_down("Bea", "Bea's anchor rope falling after the severed end")
}

test "the steps read out are mine, and cite the place that was dragged first" {
  (first, second) = each(("Widow's Elbow", "Herring Hole"), ("Herring Hole", "Widow's Elbow"))
  call = "radio oskar early because end, dog bowl, hose, morag's anchor, anchor"
  expect last_reply(hard_game(0), ["drag {first}", "drag {second}", call]).starts_with(
    "\"Oskar, this is the repair ship. At Widow's Elbow, Nuala's dog bowl lay under the severed end. At Widow's Elbow, Yusuf's fuel hose lay under Nuala's dog bowl. At {first}, Morag's anchor rope lay under Yusuf's fuel hose. At Herring Hole, your anchor rope lay under Morag's anchor rope. Your anchor was down and lost"
  )
}

// Gull Ledge shows both steps.
test "a step cites an account before a tangle" {
  expect last_reply(hard_game(15), [
    "drag gull",
    "drag widow",
    "radio oskar late because end, lights, anchor",
  ])
    .starts_with(
      "\"Oskar, this is the repair ship. At Gull Ledge, your string of lights lay over the severed end. You lost the anchor rope after the string of lights. The cable"
    )
}

test "the ordinary game doesn't know the word" {
  var session = Session.new(42)
  _ = session.reply("drag mussel")
  expect say(edit session, "because end, anchor") == not_caught
  expect say(edit session, "radio bea late because bunting").contains("It wasn't you.")
  expect say(edit session, "radio oskar late because end, bea anchor").starts_with("Who?")
}
