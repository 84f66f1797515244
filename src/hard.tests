// The hard game, as its player sees it.
import ./player { one_line }
import ./session { Session }

fn say(edit session: Session, line: Str) -> Text { one_line(session.reply(line).lines) }

fn hard_game(seed: Int, lines: [Str]) -> Session {
  var session = Session.new(seed, is_hard: true)
  for line in lines { _ = session.reply(line) }
  session
}

fn last_reply(seed: Int, lines: [Str]) -> Text {
  var session = hard_game(seed, lines[..lines.size - 1])
  say(edit session, lines[lines.size - 1])
}

const unasked = "Who was? Type radio NAME early or late first."

fn unclear(number: Int) -> Text {
  "The mate covers the handset. \"I can't tell which thing is number {number} in that list.\""
}

fn slow_down(name: Str, step: Str) -> Text {
  "\"Slow down,\" says {name}. No single tangle or account has {step}, so you say that you'll call back."
}

// On seed 42 Yusuf did it, and Mussel Bank shows that Bea and Oskar were too late.
test "early or late is asked for its working, provable or not, and is no hasty call" {
  name = each("Bea", "Nuala", "Yusuf")
  timing = each("early", "late")
  var session = hard_game(42, ["drag mussel"])
  question = "\"Too {timing}?\" says {name}. \"How do you know?\" Type because, and the things that lead from the end to the anchor, with commas between."
  expect say(edit session, "radio {name} {timing}") == question
  _ = say(edit session, "radio {name}")
  expect say(edit session, "too {timing}") == question
  _ = say(edit session, "name yusuf")
  expect say(edit session, "yes").contains("0 of 4 cleared, 1 haul, 0 hasty calls")
}

test "a working that's shown clears someone as usual" {
  var session = hard_game(42, ["drag mussel", "radio bea late"]), ordinary = Session.new(42)
  _ = ordinary.reply("drag mussel")
  expect session.reply(each("because end, anchor", "Because: anchor,end.")).lines
    == ordinary.reply("radio bea late").lines
  expect say(edit session, "because end, anchor") == unasked
  expect say(edit session, "radio bea late") == "Bea is in the clear, and fast asleep."
}

test "the question waits while I look things up, and through a slip" {
  between = each("chart", "ask bea", "hint", "help", "", "fog", "because fog", "because end")
  expect last_reply(42, ["drag mussel", "radio bea late", between, "because end, anchor"])
    .contains("It wasn't you.")
}

test "any other command drops the question" {
  between =
    each("drag 1", "drag mussel", "radio oskar", "radio oskar end", "late", "name bea", "no")
  expect last_reply(42, ["drag mussel", "radio bea late", between, "because end, anchor"])
    == unasked
}

test "the mate's questions still don't wait" {
  expect last_reply(42, ["radio bea", each("chart", "because end, anchor"), "late"])
    == "Who was? Type radio NAME late."
}

test "a working that nobody asked for isn't read" {
  expect last_reply(42, [each("because end, anchor", "because fog", "because")]) == unasked
}

test "a slip in a working says what's wrong" {
  var session = hard_game(42, ["drag herring", "drag kettle", "radio nuala late"])
  expect say(edit session, "because end, string, anchor") == unclear(2)
  expect say(edit session, "because end, kite, crab pot") == unclear(3)
  expect say(edit session, each("because kite, anchor", "because end, kite, morag's anchor"))
    == "The mate covers the handset. \"Go from the end to Nuala's anchor, or the other way.\""
  expect say(edit session, "because END, Bea's kit, nua anc").starts_with(
    "\"Nuala, this is the repair ship. At Herring Hole, Bea's kite string lay over the severed end. At Kettle Rock, your anchor rope lay over Bea's kite string. The cable was already cut"
  )
}

test "a working with a gap is a hasty call, and ends the question" {
  var session = hard_game(42, ["drag herring", "radio bea early"])
  expect say(edit session, "because anchor, kite, end")
    == slow_down("Bea", "Bea's kite string falling before the severed end")
  expect say(edit session, "because end, kite, anchor") == unasked
  _ = say(edit session, "name yusuf")
  expect say(edit session, "yes").contains("0 of 4 cleared, 1 haul, 1 hasty call,")
}

test "an end needs no working" {
  expect last_reply(42, ["drag mussel", "radio oskar end"]).contains("It wasn't you.")
  expect last_reply(42, ["radio oskar end"]).starts_with("\"With a severed end?\" says Oskar.")
}

test "the ordinary game doesn't know the word" {
  var session = Session.new(42)
  _ = session.reply("drag mussel")
  expect say(edit session, "because end, anchor")
    == "The mate didn't catch that. Type help for the commands."
  expect say(edit session, "radio bea late because bunting").contains("It wasn't you.")
  expect say(edit session, "radio oskar late because end, bea anchor").starts_with("Who?")
}
