// Following a thing, as the player sees it.
import ./moves { Move }
import ./night { Suspect, Thing, all_things }
import ./notebook { Reason }
import ./places { Place }
import ./reader { Reader }
import ./session { Session, cast_of, game_of }
import ./typing { one_line, say, say_all }

test "following a thing gives its rows of the chart, and its owner's losses" {
  var session = Session.new(42, is_hard: each(false, true))
  _ = session.reply("drag herring")
  expect session.reply("follow lights").text() == """

    You follow Oskar's string of lights:
      3 Herring Hole   HAULED: Bea's kite string over Oskar's string of lights
                       over the severed end
      8 Seal Skerry    Morag's anchor rope, Oskar's string of lights

    What Oskar lost, earliest first:
      Oskar  string of lights, then ANCHOR, then music stand
    """
  expect session.reply("follow end").text() == """

    You follow the severed end:
      3 Herring Hole   HAULED: Bea's kite string over Oskar's string of lights
                       over the severed end
      5 Mussel Bank    Morag's bunting, the severed end
    """
}

test "following a thing doesn't give a far end that no haul has shown" {
  var session = Session.new(42)
  expect say(edit session, "follow end")
    == "You follow the severed end: 5 Mussel Bank Morag's bunting, the severed end"
  expect not say(edit session, "follow lights").contains("Seal Skerry")
}

test "a sleeper's thing can be followed, and after the tide has turned" {
  var session = Session.new(42)
  _ = say_all(edit session, ["drag 1", "drag 2", "drag 3", "drag 4", "drag 5", "radio bea late"])
  expect say(edit session, "follow handbell")
    == "You follow Bea's handbell: 7 Puffin Stack Yusuf's anchor rope, Bea's handbell, Nuala's anchor rope What Bea lost, earliest first: Bea kite string, then handbell, then ANCHOR (asleep: too late)"
}

test "following a thing drops the mate's question, unless it's a slip" {
  var session = Session.new(42)
  _ = say_all(edit session, ["drag mussel", "radio bea"])
  for name in ["", "string", "anchor", "your anchor", "bea", "crab", "bunting, handbell"] {
    expect say(edit session, "follow {name}")
      == "Follow what? Type follow and one thing from the chart."
  }

  expect say(edit session, "late").contains("It wasn't you.")
  expect say_all(edit session, ["radio oskar", "follow oskar rope", "late"])
    == "Who was? Type radio NAME late."
  _ = say_all(edit session, ["name yusuf", "follow end", "yes"])
  expect not session.is_over
}

test "a game goes on after following a thing just as it does after the chart, down to the log" (
  seed: Int,
  turns: List<(Move, Thing?)>,
) {
  var session = Session.new(seed, is_hard: each(false, true))
  var other = copy session
  for (move, followed) in turns {
    line = move.line(cast_of(session))
    expect say(edit session, line) == say(edit other, line)
    if session.is_over { return }
    thing = followed else continue
    _ = session.reply(Move.follow(thing).line(cast_of(session)))
    _ = other.reply("chart")
  }

  naming = Move.accuse(game_of(session).night.culprit).line(cast_of(session))
  expect say(edit session, naming) == say(edit other, naming)
  if not session.is_over { expect say(edit session, "yes") == say(edit other, "yes") }
}

// Each row of a printed table, with the lines that it wraps onto.
fn rows_of(text: Str) -> List<Text> {
  var rows = List<Text>()
  for line in text.trim().lines()[1..] {
    if not line.starts_with("   ") { rows.push("") }
    rows[rows.size - 1].add("\n{line}")
  }

  rows
}

test "following any thing gives just the printed chart's rows for it, to the letter" (
  seed: Int,
  places: List<Place>,
  calls: List<(Suspect, Reason)>,
  is_hard: Bool,
) {
  var reader = Reader.after(seed, places, is_hard)
  for (suspect, reason) in calls {
    _ = say(edit reader.session, "radio {reader.people[suspect].name} {reason.name}")
  }

  chart = reader.session.reply("chart").text()
  tables = chart.split_text("\n\n").map(text => rows_of(text))
  for thing in all_things {
    label = reader.label(thing)
    rows = tables[0].filter(row => one_line(row).contains(label))
    expect 1 <= rows.size <= 2

    var expected = "\nYou follow {label}:{rows.join("")}"
    if thing.owner() is some(owner) {
      expected.add("\n\nWhat {reader.people[owner].name} lost, earliest first:{tables[1][owner]}")
    }

    expect reader.session.reply("follow {label}").text() == expected
  }
}
