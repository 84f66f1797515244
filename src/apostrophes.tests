// Which apostrophe the player types never changes a reply.
import ./moves { Move }
import ./session { Session, cast_of }
import ./typing { say, say_all }

test "wasn't is heard with my apostrophe" {
  mark = each("´", "‘", "ʼ", "`")
  var session = Session.new(42)
  expect say_all(edit session, ["drag 5", "radio oskar isn{mark}t early"])
    .ends_with("Was Oskar too early, or too late?\"")
  expect say(edit session, "radio bea wasn{mark}t late")
    .ends_with("Was Bea too early, or too late?\"")
  expect say(edit session, "late, wasn{mark}t she").starts_with("The mate didn't catch that.")
  expect say(edit session, "late").starts_with("\"Bea, this is")
  expect say(edit session, "follow Oskar{mark}s anchor")
    .starts_with("You follow Oskar's anchor rope:")
  expect say(edit session, "drag widow{mark}s elbow")
    .starts_with("The grapnel goes down at Widow's")
}

const other_apostrophes: List<Str> = ["’", "´", "‘", "ʼ", "`"]

test "which apostrophe I type never changes a reply, wherever it falls in the line" (
  seed: Int,
  turns: List<(Move, Size)>,
) {
  start = Session.new(seed, is_hard: each(false, true))
  for mark in other_apostrophes {
    var session = copy start, other = copy start
    for (move, position) in turns {
      var line = move.line(cast_of(session))
      line.insert(position % (line.size + 1), "'")
      expect say_all(edit other, [line.replace("'", mark)]) == say(edit session, line)
      if session.is_over { break }
    }
  }
}

test "every apostrophe is alike in or beside a denial, a name or because" {
  var start = Session.new(42, is_hard: each(false, true))
  _ = say_all(edit start, ["drag 3", "radio bea"])
  line = each("radio oskar isn't early", "late because end, Bea's kite, anchor", "name Yusuf's")
  for at in 0..=line.size {
    for mark in other_apostrophes {
      var session = copy start, other = copy start
      expect say_all(edit other, ["{line[..at]}{mark}{line[at..].replace("'", mark)}"])
        == say(edit session, "{line[..at]}'{line[at..]}")
    }
  }
}
