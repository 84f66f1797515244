// Reads the working that the hard game asks for.
part of commands

// A working is read here, where nothing can be changed, so that a slip in it costs nothing.
pub fn parse_hard(typed: Str, cast: Cast, question: Question?, asleep: [Suspect]) -> Command {
  text = made_plain(typed)
  (command, list) = command_and_list(text, cast, question)
  if list is some(entries)
      and command is :radio(suspect, some(reason))
      and reason.timing() is some(timing)
      and not asleep.has(suspect) {
    return working_or_slip(entries, cast, suspect, timing)
  }

  command
}

// This is all that a question changes about reading a line: an answer becomes a call.
fn command_and_list(text: Str, cast: Cast, question: Question?) -> (Command, Str?) {
  (line, list) = cut_off_list(text)
  is_answer = answer_verbs.has(line.head)
  is_only_a_list = line.head.is_empty() and list is not none
  match question {
    // This is likely a working with no "because". The same call gets the same question.
    :how_do_you_know(suspect, timing) if Line(text).begins_with("end") =>
      (:radio(suspect, timing.reason()), none)
    :how_do_you_know(suspect, timing) if is_only_a_list => (:radio(suspect, timing.reason()), list)
    :how_do_you_know(suspect, _) if is_answer => {
      reason = answer_in(line, cast)
      if reason == :end { fail Slip.unclear_answer }
      (:radio(suspect, reason), list)
    }
    :early_or_late(suspect) if is_answer => (:radio(suspect, answer_in(line, cast)), list)
    _ if is_only_a_list => (:unasked_working, none)
    else => (command_in(line, cast), list)
  }
}

// "Because" starts a list in a call, in an answer or by itself. In other commands it's a spare
// word.
fn cut_off_list(text: Str) -> (Line, Str?) {
  if cut_at_keyword(text, "because") is some((start, list)) {
    line = Line(start)
    if line.head.is_empty() or call_verbs.has(line.head) or answer_verbs.has(line.head) {
      return (line, list)
    }
  }

  (Line(text), none)
}

// The person and the reason were understood, so they still count if the list isn't.
fn working_or_slip(list: Str, cast: Cast, suspect: Suspect, timing: Timing) -> Command {
  working = working_in(list, cast, suspect, timing) catch slip {
    return :slip_in_working(suspect, timing, slip)
  }

  :working(working)
}

fn working_in(list: Str, cast: Cast, suspect: Suspect, timing: Timing) -> Working {
  names = thing_names(cast, suspect)
  var things = List<Thing>()
  for text in list.split(',') {
    entry = entry_spellings(text)
    if entry.is_empty() { continue }
    things.push(thing_in(entry, names, suspect) else fail Slip.which_thing(things.size + 1))
  }

  if things.last() == :cable { things.reverse() }
  if things.first() != :cable or things.last() != anchor_of(suspect) {
    fail Slip.wrong_ends(suspect)
  }

  Working { suspect, timing, things }
}
