// Reads the working that the hard game asks for.
part of commands

// A working is read here, where nothing can be changed, so that a slip in it costs nothing.
pub fn parse_hard(typed: Str, cast: Cast, question: Question?, asleep: [Suspect]) -> Command {
  line = made_plain(typed)
  if question is :how_do_you_know(suspect, timing) and Line(line).begins_with("end") {
    return :radio(suspect, timing.reason())  // The same call gets the same question.
  }

  (start, list) =
    cut_at_keyword(line, "because") else return parse_with_question(line, cast, question)
  verb = Line(start).head
  if verb.is_empty() {
    :how_do_you_know(suspect, timing) = question else return :unasked_working
    return working_or_slip(list, cast, suspect, timing)
  }

  if not call_verbs.has(verb) and not answer_verbs.has(verb) { return parse(line, cast) }
  command = parse_with_question(start, cast, question)
  (suspect, timing) = timing_given(command, question) else return command
  if asleep.has(suspect) { return command }
  working_or_slip(list, cast, suspect, timing)
}

// While someone waits for a working, an answer is a call to them, and has to give early or late.
fn parse_with_question(line: Str, cast: Cast, question: Question?) -> Command {
  command = parse(line, cast)
  :how_do_you_know(suspect, _) = question else return command
  match command {
    :reason(:end) => fail Slip.unknown_verb
    :reason(reason) => :radio(suspect, reason)
    else => command
  }
}

// Who a call or an answer to the mate says was too early or too late.
fn timing_given(command: Command, question: Question?) -> (Suspect, Timing)? {
  match command {
    :radio(suspect, some(reason)) => (suspect, try reason.timing())
    :reason(reason) if question is :early_or_late(suspect) => (suspect, try reason.timing())
    else => none
  }
}

// The person and the reason were understood, so they still count if the list isn't.
fn working_or_slip(list: Str, cast: Cast, suspect: Suspect, timing: Timing) -> Command {
  working = working_in(list, cast, suspect, timing) catch slip {
    return :slip_in_working(suspect, timing, slip)
  }

  :working(working)
}

fn working_in(list: Str, cast: Cast, suspect: Suspect, timing: Timing) -> Working {
  names = thing_names(cast, suspect)
  var things = List<Thing>()
  for text in list.split(',') {
    entry = entry_spellings(text)
    if entry.is_empty() { continue }
    things.push(thing_in(entry, names, suspect) else fail Slip.which_thing(things.size + 1))
  }

  if things.last() == :cable { things.reverse() }
  if things.first() != :cable or things.last() != anchor_of(suspect) {
    fail Slip.wrong_ends(suspect)
  }

  Working { suspect, timing, things }
}
