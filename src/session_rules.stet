// What each command may change. Only the claims on `reply` and `carry_out` use these.
part of session

// Dragging a new place spends one haul, if there's one left, and nothing else does.
spec fn is_fair_cost(command: Command, before: Game, after: Game) -> Bool {
  spent = before.notebook.dragged
  after.night == before.night and match command {
    :drag(place) if spent.size < 5 and not spent.has(place) =>
      after.notebook.dragged == spent + [place]
    else => after.notebook.dragged == spent
  }
}

// On hard, someone is cleared by a working whose every step is shown, or by an end that's been seen
// with their anchor, and in no other way.
spec fn is_earned(command: Command, question: Question?, before: Game, after: Game) -> Bool {
  dragged = before.notebook.dragged
  earned: Suspect? = match command {
    :working(working) if working.is_shown(before.night, dragged) => working.suspect
    :radio(suspect, some(:end)) if is_seen_with_an_end(before.night, dragged, suspect) => suspect
    :reason(:end)
      if question is :early_or_late(suspect)
        and is_seen_with_an_end(before.night, dragged, suspect) => suspect
    else => none
  }

  if earned is some(suspect) and not before.cleared.has(suspect) {
    after.cleared == before.cleared + [suspect]
  } else {
    after.cleared == before.cleared
  }
}

// After early or late with no working, or with a slip in it, that person waits for a working for
// that reason. Nothing else changes.
spec fn waits_at_no_cost(command: Command, before: Session, after: Session) -> Bool {
  match command {
    :slip_in_working(suspect, timing, _) =>
      identical(after, Session { ..before, question: :how_do_you_know(suspect, timing) })
    :radio(suspect, some(reason))
      if reason.timing() is some(timing) and not before.game.cleared.has(suspect) =>
        identical(after, Session { ..before, question: :how_do_you_know(suspect, timing) })
    else => true
  }
}

// Nothing changes, except that a question is dropped unless it asks for a working.
spec fn is_only_a_look(before: Session, after: Session) -> Bool {
  identical(after, Session { ..before, question: after.question }) and match before.question {
    :how_do_you_know(_, _) => after.question == before.question
    else => after.question is none
  }
}
