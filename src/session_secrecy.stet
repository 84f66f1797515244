// Why nothing that's printed before the ending gives away what the player hasn't seen.
part of session

spec fn Session.differs_only_in_night(self, other: Session) -> Bool {
  identical(self, Session { ..other, game: @game })
    and identical(@game.notebook, other.game.notebook)
    and @game.cleared == other.game.cleared
    and @game.hasty_calls == other.game.hasty_calls
}

// Gives one command on two nights. Unless a haul shows a difference or someone is named, the
// replies are the same, and so is all that later replies depend on. Nothing calls this. It's here
// to be proved.
pub fn command_keeps_the_secret(
  edit a: Session,
  edit b: Session,
  command: Command,
) -> ProofOnly<Bool> {
  proved require a.differs_only_in_night(b) and not a.is_over
  claim result

  first = a.carry_out(command)
  second = b.carry_out(command)
  proof {
    if a.game.notebook.dragged == b.game.notebook.dragged
        and look_alike(a.game.night, b.game.night, a.game.notebook.dragged) {
      same_evidence_same_notebook(a.game.notebook, b.game.notebook, a.game.night, b.game.night)
    }
  }

  // The search is too long unless it takes these commands one at a time.
  spec are_alike = look_alike(a.game.night, b.game.night, a.game.notebook.dragged)
  spec is_same = identical(first, second) and a.differs_only_in_night(b)
  prove if are_alike and command is :drag(_) { is_same }
  prove if are_alike and command is :radio(_, _) { is_same }
  prove if are_alike and command is :reason(_) { is_same }
  prove if are_alike and command is :working(_) { is_same }
  prove if are_alike and command is :hint { is_same }

  proof_only(
    not look_alike(a.game.night, b.game.night, a.game.notebook.dragged)
      or (command is :name(_) | :yes and a.is_over and b.is_over)
      or (identical(first, second) and a.differs_only_in_night(b))
  )
}

pub proof fn opening_keeps_the_secret(a: Session, b: Session) {
  require a.seed == b.seed, a.is_hard == b.is_hard, identical(a.cast, b.cast)
  require a.game.notebook.dragged.is_empty(), b.game.notebook.dragged.is_empty()
  require look_alike(a.game.night, b.game.night, [])

  claim identical(a.opening(), b.opening())

  same_evidence_same_notebook(a.game.notebook, b.game.notebook, a.game.night, b.game.night)
}
