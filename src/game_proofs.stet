// Games that are played only to be proved. Nothing calls these.
part of game

// Plays a whole game, in which `picks` chooses among the leads. The claim is for every seed and
// every choice.
pub fn following_leads_lets_four_sleep(seed: Int, picks: [Size; 5]) -> Bool {
  claim result

  var game = Game.new(night_for(seed))
  for turn, pick in picks {
    invariant is_on_course(game.night, game.notebook.dragged)
    invariant is_decided(game.night, game.notebook.dragged) or game.notebook.dragged.size == turn

    proof solved_is_decided(game.notebook, game.night)
    if game.notebook.is_solved() { break }
    open = leads(game.notebook)
    if open.is_empty() or game.drag(open[pick % open.size].place) != :hauled { return false }
  }

  for suspect in 0..suspect_count {
    invariant every called in 0..suspect {
      called == game.night.culprit or game.cleared.has(called)
    }

    _ = game.radio(suspect, :early)
    _ = game.radio(suspect, :late)
    _ = game.radio(suspect, :end)
  }

  game.awake() == [game.night.culprit]
}

// Whoever the ordinary game clears as early or late, the steps that it reads out are a working that
// clears them on hard. Those are the steps that the mate's hints give.
pub fn ordinary_steps_clear_on_hard(game: Game, suspect: Suspect, reason: Reason) -> Bool {
  claim result

  var ordinary = copy game, hard = copy game
  timing = reason.timing() else return true
  if ordinary.radio(suspect, reason) != :cleared { return true }

  steps = steps_to(game.notebook, suspect, timing) else return false
  var things: List<Thing> = [:cable]
  things.append(steps.map(step => step.to))
  if things.last() != anchor_of(suspect) { return false }
  working = Working { suspect, timing, things }
  proof route_is_shown(game.notebook, game.night, steps, working)
  hard.show_working(working) is :cleared(_)
}
