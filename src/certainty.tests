import ./cast { Cast }
import ./game { Game }
import ./night { all_suspects }
import ./notebook { Reason }
import ./puzzle { night_for }
import ./session { session_with }
import ./twins { twin_of }
import ./typing { last_reply }

fn try_every_call(edit game: Game) {
  for suspect in all_suspects {
    for reason in Reason.all { _ = game.radio(suspect, reason) }
  }
}

// Someone could have done it if there's a night on which they did, and which has shown the same.
fn possible_culprits(game: Game) -> List<Suspect> {
  all_suspects.filter(suspect => twin_of(game.night, game.notebook.dragged, suspect) is not none)
}

test "after any hauls, some call clears each person who couldn't have done it, and nobody else" (
  seed: Int,
  places: [Place; 6],
) {
  var game = Game.new(night_for(seed))
  for turn in 0..=places.size {
    if turn > 0 { _ = game.drag(places[turn - 1]) }
    try_every_call(edit game)
    expect game.awake() == possible_culprits(game)
  }
}

test "after any five hauls, the mate leaves in doubt just those who could have done it" (
  seed: Int,
) {
  start = Game.new(night_for(seed))
  cast = Cast.for_seed(seed)
  for chosen in 0..(1 << 9) {
    places = Place.all.filter(place => (chosen >> Int(place)) % 2 == 1)
    if places.size != 5 { continue }
    var game = copy start
    for place in places { _ = game.drag(place) }

    try_every_call(edit game)
    hint = last_reply(session_with(game, cast, seed), ["hint"])
    possible = possible_culprits(game)
    expect game.awake() == possible
    if possible is [last] {
      expect hint.ends_with("\"There's only {cast.name(last)} left. Go gently.\"")
    } else {
      expect hint.ends_with(
        "\"We've cleared all that we can prove. You'll have to name one on a guess.\""
      )
    }
  }
}
