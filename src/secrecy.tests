// Until someone is named, no reply tells the player more than they've been shown.
import ./game { Game }
import ./moves { Move }
import ./night { all_suspects }
import ./session { Session, cast_of, game_of, sample_session, session_with }
import ./twins { twin_of }
import ./typing { last_reply }

test "a call without proof gives nothing away" {
  expect last_reply(sample_session(), ["radio priya late"]).replace("Priya", "Morag")
    == last_reply(sample_session(), ["radio morag late"])
}

fn transcript(edit session: Session, moves: [Move]) -> List<Text> {
  var replies: List<Text> = [session.opening().text()]
  for move in moves {
    reply = session.reply(move.line(cast_of(session)))
    if session.is_over { return replies }
    replies.push(reply.text())
  }

  replies + [session.reply("quit").text()]
}

test "a game reads the same on any night that has shown the same, whoever did it" (
  seed: Int,
  moves: List<Move>,
) {
  is_hard = each(false, true)
  var session = Session.new(seed, is_hard)
  played = transcript(edit session, moves)
  game = game_of(session)
  for suspect in all_suspects {
    night = twin_of(game.night, game.notebook.dragged, suspect) else {
      expect suspect != game.night.culprit
      continue
    }

    var twin = session_with(Game.new(night), cast_of(session), seed, is_hard)
    expect transcript(edit twin, moves) == played
  }
}
