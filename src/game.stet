// The rules of play: what a haul costs, and who may be told to sleep.
part game_proofs

import ./chains { timing_is_proof, solved_is_decided }
import ./evidence { is_decided, is_on_course, is_ruled_out_by_order, is_seen_with_an_end }
import ./leads { leads }
import ./night { Night, Suspect, Thing, all_suspects, anchor_of, suspect_count }
import ./notebook { Reason, Notebook, holds }
import ./places { Place }
import ./puzzle { max_hauls, night_for }
import ./workings { Gap, Step, Working, route_is_shown, steps_of, steps_to, working_gives_a_timing }

pub type Game {
  pub readonly night: Night,
  pub readonly notebook: Notebook,
  pub readonly cleared: List<Suspect>,
  pub readonly hasty_calls: Size,
}
  claim @notebook.is_record_of(@night)
  claim not @cleared.has(@night.culprit)
  claim @notebook.dragged.size <= max_hauls

pub type Drag = hauled | already_dragged | tide_has_turned

// On a call that gives just a reason. The hard game judges `end` this way too.
pub type OrdinaryVerdict = cleared | already_cleared | unproved

// On a call with a working. It has the steps to read out, or the first that wasn't shown.
pub type HardVerdict = cleared(List<Step>) | already_cleared | unproved(Gap)

pub fn Game.new(take night: Night) -> Game {
  claim result.hauls_left() == 5 and result.cleared.is_empty()
  claim result.night == old night

  notebook = Notebook.open(night)
  Game { night, notebook, cleared: [], hasty_calls: 0 }
}

pub fn Game.hauls_left(self) -> Int { max_hauls - @notebook.dragged.size }

pub fn Game.drag(edit self, place: Place) -> Drag {
  claim (result == :hauled)
    == ((old self).hauls_left() > 0 and not (old @notebook.dragged).has(place))
  claim if result == :hauled {
    @hauls_left() == (old self).hauls_left() - 1
      and @notebook.dragged == old @notebook.dragged + [place]
      and @night == old @night
      and @cleared == old @cleared
  } else {
    identical(self, old self)
  }

  if @notebook.dragged.has(place) { return :already_dragged }
  if @hauls_left() == 0 { return :tide_has_turned }
  @notebook.record_haul(@night, place)
  :hauled
}

// The player has to say why. A call that the evidence doesn't back gets the same answer whether or
// not it happens to be true, so the radio can't be used to find things out.
pub fn Game.radio(edit self, suspect: Suspect, reason: Reason) -> OrdinaryVerdict {
  claim (result == :cleared)
    == (not (old @cleared).has(suspect) and @notebook.backs(suspect, reason))
  claim (result == :cleared)
    == (not (old @cleared).has(suspect) and holds(reason, suspect, @night) and match reason {
      :early | :late => is_ruled_out_by_order(@night, @notebook.dragged, suspect)
      :end => is_seen_with_an_end(@night, @notebook.dragged, suspect)
    })

  claim if result == :cleared { holds(reason, suspect, @night) and suspect != @night.culprit }
  claim @cleared == if result == :cleared { old @cleared + [suspect] } else { old @cleared }
  claim @hasty_calls == old @hasty_calls + if result == :unproved { 1 } else { 0 }
  claim (result == :already_cleared) == (old @cleared).has(suspect)
  claim @hauls_left() == (old self).hauls_left()
  claim @night == old @night and identical(@notebook, old @notebook)

  proof timing_is_proof(@notebook, @night, suspect)
  if @cleared.has(suspect) { return :already_cleared }
  if not @notebook.backs(suspect, reason) {
    @hasty_calls += 1
    return :unproved
  }

  @cleared.push(suspect)
  :cleared
}

// A call in the hard game. It's judged on the player's own steps, whatever else could be proved.
pub fn Game.show_working(edit self, working: Working) -> HardVerdict {
  claim (result is :cleared(_))
    == (not (old @cleared).has(working.suspect) and working.is_shown(@night, @notebook.dragged))
  claim if result is :cleared(_) {
    working.suspect != @night.culprit and @notebook.timing(working.suspect) == working.timing
  }

  claim @cleared
    == if result is :cleared(_) { old @cleared + [working.suspect] } else { old @cleared }
  claim @hasty_calls == old @hasty_calls + if result is :unproved(_) { 1 } else { 0 }
  claim match result {
    :cleared(steps) => steps_of(@notebook, working) returns found and found == steps
    :unproved(gap) => steps_of(@notebook, working) fails found and found == gap
    :already_cleared => true
  }

  claim (result == :already_cleared) == (old @cleared).has(working.suspect)
  claim @night == old @night and identical(@notebook, old @notebook)

  if @cleared.has(working.suspect) { return :already_cleared }
  steps = steps_of(@notebook, working) catch gap {
    @hasty_calls += 1
    return :unproved(gap)
  }

  proof working_gives_a_timing(@notebook, @night, working)
  @cleared.push(working.suspect)
  :cleared(steps)
}

pub fn Game.awake(self) -> List<Suspect> {
  all_suspects.filter(suspect => not @cleared.has(suspect))
}
