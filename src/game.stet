// The rules of play: what a haul costs, and who may be told to sleep.
import ./alibis { alibi_is_proof }
import ./evidence { is_proved_innocent }
import ./night { Night, Suspect, all_suspects }
import ./notebook { Alibi, Notebook, holds }
import ./places { Place }
import ./puzzle { max_hauls }

pub type Game {
  pub readonly night: Night,
  pub readonly notebook: Notebook,
  pub readonly cleared: List<Suspect>,
  pub readonly hasty_calls: Size,
}
  claim @notebook.is_record_of(@night)
  claim not @cleared.has(@night.culprit)
  claim @notebook.dragged.size <= max_hauls

pub type Drag = hauled | already_dragged | tide_has_turned
pub type Call = cleared | already_cleared | unproved

pub fn Game.new(take night: Night) -> Game {
  claim result.hauls_left() == 5 and result.cleared.is_empty()

  notebook = Notebook.open(night)
  Game { night, notebook, cleared: [], hasty_calls: 0 }
}

pub fn Game.hauls_left(self) -> Int { max_hauls - @notebook.dragged.size }

pub fn Game.drag(edit self, place: Place) -> Drag {
  claim (result == :hauled)
    == ((old self).hauls_left() > 0 and not (old @notebook.dragged).has(place))
  claim if result == :hauled {
    @hauls_left() == (old self).hauls_left() - 1
  } else {
    identical(self, old self)
  }

  if @notebook.dragged.has(place) { return :already_dragged }
  if @hauls_left() == 0 { return :tide_has_turned }
  @notebook.record_haul(@night, place)
  :hauled
}

// The player has to say why. A call that the evidence doesn't back gets the same answer whether or
// not it happens to be true, so the radio can't be used to find things out.
pub fn Game.radio(edit self, suspect: Suspect, alibi: Alibi) -> Call {
  claim (result == :cleared)
    == (not (old @cleared).has(suspect) and @notebook.alibi(suspect) == alibi)
  claim (result == :cleared)
    == (not (old @cleared).has(suspect)
      and is_proved_innocent(@night, @notebook.dragged, suspect)
      and holds(alibi, suspect, @night))
  claim if result == :cleared { holds(alibi, suspect, @night) and suspect != @night.culprit }
  claim @cleared == if result == :cleared { old @cleared + [suspect] } else { old @cleared }
  claim @hauls_left() == (old self).hauls_left()

  proof alibi_is_proof(@notebook, @night, suspect)
  if @cleared.has(suspect) { return :already_cleared }
  if @notebook.alibi(suspect) != alibi {
    @hasty_calls += 1
    return :unproved
  }

  @cleared.push(suspect)
  :cleared
}

pub fn Game.awake(self) -> List<Suspect> {
  all_suspects.filter(suspect => not @cleared.has(suspect))
}
