// Makes a seed's night: it draws nights at random until one passes the check of fairness.
import random { Rng }
import ./chains { solved_is_decided }
import ./evidence { is_on_course }
import ./leads { timing_leads }
import ./night {
  Fall, Night, Suspect, Thing, all_suspects, all_things, anchor_of, suspect_count, thing_at,
  thing_count,
}
import ./notebook { Notebook }
import ./places { Place }

pub const max_hauls = 5

// A night whose four innocent anchors the leads can time sooner than this is too easy to be
// offered.
const min_hauls = 4

pub fn night_for(seed: Int) -> Night {
  claim is_fair(result) and is_on_course(result, [])

  var rng = random.new(seed)

  // The culprit's turn among the anchors is fixed before the search. Nights on which the first or
  // the last anchor did it pass more often, and a player could otherwise bet on that.
  turn = rng.below(suspect_count)
  loop {
    if draw_night(edit rng, turn) is some(night) and is_fair(night) { return night }
  }
}

// Whichever lead the player picks each time, there's always one to pick, and they end with one
// suspect left before the tide turns.
pub fn is_fair(night: Night) -> Bool {
  claim if result { is_on_course(night, []) }

  every_lead_wins(night, Notebook.open(night))
}

// This asks more than a game does: that each innocent anchor gets a timing, even if it lies with an
// end. Asking less would pass other nights, and so change what seeds give.
fn every_lead_wins(night: Night, notebook: Notebook) -> Bool {
  proved require notebook.is_record_of(night)
  claim if result { is_on_course(night, notebook.dragged) }

  proof solved_is_decided(notebook, night)
  prove if notebook.untimed().size == 1 { notebook.is_solved() }
  if notebook.untimed().size == 1 { return notebook.dragged.size >= min_hauls }
  if notebook.dragged.size >= max_hauls { return false }

  choices = timing_leads(notebook)
  for done, lead in choices {
    invariant every tried in choices[..done] {
      is_on_course(night, notebook.dragged + [tried.place])
    }

    var next = copy notebook
    next.record_haul(night, lead.place)
    if not every_lead_wins(night, next) { return false }
  }

  not choices.is_empty()
}

// The culprit is whoever anchored after `turn` others. Returns none if the draw makes no sense.
fn draw_night(edit rng: Rng, turn: Suspect) -> Night? {
  var minutes = draw_minutes(edit rng)
  culprit = all_suspects.sorted_by(suspect => minutes[anchor_of(suspect).index()])[turn]
  minutes.push(minutes[anchor_of(culprit).index()])  // The cable is the last thing.

  var places = draw_places(edit rng)
  var falls = [Fall { minute: 0, place: :chapel, far_end: none }; thing_count]
  for index in 0..thing_count {
    place = places.pop() else panic("there's a place for every end")
    far_end = if is_long(thing_at(index)) { places.pop() } else { none }
    if far_end == place { return none }
    falls[index] = Fall { minute: minutes[index], place, far_end }
  }

  Night.from_falls(culprit, falls)
}

fn is_long(thing: Thing) -> Bool { thing is not :gear(_, :keepsake) }

// A minute for each piece of gear. They're far enough apart for a boat to cross the sound.
fn draw_minutes(edit rng: Rng) -> List<Int> {
  var minutes = List.filled_by(thing_count - 1, slot => slot * 25 + rng.below(12))
  rng.shuffle(edit minutes)
  minutes
}

// A place for each end of each thing, such that every tangle is from two to five things deep.
fn draw_places(edit rng: Rng) -> List<Place> {
  end_count = all_things.sum(thing => if is_long(thing) { 2 } else { 1 })
  var places = each_place(2)
  places.append(rng.sample(each_place(3), end_count - places.size))
  rng.shuffle(edit places)
  places
}

fn each_place(times: Size) -> List<Place> { Place.all.flat_map(place => List.filled(times, place)) }
