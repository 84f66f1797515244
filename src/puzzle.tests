import ./leads { leads }
import ./model { could_have_done_it, still_suspected }
import ./reader { Reader }
import ./samples { notebook_after, sample_night }
import ./session { Session, cast_of, game_of }

test "any seed is solved in time by any choice of leads" (seed: Int, choices: [u8; max_hauls]) {
  night = night_for(seed)
  var notebook = Notebook.open(night)
  for choice in choices {
    if notebook.is_solved() { break }
    open = leads(notebook)
    notebook.record_haul(night, open[Int(choice) % open.size].place)
  }

  expect notebook.in_doubt() == [night.culprit]
}

test "timing all four innocent anchors takes four or five hauls, by any choice of leads" (
  seed: Int,
  choices: [u8; max_hauls],
) {
  night = night_for(seed)
  var notebook = Notebook.open(night)
  for choice in choices {
    if notebook.untimed().size == 1 { break }
    open = timing_leads(notebook)
    notebook.record_haul(night, open[Int(choice) % open.size].place)
  }

  expect notebook.untimed() == [night.culprit]
  expect notebook.dragged.size >= 4
}

test "every tangle is from two to five things deep" (seed: Int) {
  night = night_for(seed)
  for place in Place.all { expect 2 <= night.tangle(place).size <= 5 }
}

test "the same seed gives the same night, and the next gives another" {
  seed = each(Int.min_value(), -1, 0, 7, Int.max_value() - 1)
  expect night_for(seed) == night_for(seed)
  expect night_for(seed) != night_for(seed + 1)
}

// Players pass seeds on to each other, so a change to this number breaks a promise. It moves if the
// drawing changes, or the check of fairness, or the order of the islanders.
test "the first hundred seeds give the nights and the casts that they always have" {
  var facts = ""
  for seed in 0..100 {
    session = Session.new(seed)
    facts.add("{cast_of(session).names(all_suspects)} {game_of(session).night.culprit}")
    for thing in all_things {
      fall = game_of(session).night.fall(thing)
      facts.add(" {fall.minute} {fall.place.number()} {fall.far_end?.number() else 0}")
    }
  }

  var checksum = 0
  for byte in facts.bytes { checksum = (checksum * 257 + byte) % 1_000_000_007 }
  expect checksum == 399_020_294
}

test "a night that three good hauls would solve isn't offered" {
  expect notebook_after(sample_night(), [:kettle, :chapel, :herring]).is_solved()
  expect not is_fair(sample_night())
}

test "neither a place in the line nor a turn among the anchors gives the culprit away" {
  var by_suspect = [0; suspect_count], by_turn = [0; suspect_count]
  for seed in 0..200 {
    night = night_for(seed)
    anchors = night.history().filter(thing => thing is :gear(_, :anchor))
    by_suspect[night.culprit] += 1
    by_turn[anchors.find(anchor_of(night.culprit)) else panic("the culprit anchored")] += 1
  }

  expect by_suspect.all(count => 25 <= count <= 55)
  expect by_turn.all(count => 25 <= count <= 55)
}

test "an anchor has a timing exactly when no order of events could blame it" (
  seed: Int,
  dragged: Set<Place>,
) {
  night = night_for(seed)
  var seen = dragged.keys().map(place => night.tangle(place))
  for suspect in 0..suspect_count { seen.push(night.account(suspect)) }

  notebook = notebook_after(night, dragged.keys())
  for suspect in 0..suspect_count {
    expect (notebook.timing(suspect) is none) == could_have_done_it(suspect, seen)
  }
}

// Tries every order of following the leads that the printed text gives. Orders that reach the same
// set of places have the same evidence, so `tried` lets only the first of them go on.
fn follow_printed_leads(reader: Reader, culprit: Suspect, edit tried: Set<List<Place>>) {
  dragged = Place.all.filter(place => reader.tangles.has(place))
  if tried.has(dragged) { return }
  tried.add(dragged)

  suspects = reader.suspects()
  if suspects.size == 1 {
    expect suspects == [culprit]

    // Only an anchor that lies with an end makes it quicker.
    expect dragged.size >= 4 or still_suspected(reader.seen()) != suspects
    return
  }

  open = reader.leads()
  expect dragged.size < 5 and not open.is_empty()
  for place in open {
    var next = copy reader
    next.drag(place)
    follow_printed_leads(next, culprit, edit tried)
  }
}

test "every order of following the leads in the printed text wins within five hauls" (seed: Int) {
  var tried = Set<List<Place>>()
  follow_printed_leads(Reader.after(seed, []), night_for(seed).culprit, edit tried)
}
