import ./moves { Move }
import ./night { Gear, all_things }
import ./reader { Reader }
import ./session { Session, game_of, sample_session }
import ./typing { hard_game, last_reply, one_line, say, say_all }

const clear_four: List<Str> = [
  "drag 4", "drag 1", "drag 3", "radio morag late", "radio ewan late", "radio tam early",
  "radio bea early",
]

test "naming the last makes the splice, and tells the night" {
  var session = sample_session()
  expect say_all(edit session, clear_four).ends_with("it's time to name the last.")
  ending = say(edit session, "name priya")
  expect session.is_over
  expect ending.contains(
    "The first message through is for Priya, from Dr Munro: Dr Priya: Patient much improved."
  )
  expect ending.contains("22:50 At Otter Steps, Priya anchored")
  expect ending.contains(
    "22:50 THAT WAS THE CABLE. Its ends whipped away to Chapel Point and Kettle Rock."
  )
  expect ending.contains("4 of 4 cleared, 3 hauls, 0 hasty calls")
}

test "a guess is told to be right or wrong" {
  expect last_reply(sample_session(), ["name priya", "yes"])
    .contains("Right anchor. Some lamps left burning.")
  expect last_reply(sample_session(), ["name tam", "yes"])
    .contains("Then you knock at Priya's door.")
}

const idle_yes = "The mate admires your attitude, but doesn't know what it's about."

test "a wrong guess takes a plain yes to a question that still stands, and is owned up to" {
  var session = Session.new(42)
  expect say(edit session, "yes") == idle_yes
  expect say_all(edit session, ["drag 5", "clear bea late", "accuse the baker"])
    == "\"You haven't cleared Yusuf, Nuala and Oskar,\" says the mate, \"and once you name someone, that's the end of it. Name Morag anyway?\" (yes or no)"
  expect say_all(edit session, ["chart", "yes"]) == idle_yes

  ending = say_all(edit session, ["accuse the baker", "yes, no wait", "", "Yes, please!"])
  expect ending.starts_with("You row over and tell Morag, who nods, having expected nothing else.")
  expect ending.contains("The gossip will reach Nuala and Oskar by noon")
  expect ending.ends_with(
    "1 of 4 cleared, 1 haul, 0 hasty calls, 0 hints. Under Remarks she puts, \"Cable mended. Owe somebody a cake.\" That was --seed 42."
  )
}

test "a right guess can be taken back until the yes, and leaves lamps burning" {
  var session = hard_game(42, ["d 5", "r oskar end", "call yusuf end", "name yusuf"])
  expect say(edit session, "n") == "The mate nods, and waits."
  expect say(edit session, "y") == idle_yes

  ending = say_all(edit session, ["mate", "name yusuf", "y"])
  expect ending.starts_with("You row over and tell Yusuf what you think, though not all have been")
  expect ending.ends_with(
    "1 of 4 cleared, 1 haul, 1 hasty call, 1 hint. Under Remarks she puts, \"Right anchor. Some lamps left burning.\" That was --seed 42 --hard."
  )
}

test "a hint costs no haul, but goes in the log" {
  expect last_reply(sample_session(), ["hint", "hint"] + clear_four + ["name priya"])
    .contains("3 hauls, 0 hasty calls, 2 hints")
}

test "someone who's been cleared can't be named" {
  expect last_reply(sample_session(), clear_four + ["name bea"])
    == "Bea is in the clear, and fast asleep."
}

test "naming someone early has to be confirmed" {
  var session = sample_session()
  expect say(edit session, "name tam").ends_with("Name Tam anyway?\" (yes or no)")
  _ = say_all(edit session, [each("no", "chart", "radio tam"), "yes"])
  expect not session.is_over
}

test "however the game went, the ending has the culprit's message and the true story" (
  seed: Int,
  moves: List<Move>,
  pick: Suspect,
) {
  var session = Session.new(seed, is_hard: each(false, true))
  cast = Cast.for_seed(seed)
  for move in moves {
    if move is not :accuse(_) { _ = session.reply(move.line(cast)) }
  }

  awake = game_of(session).awake()
  var ending = say(edit session, "name {cast.name(awake[pick % awake.size])}")
  if awake.size > 1 { ending = say(edit session, "yes") }

  night = game_of(session).night
  culprit = cast.member(night.culprit)
  message = culprit.message.replace("\n", " ")
  expect ending.contains("is for {culprit.name}, from {culprit.sender}: {message}")

  things = all_things.sorted_by(thing => night.minute(thing))
  story = things.map(thing => story_line(cast, night, thing)).join(" ")
  expect ending.contains("WHAT HAPPENED IN THE FOG {story} The mate writes")
}

fn story_line(cast: Cast, night: Night, thing: Thing) -> Text {
  fall = night.fall(thing)
  minutes = 30 + fall.minute
  time = "{((21 + minutes / 60) % 24).zero_pad(2)}:{(minutes % 60).zero_pad(2)}"
  :gear(suspect, gear) = thing else {
    ends = [fall.place, fall.far_end else panic("a cable has two ends")].sorted_by(
      place => place.number()
    )
    return "{time} THAT WAS THE CABLE. Its ends whipped away to {ends[0].title} and {ends[1].title}."
  }

  belonging = cast.member(suspect).belonging(gear)
  trail = if fall.far_end is some(far_end) {
    " The {belonging.name} trailed to {far_end.title}."
  } else {
    ""
  }

  "{time} At {fall.place.title}, {cast.name(suspect)} {belonging.loss.replace("\n", " ")}.{trail}"
}

// One line of the story at the end.
data Told { thing: Thing, position: Int, sentence: Text }

fn story_in(ending: Str, cast: Cast) -> List<Told> {
  var story: List<Told> = [told(ending, :cable, "THAT WAS THE CABLE")]
  for suspect, islander in cast.members {
    for gear in Gear.all {
      loss = one_line(islander.belonging(gear).loss)
      story.push(told(ending, :gear(suspect, gear), "{islander.name} {loss}"))
    }
  }

  story.sorted_by(line => line.position)
}

// Finds the line that has these words. Each line starts with a time, such as 22:50.
fn told(ending: Str, thing: Thing, words: Str) -> Told {
  (_, some(story)) = ending.cut_text("WHAT HAPPENED") else panic("no story was told")
  lines = story.split(':').list()
  position = lines.find_where(line => line.contains(words)) else panic("not told: {words}")
  Told { thing, position, sentence: lines[position] }
}

test "every tangle that's printed agrees with the story at the end" (seed: Int) {
  var reader = Reader.after(seed, [])
  ending = reader.play_by_hints()
  story = story_in(ending, Cast.for_seed(seed))
  for place, tangle in reader.tangles {
    fell_here = story.filter(line => line.sentence.contains(place.title)).map(line => line.thing)
    expect tangle == fell_here
  }
}

test "every confession that's printed agrees with the story at the end" (seed: Int) {
  var reader = Reader.after(seed, [])
  opening = one_line(reader.session.opening().text())
  ending = reader.play_by_hints()
  cast = Cast.for_seed(seed)
  story = story_in(ending, cast)
  for suspect, islander in cast.members {
    for index, line in story.filter(line => line.thing.owner() == suspect) {
      (at, some(rest)) = line.sentence.cut_text(", {islander.name} ") else panic("nobody lost it")
      (_, some(place)) = at.cut_text("At ") else panic("it fell nowhere")
      expect opening.contains(
        "{["First", "Later", "Last"][index]}, at {place}, I {rest.cut('.').0}."
      )
    }
  }
}
