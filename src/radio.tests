import ./model { is_known_before }
import ./night { all_suspects, all_things, anchor_of }
import ./places { Place }
import ./reader { Reader, place_called }
import ./session { Session, game_of, sample_session }
import ./typing { last_reply, quoted, say, say_all }

test "a call reads out the proof, and is answered with relief" {
  reply = last_reply(sample_session(), ["drag kettle", "radio ewan late"])
  expect reply.contains(
    "At Kettle Rock, your bicycle bell lay over the severed end. You lost the anchor rope after the bicycle bell."
  )
  expect reply.contains("You were too late.") and reply.contains("so I can sign for it")
  expect reply.ends_with("Morag, Priya, Tam and Bea are still awake.")
}

test "an early proof can go through an account" {
  expect last_reply(sample_session(), ["drag chapel", "radio tam early"]).contains(
    "At Chapel Point, your float line lay under the severed end. You lost the anchor rope before the float line. Your anchor was down"
  )
}

test "a proof can run through someone else's gear" {
  reply = last_reply(sample_session(), ["drag chapel", "drag herring", "radio bea early"])
  expect reply.contains("At Chapel Point, Tam's float line lay under the severed end.")
  expect reply.contains("At Herring Hole, your anchor rope lay under Tam's float line.")
}

test "someone whose anchor lies with an end can be cleared after the tide has turned" {
  var session = Session.new(0)
  _ = say_all(edit session, ["drag 1", "drag 2", "drag 3", "drag 4", "drag 9"])
  _ = say_all(edit session, ["radio yusuf early", "radio oskar early", "radio morag early"])
  reply = say(edit session, "radio nuala end")
  expect reply.starts_with(
    "\"Nuala, this is the repair ship. Your anchor rope lies with a severed end at Otter Steps, so it fell either before the cut or after it. It wasn't you.\" The radio hisses for a moment. \"D'you hear that, Fly?"
  )
  expect reply.ends_with("Only one is still burning, and it's time to name the last.")
  expect say(edit session, "name tam").contains("4 of 4 cleared, 5 hauls, 0 hasty calls")
}

test "an end clears someone before the first haul, and the chart gives their timing once it's known" {
  var session = Session.new(2)
  expect say(edit session, "radio priya early").starts_with("\"Too early?\" says Priya.")
  expect say(edit session, "radio priya late").starts_with("\"Too late?\" says Priya.")
  expect say(edit session, "radio priya").ends_with("Was Priya too early, or too late?\"")
  expect say(edit session, "end").contains("lies with a severed end at Kettle Rock, so")
  expect say(edit session, "chart").contains("then bandage (asleep: with an end) Nuala")
  expect say(edit session, "radio priya end") == "Priya is in the clear, and fast asleep."
  expect say(edit session, "drag kettle").contains("then bandage (asleep: too late) Nuala")
}

// Tam did it. Nuala's anchor does lie with an end, and Yusuf can be proved too early.
test "an end that isn't on the chart is a hasty call, true or not" {
  var session = Session.new(0)
  for name in ["Tam", "Nuala", "Morag"] {
    expect say(edit session, "radio {name} end").starts_with("\"With a severed end?\" says {name}.")
  }

  expect say_all(edit session, ["drag herring", "radio morag end"])
    .contains("end at Widow's Elbow, so")
  expect say(edit session, "drag widow").contains("then ANCHOR (asleep: too early)")
  for name in ["Yusuf", "Tam"] {
    expect say(edit session, "radio {name} end").starts_with("\"With a severed end?\" says {name}.")
  }

  expect game_of(session).hasty_calls == 5
}

test "of two places with an end, the call gives the lower-numbered, hauled or not" {
  var session = Session.new(5)
  expect say_all(edit session, ["drag widow", "radio oskar end"]).contains("end at Otter Steps, so")
  expect say(edit session, "chart").contains("then string of lights (asleep: too early)")
}

pub type Witness = tangle | listener | someone_else

// One sentence of a proof: `further` fell before or after `nearer`, which is nearer to the cut.
pub data Link { nearer: Thing, further: Thing, timing: Timing, witness: Witness }

// Reads a sentence, and checks it against the tangle or the confession that it cites.
pub fn checked_link(reader: Reader, listener: Suspect, sentence: Str) -> Link {
  name = reader.people[listener].name
  if sentence.starts_with("At ") {
    plain = sentence.replace("your ", "{name}'s ") + "."
    (side, timing) = if plain.contains(" lay under ") {
      ("under", Timing.early)
    } else {
      ("over", Timing.late)
    }

    further = reader.thing_called(quoted(plain, ", ", " lay "))
    nearer = reader.thing_called(quoted(plain, " lay {side} ", "."))
    link = Link { nearer, further, timing, witness: :tangle }
    expect reader.tangles.get(place_called(quoted(plain, "At ", ","))) is some(tangle)
      and link.is_in(tangle)
    return link
  }

  who = sentence.cut(' ').0
  teller = if who == "You" { listener } else { reader.person_called(who) }
  owner = reader.people[teller].name
  (time, timing) = if sentence.contains(" before the ") {
    ("before", Timing.early)
  } else {
    ("after", Timing.late)
  }

  further = reader.thing_called("{owner}'s {quoted(sentence, " lost the ", " {time} ")}")
  nearer = reader.thing_called("{owner}'s {quoted("{sentence}.", " {time} the ", ".")}")
  link = Link {
    nearer,
    further,
    timing,
    witness: if teller == listener { :listener } else { :someone_else },
  }

  expect link.is_in(reader.accounts[teller])
  link
}

fn Link.is_in(self, earliest_first: [Thing]) -> Bool {
  both = earliest_first.filter(thing => thing == @nearer or thing == @further)
  both == if @timing == :early { [@further, @nearer] } else { [@nearer, @further] }
}

// Makes all ten calls that give a timing, checks each reply, and returns the links of the proofs
// that were read out.
fn call_everyone(seed: Int, places: [Place]) -> List<Link> {
  reader = Reader.after(seed, places)
  var links = List<Link>()
  for suspect in all_suspects {
    for timing in Timing.all {
      var caller = copy reader
      reply = say(edit caller.session, "radio {reader.people[suspect].name} {timing.name}")
      (is_proved, verdict) = match timing {
        :early => (
          is_known_before(reader.seen(), anchor_of(suspect), :cable),
          ". Your anchor was down and lost while the cable was still whole. You were too early.",
        )
        :late => (
          is_known_before(reader.seen(), :cable, anchor_of(suspect)),
          ". The cable was already cut when your anchor went down. You were too late.",
        )
      }

      expect reply.contains("It wasn't you.") == is_proved
      if not is_proved { continue }

      var at = Thing.cable
      greeting = "{reader.people[suspect].name}, this is the repair ship. "
      for sentence in quoted(reply, greeting, verdict).split_text(". ") {
        link = checked_link(reader, suspect, sentence)
        expect link.nearer == at and link.timing == timing
        at = link.further
        links.push(link)
      }

      expect at == anchor_of(suspect)
    }
  }

  links
}

test "a call succeeds just when the printed text proves it, and reads out a true chain" (
  seed: Int,
  places: List<Place>,
) {
  _ = call_everyone(seed, places)
}

test "early and late proofs both go through tangles, one's own account and someone else's" {
  var kinds = Set<(Timing, Witness)>()
  for seed in 0..20 {
    for link in call_everyone(seed, Place.all) { kinds.add((link.timing, link.witness)) }
  }

  expect kinds.size == 6
}

test "a call that says 'end' succeeds just when the printed text has the two at one place" (
  seed: Int,
  places: List<Place>,
) {
  var reader = Reader.after(seed, places)
  for suspect in all_suspects {
    name = Text(reader.people[suspect].name)
    reply = say(edit reader.session, "radio {name} end")
    if reader.places_with_an_end(suspect) is [place, ..] {
      expect reply.starts_with(
        "\"{name}, this is the repair ship. Your anchor rope lies with a severed end at {place.title}, so it fell either before the cut or after it. It wasn't you.\" The radio hisses"
      )
    } else {
      expect reply
        == "\"With a severed end?\" says {name}. \"How do you know?\" You look at what's on deck, and can't make it show that. Nobody lies here, not even kindly, so you say that you'll call back."
    }
  }
}

// The sentence for one step of a working, or none if the printed text has no source for it.
fn sentence_for(reader: Reader, listener: Suspect, link: Link) -> Text? {
  if link.nearer == link.further { return none }
  if reader.accounts.find_where(account => link.is_in(account)) is some(teller) {
    who = if teller == listener { "You" } else { reader.people[teller].name }
    time = if link.timing == :early { "before" } else { "after" }
    return "{who} lost the {reader.noun(link.further)} {time} the {reader.noun(link.nearer)}."
  }

  hauled = reader.tangles.keys()
  place = try hauled.first_where(place => link.is_in(reader.tangles[place]))
  side = if link.timing == :early { "under" } else { "over" }
  "At {place.title}, {reader.label(link.further)} lay {side} {reader.label(link.nearer)}.".replace(
    "{reader.people[listener].name}'s",
    "your",
  )
}

// Gives a working, checks the reply against the printed text, and returns whether it cleared them.
fn checked_working(reader: Reader, working: Working, is_reversed: Bool) -> Bool {
  Working { suspect, timing, things } = working
  name = reader.people[suspect].name
  typed = if is_reversed { things.reversed() } else { things }
  var caller = copy reader, proof_text = ""
  reply = say(
    edit caller.session,
    "radio {name} {timing.name} because {typed.map(thing => reader.label(thing)).join(", ")}",
  )
  for at in 1..things.size {
    link = Link { nearer: things[at - 1], further: things[at], timing, witness: :tangle }
    sentence = sentence_for(reader, suspect, link) else {
      time = if timing == :early { "before" } else { "after" }
      expect reply
        == "\"Slow down,\" says {name}. No single tangle or account has {reader.label(link.further)} falling {time} {reader.label(link.nearer)}, so you say that you'll call back."
      expect not say(edit caller.session, "chart").contains("(asleep")
      return false
    }

    proof_text.add("{sentence} ")
  }

  verdict = if timing == :early { "Your anchor was down" } else { "The cable was already cut" }
  expect reply.starts_with("\"{name}, this is the repair ship. {proof_text}{verdict}")
  expect say(edit caller.session, "radio {name}") == "{name} is in the clear, and fast asleep."
  expect not reader.suspects().has(suspect)
  true
}

// A thing picked at random would seldom make a step that's shown, so most picks are among those.
type Pick = shown(Size) | shown_too(Size) | anything(Thing)

// Walks out from the end. At each thing, tries going straight on to each person's anchor.
fn try_workings(reader: Reader, timing: Timing, picks: [Pick], is_reversed: Bool) -> List<Working> {
  var walk: List<Thing> = [:cable], accepted = List<Working>()
  for pick in picks {
    for suspect in all_suspects {
      working = Working { suspect, timing, things: walk + [anchor_of(suspect)] }
      if checked_working(reader, working, is_reversed) { accepted.push(working) }
    }

    nearer = walk[walk.size - 1]
    onward = all_things.filter(
      further => sentence_for(reader, 0, Link { nearer, further, timing, witness: :tangle })
        is not none
    )
    match pick {
      :shown(n) | :shown_too(n) => if onward.size > 0 { walk.push(onward[n % onward.size]) }
      :anything(thing) => walk.push(thing)
    }
  }

  accepted
}

test "a working clears someone just when the printed text shows each step, and is read out as given" (
  seed: Int,
  places: [Place; 6],
  picks: [Pick; 5],
  is_reversed: Bool,
) {
  reader = Reader.after(seed, places, is_hard: true)
  for timing in Timing.all { _ = try_workings(reader, timing, picks, is_reversed) }
}

// This shows that the walks reach long workings, which few nights have.
test "early and late workings of one to four steps are all accepted" {
  var kinds = Set<(Timing, Int)>()
  for seed in 0..60 {
    reader = Reader.after(seed, Place.all, is_hard: true)
    for timing in Timing.all {
      for pick in 0..6 {
        for working in try_workings(reader, timing, List.filled(4, Pick.shown(pick)), false) {
          kinds.add((timing, working.things.size - 1))
        }
      }
    }
  }

  expect kinds.size == 8
}
