import ./model { is_known_before }
import ./night { all_suspects, all_things, anchor_of }
import ./places { Place }
import ./reader { Reader, place_called }
import ./typing { quoted, say }

type Witness = tangle | listener | someone_else

// One sentence of a proof: `further` fell before or after `nearer`, which is nearer to the cut.
data Link { nearer: Thing, further: Thing, timing: Timing, witness: Witness }

// Reads a sentence, and checks it against the tangle or the confession that it cites.
fn checked_link(reader: Reader, listener: Suspect, sentence: Str) -> Link {
  name = reader.people[listener].name
  if sentence.starts_with("At ") {
    plain = sentence.replace("your ", "{name}'s ") + "."
    (side, timing) = if plain.contains(" lay under ") {
      ("under", Timing.early)
    } else {
      ("over", Timing.late)
    }

    further = reader.thing_called(quoted(plain, ", ", " lay "))
    nearer = reader.thing_called(quoted(plain, " lay {side} ", "."))
    link = Link { nearer, further, timing, witness: :tangle }
    expect reader.tangles.get(place_called(quoted(plain, "At ", ","))) is some(tangle)
      and link.is_in(tangle)
    return link
  }

  who = sentence.cut(' ').0
  teller = if who == "You" { listener } else { reader.person_called(who) }
  owner = reader.people[teller].name
  (time, timing) = if sentence.contains(" before the ") {
    ("before", Timing.early)
  } else {
    ("after", Timing.late)
  }

  further = reader.thing_called("{owner}'s {quoted(sentence, " lost the ", " {time} ")}")
  nearer = reader.thing_called("{owner}'s {quoted("{sentence}.", " {time} the ", ".")}")
  link = Link {
    nearer,
    further,
    timing,
    witness: if teller == listener { :listener } else { :someone_else },
  }

  expect link.is_in(reader.accounts[teller])
  link
}

fn Link.is_in(self, earliest_first: [Thing]) -> Bool {
  both = earliest_first.filter(thing => thing == @nearer or thing == @further)
  both == if @timing == :early { [@further, @nearer] } else { [@nearer, @further] }
}

// Makes all ten calls that give a timing, checks each reply, and returns the links of the proofs
// that were read out.
fn call_everyone(seed: Int, places: [Place]) -> List<Link> {
  reader = Reader.after(seed, places)
  var links = List<Link>()
  for suspect in all_suspects {
    for timing in Timing.all {
      var caller = copy reader
      reply = say(edit caller.session, "radio {reader.people[suspect].name} {timing.name}")
      (is_proved, verdict) = match timing {
        :early => (
          is_known_before(reader.seen(), anchor_of(suspect), :cable),
          ". Your anchor was down and lost while the cable was still whole. You were too early.",
        )
        :late => (
          is_known_before(reader.seen(), :cable, anchor_of(suspect)),
          ". The cable was already cut when your anchor went down. You were too late.",
        )
      }

      expect reply.contains("It wasn't you.") == is_proved
      if not is_proved { continue }

      var at = Thing.cable
      greeting = "{reader.people[suspect].name}, this is the repair ship. "
      for sentence in quoted(reply, greeting, verdict).split_text(". ") {
        link = checked_link(reader, suspect, sentence)
        expect link.nearer == at and link.timing == timing
        at = link.further
        links.push(link)
      }

      expect at == anchor_of(suspect)
    }
  }

  links
}

test "a call succeeds just when the printed text proves it, and reads out a true chain" (
  seed: Int,
  places: List<Place>,
) {
  _ = call_everyone(seed, places)
}

test "early and late proofs both go through tangles, one's own account and someone else's" {
  var kinds = Set<(Timing, Witness)>()
  for seed in 0..20 {
    for link in call_everyone(seed, Place.all) { kinds.add((link.timing, link.witness)) }
  }

  expect kinds.size == 6
}

test "a call that says 'end' succeeds just when the printed text has the two at one place" (
  seed: Int,
  places: List<Place>,
) {
  var reader = Reader.after(seed, places)
  for suspect in all_suspects {
    name = Text(reader.people[suspect].name)
    reply = say(edit reader.session, "radio {name} end")
    if reader.places_with_an_end(suspect) is [place, ..] {
      expect reply.starts_with(
        "\"{name}, this is the repair ship. Your anchor rope lies with a severed end at {place.title}, so it fell either before the cut or after it. It wasn't you.\" The radio hisses"
      )
    } else {
      expect reply
        == "\"With a severed end?\" says {name}. \"How do you know?\" You look at what's on deck, and can't make it show that. Nobody lies here, not even kindly, so you say that you'll call back."
    }
  }
}

// The sentence for one step of a working, or none if the printed text has no source for it.
fn sentence_for(reader: Reader, listener: Suspect, link: Link) -> Text? {
  if link.nearer == link.further { return none }
  if reader.accounts.find_where(account => link.is_in(account)) is some(teller) {
    who = if teller == listener { "You" } else { reader.people[teller].name }
    time = if link.timing == :early { "before" } else { "after" }
    return "{who} lost the {reader.noun(link.further)} {time} the {reader.noun(link.nearer)}."
  }

  hauled = reader.tangles.keys()
  place = try hauled.first_where(place => link.is_in(reader.tangles[place]))
  side = if link.timing == :early { "under" } else { "over" }
  "At {place.title}, {reader.label(link.further)} lay {side} {reader.label(link.nearer)}.".replace(
    "{reader.people[listener].name}'s",
    "your",
  )
}

// Gives a working, checks the reply against the printed text, and returns whether it cleared them.
fn checked_working(reader: Reader, working: Working, is_reversed: Bool) -> Bool {
  Working { suspect, timing, things } = working
  name = reader.people[suspect].name
  typed = if is_reversed { things.reversed() } else { things }
  var caller = copy reader, proof_text = ""
  reply = say(
    edit caller.session,
    "radio {name} {timing.name} because {typed.map(thing => reader.label(thing)).join(", ")}",
  )
  for at in 1..things.size {
    link = Link { nearer: things[at - 1], further: things[at], timing, witness: :tangle }
    sentence = sentence_for(reader, suspect, link) else {
      time = if timing == :early { "before" } else { "after" }
      expect reply
        == "\"Slow down,\" says {name}. No single tangle or account has {reader.label(link.further)} falling {time} {reader.label(link.nearer)}, so you say that you'll call back."
      expect not say(edit caller.session, "chart").contains("(asleep")
      return false
    }

    proof_text.add("{sentence} ")
  }

  verdict = if timing == :early { "Your anchor was down" } else { "The cable was already cut" }
  expect reply.starts_with("\"{name}, this is the repair ship. {proof_text}{verdict}")
  expect say(edit caller.session, "radio {name}") == "{name} is in the clear, and fast asleep."
  expect not reader.suspects().has(suspect)
  true
}

// A thing picked at random would seldom make a step that's shown, so most picks are among those.
type Pick = shown(Size) | shown_too(Size) | anything(Thing)

// Walks out from the end. At each thing, tries going straight on to each person's anchor.
fn try_workings(reader: Reader, timing: Timing, picks: [Pick], is_reversed: Bool) -> List<Working> {
  var walk: List<Thing> = [:cable], accepted = List<Working>()
  for pick in picks {
    for suspect in all_suspects {
      working = Working { suspect, timing, things: walk + [anchor_of(suspect)] }
      if checked_working(reader, working, is_reversed) { accepted.push(working) }
    }

    nearer = walk[walk.size - 1]
    onward = all_things.filter(
      further => sentence_for(reader, 0, Link { nearer, further, timing, witness: :tangle })
        is not none
    )
    match pick {
      :shown(n) | :shown_too(n) => if onward.size > 0 { walk.push(onward[n % onward.size]) }
      :anything(thing) => walk.push(thing)
    }
  }

  accepted
}

test "a working clears someone just when the printed text shows each step, and is read out as given" (
  seed: Int,
  places: [Place; 6],
  picks: [Pick; 5],
  is_reversed: Bool,
) {
  reader = Reader.after(seed, places, is_hard: true)
  for timing in Timing.all { _ = try_workings(reader, timing, picks, is_reversed) }
}

// This shows that the walks reach long workings, which few nights have.
test "early and late workings of one to four steps are all accepted" {
  var kinds = Set<(Timing, Int)>()
  for seed in 0..60 {
    reader = Reader.after(seed, Place.all, is_hard: true)
    for timing in Timing.all {
      for pick in 0..6 {
        for working in try_workings(reader, timing, List.filled(4, Pick.shown(pick)), false) {
          kinds.add((timing, working.things.size - 1))
        }
      }
    }
  }

  expect kinds.size == 8
}

// The things that the ordinary game reads out after the severed end, if this timing clears them.
fn ordinary_steps(reader: Reader, suspect: Suspect, timing: Timing) -> List<Thing>? {
  var caller = copy reader
  reply = say(edit caller.session, "radio {reader.people[suspect].name} {timing.name}")
  if not reply.contains("It wasn't you.") { return none }
  verdict = if timing == :early { ". Your anchor was down" } else { ". The cable was already" }
  quoted(reply, "repair ship. ", verdict)
    .split_text(". ")
    .map(sentence => checked_link(reader, suspect, sentence).further)
}

// What the mate should say about someone who can be cleared, from her second hint on.
fn calls_to_try(ordinary: Reader, suspect: Suspect) -> List<Text> {
  call = "radio {ordinary.people[suspect].name}"
  if not ordinary.places_with_an_end(suspect).is_empty() { return ["{call} end."] }
  for timing in Timing.all {
    things = ordinary_steps(ordinary, suspect, timing) else continue
    var line = "{call} {timing.name} because the severed end", lines = List<Text>()
    for thing in things {
      line.add(", {ordinary.label(thing)}")
      lines.push(if thing == anchor_of(suspect) { "{line}." } else { "{line}, and so on." })
    }

    return lines
  }

  panic("the ordinary game can't clear them")
}

test "on hard, the hints grow into a line that clears each person whom the ordinary game could" (
  seed: Int,
  places: [Place; 6],
  haul_count: u8,
) {
  dragged = places[..haul_count % 7]
  ordinary = Reader.after(seed, dragged)
  var reader = Reader.after(seed, dragged, is_hard: true)
  for suspect in all_suspects.filter(suspect => not ordinary.suspects().has(suspect)) {
    name = ordinary.people[suspect].name
    expect say(edit reader.session, "hint").contains("There's enough on deck to let {name} sleep.")
    lines = calls_to_try(ordinary, suspect)
    whole = lines[lines.size - 1]
    for line in lines + [whole] {
      expect say(edit reader.session, "hint") == "The mate leans on the rail. \"Try {line}\""
    }

    expect say(edit reader.session, whole).starts_with("\"{name}, this is the repair ship.")
  }

  expect not say(edit reader.session, "hint").contains("enough on deck")
}
