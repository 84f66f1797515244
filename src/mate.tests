import ./leads { Meeting }
import ./model { is_known_before, would_clear }
import ./night { Thing, all_suspects }
import ./notebook { Timing }
import ./places { Place }
import ./radio { checked_link }
import ./reader { Reader, place_called }
import ./samples { notebook_after, sample_cast, sample_night }
import ./session { Session }
import ./typing { between, hard_game, quoted, say, say_all }

fn advice_after(places: [Place], awake: [Suspect]) -> Text {
  notebook = notebook_after(sample_night(), places)
  advice(sample_cast(), notebook, awake, 5 - places.size).replace("\n", " ")
}

expect advice_after([], [0, 1, 2, 3, 4]).ends_with("I'd drag Kettle Rock.")

expect advice_after([:kettle], [1, 2, 3, 4])
  .starts_with("There's enough on deck to let Ewan sleep.")

expect advice_after([:kettle, :chapel, :herring], [2]) == "There's only Priya left. Go gently."

test "the mate says why a lead might clear someone" {
  expect advice_after([:kettle, :chapel, :gull], [2, 4]).starts_with(
    "We know that Tam's float line fell before the cut, and lies with Bea's anchor rope. If we find Bea's anchor rope underneath, then Bea was too early."
  )
}

// Gull Ledge shows that Morag's anchor rope trails to the end at Kettle Rock.
test "once the tide has turned, the mate gives no lead" {
  places: List<Place> = [:gull, :mussel, :otter, :puffin, :widow]
  expect advice_after(places, [0, 1, 2, 3, 4]).starts_with("There's enough on deck to let Morag")
  expect advice_after(places, [1, 2, 3, 4]).ends_with("on a guess.")
}

test "the mate doesn't call it a guess when an anchor that lies with an end leaves only one" {
  var reader = Reader.after(0, [:chapel, :gull, :herring, :kettle, :widow])
  for name in ["Yusuf", "Oskar", "Morag"] { _ = say(edit reader.session, "radio {name} early") }
  expect say(edit reader.session, "chart")
    .contains("Otter Steps Nuala's anchor rope, the severed end")

  expect say(edit reader.session, "hint").ends_with(
    "\"There's enough on deck to let Nuala sleep. Start from a severed end, and work your way to that anchor.\""
  )

  _ = say(edit reader.session, "radio nuala end")
  expect say(edit reader.session, "hint").ends_with("\"There's only Tam left. Go gently.\"")
}

test "the mate offers no hope of clearing someone who's asleep" {
  var reader = Reader.after(86, [:herring])
  _ = say(edit reader.session, "radio priya late")
  expect say(edit reader.session, "hint").contains("There's enough on deck to let Ewan sleep.")
  expect say(edit reader.session, "radio ewan end")
    .contains("lies with a severed end at Seal Skerry, so")

  // Otter Steps comes first, but could only show that Ewan was too late.
  expect say(edit reader.session, "hint")
    == "The mate leans on the rail. \"Whatever lies with a severed end fell either before the cut or after it. I'd drag Seal Skerry.\""
}

test "the mate says why a lead might show that someone was late" {
  meeting = Meeting { suspect: 2, timing: :late, marker: anchor_of(1), link: :gear(2, :keepsake) }
  expect explain(sample_cast(), Lead { place: :puffin, clue: :meeting(meeting) }).replace("\n", " ")
    == "We know that Ewan's anchor rope fell after the cut, and lies with Priya's soup flask, which fell before Priya's anchor rope. If we find Priya's soup flask on top, then Priya was too late."
}

fn ask_the_mate(edit session: Session) -> Text {
  quoted(say(edit session, "hint"), "rail. \"", "\"")
}

test "the mate gives a new hope each time that a haul dashes the last" {
  var session = Session.new(1)
  _ = say_all(edit session, ["drag herring", "radio nuala early", "drag gull", "radio yusuf late"])
  expect ask_the_mate(edit session)
    == "We know that Yusuf's fuel hose fell after the cut, and lies with Tam's anchor rope. If we find Tam's anchor rope on top, then Tam was too late. I'd drag Puffin Stack."
  _ = say(edit session, "drag puffin")
  expect ask_the_mate(edit session)
    == "We know that Nuala's anchor rope fell before the cut, and lies with Tam's crab pot, which fell after Tam's anchor rope. If we find Tam's crab pot underneath, then Tam was too early. I'd drag Widow's Elbow."
  _ = say(edit session, "drag widow")
  expect ask_the_mate(edit session)
    == "We know that Nuala's anchor rope fell before the cut, and lies with Tam's anchor rope. If we find Tam's anchor rope underneath, then Tam was too early. I'd drag Kettle Rock."
}

test "after wasted hauls, the mate may have no lead, and then only a guess" {
  var session = Session.new(26)
  _ = say_all(edit session, ["drag gull", "drag herring", "drag puffin"])
  _ = say_all(edit session, ["radio oskar late", "radio ewan late", "radio morag early"])
  expect ask_the_mate(edit session)
    == "I've no lead that I'd swear to. Try a place with plenty in it."
  _ = say_all(edit session, ["drag 1", "drag 4"])
  expect ask_the_mate(edit session)
    == "We've cleared all that we can prove. You'll have to name one on a guess."
}

type Hint = call | name | guess | no_lead | severed_end | meeting(is_late: Bool, has_bridge: Bool)

// Asks for a hint, checks all that it says against the printed text, and returns what kind it was.
fn checked_hint(edit reader: Reader, awake: [Suspect]) -> Hint {
  hint = quoted(say(edit reader.session, "hint"), "\"", "\"")
  provable = awake.filter(suspect => not reader.suspects().has(suspect))
  if between(hint, "enough on deck to let ", " sleep") is some(name) {
    expect provable.has(reader.person_called(name))
    return :call
  }

  expect provable.is_empty()
  if awake is [last] {
    expect hint == "There's only {reader.people[last].name} left. Go gently."
    return :name
  }

  if reader.tangles.size == 5 {
    expect hint == "We've cleared all that we can prove. You'll have to name one on a guess."
    return :guess
  }

  if reader.leads().is_empty() {
    expect hint.starts_with("I've no lead")
    return :no_lead
  }

  place = place_called(quoted(hint, "I'd drag ", "."))
  expect reader.leads().first() == place
  if hint.starts_with("Whatever lies with a severed end") {
    expect reader.things_at(place).has(:cable)
    return :severed_end
  }

  checked_meeting(reader, hint, place, awake)
}

fn checked_meeting(reader: Reader, hint: Str, place: Place, awake: [Suspect]) -> Hint {
  seen = reader.seen()
  marker = reader.thing_called(quoted(hint, "We know that ", " fell "))
  (label, bridge) = quoted(hint, "and lies with ", ".").cut_text(", which fell ")
  link = reader.thing_called(label)
  suspect = reader.person_called(quoted(hint, ", then ", " was too "))
  anchor = anchor_of(suspect)
  expect reader.things_at(place).has(marker) and reader.things_at(place).has(link)
  expect awake.has(suspect) and (bridge is none) == (link == anchor)

  is_late = hint.contains(" was too late.")
  if is_late {
    expect hint.contains(" fell after the cut,") and is_known_before(seen, :cable, marker)
    expect hint.contains("If we find {label} on top,") and would_clear(seen, marker, link, suspect)
    if bridge is some(words) {
      expect words == "before {reader.label(anchor)}" and is_known_before(seen, link, anchor)
    }
  } else {
    expect hint.contains(" was too early.")
    expect hint.contains(" fell before the cut,") and is_known_before(seen, marker, :cable)
    expect hint.contains("If we find {label} underneath,")
      and would_clear(seen, link, marker, suspect)
    if bridge is some(words) {
      expect words == "after {reader.label(anchor)}" and is_known_before(seen, anchor, link)
    }
  }

  :meeting(is_late, bridge is not none)
}

// Checks a hint at the start and after each haul, both before and after radioing everyone who can
// be cleared.
fn hints_along(seed: Int, places: [Place]) -> List<Hint> {
  var reader = Reader.after(seed, []), awake = copy all_suspects
  var hints = List<Hint>()
  for turn in 0..=places.size {
    if turn > 0 { reader.drag(places[turn - 1]) }
    hints.push(checked_hint(edit reader, awake))
    for suspect in all_suspects {
      for reason in ["early", "late", "end"] {
        reply = say(edit reader.session, "radio {reader.people[suspect].name} {reason}")
        if reply.contains("It wasn't you.") { awake.retain(other => other != suspect) }
      }
    }

    hints.push(checked_hint(edit reader, awake))
  }

  hints
}

test "all that a hint says follows from the printed text" (seed: Int, places: [Place; 6]) {
  _ = hints_along(seed, places)
}

test "every kind of hint is given, and is true" {
  var kinds = Set<Hint>()
  for seed in 0..20 { kinds.extend(hints_along(seed, Place.all[..5])) }

  // It takes wasted hauls, and bad luck, to run out of leads.
  kinds.extend(hints_along(26, [:gull, :herring, :puffin]))

  // Here an anchor that lies with an end rules out the last but one.
  kinds.extend(hints_along(0, [:chapel, :gull, :herring, :kettle, :widow]))

  expect kinds.size == 9
}

test "the mate's hints win any seed" (seed: Int) {
  var reader = Reader.after(seed, [])
  ending = reader.play_by_hints()
  expect ending.starts_with("This one isn't for the radio.")
  expect ending.contains("4 of 4 cleared")
}

fn first_hint(name: Str) -> Text {
  "There's enough on deck to let {name} sleep. Start from a severed end, and work your way to that anchor."
}

test "later hints give an end if that would do, but only on hard" {
  var session = hard_game(42, ["drag mussel"]), ordinary = Session.new(42)
  _ = ordinary.reply("drag mussel")
  expect ask_the_mate(edit session) == first_hint("Bea")
  for _ in 0..3 {
    expect ask_the_mate(edit session) == "Try radio Bea end."
    expect ask_the_mate(edit ordinary) == first_hint("Bea")
  }
}

test "hints about one person grow by a step each time, and then stay whole" {
  var session = hard_game(1, ["hint", "drag herring", "drag kettle"])
  netting = "early because the severed end, Nuala's sheep netting"
  expect ask_the_mate(edit session) == first_hint("Nuala")
  expect ask_the_mate(edit session) == "Try radio Nuala {netting}, and so on."
  _ = session.reply("radio nuala early because end, netting, anchor")

  whole = "radio Tam {netting}, Nuala's anchor rope, Tam's anchor rope."
  expect ask_the_mate(edit session) == first_hint("Tam")
  expect ask_the_mate(edit session) == "Try radio Tam {netting}, and so on."
  expect ask_the_mate(edit session) == "Try radio Tam {netting}, Nuala's anchor rope, and so on."
  for _ in 0..2 { expect ask_the_mate(edit session) == "Try {whole}" }
  expect say(edit session, whole).starts_with(
    "\"Tam, this is the repair ship. At Herring Hole, Nuala's sheep netting lay under the severed end. Nuala lost the anchor rope before the sheep netting. At Kettle Rock, your anchor rope lay under Nuala's anchor rope. Your anchor was down"
  )
}

test "the mate picks up where she left off, after hints about someone else" {
  var session = hard_game(42, ["drag herring", "radio bea late because end, kite, anchor"])
  expect ask_the_mate(edit session) == first_hint("Oskar")
  _ = session.reply("drag kettle")
  expect ask_the_mate(edit session) == first_hint("Nuala")
  _ = session.reply("radio nuala late because end, kite, anchor")
  expect ask_the_mate(edit session)
    == "Try radio Oskar late because the severed end, Oskar's string of lights, and so on."

  // A haul can give her something better to say.
  _ = session.reply("drag mussel")
  expect ask_the_mate(edit session) == "Try radio Oskar end."
}

// The things that the ordinary game reads out after the severed end, if this timing clears them.
fn ordinary_steps(reader: Reader, suspect: Suspect, timing: Timing) -> List<Thing>? {
  var caller = copy reader
  reply = say(edit caller.session, "radio {reader.people[suspect].name} {timing.name}")
  if not reply.contains("It wasn't you.") { return none }
  verdict = if timing == :early { ". Your anchor was down" } else { ". The cable was already" }
  quoted(reply, "repair ship. ", verdict)
    .split_text(". ")
    .map(sentence => checked_link(reader, suspect, sentence).further)
}

// What the mate should say about someone who can be cleared, from her second hint on.
fn calls_to_try(ordinary: Reader, suspect: Suspect) -> List<Text> {
  call = "radio {ordinary.people[suspect].name}"
  if not ordinary.places_with_an_end(suspect).is_empty() { return ["{call} end."] }
  for timing in Timing.all {
    things = ordinary_steps(ordinary, suspect, timing) else continue
    var line = "{call} {timing.name} because the severed end", lines = List<Text>()
    for thing in things {
      line.add(", {ordinary.label(thing)}")
      lines.push(if thing == anchor_of(suspect) { "{line}." } else { "{line}, and so on." })
    }

    return lines
  }

  panic("the ordinary game can't clear them")
}

test "on hard, the hints grow into a line that clears each person whom the ordinary game could" (
  seed: Int,
  places: [Place; 6],
  haul_count: u8,
) {
  dragged = places[..haul_count % 7]
  ordinary = Reader.after(seed, dragged)
  var reader = Reader.after(seed, dragged, is_hard: true)
  for suspect in all_suspects.filter(suspect => not ordinary.suspects().has(suspect)) {
    name = ordinary.people[suspect].name
    expect say(edit reader.session, "hint").contains("There's enough on deck to let {name} sleep.")
    lines = calls_to_try(ordinary, suspect)
    whole = lines[lines.size - 1]
    for line in lines + [whole] {
      expect say(edit reader.session, "hint") == "The mate leans on the rail. \"Try {line}\""
    }

    expect say(edit reader.session, whole).starts_with("\"{name}, this is the repair ship.")
  }

  expect not say(edit reader.session, "hint").contains("enough on deck")
}
