import ./leads { Meeting }
import ./model { is_known_before, would_clear }
import ./night { all_suspects }
import ./places { Place }
import ./reader { Reader, place_called }
import ./samples { notebook_after, sample_cast, sample_night }
import ./typing { between, quoted, say }

fn advice_after(places: [Place], awake: [Suspect]) -> Text {
  notebook = notebook_after(sample_night(), places)
  advice(sample_cast(), notebook, awake, 5 - places.size).replace("\n", " ")
}

expect advice_after([], [0, 1, 2, 3, 4]).ends_with("I'd drag Kettle Rock.")

expect advice_after([:kettle], [1, 2, 3, 4])
  .starts_with("There's enough on deck to let Ewan sleep.")

expect advice_after([:kettle, :chapel, :herring], [2]) == "There's only Priya left. Go gently."

test "the mate says why a lead might clear someone" {
  expect advice_after([:kettle, :chapel, :gull], [2, 4]).starts_with(
    "We know that Tam's float line fell before the cut, and lies with Bea's anchor rope. If we find Bea's anchor rope underneath, then Bea was too early."
  )
}

// Gull Ledge shows that Morag's anchor rope trails to the end at Kettle Rock.
test "once the tide has turned, the mate gives no lead" {
  places: List<Place> = [:gull, :mussel, :otter, :puffin, :widow]
  expect advice_after(places, [0, 1, 2, 3, 4]).starts_with("There's enough on deck to let Morag")
  expect advice_after(places, [1, 2, 3, 4]).ends_with("on a guess.")
}

test "the mate doesn't call it a guess when an anchor that lies with an end leaves only one" {
  var reader = Reader.after(0, [:chapel, :gull, :herring, :kettle, :widow])
  for name in ["Yusuf", "Oskar", "Morag"] { _ = say(edit reader.session, "radio {name} early") }
  expect say(edit reader.session, "chart")
    .contains("Otter Steps Nuala's anchor rope, the severed end")

  expect say(edit reader.session, "hint").ends_with(
    "\"There's enough on deck to let Nuala sleep. Start from a severed end, and work your way to that anchor.\""
  )

  _ = say(edit reader.session, "radio nuala end")
  expect say(edit reader.session, "hint").ends_with("\"There's only Tam left. Go gently.\"")
}

test "the mate offers no hope of clearing someone who's asleep" {
  var reader = Reader.after(86, [:herring])
  _ = say(edit reader.session, "radio priya late")
  expect say(edit reader.session, "hint").contains("There's enough on deck to let Ewan sleep.")
  expect say(edit reader.session, "radio ewan end")
    .contains("lies with a severed end at Seal Skerry, so")

  // Otter Steps comes first, but could only show that Ewan was too late.
  expect say(edit reader.session, "hint")
    == "The mate leans on the rail. \"Whatever lies with a severed end fell either before the cut or after it. I'd drag Seal Skerry.\""
}

test "the mate says why a lead might show that someone was late" {
  meeting = Meeting { suspect: 2, timing: :late, marker: anchor_of(1), link: :gear(2, :keepsake) }
  expect explain(sample_cast(), Lead { place: :puffin, clue: :meeting(meeting) }).replace("\n", " ")
    == "We know that Ewan's anchor rope fell after the cut, and lies with Priya's soup flask, which fell before Priya's anchor rope. If we find Priya's soup flask on top, then Priya was too late."
}

type Hint = call | name | guess | no_lead | severed_end | meeting(is_late: Bool, has_bridge: Bool)

// Asks for a hint, checks all that it says against the printed text, and returns what kind it was.
fn checked_hint(edit reader: Reader, awake: [Suspect]) -> Hint {
  hint = quoted(say(edit reader.session, "hint"), "\"", "\"")
  provable = awake.filter(suspect => not reader.suspects().has(suspect))
  if between(hint, "enough on deck to let ", " sleep") is some(name) {
    expect provable.has(reader.person_called(name))
    return :call
  }

  expect provable.is_empty()
  if awake is [last] {
    expect hint == "There's only {reader.people[last].name} left. Go gently."
    return :name
  }

  if reader.tangles.size == 5 {
    expect hint == "We've cleared all that we can prove. You'll have to name one on a guess."
    return :guess
  }

  if reader.leads().is_empty() {
    expect hint.starts_with("I've no lead")
    return :no_lead
  }

  place = place_called(quoted(hint, "I'd drag ", "."))
  expect reader.leads().first() == place
  if hint.starts_with("Whatever lies with a severed end") {
    expect reader.things_at(place).has(:cable)
    return :severed_end
  }

  checked_meeting(reader, hint, place, awake)
}

fn checked_meeting(reader: Reader, hint: Str, place: Place, awake: [Suspect]) -> Hint {
  seen = reader.seen()
  marker = reader.thing_called(quoted(hint, "We know that ", " fell "))
  (label, bridge) = quoted(hint, "and lies with ", ".").cut_text(", which fell ")
  link = reader.thing_called(label)
  suspect = reader.person_called(quoted(hint, ", then ", " was too "))
  anchor = anchor_of(suspect)
  expect reader.things_at(place).has(marker) and reader.things_at(place).has(link)
  expect awake.has(suspect) and (bridge is none) == (link == anchor)

  is_late = hint.contains(" was too late.")
  if is_late {
    expect hint.contains(" fell after the cut,") and is_known_before(seen, :cable, marker)
    expect hint.contains("If we find {label} on top,") and would_clear(seen, marker, link, suspect)
    if bridge is some(words) {
      expect words == "before {reader.label(anchor)}" and is_known_before(seen, link, anchor)
    }
  } else {
    expect hint.contains(" was too early.")
    expect hint.contains(" fell before the cut,") and is_known_before(seen, marker, :cable)
    expect hint.contains("If we find {label} underneath,")
      and would_clear(seen, link, marker, suspect)
    if bridge is some(words) {
      expect words == "after {reader.label(anchor)}" and is_known_before(seen, anchor, link)
    }
  }

  :meeting(is_late, bridge is not none)
}

// Checks a hint at the start and after each haul, both before and after radioing everyone who can
// be cleared.
fn hints_along(seed: Int, places: [Place]) -> List<Hint> {
  var reader = Reader.after(seed, []), awake = copy all_suspects
  var hints = List<Hint>()
  for turn in 0..=places.size {
    if turn > 0 { reader.drag(places[turn - 1]) }
    hints.push(checked_hint(edit reader, awake))
    for suspect in all_suspects {
      for reason in ["early", "late", "end"] {
        reply = say(edit reader.session, "radio {reader.people[suspect].name} {reason}")
        if reply.contains("It wasn't you.") { awake.retain(other => other != suspect) }
      }
    }

    hints.push(checked_hint(edit reader, awake))
  }

  hints
}

test "all that a hint says follows from the printed text" (seed: Int, places: [Place; 6]) {
  _ = hints_along(seed, places)
}

test "every kind of hint is given, and is true" {
  var kinds = Set<Hint>()
  for seed in 0..20 { kinds.extend(hints_along(seed, Place.all[..5])) }

  // It takes wasted hauls, and bad luck, to run out of leads.
  kinds.extend(hints_along(26, [:gull, :herring, :puffin]))

  // Here an anchor that lies with an end rules out the last but one.
  kinds.extend(hints_along(0, [:chapel, :gull, :herring, :kettle, :widow]))

  expect kinds.size == 9
}

test "the mate's hints win any seed" (seed: Int) {
  var reader = Reader.after(seed, [])
  ending = reader.play_by_hints()
  expect ending.starts_with("This one isn't for the radio.")
  expect ending.contains("4 of 4 cleared")
}
