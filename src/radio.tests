import ./model { is_known_before }
import ./night { all_suspects, anchor_of }
import ./places { Place }
import ./reader { Reader, place_called, quoted }

type Witness = tangle | listener | someone_else

// One sentence of a proof: `further` fell before or after `nearer`, which is nearer to the cut.
data Link { nearer: Thing, further: Thing, timing: Timing, witness: Witness }

// Reads a sentence, and checks it against the tangle or the confession that it cites.
fn checked_link(reader: Reader, listener: Suspect, sentence: Str) -> Link {
  name = reader.people[listener].name
  if sentence.starts_with("At ") {
    plain = sentence.replace("your ", "{name}'s ") + "."
    (side, timing) = if plain.contains(" lay under ") {
      ("under", Timing.early)
    } else {
      ("over", Timing.late)
    }

    further = reader.thing_called(quoted(plain, ", ", " lay "))
    nearer = reader.thing_called(quoted(plain, " lay {side} ", "."))
    link = Link { nearer, further, timing, witness: :tangle }
    expect reader.tangles.get(place_called(quoted(plain, "At ", ","))) is some(tangle)
      and link.is_in(tangle)
    return link
  }

  who = sentence.cut(' ').0
  teller = if who == "You" { listener } else { reader.person_called(who) }
  owner = reader.people[teller].name
  (time, timing) = if sentence.contains(" before the ") {
    ("before", Timing.early)
  } else {
    ("after", Timing.late)
  }

  further = reader.thing_called("{owner}'s {quoted(sentence, " lost the ", " {time} ")}")
  nearer = reader.thing_called("{owner}'s {quoted("{sentence}.", " {time} the ", ".")}")
  link = Link {
    nearer,
    further,
    timing,
    witness: if teller == listener { :listener } else { :someone_else },
  }

  expect link.is_in(reader.accounts[teller])
  link
}

fn Link.is_in(self, earliest_first: [Thing]) -> Bool {
  both = earliest_first.filter(thing => thing == @nearer or thing == @further)
  both == if @timing == :early { [@further, @nearer] } else { [@nearer, @further] }
}

// Makes all ten calls that give a timing, checks each reply, and returns the links of the proofs
// that were read out.
fn call_everyone(seed: Int, places: [Place]) -> List<Link> {
  reader = Reader.after(seed, places)
  var links = List<Link>()
  for suspect in all_suspects {
    for timing in Timing.all {
      var caller = copy reader
      reply = caller.say("radio {reader.people[suspect].name} {timing.name}")
      (is_proved, verdict) = match timing {
        :early => (
          is_known_before(reader.seen(), anchor_of(suspect), :cable),
          ". Your anchor was down and lost while the cable was still whole. You were too early.",
        )
        :late => (
          is_known_before(reader.seen(), :cable, anchor_of(suspect)),
          ". The cable was already cut when your anchor went down. You were too late.",
        )
      }

      expect reply.contains("It wasn't you.") == is_proved
      if not is_proved { continue }

      var at = Thing.cable
      greeting = "{reader.people[suspect].name}, this is the repair ship. "
      for sentence in quoted(reply, greeting, verdict).split_text(". ") {
        link = checked_link(reader, suspect, sentence)
        expect link.nearer == at and link.timing == timing
        at = link.further
        links.push(link)
      }

      expect at == anchor_of(suspect)
    }
  }

  links
}

test "a call succeeds just when the printed text proves it, and reads out a true chain" (
  seed: Int,
  places: List<Place>,
) {
  _ = call_everyone(seed, places)
}

test "early and late proofs both go through tangles, one's own account and someone else's" {
  var kinds = Set<(Timing, Witness)>()
  for seed in 0..20 {
    for link in call_everyone(seed, Place.all) { kinds.add((link.timing, link.witness)) }
  }

  expect kinds.size == 6
}

test "a call that says 'end' succeeds just when the printed text has the two at one place" (
  seed: Int,
  places: List<Place>,
) {
  var reader = Reader.after(seed, places)
  for suspect in all_suspects {
    name = Text(reader.people[suspect].name)
    reply = reader.say("radio {name} end")
    if reader.places_with_an_end(suspect) is [place, ..] {
      expect reply.starts_with(
        "\"{name}, this is the repair ship. Your anchor rope lies with a severed end at {place.title}, so it fell either before the cut or after it. It wasn't you.\" The radio hisses"
      )
    } else {
      expect reply
        == "\"With a severed end?\" says {name}. \"How do you know?\" You look at what's on deck, and can't make it show that. Nobody lies here, not even kindly, so you say that you'll call back."
    }
  }
}
