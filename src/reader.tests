// A careful player, who takes notes from the printed text and never sees the night or the notebook.
import ./islanders { Islander, islanders }
import ./model { is_lead, still_suspected }
import ./night { Gear, Suspect, Thing, all_suspects, all_things, anchor_of }
import ./places { Place }
import ./session { Session }
import ./typing { between, one_line, quoted, say }

pub data Reader {
  session: Session,
  people: List<Islander>,
  accounts: List<List<Thing>> = [],          // earliest first
  tangles: Map<Place, List<Thing>> = Map(),  // from the bottom up
  sightings: Set<(Thing, Place)> = Set(),
}

pub fn place_called(title: Str) -> Place {
  Place.all.first_where(place => place.title == title) else panic("no such place: {title}")
}

// Reads the opening, and then drags each place for as long as the tide allows.
pub fn Reader.after(seed: Int, places: [Place], is_hard: Bool = false) -> Reader {
  session = Session.new(seed, is_hard)
  opening = one_line(session.opening().text())
  heading = islanders.filter_map(
    person => opening.find_bytes("{person.name.upper_ascii()}, the {person.trade}")
      .map(at => (at, person))
  )
  speakers = heading.sorted_by(((at, _)) => at)

  var reader = Reader { session, people: speakers.map(((_, person)) => person) }
  for suspect, (at, _) in speakers { reader.hear(suspect, opening[at..]) }
  reader.sightings.add((:cable, place_called(quoted(opening, "One end's at ", "."))))
  for place in places { reader.drag(place) }
  reader
}

fn Reader.hear(edit self, suspect: Suspect, confession: Str) {
  var account = List<Thing>()
  for turn in ["First", "Later", "Last"] {
    (title, some(loss)) =
      quoted(confession, "- {turn}, at ", ".").cut_text(", I ") else panic("nothing was lost")
    gear = Gear.all.first_where(gear => one_line(@people[suspect].belonging(gear).loss) == loss)
      else panic("no such loss: {loss}")
    account.push(:gear(suspect, gear))
    @sightings.add((:gear(suspect, gear), place_called(title)))
  }

  @accounts.push(account)
}

pub fn Reader.drag(edit self, place: Place) {
  haul = between(
    say(edit @session, "drag {place.title}"),
    "Up comes a tangle: On top: ",
    " What they lost",
  ) else return
  var tangle = List<Thing>()
  for layer in haul.replace(" Bottom: ", " Below: ").split_text(" Below: ") {
    is_end = layer.starts_with("A SEVERED END of the cable,")
    thing = if is_end { Thing.cable } else { @thing_called(layer.cut(',').0) }
    tangle.insert(0, thing)
    @sightings.add((thing, place))
    if between(layer, if is_end { "the other end, at " } else { "It trails off to " }, ".")
        is some(title) {
      expect title != place.title
      @sightings.add((thing, place_called(title)))
    }
  }

  @tangles[place] = tangle
}

pub fn Reader.noun(self, thing: Thing) -> Text {
  :gear(suspect, gear) = thing else return "severed end"
  @people[suspect].belonging(gear).name
}

pub fn Reader.label(self, thing: Thing) -> Text {
  :gear(suspect, _) = thing else return "the severed end"
  "{@people[suspect].name}'s {@noun(thing)}"
}

pub fn Reader.thing_called(self, label: Str) -> Thing {
  all_things.first_where(thing => @label(thing) == label) else panic("no such thing: {label}")
}

pub fn Reader.person_called(self, name: Str) -> Suspect {
  all_suspects.first_where(suspect => @people[suspect].name == name) else panic("nobody: {name}")
}

pub fn Reader.things_at(self, place: Place) -> List<Thing> {
  all_things.filter(thing => @sightings.has((thing, place)))
}

pub fn Reader.seen(self) -> List<List<Thing>> { @accounts + @tangles.values() }

pub fn Reader.places_with_an_end(self, suspect: Suspect) -> List<Place> {
  Place.all.filter(
    place => @sightings.has((:cable, place)) and @sightings.has((anchor_of(suspect), place))
  )
}

// Those who could still have done it.
pub fn Reader.suspects(self) -> List<Suspect> {
  still_suspected(@seen()).filter(suspect => @places_with_an_end(suspect).is_empty())
}

pub fn Reader.leads(self) -> List<Place> {
  suspects = @suspects()
  Place.all.filter(
    place => not @tangles.has(place) and is_lead(@seen(), suspects, @things_at(place))
  )
}

// Does whatever the mate advises, and returns the ending.
pub fn Reader.play_by_hints(edit self) -> Text {
  for _ in 0..10 {
    hint = say(edit @session, "hint")
    if between(hint, "I'd drag ", ".") is some(title) {
      place = place_called(title)
      @drag(place)
      expect @tangles.has(place)
    } else if between(hint, "to let ", " sleep") is some(name) {
      for reason in ["early", "late", "end"] { _ = say(edit @session, "radio {name} {reason}") }
    } else {
      return say(edit @session, "name {quoted(hint, "There's only ", " left")}")
    }
  }

  panic("five hauls, four calls and a name weren't enough")
}
