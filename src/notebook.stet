// All that the player has been told or shown, and what follows from it. A notebook doesn't hold
// the night, so code that's given only a notebook can't peek at the answer.
part notebook_secrecy

import ./chains { order_is_proof }
import ./evidence {
  look_alike, Telling, is_seen_at, is_seen_before, is_seen_with_an_end, seen_far_end,
}
import ./night {
  Night, Suspect, Thing, all_suspects, all_things, anchor_of, suspect_count, thing_at, thing_count,
}
import ./order { Order }
import ./places { Place }

pub type Source = account(Suspect) | haul(Place)

// The things are in the order that they fell.
pub data Entry { source: Source, things: List<Thing> }

pub spec fn is_listing(night: Night, source: Source, things: [Thing]) -> Bool {
  opaque

  night.is_earliest_first(things) and every thing: Thing {
    things.has(thing) == match source {
      :account(teller) => thing.owner() == teller
      :haul(place) => night.fall(thing).lies_at(place)
    }
  }
}

// An anchor that fell before the cable parted, or after, didn't cut it.
pub type Timing = early | late

// The reason that a call gives, by the word that the player types. With `end`, the anchor lies with
// a severed end, and so fell either before the cut or after it.
pub type Reason = early | late | end

pub fn Reason.timing(self) -> Timing? {
  match self {
    :early => :early
    :late => :late
    :end => none
  }
}

pub fn Timing.reason(self) -> Reason {
  match self {
    :early => :early
    :late => :late
  }
}

// Where a thing is known to lie. Its far end is found by hauling up the near one, or the reverse.
pub data Whereabouts { place: Place, far_end: Place? }

pub type Notebook {
  pub readonly entries: List<Entry>,
  pub readonly dragged: List<Place>,
  pub readonly order: Order,
  whereabouts: List<Whereabouts>,
}
  claim @whereabouts.size == thing_count

// The notebook has all that the player has been told or shown of this night, and no more.
pub spec fn Notebook.is_record_of(self, night: Night) -> Bool {
  @order.is_true_of(night)
    and @misses_nothing(night)
    and @assumes_nothing(night)
    and @has_seen_ends(night)
    and @entries.size == suspect_count + @dragged.size
    and @has_true_entries(night)
}

// The accounts come first, and then the hauls in the order that they were made.
spec fn Notebook.has_true_entries(self, night: Night) -> Bool {
  every at in 0..@entries.size {
    entry = @entries[at]
    is_listing(night, entry.source, entry.things) and match entry.source {
      :account(teller) => at == teller
      :haul(place) => at >= suspect_count and @dragged.get(at - suspect_count) == place
    }
  }
}

spec fn Notebook.has_seen_ends(self, night: Night) -> Bool {
  every thing: Thing {
    known = @whereabouts[thing.index()]
    known.place == night.fall(thing).place and known.far_end == seen_far_end(night, @dragged, thing)
  }
}

spec fn Notebook.misses_nothing(self, night: Night) -> Bool {
  every a: Thing {
    every b: Thing {
      if is_seen_before(night, @dragged, a, b) { @order.fell_before(a, b) }
    }
  }
}

spec fn Notebook.assumes_nothing(self, night: Night) -> Bool {
  every telling: Telling {
    if telling.fits_evidence(night, @dragged) { @allows(telling) }
  }
}

spec fn Notebook.allows(self, telling: Telling) -> Bool {
  every a: Thing {
    every b: Thing {
      if @order.fell_before(a, b) { telling.minute(a) < telling.minute(b) }
    }
  }
}

// Starts with each islander's account, and the place where the ship's meter puts one severed end.
pub fn Notebook.open(night: Night) -> Notebook {
  claim result.is_record_of(night) and result.dragged.is_empty()

  whereabouts =
    all_things.map(thing => Whereabouts { place: night.fall(thing).place, far_end: none })
  var notebook = Notebook { entries: [], dragged: [], order: Order.unknown(), whereabouts }
  for suspect in 0..suspect_count {
    invariant notebook.entries.size == suspect and notebook.has_true_entries(night)
    invariant notebook.dragged.is_empty() and notebook.assumes_nothing(night)
    invariant every a: Thing {
      every b: Thing {
        if a.owner() is some(owner) and owner < suspect and is_seen_before(night, [], a, b) {
          notebook.order.fell_before(a, b)
        }
      }
    }

    notebook.write(:account(suspect), night.account(suspect))
  }

  notebook
}

pub fn Notebook.record_haul(edit self, night: Night, place: Place) {
  claim if (old self).order.is_true_of(night) { @order.is_true_of(night) }
  claim if (old self).is_record_of(night) { @is_record_of(night) }
  claim @dragged == old @dragged + [place]

  tangle = night.tangle(place)
  for at, thing in tangle {
    invariant every other: Thing {
      was = (old @whereabouts)[other.index()]
      far_end = if tangle[..at].has(other) { night.fall(other).far_end } else { was.far_end }
      @whereabouts[other.index()] == Whereabouts { place: was.place, far_end }
    }

    @whereabouts[thing.index()].far_end = night.fall(thing).far_end
  }

  prove is_listing(night, :haul(place), tangle)
  @write(:haul(place), tangle)
  @dragged.push(place)
}

fn Notebook.write(edit self, source: Source, things: [Thing]) {
  claim @entries == old @entries + [Entry { source, things }]
  claim every night: Night {
    if (old self).order.is_true_of(night) and night.is_earliest_first(things) {
      @order.is_true_of(night)
    }
  }

  claim every a: Thing {
    every b: Thing {
      if (old self).order.fell_before(a, b) { @order.fell_before(a, b) }
    }
  }

  claim every telling: Telling {
    if (old self).allows(telling) and telling.is_earliest_first(things) { @allows(telling) }
  }

  claim every i in 0..things.size {
    every j in 0..i { @order.fell_before(things[j], things[i]) }
  }

  for at in 1..things.size { @order.learn(things[at - 1], things[at]) }

  @entries.push(Entry { source, things })
}

// What one islander said they lost, earliest first.
pub fn Notebook.account(self, suspect: Suspect) -> [Thing] {
  claim every night: Night {
    if @is_record_of(night) { is_listing(night, :account(suspect), result) }
  }

  @entries[suspect].things
}

// What came up at a place, from the bottom up, or none if it hasn't been dragged.
pub fn Notebook.tangle(self, place: Place) -> [Thing]? {
  claim (result is not none) == @dragged.has(place)
  claim every night: Night {
    if @is_record_of(night) and result is some(things) { is_listing(night, :haul(place), things) }
  }

  turn = try @dragged.find(place)
  @entries[suspect_count + turn].things[..]
}

pub fn Notebook.whereabouts_of(self, thing: Thing) -> Whereabouts { @whereabouts[thing.index()] }

// What's known to lie at a place, in an order that says nothing about when it fell.
pub fn Notebook.things_at(self, place: Place) -> List<Thing> {
  claim every night: Night {
    if @is_record_of(night) {
      every thing: Thing {
        result.has(thing) == is_seen_at(night, @dragged, thing, place)
      }
    }
  }

  all_things.filter(thing => {
    known = @whereabouts_of(thing)
    known.place == place or known.far_end == place
  })
}

// Where a thing is known to lie, lowest-numbered first.
pub fn Notebook.places_of(self, thing: Thing) -> List<Place> {
  claim every night: Night {
    if @is_record_of(night) {
      every place: Place {
        result.has(place) == is_seen_at(night, @dragged, thing, place)
      }
    }
  }

  // The chart's row for a hauled place is written from its tangle.
  claim every night: Night {
    if @is_record_of(night) {
      every place: Place {
        if @tangle(place) is some(things) { result.has(place) == things.has(thing) }
      }
    }
  }

  claim every at in 1..result.size { result[at - 1].number() < result[at].number() }

  Place.all.filter(place => @things_at(place).has(thing))
}

pub fn Notebook.timing(self, suspect: Suspect) -> Timing? {
  if @order.fell_before(anchor_of(suspect), :cable) { return :early }
  if @order.fell_before(:cable, anchor_of(suspect)) { return :late }
  none
}

// The lowest-numbered place that's known to have both the suspect's anchor and a severed end.
pub fn Notebook.place_with_an_end(self, suspect: Suspect) -> Place? {
  claim every night: Night {
    if @is_record_of(night) {
      (result is not none) == is_seen_with_an_end(night, @dragged, suspect)
    }
  }

  Place.all.first_where(place => {
    things = @things_at(place)
    things.has(:cable) and things.has(anchor_of(suspect))
  })
}

pub fn Notebook.backs(self, suspect: Suspect, reason: Reason) -> Bool {
  claim every night: Night {
    if @is_record_of(night) and result { holds(reason, suspect, night) }
  }

  match reason {
    :early => @timing(suspect) == :early
    :late => @timing(suspect) == :late
    :end => @place_with_an_end(suspect) is not none
  }
}

pub fn Notebook.can_clear(self, suspect: Suspect) -> Bool {
  Reason.all.any(reason => @backs(suspect, reason))
}

pub spec fn holds(reason: Reason, suspect: Suspect, night: Night) -> Bool {
  match reason {
    :early => night.minute(anchor_of(suspect)) < night.minute(:cable)
    :late => night.minute(anchor_of(suspect)) > night.minute(:cable)
    :end => any place: Place {
      night.fall(anchor_of(suspect)).lies_at(place) and night.fall(:cable).lies_at(place)
    }
  }
}

pub fn Notebook.untimed(self) -> List<Suspect> {
  all_suspects.filter(suspect => @timing(suspect) is none)
}

pub fn Notebook.in_doubt(self) -> List<Suspect> {
  all_suspects.filter(suspect => not @can_clear(suspect))
}

pub fn Notebook.is_solved(self) -> Bool { @in_doubt().size == 1 }
