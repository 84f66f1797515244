// Why the leads that the notebook gives are just those that the evidence does. None of this is
// built into the program.
part of leads

// The place is still to be dragged, and has a severed end or might time one of these suspects.
spec fn is_lead_for(notebook: Notebook, suspects: [Suspect], place: Place) -> Bool {
  things = notebook.things_at(place)
  not notebook.dragged.has(place)
    and (things.has(:cable) or any suspect in suspects {
      any under in things {
        any over in things { completes_chain(notebook, under, over, suspect) }
      }
    })
}

proof fn lead_is_for_those_in_doubt(notebook: Notebook, night: Night, place: Place) {
  require notebook.is_record_of(night)

  claim is_lead(night, notebook.dragged, place) == is_lead_for(notebook, notebook.in_doubt(), place)

  prove every under: Thing {
    every over: Thing {
      every suspect: Suspect {
        would_clear(night, notebook.dragged, under, over, suspect)
          == (not notebook.can_clear(suspect) and completes_chain(notebook, under, over, suspect))
      }
    }
  } by {
    chain_would_clear(notebook, night, under, over, suspect)
  }
}

// Hauling an anchor with an end would have timed it, so that place is still to be dragged.
proof fn untimed_end_is_a_lead(notebook: Notebook, night: Night, suspect: Suspect) {
  require notebook.is_record_of(night),
    notebook.timing(suspect) is none,
    notebook.can_clear(suspect)

  claim any place: Place { is_lead(night, notebook.dragged, place) }

  if notebook.place_with_an_end(suspect) is some(place) {
    prove is_lead(night, notebook.dragged, place)
  }
}

spec fn completes_chain(notebook: Notebook, under: Thing, over: Thing, suspect: Suspect) -> Bool {
  order = notebook.order
  notebook.timing(suspect) is none
    and not order.is_or_fell_before(over, under)
    and (is_before_with(order, under, over, :cable, anchor_of(suspect))
      or is_before_with(order, under, over, anchor_of(suspect), :cable))
}

// Whether `a` would be known to come before `b`, if `under` were found below `over`.
spec fn is_before_with(order: Order, under: Thing, over: Thing, a: Thing, b: Thing) -> Bool {
  order.fell_before(a, b)
    or (order.is_or_fell_before(a, under) and order.is_or_fell_before(over, b))
}

// Finding `under` below `over` would clear someone exactly when they can't be cleared yet, and it
// would complete a chain.
proof fn chain_would_clear(
  notebook: Notebook,
  night: Night,
  under: Thing,
  over: Thing,
  suspect: Suspect,
) {
  require notebook.is_record_of(night)

  claim would_clear(night, notebook.dragged, under, over, suspect)
    == (not notebook.can_clear(suspect) and completes_chain(notebook, under, over, suspect))

  order = notebook.order
  dragged = notebook.dragged
  clearing_is_proof(notebook, night, suspect)
  unfold would_clear(night, dragged, under, over, suspect)
  if completes_chain(notebook, under, over, suspect) {
    telling = Telling {
      minutes: range_list(0, thing_count).map(index => sunk(order, night, under, thing_at(index))),
    }

    prove every thing: Thing { telling.minute(thing) == sunk(order, night, under, thing) }
    prove telling.fits_with(night, dragged, under, over)
  } else if notebook.timing(suspect) is none and not order.is_or_fell_before(over, under) {
    telling = Telling {
      minutes: range_list(0, thing_count)
        .map(index => retold_with(order, night, under, over, suspect, thing_at(index))),
    }

    prove every thing: Thing {
      telling.minute(thing) == retold_with(order, night, under, over, suspect, thing)
    }

    prove telling.fits_with(night, dragged, under, over)
    prove telling.blames(suspect)
  }
}

// This is `chains.retold`, starting from the telling that `sunk` gives.
spec fn retold_with(
  order: Order,
  night: Night,
  under: Thing,
  over: Thing,
  suspect: Suspect,
  thing: Thing,
) -> Int {
  if thing == :cable or thing == anchor_of(suspect) { return 0 }
  is_earlier = is_before_with(order, under, over, thing, :cable)
    or is_before_with(order, under, over, thing, anchor_of(suspect))

  // Sinking has spread the minutes over two spans, so it takes a move of two to pass them all.
  shift = 2 * night_span()
  sunk(order, night, under, thing) + if is_earlier { -shift } else { shift }
}
