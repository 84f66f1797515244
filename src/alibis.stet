// Why an alibi is the same thing as a proof of innocence. None of this is built into the program.
import ./evidence { Telling, is_proved_innocent }
import ./night { Night, Suspect, Thing, anchor_of, thing_at, thing_count }
import ./notebook { Notebook }
import ./order { Order }

// Someone has an alibi exactly when no telling that fits the evidence could blame them.
pub proof fn alibi_is_proof(notebook: Notebook, night: Night, suspect: Suspect) {
  require notebook.is_record_of(night)

  claim (notebook.alibi(suspect) is not none)
    == is_proved_innocent(night, notebook.dragged, suspect)

  if notebook.alibi(suspect) is none {
    telling = Telling {
      minutes: range_list(0, thing_count)
        .map(index => retold(notebook.order, night, suspect, thing_at(index))),
    }

    prove every thing: Thing {
      telling.minute(thing) == retold(notebook.order, night, suspect, thing)
    }

    prove telling.fits_evidence(night, notebook.dragged)
    prove telling.blames(suspect)
  }
}

// When a thing falls in a telling that blames a suspect who has no alibi. Their anchor and the cut
// are at 0. What's known to come before either is moved far earlier, and the rest far later.
spec fn retold(order: Order, night: Night, suspect: Suspect, thing: Thing) -> Int {
  if thing == :cable or thing == anchor_of(suspect) { return 0 }
  is_earlier = order.fell_before(thing, :cable) or order.fell_before(thing, anchor_of(suspect))
  night.minute(thing) + if is_earlier { -(1 << 64) } else { 1 << 64 }
}
