// A night made by hand, for the tests of several modules.
import ./cast { Cast }
import ./islanders { islanders }
import ./night { Fall, Night, thing_count }
import ./notebook { Notebook }
import ./places { Place }

// Suspect 2 did it. Kettle Rock has a tangle like the one in SPEC.md: with the sample cast, the
// baker's anchor rope lies over Ewan's bicycle bell, which rests on the severed end.
pub const sample_falls: [Fall; thing_count] = [
  Fall { minute: 120, place: :gull, far_end: :kettle },  // 0: anchor, keepsake and line
  Fall { minute: 10, place: :seal, far_end: none },
  Fall { minute: 140, place: :gull, far_end: :otter },
  Fall { minute: 130, place: :puffin, far_end: :seal },  // 1
  Fall { minute: 90, place: :kettle, far_end: none },
  Fall { minute: 100, place: :mussel, far_end: :widow },
  Fall { minute: 80, place: :otter, far_end: :seal },  // 2
  Fall { minute: 20, place: :puffin, far_end: none },
  Fall { minute: 150, place: :widow, far_end: :gull },
  Fall { minute: 30, place: :widow, far_end: :puffin },  // 3
  Fall { minute: 110, place: :otter, far_end: none },
  Fall { minute: 70, place: :chapel, far_end: :herring },
  Fall { minute: 40, place: :herring, far_end: :mussel },  // 4
  Fall { minute: 50, place: :mussel, far_end: none },
  Fall { minute: 60, place: :seal, far_end: :gull },
  Fall { minute: 80, place: :kettle, far_end: :chapel },  // the cable
]

pub fn sample_night() -> Night {
  Night.from_falls(2, sample_falls) else panic("the sample night is coherent")
}

pub fn notebook_after(night: Night, places: [Place]) -> Notebook {
  var notebook = Notebook.open(night)
  for place in places { notebook.record_haul(night, place) }
  notebook
}

// Morag, Ewan, Priya, Tam and Bea.
pub fn sample_cast() -> Cast { Cast { members: copy islanders[..5] } }
