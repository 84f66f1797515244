// Why a notebook gives away nothing of what the player hasn't seen.
part of notebook

pub proof fn same_evidence_same_notebook(a: Notebook, b: Notebook, a_night: Night, b_night: Night) {
  require a.is_record_of(a_night), b.is_record_of(b_night), a.dragged == b.dragged
  require look_alike(a_night, b_night, a.dragged)

  claim identical(a, b)

  prove every telling: Telling {
    telling.fits_evidence(a_night, a.dragged) == telling.fits_evidence(b_night, b.dragged)
  }

  prove every x: Thing {
    every y: Thing { a.order.fell_before(x, y) == b.order.fell_before(x, y) }
  } by {
    order_is_proof(a, a_night, x, y)
    order_is_proof(b, b_night, x, y)
  }

  prove every at in 0..thing_count {
    a.whereabouts[thing_at(at).index()] == b.whereabouts[thing_at(at).index()]
      and a.whereabouts[at] == b.whereabouts[at]
  }

  prove every at in 0..a.entries.size { a.entries[at] == b.entries[at] } by {
    same_listing(
      a.entries[at].source,
      a.entries[at].things,
      b.entries[at].things,
      a_night,
      b_night,
      a.dragged,
    )
  }
}

proof fn same_listing(
  source: Source,
  a: [Thing],
  b: [Thing],
  a_night: Night,
  b_night: Night,
  dragged: [Place],
) {
  require is_listing(a_night, source, a), is_listing(b_night, source, b)
  require look_alike(a_night, b_night, dragged)
  require if source is :haul(place) { dragged.has(place) }

  claim a == b

  one_way_to_sort(a, b, a_night)
}

proof fn one_way_to_sort(a: [Thing], b: [Thing], night: Night) {
  require night.is_earliest_first(a), night.is_earliest_first(b)
  require every thing: Thing { a.has(thing) == b.has(thing) }

  claim a == b

  if a.size > 0 and b.size > 0 { one_way_to_sort(a[1..], b[1..], night) }
}
