test "a place goes by its number, its name, or the start of either word" {
  expect parse(
    each("drag 9", "DRAG Widow's Elbow.", "  d wid", "haul at the elbow", "drag widow’s")
  ) == :drag(:widow)
}

test "every place can be dragged by its full name" (place: Place) {
  expect parse("drag {place.title}") == :drag(place)
}

test "a line that doesn't pick out one place drags none" {
  expect parse(
    each("drag", "drag 0", "drag 10", "drag -1", "drag 1 2", "drag gull rock", "drag s")
  ) fails :which_place
}

expect parse(" \t") == :nothing
expect parse("dance") fails :unknown_verb
