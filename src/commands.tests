import ./samples { sample_cast }

fn parsed(line: Str) -> Command { parse(line, sample_cast()) }

test "a place goes by its number, its name, or the start of either word" {
  expect parsed(
    each("drag 9", "DRAG Widow's Elbow.", "  d wid", "haul at the elbow", "drag widow’s")
  ) == :drag(:widow)
}

test "every place can be dragged by its full name" (place: Place) {
  expect parsed("drag {place.title}") == :drag(place)
}

test "a line that doesn't pick out one place drags none" {
  expect parsed(
    each("drag", "drag 0", "drag 10", "drag -1", "drag 1 2", "drag gull rock", "drag s")
  ) fails :which_place
}

expect parsed(" \t") == :nothing
expect parsed("dance") fails :unknown_verb

test "everyone goes by name or by trade, and is mistaken for nobody else" (
  seed: Int,
  suspect: Suspect,
) {
  cast = Cast.for_seed(seed)
  islander = cast.member(suspect)
  for word in [islander.name, islander.trade] {
    expect parse("ask the {word}", cast) == :ask(suspect)
    expect parse("ask {word[..3]}", cast) == :ask(suspect)
  }
}

test "a line that doesn't pick out one of the five asks nobody" {
  expect parsed(each("ask", "ask oskar", "ask morag and tam")) fails :which_person
}

expect parsed("radio Morag, too late!") == :radio(0, :late)
expect parsed("clear the crabber") == :radio(3, none)
expect parsed("radio tam early or late") == :radio(3, none)
expect parsed("too early") == :reason(:early)
