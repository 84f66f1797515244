expect made_plain("Bea’s WASN`T É") == "bea's wasn't É"

test "any mark ends a word, but an apostrophe doesn't" {
  expect words_of("(oskar's)—late,2/é ' wasn't").map(word => word.spelling)
    == ["oskars", "late", "2", "é", "wasnt"]
}

test "a word still knows where its apostrophes were" {
  words = words_of("oskar'll 'crab's' crabs")
  expect words.map(word => word.without_possessive()) == ["oskarll", "crab", "crabs"]
  expect words[0].joined_pieces() == ["oskar", "ll"]
  expect words[2].joined_pieces().is_empty()
}

test has_stray_mark {
  "\"widow's\" elbow, please!" => false
  "2,4"                        => true
  "4?"                         => true
  "- 1"                        => true
}

test "a line's head loses its punctuation, and keeps its stray marks" {
  expect Line("\" fol'low,\tpot, tin") == Line { head: "follow", rest: "pot, tin" }
  expect Line("quit?").head == "quit?"
  expect Line(" ... ").head == ""
  expect Line("(end,kite").begins_with("end") and not Line("( end").begins_with("end")
}

test "a keyword counts between any marks, but not inside a word" {
  expect cut_at_keyword("becauses late'because,end because", "because")
    == ("becauses late'", ",end because")
  expect cut_at_keyword("ébecause because2", "because") is none
}
