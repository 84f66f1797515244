import ./session { sample_session }
import ./typing { last_reply }

test "the help has a row for an end, under the other radio row" {
  expect last_reply(sample_session(), ["help"]).contains(
    "or after it radio NAME end clear someone whose anchor lies with a severed end name NAME"
  )
}

test "the help has a row for following, under the chart's" {
  expect last_reply(sample_session(), ["help"])
    .contains("know so far follow THING see where one thing lies, and what's with it ask NAME")
}
