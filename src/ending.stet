// The naming, the splice, the first message through, and the whole story of the night.
import ./cast { Cast }
import ./game { Game }
import ./night { Night, Suspect, Thing }
import ./page { Page, listed }
import ./places { Place }

pub fn tell_ending(edit page: Page, cast: Cast, game: Game, named: Suspect, hints: Size) {
  tell_naming(edit page, cast, game, named)
  tell_splice(edit page, cast, game.night.culprit)
  tell_history(edit page, cast, game.night)
  tell_log(edit page, game, named, hints)
}

fn tell_naming(edit page: Page, cast: Cast, game: Game, named: Suspect) {
  culprit = cast.member(game.night.culprit)
  if game.awake() == [named] {
    page.say(
      "This one isn't for the radio. You row over, and {culprit.name} has the door open before you can knock. \"It was your anchor,\" you say."
    )
  } else if named == game.night.culprit {
    page.say(
      "You row over and tell {culprit.name} what you think, though not all have been cleared. A chip of anchor paint, found later in the break, will say that you were right."
    )
  } else {
    page.say("""
      You row over and tell {cast.name(named)}, who nods, having expected nothing else. But when the
      mate opens up the break, out falls a chip of paint from another anchor. You go back and say
      how sorry you are. Then you knock at {culprit.name}'s door.
      """)
  }

  page.say("\"{culprit.owning_up}\"")
  untold = game.awake().filter(suspect => suspect != named and suspect != game.night.culprit)
  if not untold.is_empty() {
    page.say(
      "The gossip will reach {listed(cast.names(untold))} by noon, but it isn't the same as being told."
    )
  }
}

fn tell_splice(edit page: Page, cast: Cast, suspect: Suspect) {
  culprit = cast.member(suspect)
  page.say("""
    You bring both ends aboard, and {culprit.name} holds the lamp. Twelve threads of glass, each as
    fine as a hair: strip, cleave, fuse. On the twelfth, a small green light comes on, and a pocket
    buzzes. The first message through is for {culprit.name}, from {culprit.sender}:
    """)
  page.gap()
  page.item("    ", culprit.message)
  page.say(
    "{culprit.name} reads it twice, and is asleep on a coil of cable before you reach the quay."
  )
}

fn tell_history(edit page: Page, cast: Cast, night: Night) {
  page.say("WHAT HAPPENED IN THE FOG")
  page.gap()
  for thing in night.history() {
    page.item("  {clock_time(night.minute(thing))}  ", describe_fall(cast, night, thing))
  }
}

fn describe_fall(cast: Cast, night: Night, thing: Thing) -> Text {
  fall = night.fall(thing)
  :gear(suspect, gear) = thing else {
    ends = Place.all.filter(place => fall.lies_at(place)).map(place => Text(place.title))
    return "THAT WAS THE CABLE. Its ends whipped away to {listed(ends)}."
  }

  event = "At {fall.place.title}, {cast.name(suspect)} {cast.member(suspect).belonging(gear).loss}."
  far_end = fall.far_end else return event
  "{event} The {cast.noun(thing)} trailed to {far_end.title}."
}

const nightfall = 21 * 60 + 30

fn clock_time(minute: Int) -> Text {
  since_midnight = (nightfall + minute) % (24 * 60)
  "{(since_midnight / 60).zero_pad(2)}:{(since_midnight % 60).zero_pad(2)}"
}

expect clock_time(0) == "21:30"
expect clock_time(155) == "00:05"

fn tell_log(edit page: Page, game: Game, named: Suspect, hints: Size) {
  tally = [
    "{game.cleared.size} of 4 cleared",
    game.notebook.dragged.size.with_noun("haul", "hauls"),
    game.hasty_calls.with_noun("hasty call", "hasty calls"),
    hints.with_noun("hint", "hints"),
  ]
  page.say(
    "The mate writes up the log: {tally.join(", ")}. Under Remarks she puts, \"{remark(game, named, hints)}\""
  )
}

fn remark(game: Game, named: Suspect, hints: Size) -> Str {
  if named != game.night.culprit { return "Cable mended. Owe somebody a cake." }
  if game.awake() != [named] { return "Right anchor. Some lamps left burning." }
  if game.hasty_calls > 0 { return "All asleep. Got there in the end." }
  if hints > 0 { return "All asleep. We make a good crew." }
  "All asleep. Never saw it done better."
}
