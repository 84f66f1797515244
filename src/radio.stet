// What's said over the radio.
import ./cast { Cast }
import ./night { Suspect, Thing }
import ./notebook { Reason, Notebook, Timing }
import ./page { Page, listed }
import ./workings { Gap, Step, Working, steps_to }

pub fn tell_clearing(
  edit page: Page,
  cast: Cast,
  notebook: Notebook,
  awake: [Suspect],
  suspect: Suspect,
  reason: Reason,
) {
  grounds = if reason.timing() is some(timing) {
    steps = steps_to(notebook, suspect, timing) else panic("the notebook backs the reason")
    timing_proof(cast, steps, suspect, timing)
  } else {
    end_proof(notebook, suspect)
  }

  tell_relief(edit page, cast, awake, suspect, grounds)
}

pub fn tell_working(
  edit page: Page,
  cast: Cast,
  awake: [Suspect],
  working: Working,
  steps: [Step],
) {
  grounds = timing_proof(cast, steps, working.suspect, working.timing)
  tell_relief(edit page, cast, awake, working.suspect, grounds)
}

fn tell_relief(edit page: Page, cast: Cast, awake: [Suspect], suspect: Suspect, grounds: Str) {
  page.say("\"{cast.name(suspect)}, this is the repair ship. {grounds} It wasn't you.\"")
  page.say("The radio hisses for a moment.")
  page.say("\"{cast.member(suspect).relief}\"")
  page.say("Across the water, a lamp goes out. {who_is_awake(cast, awake)}")
}

fn end_proof(notebook: Notebook, suspect: Suspect) -> Text {
  place = notebook.place_with_an_end(suspect) else panic("the notebook backs the reason")
  "Your anchor rope lies with a severed end at {place.title}, so it fell either before the cut or after it."
}

fn timing_proof(cast: Cast, steps: [Step], suspect: Suspect, timing: Timing) -> Text {
  reasons = steps.map(step => read_out(cast, step, suspect, timing)).join(" ")
  verdict = match timing {
    :early => "Your anchor was down and lost while the cable was still whole. You were too early."
    :late => "The cable was already cut when your anchor went down. You were too late."
  }

  "{reasons} {verdict}"
}

fn read_out(cast: Cast, step: Step, listener: Suspect, timing: Timing) -> Text {
  (side, time) = match timing {
    :early => ("under", "before")
    :late => ("over", "after")
  }

  match step.source {
    :haul(place) => "At {place.title}, {as_heard(cast, step.to, listener)} lay {side} {as_heard(cast, step.from, listener)}."
    :account(teller) => {
      who = if teller == listener { "You" } else { cast.name(teller) }
      "{who} lost the {cast.noun(step.to)} {time} the {cast.noun(step.from)}."
    }
  }
}

fn as_heard(cast: Cast, thing: Thing, listener: Suspect) -> Text {
  if thing.owner() == listener { "your {cast.noun(thing)}" } else { cast.label(thing) }
}

pub fn tell_hasty_call(edit page: Page, cast: Cast, suspect: Suspect, reason: Reason) {
  echo = match reason {
    :early => "Too early"
    :late => "Too late"
    :end => "With a severed end"
  }

  page.say("""
    "{echo}?" says {cast.name(suspect)}. "How do you know?" You look at what's on deck, and
    can't make it show that. Nobody lies here, not even kindly, so you say that you'll call back.
    """)
}

pub fn ask_for_working(edit page: Page, cast: Cast, suspect: Suspect, timing: Timing) {
  page.say("""
    "Too {timing.name}?" says {cast.name(suspect)}. "How do you know?" Type because, and the things
    that lead from the end to the anchor, with commas between.
    """)
}

pub fn tell_gap(edit page: Page, cast: Cast, working: Working, gap: Gap) {
  time = match working.timing {
    :early => "before"
    :late => "after"
  }

  page.say("""
    "Slow down," says {cast.name(working.suspect)}. No single tangle or account has
    {cast.label(gap.to)} falling {time} {cast.label(gap.from)}, so you say that you'll call back.
    """)
}

fn who_is_awake(cast: Cast, awake: [Suspect]) -> Text {
  match awake {
    [_] => "Only one is still burning, and it's time to name the last."
    else => "{listed(cast.names(awake))} are still awake."
  }
}
