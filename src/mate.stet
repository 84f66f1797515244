// The mate's advice. She knows only what the player does.
import ./cast { Cast }
import ./leads { Lead, leads }
import ./night { Suspect, anchor_of }
import ./notebook { Notebook }
import ./workings { steps_to }

pub fn next_to_clear(notebook: Notebook, awake: [Suspect]) -> Suspect? {
  awake.first_where(suspect => notebook.can_clear(suspect))
}

pub fn advice(cast: Cast, notebook: Notebook, awake: [Suspect], hauls_left: Int) -> Text {
  if next_to_clear(notebook, awake) is some(suspect) {
    return "There's enough on deck to let {cast.name(suspect)} sleep. Start from a severed end, and work your way to that anchor."
  }

  if awake is [last] { return "There's only {cast.name(last)} left. Go gently." }
  if hauls_left == 0 {
    return "We've cleared all that we can prove. You'll have to name one on a guess."
  }

  lead = leads(notebook).first()
    else return "I've no lead that I'd swear to. Try a place with plenty in it."
  "{explain(cast, lead)} I'd drag {lead.place.title}."
}

// In the hard game, she spells out a call for someone who can be cleared, up to this many steps.
pub fn call_to_try(cast: Cast, notebook: Notebook, suspect: Suspect, step_count: Size) -> Text {
  call = "Try radio {cast.name(suspect)}"
  if notebook.backs(suspect, :end) { return "{call} end." }

  timing = notebook.timing(suspect) else panic("a reason is an end or a timing")
  steps = steps_to(notebook, suspect, timing) else panic("every timing has steps")
  things = steps.first_items(step_count).map(step => cast.label(step.to)).join(", ")
  rest = if step_count < steps.size { ", and so on" } else { "" }
  "{call} {timing.name} because {cast.label(:cable)}, {things}{rest}."
}

fn explain(cast: Cast, lead: Lead) -> Text {
  :meeting(meeting) =
    lead.clue else return "Whatever lies with a severed end fell either before the cut or after it."
  (time, side, lost) = match meeting.timing {
    :early => ("before", "underneath", "after")
    :late => ("after", "on top", "before")
  }

  anchor = anchor_of(meeting.suspect)
  bridge = if meeting.link == anchor { "" } else { ", which fell {lost} {cast.label(anchor)}" }
  """
    We know that {cast.label(meeting.marker)} fell {time} the cut, and lies with
    {cast.label(meeting.link)}{bridge}. If we find {cast.label(meeting.link)} {side}, then
    {cast.name(meeting.suspect)} was too {meeting.timing.name}.
    """
}
