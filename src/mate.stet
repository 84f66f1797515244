// The mate's advice. She knows only what the player does.
import ./cast { Cast }
import ./leads { Lead, leads }
import ./night { Suspect, anchor_of }
import ./notebook { Notebook }
import ./page { listed }
import ./places { Place }

pub fn advice(cast: Cast, notebook: Notebook, awake: [Suspect], hauls_left: Int) -> Text {
  if awake.first_where(suspect => notebook.timing(suspect) is not none) is some(suspect) {
    return "There's enough on deck to let {cast.name(suspect)} sleep. Start from a severed end, and work your way to that anchor."
  }

  if awake is [last] { return "There's only {cast.name(last)} left. Go gently." }
  if hauls_left == 0 { return last_word(cast, notebook, awake) }

  lead = leads(notebook).first()
    else return "I've no lead that I'd swear to. Try a place with plenty in it."
  "{explain(cast, lead)} I'd drag {lead.place.title}."
}

// The tide has turned, and nobody who's awake can be told "too early" or "too late".
fn last_word(cast: Cast, notebook: Notebook, awake: [Suspect]) -> Text {
  guess = "You'll have to name one on a guess."
  innocent = awake.filter(suspect => anchor_lies_with_an_end(notebook, suspect))
  if innocent.is_empty() { return "We've cleared all that we can prove. {guess}" }

  verdict = match awake.filter(suspect => not innocent.has(suspect)) {
    [last] => "It leaves only {cast.name(last)}."
    rest => "It leaves {listed(cast.names(rest))}. {guess}"
  }

  """
    An anchor that lies with a severed end fell either before the cut or after it. That rules out
    {listed(cast.names(innocent))}, though we can't radio without knowing which it was. {verdict}
    """
}

fn anchor_lies_with_an_end(notebook: Notebook, suspect: Suspect) -> Bool {
  Place.all.any(place => {
    things = notebook.things_at(place)
    things.has(:cable) and things.has(anchor_of(suspect))
  })
}

fn explain(cast: Cast, lead: Lead) -> Text {
  :meeting(meeting) = lead.reason
    else return "Whatever lies with a severed end fell either before the cut or after it."
  (time, side, lost) = match meeting.timing {
    :early => ("before", "underneath", "after")
    :late => ("after", "on top", "before")
  }

  anchor = anchor_of(meeting.suspect)
  bridge = if meeting.link == anchor { "" } else { ", which fell {lost} {cast.label(anchor)}" }
  """
    We know that {cast.label(meeting.marker)} fell {time} the cut, and lies with
    {cast.label(meeting.link)}{bridge}. If we find {cast.label(meeting.link)} {side}, then
    {cast.name(meeting.suspect)} was too {meeting.timing.name}.
    """
}
