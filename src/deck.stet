// What the player sees on deck: each haul as it comes up.
import ./cast { Cast }
import ./night { Thing }
import ./notebook { Notebook }
import ./page { Page }
import ./places { Place }

pub fn tell_haul(edit page: Page, cast: Cast, notebook: Notebook, place: Place) {
  page.say("The grapnel goes down at {place.title}. {place.seabed} Up comes a tangle:")
  page.gap()
  tangle = notebook.tangle(place) else panic("the place has just been dragged")
  layers = tangle.reversed()
  for depth, thing in layers {
    label = if depth == 0 {
      "On top"
    } else if depth == layers.size - 1 {
      "Bottom"
    } else {
      "Below"
    }

    page.item("  {label}:".pad_end(10), describe_layer(cast, notebook, thing, place))
  }
}

fn describe_layer(cast: Cast, notebook: Notebook, thing: Thing, here: Place) -> Text {
  look = match thing {
    :cable => "A SEVERED END of the cable, its glass threads glittering."
    :gear(suspect, gear) => "{cast.label(thing)}, {cast.member(suspect).belonging(gear).look}."
  }

  known = notebook.whereabouts_of(thing)
  far_end = known.far_end else return look
  other = if far_end == here { known.place } else { far_end }
  if thing == :cable {
    "{look} A furrow in the mud runs to the other end, at {other.title}."
  } else {
    "{look} It trails off to {other.title}."
  }
}

pub fn tide_report(hauls_left: Int) -> Text {
  match hauls_left {
    0 => "The tide has turned, and the grapnel is stowed. Radio whoever you can clear, and then name the last."
    1 => "The water is going slack. There's time for one more haul."
    left => "There's time for {left} more hauls."
  }
}
