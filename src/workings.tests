import ./night { Night, all_suspects }
import ./places { Place }
import ./puzzle { night_for }
import ./samples { notebook_after, sample_night }

test "the steps skip a thing that lies between" {
  expect steps_to(notebook_after(sample_night(), [:kettle]), 0, :late)
    == [Step { from: :cable, to: anchor_of(0), source: :haul(:kettle) }]
}

test "every timing has steps, and each is true and was seen or heard" (
  seed: Int,
  dragged: Set<Place>,
) {
  night = night_for(seed)
  notebook = notebook_after(night, dragged.keys())
  for suspect in all_suspects {
    for timing in Timing.all {
      steps = steps_to(notebook, suspect, timing)
      expect (steps is not none) == (notebook.timing(suspect) == timing)
      if steps is some(found) { check_steps(found, night, dragged, suspect, timing) }
    }
  }
}

fn check_steps(steps: [Step], night: Night, dragged: Set<Place>, suspect: Suspect, timing: Timing) {
  var at = Thing.cable
  for step in steps {
    expect step.from == at
    expect (night.minute(step.to) > night.minute(at)) == (timing == :late)
    expect match step.source {
      :account(teller) => at.owner() == teller and step.to.owner() == teller
      :haul(place) =>
        dragged.has(place) and night.fall(at).lies_at(place) and night.fall(step.to).lies_at(place)
    }

    at = step.to
  }

  expect at == anchor_of(suspect)
}

const bell: Thing = :gear(1, :keepsake)
const twine: Thing = :gear(1, :line)

fn judged(places: [Place], suspect: Suspect, timing: Timing, between: [Thing]) -> List<Step> {
  var things: List<Thing> = [:cable]
  things.extend(between)
  things.push(anchor_of(suspect))
  steps_of(notebook_after(sample_night(), places), Working { suspect, timing, things })
}

test "a working keeps its own steps, even if fewer would do" {
  expect judged([:kettle], 0, :late, []).size == 1
  expect judged([:kettle], 0, :late, [bell]) == [
    Step { from: :cable, to: bell, source: :haul(:kettle) },
    Step { from: bell, to: anchor_of(0), source: :haul(:kettle) },
  ]
}

test "a working fails at the first step that isn't shown, true or not" {
  expect judged([], 1, :late, [bell]) fails Gap { from: :cable, to: :gear(1, :keepsake) }
  expect judged([:kettle], 1, :early, [bell]) fails Gap { from: :cable, to: :gear(1, :keepsake) }
  expect judged([:kettle], 2, :late, [bell]) fails Gap { to: :gear(2, :anchor), .. }
  expect judged([:kettle], 1, :late, [bell, bell]) fails Gap { to: :gear(1, :keepsake), .. }
}

test "a step that takes two sources isn't shown" {
  expect judged([:kettle], 1, :late, [bell, twine]).size == 3
  expect judged([:kettle], 1, :late, [twine]) fails Gap { from: :cable, to: :gear(1, :line) }
}
