// Which five islanders were out on a seed's night, and what to call their things.
import random
import ./islanders { Islander, islanders }
import ./night { Suspect, Thing, suspect_count }

pub data Cast { members: List<Islander> }

// The cast has a stream of its own, so that it says nothing about the night.
pub fn Cast.for_seed(seed: Int) -> Cast {
  var rng = random.stream(seed, 1)
  Cast { members: rng.sample(islanders, suspect_count) }
}

pub fn Cast.member(self, suspect: Suspect) -> Islander { @members[suspect] }

pub fn Cast.name(self, suspect: Suspect) -> Str { @members[suspect].name }

pub fn Cast.names(self, suspects: [Suspect]) -> List<Text> {
  suspects.map(suspect => Text(@name(suspect)))
}

pub fn Cast.noun(self, thing: Thing) -> Str {
  match thing {
    :cable => "severed end"
    :gear(suspect, gear) => @member(suspect).belonging(gear).name
  }
}

pub fn Cast.label(self, thing: Thing) -> Text {
  if thing.owner() is some(owner) {
    "{@name(owner)}'s {@noun(thing)}"
  } else {
    "the {@noun(thing)}"
  }
}

test "a cast is five different people" (seed: Int) {
  expect Set.of(Cast.for_seed(seed).members.map(member => Text(member.name))).size == 5
}
