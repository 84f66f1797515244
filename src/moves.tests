// Lines that a generated player can type, for the tests of several modules.
import ./cast { Cast }
import ./night { Suspect, Thing }
import ./notebook { Reason }
import ./places { Place }

pub type Move =
  | drag(Place)
  | call(Suspect, Reason)
  | ring(Suspect)
  | reason(Reason)
  | call_because(Suspect, Reason, List<Thing>)
  | because(List<Thing>)
  | follow(Thing)
  | ask(Suspect)
  | accuse(Suspect)
  | word(Word)

pub type Word = chart | hint | help | no | fog | drag | radio | follow

// No move ends the game, unless it names the only one who's awake.
pub fn Move.line(self, cast: Cast) -> Text {
  match self {
    :drag(place) => "drag {place.title}"
    :call(suspect, reason) => "radio {cast.name(suspect)} {reason.name}"
    :ring(suspect) => "radio {cast.name(suspect)}"
    :reason(reason) => reason.name
    :call_because(suspect, reason, things) =>
      "{Move.call(suspect, reason).line(cast)} {Move.because(things).line(cast)}"
    :because(things) => "because end, {things.map(thing => "{cast.label(thing)}, ").join("")}anchor"
    :follow(thing) => "follow {cast.label(thing)}"
    :ask(suspect) => "ask {cast.name(suspect)}"
    :accuse(suspect) => "name {cast.name(suspect)}"
    :word(word) => word.name
  }
}
