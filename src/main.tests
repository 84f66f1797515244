// These tests run the real main on a simulated machine.
import server/scenarios { becomes_true, run_command, start_command }
import ./cast { Cast }
import ./night { Gear, Thing }
import ./reader { Reader }
import ./typing { one_line }

test "each line is answered as it arrives" with scenarios {
  scenarios.run(main, autostart: false, () => {
    game = start_command("--seed 1")
    expect becomes_true(1s, () => game.stdout().contains("One end's at Herring Hole."))
    game.type_text("drag herring\n")
    expect becomes_true(1s, () => game.stdout().contains("A SEVERED END"))
    game.type_bytes([0xff, '\n'])
    expect becomes_true(1s, () => game.stdout().contains("didn't catch that"))
    game.type_text("quit\n")
    expect game.wait_for_exit(1s) == 0
  })
}

test "the end of the input ends the game, and says how to play that night again" with scenarios {
  scenarios.run(main, autostart: false, () => {
    first = run_command("", input: "drag 1\n")
    (_, some(rest)) = first.stdout.cut_text("--seed ") else panic("no seed was given")
    expect first.exit_code == 0
    expect run_command("--seed {rest.cut('.').0}", input: "drag 1\n") == first
  })
}

test "a hard game has the seed's usual night, a row of help, and says that it's hard"
    with scenarios {
  scenarios.run(main, autostart: false, () => {
    input = each("drag 5\nquit\n", "drag 5\nname yusuf\nyes\n")
    row = "  because THING, THING    give your working, from a severed end to their\n{" ".repeat(26)}anchor\n"
    expected = run_command("--seed 42", input: input).stdout
      .replace("(seed 42)", "(seed 42, hard)")
      .replace("  name NAME", "{row}  name NAME")
      .replace("--seed 42.", "--seed 42 --hard.")
    expect expected.contains("(seed 42, hard)\n") and expected.ends_with(" --hard.\n\n")
    expect run_command("--seed 42 --hard", input: input).stdout == expected
  })
}

test "a seed that isn't a number is refused" with scenarios {
  scenarios.run(main, autostart: false, () => { expect run_command("--seed fog").exit_code == 2 })
}

test "the mate's hints win any seed" (seed: Int) {
  var reader = Reader.after(seed, [])
  ending = reader.play_by_hints()
  expect ending.starts_with("This one isn't for the radio.")
  expect ending.contains("4 of 4 cleared")
}

// One line of the story at the end.
data Told { thing: Thing, position: Int, sentence: Text }

fn story_in(ending: Str, cast: Cast) -> List<Told> {
  var story: List<Told> = [told(ending, :cable, "THAT WAS THE CABLE")]
  for suspect, islander in cast.members {
    for gear in Gear.all {
      loss = one_line(islander.belonging(gear).loss)
      story.push(told(ending, :gear(suspect, gear), "{islander.name} {loss}"))
    }
  }

  story.sorted_by(line => line.position)
}

// Finds the line that has these words. Each line starts with a time, such as 22:50.
fn told(ending: Str, thing: Thing, words: Str) -> Told {
  (_, some(story)) = ending.cut_text("WHAT HAPPENED") else panic("no story was told")
  lines = story.split(':').list()
  position = lines.find_where(line => line.contains(words)) else panic("not told: {words}")
  Told { thing, position, sentence: lines[position] }
}

test "every tangle that's printed agrees with the story at the end" (seed: Int) {
  var reader = Reader.after(seed, [])
  ending = reader.play_by_hints()
  story = story_in(ending, Cast.for_seed(seed))
  for place, tangle in reader.tangles {
    fell_here = story.filter(line => line.sentence.contains(place.title)).map(line => line.thing)
    expect tangle == fell_here
  }
}

test "every confession that's printed agrees with the story at the end" (seed: Int) {
  var reader = Reader.after(seed, [])
  opening = one_line(reader.session.opening().text())
  ending = reader.play_by_hints()
  cast = Cast.for_seed(seed)
  story = story_in(ending, cast)
  for suspect, islander in cast.members {
    for index, line in story.filter(line => line.thing.owner() == suspect) {
      (at, some(rest)) = line.sentence.cut_text(", {islander.name} ") else panic("nobody lost it")
      (_, some(place)) = at.cut_text("At ") else panic("it fell nowhere")
      expect opening.contains(
        "{["First", "Later", "Last"][index]}, at {place}, I {rest.cut('.').0}."
      )
    }
  }
}

type Typed = command(Verb, Int, Text) | working(Int, Text, Text) | anything(Text)
type Verb = drag | radio | early | late | end | ask | chart | follow | hint | help | accuse | yes

test "nothing that's typed breaks the game or overflows a line" (seed: Int, typed: List<Typed>) {
  var session = Session.new(seed, is_hard: each(false, true))
  cast = Cast.for_seed(seed)
  expect session.opening().lines.all(line => line.size <= 78)
  for each_line in typed {
    line = match each_line {
      :command(verb, pick, rest) =>
        "{verb.name} {pick.floor_mod(9) + 1} {cast.name(pick.floor_mod(5))} {rest}"
      :working(pick, before, list) =>
        "radio {cast.name(pick.floor_mod(5))} late {before}because {list}"
      :anything(text) => text
    }

    expect session.reply(line).lines.all(printed => printed.size <= 78)
    if session.is_over { break }
  }
}
