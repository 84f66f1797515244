// These tests run the real main on a simulated machine.
import server/scenarios { becomes_true, run_command, start_command }

test "each line is answered as it arrives" with scenarios {
  scenarios.run(main, autostart: false, () => {
    game = start_command("--seed 1")
    expect becomes_true(1s, () => game.stdout().contains("One end's at Herring Hole."))
    game.type_text("drag herring\n")
    expect becomes_true(1s, () => game.stdout().contains("A SEVERED END"))
    game.type_bytes([0xff, '\n'])
    expect becomes_true(1s, () => game.stdout().contains("didn't catch that"))
    game.type_text("quit\n")
    expect game.wait_for_exit(1s) == 0
  })
}

test "the end of the input ends the game, and says how to play that night again" with scenarios {
  scenarios.run(main, autostart: false, () => {
    first = run_command("", input: "drag 1\n")
    (_, some(rest)) = first.stdout.cut_text("--seed ") else panic("no seed was given")
    expect first.exit_code == 0
    expect run_command("--seed {rest.cut('.').0}", input: "drag 1\n") == first
  })
}

test "a hard game has the seed's usual night, a row of help, and says that it's hard"
    with scenarios {
  scenarios.run(main, autostart: false, () => {
    input = each("drag 5\nquit\n", "drag 5\nname yusuf\nyes\n")
    row = "  because THING, THING    give your working, from a severed end to their\n{" ".repeat(26)}anchor\n"
    expected = run_command("--seed 42", input: input).stdout
      .replace("(seed 42)", "(seed 42, hard)")
      .replace("  name NAME", "{row}  name NAME")
      .replace("--seed 42.", "--seed 42 --hard.")
    expect expected.contains("(seed 42, hard)\n") and expected.ends_with(" --hard.\n\n")
    expect run_command("--seed 42 --hard", input: input).stdout == expected
  })
}

test "a seed that isn't a number is refused" with scenarios {
  scenarios.run(main, autostart: false, () => {
    refused = run_command("--seed fog")
    expect refused.exit_code == 2 and refused.stdout.is_empty()
    expect refused.stderr.contains("--seed has to be an integer")
  })
}
