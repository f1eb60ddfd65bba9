// Asking a question, and reading its answer.
import server/scenarios { becomes_true, start_command }
import /src/main { played, with_game }

test "each question is shown before its answer is awaited" with scenarios {
  with_game(() => {
    game = start_command("--side teacher --weeks 1 --seed 3", has_terminal: true)
    expect becomes_true(1s, () => game.terminal_output().contains("Do you test or wait?"))
    expect not game.terminal_output().contains("--seed")
    game.type_text("test\n")
    expect game.wait_for_exit(1s) == 0
  })
}

test "any start of a word will do, in any case" with scenarios {
  with_game(() => {
    arguments = "--weeks 1 --seed 3"
    expect played(arguments, "Tea\nod\nWAI\ntes\n")
      == played(arguments, "teacher\nodds\nwait\ntest\n")
  })
}

test "an answer that isn't one of my moves is asked again, and changes nothing" with scenarios {
  with_game(() => {
    arguments = "--side teacher --weeks 1 --seed 3"
    wrong: [u8] = each("".bytes, "cram".bytes, "accuse".bytes, "tests".bytes, [0xff, 0])
    output = played(arguments, concat([wrong, "\nt"]))
    again = "  Type test or wait, or else odds, key, help or quit.\n  Do you test or wait?\n"
    expect output.count(again) == 1 and output.replace(again, "") == played(arguments, "t\n")
  })
}
