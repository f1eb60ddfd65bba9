// These tests run the real main on a simulated machine. Those of the options and the seed are here,
// and whole_game/ has a file for each other subject.
import server/scenarios { run_command }

pub fn with_game(scene: fn()) { scenarios.run(main, autostart: false, scene) }

// Returns what a run printed, which has to end well.
pub fn played(arguments: Str, input: [u8]) -> Text {
  result = run_command(arguments, input: input)
  expect result.exit_code == 0 and result.stderr == ""
  result.stdout
}

test "a wrong option is refused" with scenarios {
  with_game(() => {
    expect run_command(each("--seed seven", "--weeks 0", "--side janitor")).exit_code == 2

    refused = run_command("--side class --seed 7 --rival oracle", input: "r\n")
    expect refused.exit_code == 2 and refused.stdout == "" and refused.stderr.contains("learner")
  })
}

test "a term of no weeks is refused by its option's name, before anything is played"
    with scenarios {
  with_game(() => {
    refused = run_command("--side teacher --weeks 0 --seed 7", input: "test\n")
    expect refused.exit_code == 2 and refused.stdout == "" and refused.stderr.contains("--weeks")
  })
}

test "the solver is the default rival, and the key is the same for both" with scenarios {
  with_game(() => {
    arguments = "--side teacher --weeks 3 --seed 7"
    output = played("{arguments} --rival solver", "odds\nt\nt\nt\n")
    expect output == played(arguments, "odds\nt\nt\nt\n")
    expect not output.contains("lean") and not output.contains("Skill")
    expect played("--key --seed 7 --rival learner", "") == played("--key --seed 7", "")
  })
}

test "a seed repeats its term" with scenarios {
  with_game(() => {
    moves = "r\nc\n".repeat(20)
    expect played("--side class --seed 7", moves) == played("--side class --seed 7", moves)
    expect played("--key --seed 7", "") != played("--key --seed 8", "")
  })
}

test "a fresh seed is too large to search for, and is only shown at the end" with scenarios {
  with_game(() => {
    arguments = "--side teacher --weeks 3"
    output = played(arguments, "wait\ntest\ntest\n")
    (game, ending) = output.cut_text("To play this term again, use --seed ")
    seed = ending?.trim_suffix(".\n").to_int() else panic("the last line has the seed")
    expect seed > 1_000_000_000_000 and not game.contains("{seed}")
    expect played("{arguments} --seed {seed}", "wait\ntest\ntest\n") == output
  })
}

test "every digit of a fresh seed varies, so that none can be guessed" with scenarios {
  with_game(() => {
    seeds = List.filled_by(20, _ => {
      Text(played("--key", "").cut_text("use --seed ").1 else panic("the last line has the seed"))
    })

    expect seeds.all(seed => seed.trim_suffix(".\n").size == 15)
    for at in 0..15 { expect Set.of(seeds.map(seed => seed[at])).size > 2 }
  })
}
