// These tests run the real main on a simulated machine.
import server/scenarios { run_command }

fn with_game(scene: fn()) { scenarios.run(main, autostart: false, scene) }

test "a seed repeats its timetable" with scenarios {
  with_game(() => {
    expect run_command("--seed 7") == run_command("--seed 7")
    expect run_command("--seed 7") != run_command("--seed 8")
  })
}

test "a wrong option is refused" with scenarios {
  with_game(() => { expect run_command("--seed seven").exit_code == 2 })
}
