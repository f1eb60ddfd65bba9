import system { FakeStdin, FakeStdout }

// Returns all that a day prints, for this input.
fn day_text(plan: Plan, side: Side, today: Situation, seed: Int, input: Str) -> Text {
  with Stdin = FakeStdin.new(input), Stdout, Console = FakeStdout.new() {
    var dice = random.new(seed)
    _ = play_day(plan, side, today, edit dice) catch player.Quit(_) {}
    Stdout.out.utf8_lossy()
  }
}

test "on any day, nothing that's printed before my move depends on the dice" {
  plan = Plan(Timetable.from_seed(each(3, 7)))
  today = each(rules.situations.filter(situation => situation.day != :friday))
  side = each(Side.all)
  unmoved = List.filled_by(30, seed => day_text(plan, side, today, seed, "odds\nhelp\npeek\n"))
  expect Set.of(unmoved).size == 1

  // After it, they show each move that has a chance, and nothing more.
  moved = List.filled_by(30, seed => day_text(plan, side, today, seed, "wait\nrest\n"))
  expect Set.of(moved).size == plan.mix(today, side.rival()).weights.count(weight => weight > 0)
}
