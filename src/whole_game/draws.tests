// The computer's chances, and the secrecy of what it draws.
import server/scenarios
import /src/main { played, with_game }
import /src/fraction { Fraction }
import /src/plan { Plan }
import /src/rules { Move }
import /src/samples { solver_for }
import /src/term
import /src/timetable { Timetable }

// Two seeds with one timetable, on whose first Monday the computer draws this move and another. It
// knows that by having the real computer roll the first week's real dice.
fn twin_seeds(move: Move) -> (Int, Int) {
  var earlier = Map<Timetable, Int>()
  for seed in 0..100_000 {
    lessons = Timetable.from_seed(seed)
    twin = earlier.get_or_insert(lessons, seed)
    if twin == seed { continue }
    plan = Plan(lessons)
    draws = [seed, twin].map(one => {
      var dice = term.week_dice(one, 1)
      solver_for(plan, move.side).draw(plan, rules.week_start, edit dice)
    })

    if draws[0] == move and draws[1] != move { return (seed, twin) }
  }

  panic("so many seeds have such twins")
}

test "the chances that are printed add up to exactly one" (seed: Int) with scenarios {
  set_time_limit(120s)
  with_game(() => {
    output = played("--side teacher --weeks 2 --seed {seed}", "odds\nwait\n".repeat(8))
    lines = output.lines().filter_map(line => line.cut_text("chances: ").1)
    expect lines.size == 8 * 3
    for line in lines {
      var total = Fraction(0)
      for part in line.trim_suffix(".").split_text(", ") {
        (top, bottom) = (part.words().get(1) else panic("a chance follows its move")).cut('/')
        numerator = top.to_int() else panic("it's a number")
        denominator = (bottom else "1").to_int() else panic("it's a number")
        total = total.plus(Fraction(numerator, denominator))
      }

      expect total == Fraction(1)
    }
  })
}

test "a tiny chance is printed exactly, and isn't rounded to 0%" with scenarios {
  with_game(() => {
    expect played("--side teacher --weeks 1 --seed 2328", "test").contains("""
        SURPRISE! The exam lands on a class that was resting. Teacher +6.
        The class's chances: cram 0, rest 193376460809/193415617433 (>99%), accuse 39156624/193415617433 (<1%).
      After 1 week: teacher 6, class 0. The lead is 6, and par is 6.00.

      You win! You beat par by <0.01.
      """)
  })
}

test "the computer's choice doesn't depend on mine" (seed: Int) with scenarios {
  set_time_limit(120s)
  with_game(() => {
    arguments = "--side class --weeks 1 --seed {seed}"
    had_exam = ["c", "r", "a"].map(move => not played(arguments, move).contains("Tuesday: "))
    expect had_exam[0] == had_exam[1] and had_exam[1] == had_exam[2]
  })
}

test "a game looks the same whatever is sealed, until I've moved" with scenarios {
  sealed = each(Move.all)
  (seed, twin) = twin_seeds(sealed)
  with_game(() => {
    arguments = "--side {sealed.side.opponent().name} --weeks 1 --seed"
    advice = "odds\nkey\nhelp\npeek\n"
    expect played("{arguments} {seed}", advice).trim_suffix("{seed}.\n")
      == played("{arguments} {twin}", advice).trim_suffix("{twin}.\n")

    // The choices really were different.
    moved = if sealed.side is :teacher { "rest\n" } else { "wait\n" }
    expect played("{arguments} {seed}", moved).cut_text("chances: ").0
      != played("{arguments} {twin}", moved).cut_text("chances: ").0
  })
}
