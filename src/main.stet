import cli
import ./plan { Plan }
import ./screens
import ./timetable { Timetable }

const fresh_seeds = 1_000_000  // Few enough that a seed is easy to type in again.

// A guessing contest between a teacher, who must hold one exam a week, and a class.
data Options {
  seed: Int?,  // repeat the timetable and the dice of an earlier term
  key: Bool,   // print the timetable and its answer key, and don't play
}

Options is cli.Cli { seed as "--seed N" }

fn main() -> u8 {
  options = cli.read<Options>("surprise-exam") catch e { return cli.report(e) }
  seed = options.seed else Random.below(fresh_seeds)
  plan = Plan(Timetable.from_seed(seed))
  Console.print(screens.timetable_text(plan.timetable))
  if options.key { Console.print("\n{screens.answer_key(plan)}") }
  0
}
