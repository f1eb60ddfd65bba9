import cli
import io
import ./computer { Rival }
import ./plan { Plan }
import ./player
import ./rules { Side }
import ./screens
import ./term
import ./timetable { Timetable }

// Moves are read nowhere but in `play_day`, whose claims put the computer's draw first.
claim never uses Stdin except [term.play_day, player.ask_side]

// The seed gives away the computer's draws, and anyone can try seeds until one makes the timetable
// that's shown. So there have to be far too many to try.
const min_fresh_seed = 100_000_000_000_000
const fresh_seeds = 9 * min_fresh_seed  // These are the numbers with 15 digits.

type Weeks = Int where it >= 1, "has to be at least 1"

// A guessing contest between a teacher, who must hold one exam a week, and a class.
data Options {
  side: Side?,             // the side that you play; you're asked if it's left out
  rival: Rival = :solver,  // the computer that you play against
  weeks: Weeks = 8,        // the length of the term
  seed: Int?,              // repeat the timetable and the dice of an earlier term
  key: Bool,               // print the timetable and its answer key, and don't play
}

Options is cli.Cli {
  side as "--side", rival as "--rival", weeks as "--weeks N", seed as "--seed N"
}

fn run(options: Options) {
  seed = options.seed else (min_fresh_seed + Random.below(fresh_seeds))
  plan = Plan(Timetable.from_seed(seed))
  lessons = screens.timetable_text(plan.timetable)
  if options.key {
    Console.print("{lessons}\n\n{screens.answer_key(plan)}")
  } else {
    Console.print("THE SURPRISE EXAM\n\n{screens.rules_text}\n\n{lessons}")
    if options.rival is :learner { Console.print("\n{screens.learner_notice}") }
    side = options.side else (player.ask_side(plan, options.rival) catch player.Quit(_) { return })
    term.play(plan, side, options.rival, seed, options.weeks)
  }

  // The seed gives away the computer's draws, so it's kept back until the end.
  rival = if options.rival is :learner and not options.key { " --rival learner" } else { "" }
  Console.print("\nTo play this term again, use --seed {seed}{rival}.")
}

fn main() -> u8 {
  options = cli.read<Options>("surprise-exam") catch e { return cli.report(e) }
  run(options) catch e { return io.report(1, "surprise-exam: {e}") }
  0
}
