// Asks the person at the keyboard.
import io
import system
import ./computer { Rival }
import ./plan { Plan }
import ./rules { Move, Side, Situation }
import ./screens

// The player typed "quit", or the input ended.
pub data Quit {}

// Any start of a word will do for it, since no two that are offered together share a first letter.
fn means(answer: Str, word: Str) -> Bool { not answer.is_empty() and word.starts_with(answer) }

fn ask(question: Str) -> Text {
  Console.print(question)

  // Unlike a buffered reader, this never takes in a later day's answer early.
  line = io.read_stdin_line(system.no_limit) else fail Quit {}
  answer = line.utf8_lossy().trim().lower_ascii()
  if means(answer, "quit") { fail Quit {} }
  answer
}

pub fn ask_side() -> Side {
  loop {
    answer = ask("\nWill you play the teacher or the class?")
    if Side.all.first_where(side => means(answer, side.name)) is some(side) { return side }
    Console.print("  Type teacher, class or quit.")
  }
}

pub fn ask_move(plan: Plan, today: Situation, side: Side, rival: Rival) -> Move {
  claim if succeeds { result.side == side and today.allows(result) }

  choices = screens.either(today.moves(side))
  loop {
    answer = ask("  Do you {choices}?")
    match Move.all.first_where(move => move.side == side and means(answer, move.name)) {
      some(move) if today.allows(move) => return move
      some(:accuse) => Console.print("  You've spent this week's accusation.")
      _ if means(answer, "odds") => Console.print(screens.odds(plan, today, rival))
      _ if means(answer, "key") => Console.print(screens.answer_key(plan))
      _ if means(answer, "help") => Console.print(screens.rules_text)
      else => Console.print("  Type {choices}, or else odds, key, help or quit.")
    }
  }
}
