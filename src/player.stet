// Asks the person at the keyboard.
import io
import system
import ./computer { Rival }
import ./plan { Plan }
import ./rules { Move, Side, Situation }
import ./screens

// The player typed "quit", or the input ended.
pub data Quit {}

// An empty line may have spaces or tabs. Any other is trimmed, and put in lower case.
type Answer = empty_line | typed(Text)

// Any start of a word will do for it, since no two that are offered together share a first letter.
fn means(answer: Answer, word: Str) -> Bool {
  answer is :typed(start) and not start.is_empty() and word.starts_with(start)
}

spec fn is_empty_line(line: [u8]?) -> Bool {
  line is some(bytes) and every byte in bytes { byte == ' ' or byte == '\t' }
}

fn ask(question: Str) -> Answer {
  Console.print(question)

  // Unlike a buffered reader, this never takes in a later day's answer early.
  line = io.read_stdin_line(system.no_limit) else fail Quit {}
  if line.all(byte => byte is ' ' | '\t') { return :empty_line }
  answer = Answer.typed(line.utf8_lossy().trim().lower_ascii())
  if means(answer, "quit") { fail Quit {} }
  answer
}

// The reply at any question to an answer that isn't one of its `choices`.
fn advice(answer: Answer, choices: Str, plan: Plan, today: Situation, rival: Rival) -> Text {
  if means(answer, "odds") { return screens.odds(plan, today, rival) }
  if means(answer, "key") { return screens.answer_key(plan) }
  if means(answer, "help") { return screens.rules_text }
  "  Type {choices}, or else odds, key, help or quit."
}

pub fn ask_side(plan: Plan, rival: Rival) -> Side {
  loop {
    answer = ask("\nWill you play the teacher or the class?")
    if Side.all.first_where(side => means(answer, side.name)) is some(side) { return side }
    Console.print(advice(answer, "teacher or class", plan, rules.week_start, rival))
  }
}

fn means_move(answer: Answer, move: Move, last_move: Move?) -> Bool {
  if answer is :empty_line { move == last_move } else { means(answer, move.name) }
}

// An empty line stands for `last_move`, and is refused wherever typing that would be.
pub fn ask_move(plan: Plan, today: Situation, side: Side, rival: Rival, last_move: Move?) -> Move {
  claim if succeeds { result.side == side and today.allows(result) }

  // The end of the input is quitting, and never a move.
  claim if io.read_stdin_line returned none { fails Quit }

  // An empty line can make no move but the last one, and does make that if it's allowed today.
  claim if succeeds {
    last io.read_stdin_line returned line and if is_empty_line(line) { result == last_move }
  }

  claim if last_move is some(move) and move.side == side and today.allows(move) {
    after io.read_stdin_line(_) returned line {
      if is_empty_line(line) { succeeds and io.read_stdin_line never called }
    }
  }

  choices = screens.either(today.moves(side))
  loop {
    answer = ask("  Do you {choices}?")
    match Move.all.first_where(move => move.side == side and means_move(answer, move, last_move)) {
      some(move) if today.allows(move) => {
        if answer is :empty_line { Console.print("  You choose to {move.name} again.") }
        return move
      }
      some(:accuse) => Console.print("  You've spent this week's accusation.")
      else => Console.print(advice(answer, choices, plan, today, rival))
    }
  }
}
