import system { FakeStdin, FakeStdout }
import ./fraction { Fraction }
import ./model
import ./samples { habits_of, sample_plan, solver_for, week_of }
import ./skill { Split }
import ./timetable { Day }

// Returns all that a day prints, for this input.
fn day_text(plan: Plan, computer: Computer, today: Situation, seed: Int, input: Str) -> Text {
  with Stdin = FakeStdin.new(input), Stdout, Console = FakeStdout.new() {
    var dice = random.new(seed), seat = Seat.player(none)
    _ = play_day(plan, computer, today, edit seat, edit dice) catch player.Quit(_) {}
    Stdout.out.utf8_lossy()
  }
}

// Has seen a week with the accusation spent on Monday and one without, so it knows every situation.
fn seasoned(plan: Plan, side: Side, rival: Rival) -> Computer {
  weeks = [Move.accuse, :rest].map(monday => {
    week_of([(:wait, monday), (:wait, :cram), (:wait, :cram), (:wait, :cram), (:test, :rest)])
  })

  Computer(rival, plan, habits_of(side, weeks))
}

test "on any day, nothing that's printed before my side's move depends on the dice" {
  plan = Plan(Timetable.from_seed(each(3, 7)))
  today = each(rules.situations.filter(situation => situation.day != :friday))
  computer = seasoned(plan, each(Side.all), each(Rival.all))
  turn_lines = if computer.rival is :learner { 3 } else { 2 }
  unmoved = List.filled_by(30, seed => {
    // After Monday the stand-in moves for me, and only then come the lines about the turn.
    text = day_text(plan, computer, today, seed, "odds\nhelp\npeek\n")
    lines = text.lines()
    if today.day is :monday { return text }
    expect lines[lines.size - turn_lines - 1].starts_with("  The stand-in chooses to ")
    lines[..lines.size - turn_lines].join("\n")
  })

  expect Set.of(unmoved).size == 1

  // After it, they show each move that has a chance, and nothing more.
  moved = List.filled_by(30, seed => day_text(plan, computer, today, seed, "wait\nrest\n"))
  expect Set.of(moved).size == computer.mix(plan, today).weights.count(weight => weight > 0)
}

test "nothing that's printed before my move depends on how the learner is leaning" {
  plan = sample_plan()
  today = each(rules.situations.filter(situation => situation.day != :friday))
  side = each(Side.all)
  unmoved = [seasoned(plan, side, :learner), Computer(:learner, plan, Habits(side))].map(
    computer => {
      text = day_text(plan, computer, today, 1, "odds\nkey\nhelp\n")
      Text(text.cut_text("The stand-in chooses").0)
    }
  )

  expect unmoved[0] == unmoved[1] and unmoved[0].contains("the learner may be leaning")
}

// Returns all that a term prints, for this input.
fn term_text(plan: Plan, side: Side, rival: Rival, seed: Int, weeks: Int, input: Str) -> Text {
  with Stdin = FakeStdin.new(input), Stdout, Console = FakeStdout.new() {
    play(plan, side, rival, seed, weeks)
    Stdout.out.utf8_lossy()
  }
}

fn typed(moves: [Move]) -> Text { moves.map(move => "{move.name}\n").join("") }

// The lines that tell how a day went.
fn outcomes(text: Str) -> List<Str> {
  text.lines().filter(line => line.ends_with("No points.") or line.contains(" +"))
}

fn shown_turn(outcome: Str) -> Turn {
  Turn {
    teacher: if outcome.contains("waits") { :wait } else { :test },
    class: if outcome.contains("cries") {
      :accuse
    } else if outcome.contains("crammed") {
      :cram
    } else {
      :rest
    },
  }
}

// Adds up the points that the days were said to score.
fn shown_score(text: Str) -> Score {
  points = ["Teacher +", "Class +"].map(label => {
    outcomes(text).sum(line => {
      (line.cut_text(label).1 else "0").trim_suffix(".").to_int() else panic("points are numbers")
    })
  })

  Score { teacher: points[0], class: points[1] }
}

fn verdicts(text: Str) -> List<Str> {
  text.lines().filter(line => line.contains(" par by ") or line.starts_with("It's a draw"))
}

type ShortTerm = Int where 1 <= it <= 4

test "whenever I quit, each week that's begun has one exam, and all its points are in the verdict" (
  seed: Int,
  side: Side,
  rival: Rival,
  weeks: ShortTerm,
  moves: List<Move>,
  types_quit: Bool,
) {
  set_time_limit(120s)
  plan = Plan(Timetable.from_seed(seed))
  text =
    term_text(plan, side, rival, seed, weeks, typed(moves) + if types_quit { "quit\n" } else { "" })
  begun = text.split_text("--- Week").filter(week => not outcomes(week).is_empty())
  for week in begun {
    expect outcomes(week).count(line => shown_turn(line).teacher is :test) == 1
  }

  expect verdicts(text).join("\n")
    == if begun.is_empty() {
      ""
    } else {
      screens.verdict_text(Verdict(plan, side, shown_score(text), begun.size, weeks), side)
    }
}

test "I'm told that I win exactly when every week counts and I've beaten par" (
  seed: Int,
  side: Side,
  rival: Rival,
  weeks: ShortTerm,
  moves: List<Move>,
) {
  set_time_limit(120s)
  plan = Plan(Timetable.from_seed(seed))
  text = term_text(plan, side, rival, seed, weeks, typed(moves))
  counted = shown_weeks(text).size
  margin = side.gain(Fraction(shown_score(text).lead()).minus(plan.par().times(Fraction(counted))))
  is_ahead = margin.exceeds(Fraction(0))
  expect text.contains("You win") == (is_ahead and counted == weeks)
  no_win = "\nYou left early, so it's no win. You were ahead of par by {margin.decimal()}.\n"
  expect text.contains(no_win) == (is_ahead and counted < weeks)
}

// A term's lines up to its last standing, without those that say who's to move.
fn play_by_play(text: Str) -> List<Str> {
  lines = text.lines().filter(line => not line.contains("stand-in") and not line.contains("Do you"))
  copy lines[..(lines.find_last_where(line => line.starts_with("After ")) else 0) + 1]
}

test "the stand-in's week is as if I had typed its moves, except that it's left off the card" (
  seed: Int,
  side: Side,
  rival: Rival,
  moves: List<Move>,
) {
  set_time_limit(120s)
  plan = Plan(Timetable.from_seed(seed))
  weeks = moves.size + 1  // So the input ends before the term does.
  left = term_text(plan, side, rival, seed, weeks, typed(moves))
  if left.contains("ends early") { return }
  expect left.count("You leave") == 1

  chosen = left.lines().filter_map(line => line.strip_prefix("  The stand-in chooses to "))
  stayed =
    term_text(plan, side, rival, seed, weeks, typed(moves) + chosen.join("").replace(".", "\n"))
  expect play_by_play(left) == play_by_play(stayed) and verdicts(left) == verdicts(stayed)

  own_weeks = term_text(plan, side, rival, seed, left.count("--- Week") - 1, typed(moves))
  expect left.cut_text("--- Report card").1 == own_weeks.cut_text("--- Report card").1
}

test "a seed's first week is the same against both rivals" (
  seed: Int,
  side: Side,
  moves: List<Move>,
) {
  set_time_limit(120s)
  plan = Plan(Timetable.from_seed(seed))
  texts = Rival.all.map(rival => term_text(plan, side, rival, seed, 1, typed(moves)))
  expect play_by_play(texts[0]) == play_by_play(texts[1])
}

// The weeks that a term's text tells of.
fn shown_weeks(text: Str) -> List<Week> {
  text.split_text("--- Week").filter(part => not outcomes(part).is_empty()).map(part => {
    week_of(outcomes(part).map(shown_turn).map(turn => (turn.teacher, turn.class)))
  })
}

test "skill and luck are the model's, and add up to my margin over par, whenever I quit" (
  seed: Int,
  side: Side,
  moves: List<Move>,
) {
  set_time_limit(120s)
  plan = Plan(Timetable.from_seed(seed))
  best = (plan.strategy(:teacher), plan.strategy(:class))
  text = term_text(plan, side, :learner, seed, moves.size + 1, typed(moves))
  weeks = shown_weeks(text)
  var habits = Habits(side), total = Split()
  for week in weeks {
    computer = Computer(:learner, plan, habits)
    chances = Map.of(rules.situations, today => (today, computer.mix(plan, today)))
    split = skill.of_week(plan, computer, week)
    expect (split.skill, split.luck)
      == model.skill_and_luck(plan.timetable, best, side, chances, week.turns)
    total = total.plus(split)
    habits.record(week)
  }

  over_par = Fraction(shown_score(text).lead()).minus(plan.par().times(Fraction(weeks.size)))
  expect total.skill.plus(total.luck) == side.gain(over_par)
  if weeks.is_empty() {
    expect not text.contains("Skill")
  } else {
    expect text.contains("{verdicts(text)[0]}\n{screens.skill_and_luck(total)}\n")
  }
}

// The turns of a one-week term against the solver, and how much its verdict says that the player
// beat par by.
data Ending { turns: List<Turn>, margin: Fraction }

fn ending(plan: Plan, side: Side, seed: Int, input: Str) -> Ending {
  text = term_text(plan, side, :solver, seed, 1, input)
  turns = outcomes(text).map(line => shown_turn(line))
  if verdicts(text).is_empty() { return Ending { turns, margin: Fraction(0) } }
  score = shown_score(text)
  expect verdicts(text).join("\n") == screens.verdict_text(Verdict(plan, side, score, 1, 1), side)
  Ending { turns, margin: side.gain(Fraction(score.lead()).minus(plan.par())) }
}

// Each turn of a week, with the situation that it was played in.
fn days(turns: [Turn]) -> List<(Situation, Turn)> {
  List.filled_by(turns.size, at => {
    has_accusation = not turns[..at].any(turn => turn.class is :accuse)
    (Situation { day: Day.all[at], has_accusation }, turns[at])
  })
}

fn chance_of(plan: Plan, today: Situation, move: Move) -> Fraction {
  plan.mix(today, move.side).chance(today.moves(move.side).find(move) else panic("it's allowed"))
}

// The exact average margin of a player who quits after these turns. It plays the real term with
// seeds that begin that way, until the endings that it has seen have all of the chance.
fn margin_by_quitting(plan: Plan, side: Side, turns: [Turn]) -> Fraction {
  computer = solver_for(plan, side.opponent())
  var seen = Set<List<Turn>>(), covered = Fraction(0), average = Fraction(0)
  for seed in 0..100_000 {
    // The real computer rolls the first week's real dice, so these are the moves that it will make.
    var dice = week_dice(seed, 1)
    draws = days(turns).map(((today, _)) => computer.draw(plan, today, edit dice))
    if draws != turns.map(turn => turn.move_of(computer.side)) { continue }

    end = ending(plan, side, seed, typed(turns.map(turn => turn.move_of(side))) + "quit\n")
    expect end.turns[..turns.size] == turns
    if not seen.add(end.turns) { continue }
    var chance = Fraction(1)
    for (today, turn) in days(end.turns)[turns.size..] {
      chance = chance.times(chance_of(plan, today, turn.move_of(computer.side)))
    }

    covered = covered.plus(chance)
    average = average.plus(chance.times(end.margin))
    if covered == Fraction(1) { return average }
  }

  panic("so many seeds reach every ending")
}

// The highest average margin from here on, for a player who remembers the whole week and may quit
// at any question.
fn best_margin(plan: Plan, side: Side, week: Week) -> Fraction {
  var best = margin_by_quitting(plan, side, week.turns)
  today = week.today else return best
  if today.day is :friday { return best }
  for move in today.moves(side) {
    var average = Fraction(0)
    for reply in today.moves(side.opponent()) {
      chance = chance_of(plan, today, reply)
      if chance == Fraction(0) { continue }
      var longer = copy week
      longer.play(Turn.of(move, reply))
      average = average.plus(chance.times(best_margin(plan, side, longer)))
    }

    if average.exceeds(best) { best = average }
  }

  best
}

test "no way of playing a week beats par on average against the solver, whenever the player quits" {
  set_time_limit(120s)
  plan = Plan(Timetable.from_seed(each(3, 7, 21, 50)))
  expect best_margin(plan, each(Side.all), Week.new()).decimal() == "0.00"
}

// What may be entered at a move's question, short of quitting.
type Entry = move(Move) | enter | spaces | odds | nonsense

table entry_line(entry: Entry) -> Text {
  :move(move) => "{move.name}\n"
  :enter      => "\n"
  :spaces     => " \t \n"
  :odds       => "odds\n"
  :nonsense   => "again\n"
}

test "a term with empty lines is the one in which I type my latest move in place of each" (
  seed: Int,
  side: Side,
  rival: Rival,
  entries: List<Entry>,
) {
  set_time_limit(120s)
  plan = Plan(Timetable.from_seed(seed))
  weeks = entries.size + 1  // So the input ends before the term does.
  text = term_text(plan, side, rival, seed, weeks, entries.map(entry_line).join(""))

  // Each question takes one entry, and the reply to it shows whether that made a move.
  replies = text.split_text("  Do you ").list()[1..].map(part => part.lines()[1..].join("\n"))
  expect replies.size == entries.size + 1
  var latest: Move? = none, typed_out = ""
  for at, entry in entries {
    is_empty = entry is :enter | :spaces
    typed_out.add(
      entry_line(if is_empty { latest.map(move => Entry.move(move)) else :nonsense } else { entry })
    )
    outcome = outcomes(replies[at]).first() else {
      expect not replies[at].contains("You choose")
      continue
    }

    made = shown_turn(outcome).move_of(side)
    said = if is_empty { "  You choose to {made.name} again.\n" } else { "" }
    expect replies[at].starts_with(said + outcome)
    latest = made
  }

  expect text.lines().filter(line => not line.starts_with("  You choose to "))
    == term_text(plan, side, rival, seed, weeks, typed_out + "quit\n").lines()
}
