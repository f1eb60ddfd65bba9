// The rules of one week: who may do what on each day, and what it scores.
import random { Rng }
import ./fraction { Fraction }
import ./mix { Mix }
import ./timetable { Day, Timetable }

pub const stake = 5  // What an accusation wins if it's right, and loses if it's wrong.

pub type Side = teacher | class

pub fn Side.opponent(self) -> Side {
  claim result != self

  if self is :teacher { :class } else { :teacher }
}

// What a lead for the teacher is worth to this side.
pub fn Side.gain(self, lead: Fraction) -> Fraction {
  if self is :teacher { lead } else { lead.negated() }
}

pub table Move | side: Side {
  test         | :teacher
  wait         | :teacher
  cram         | :class
  rest         | :class
  accuse       | :class
}

// What both sides did on one day.
pub data Turn { teacher: Move, class: Move } where teacher.side == :teacher and class.side == :class

// Pairs a move of each side, given in either order.
pub fn Turn.of(one: Move, other: Move) -> Turn {
  require one.side != other.side
  claim result.move_of(one.side) == one and result.move_of(other.side) == other

  if one.side is :teacher {
    Turn { teacher: one, class: other }
  } else {
    Turn { teacher: other, class: one }
  }
}

pub fn Turn.move_of(self, side: Side) -> Move {
  if side is :teacher { @teacher } else { @class }
}

// The morning of a day with the exam still to come. Nothing else from the past affects the rest of
// the week.
pub data Situation { day: Day, has_accusation: Bool }

pub const week_start = Situation { day: :monday, has_accusation: true }

// Every situation that a week can reach, from Monday to Friday.
pub const situations: List<Situation> = Day.all
  .flat_map(day => [true, false].map(has_accusation => Situation { day, has_accusation }))
  .filter(situation => situation.day != :monday or situation.has_accusation)

// Friday leaves no choice, and so has no habits.
pub const days_with_choices: List<Situation> = situations.filter(today => today.day != :friday)

pub fn Situation.allows(self, move: Move) -> Bool {
  // Friday leaves no choice, and on other days only a second accusation is barred.
  claim result
    == if @day is :friday { move is :test | :rest } else { move is not :accuse or @has_accusation }

  match move {
    :test | :rest => true
    :wait | :cram => @day != :friday
    :accuse => @day != :friday and @has_accusation
  }
}

pub fn Situation.moves(self, side: Side) -> List<Move> {
  claim every move: Move { result.has(move) == (move.side == side and @allows(move)) }

  Move.all.filter(move => move.side == side and @allows(move))
}

// Picks one of the side's moves, by a mix that has a chance for each of them.
pub fn Situation.draw_move(self, side: Side, mix: Mix, edit dice: Rng) -> Move {
  claim result.side == side and @allows(result)

  // It's the outcome of one draw from that mix.
  claim Mix.draw.calls.size == 1
  claim last Mix.draw(hat, _) returned choice and hat == mix and @moves(side).get(choice) == result

  @moves(side)[mix.draw(edit dice)]
}

// Returns the next morning's situation, or none if the turn was the exam.
pub fn Situation.after(self, turn: Turn) -> Situation? {
  require @allows(turn.teacher) and @allows(turn.class)

  if turn.teacher is :test { return none }
  day = @day.next else panic("nobody waits on Friday")
  Situation { day, has_accusation: @has_accusation and turn.class != :accuse }
}

pub data Score { teacher: Int = 0, class: Int = 0 }

// The teacher plays to raise this, and the class to lower it.
pub fn Score.lead(self) -> Int { @teacher - @class }

pub fn Score.plus(self, other: Score) -> Score {
  Score { teacher: @teacher + other.teacher, class: @class + other.class }
}

pub fn score(timetable: Timetable, day: Day, turn: Turn) -> Score {
  // An expected exam scores nothing, and any other scores its subject's worth.
  claim if turn.teacher is :test {
    is_expected = day is :friday or turn.class is :cram | :accuse
    result.teacher == if is_expected { 0 } else { timetable.lesson(day).subject.worth }
  }

  // By waiting, the teacher wins the fatigue of a wasted cram, or the stake of a wrong accusation.
  claim if turn.teacher is :wait and day is not :friday {
    result.teacher == match turn.class {
      :cram => timetable.lesson(day).fatigue
      :accuse => 5
      else => 0
    }
  }

  // A right accusation wins the stake, and nothing else scores for the class.
  claim if day is not :friday and turn.teacher is :test and turn.class is :accuse {
    result.class == 5
  } else {
    result.class == 0
  }

  // No points are ever taken away, and only one side scores on a day.
  claim result.teacher >= 0 and result.class >= 0
  claim result.teacher == 0 or result.class == 0

  if day is :friday { return Score {} }
  lesson = timetable.lesson(day)
  match (turn.teacher, turn.class) {
    (:test, :rest) => Score { teacher: lesson.subject.worth }
    (:test, :accuse) => Score { class: stake }
    (:wait, :cram) => Score { teacher: lesson.fatigue }
    (:wait, :accuse) => Score { teacher: stake }
    else => Score {}
  }
}

// `today` is none once the week is over.
pub type Week { pub readonly turns: List<Turn> = [], pub readonly today: Situation? = week_start }
  // A finished week has had exactly one exam, and an unfinished one has had none.
  claim @turns.count(turn => turn.teacher is :test) == if @today is none { 1 } else { 0 }
  // Each day has one turn, so the week is over by Friday.
  claim @turns.size <= 5
  claim if @today is some(today) { @turns.size == Int(today.day) }
  // The class accuses at most once.
  claim @turns.count(turn => turn.class is :accuse) <= 1
  claim if @today is some(today) {
    today.has_accusation == (@turns.count(turn => turn.class is :accuse) == 0)
  }

pub fn Week.new() -> Week { Week {} }

pub fn Week.play(edit self, turn: Turn) {
  require @today is some(today) and today.allows(turn.teacher) and today.allows(turn.class)
  claim @turns == old @turns + [turn]

  situation = @today else panic("the week isn't over")
  @today = situation.after(turn)
  @turns.push(turn)
}

// What a week's turns have scored for one side. The first is Monday's.
pub spec fn points(timetable: Timetable, turns: [Turn], side: Side) -> Int {
  turn = turns.last() else return 0
  day = Day.all.get(turns.size - 1) else return 0
  today = score(timetable, day, turn)
  points(timetable, turns[..turns.size - 1], side)
    + if side is :teacher { today.teacher } else { today.class }
}

pub fn Week.score(self, timetable: Timetable) -> Score {
  claim result.teacher == points(timetable, @turns, :teacher)
  claim result.class == points(timetable, @turns, :class)

  var total = Score {}
  for at, turn in @turns { total = total.plus(score(timetable, Day.all[at], turn)) }
  total
}
