# The Surprise Exam

A teacher must hold one exam this week, but by Friday it would surprise nobody. Play the teacher or
the class against a computer that has solved the week, and then read a report card on how your
habits could have been exploited. It reads and prints whole lines.

    stet build                                   # writes tmp/main
    tmp/main                                     # asks for your side, and plays 8 weeks
    tmp/main --side class --weeks 3 --seed 7     # a seed repeats the timetable and the dice
    tmp/main --rival learner                     # a rival that punishes habits, and can be baited
    tmp/main --seed 7 --key                      # only prints the best mix of days

## The game
A seed gives each day a subject, whose *surprise* is worth 6 to 12, and a *fatigue* cost of 2 to 5.
From Monday to Thursday, both sides choose in secret:

| | The class rests | It crams | It accuses (once a week) |
|-|-|-|-|
| **The teacher tests** | teacher + surprise | no points | class + 5 |
| **The teacher waits** | no points | teacher + fatigue | teacher + 5 |

The exam ends the week. If it's left until Friday it happens by itself, and scores nothing. *Par* is
the teacher's average lead when both sides play their best. The teacher wins by finishing the term
above par, and the class by holding the lead below it.

Type a move or its first letter, or `odds` (today's payoff table and its solution), `key`, `help` or
`quit`. The usual rival is the *solver*, which plays the best mix. No way of playing beats par
against it on average, even if you know its chances and choose when to quit, so a win takes some
luck. A good grade takes being hard to read.

Press Enter on an empty line to play your last move again, even if you made it in an earlier week.
It counts as if you had typed it, so it can't accuse twice in one week.

If you quit at a Monday's question, that week hasn't begun, and doesn't count. On a later day, a
stand-in finishes the week with the likeliest moves of your side's best mix, and then the term is
over. That week counts in the verdict, but the report card only covers those that you played out.

## The learner
With `--rival learner`, the computer studies your finished weeks before each new one. Wherever it
has seen you, it leans from its best mix toward the reply that the report card would give: 1/5 of
the way for each time, and 4/5 at most. It only tells you after the turn, since `odds` and `key`
still give the best mixes. Guess the lean and you can beat par on average. Play the best mix and
you'll average par or better.

After the verdict, your margin over par is split in two. *Skill* is what your moves were worth
against the learner's real chances, compared with best play. *Luck* is what its draws added.

## How sure it is
The proofs are about calls that return, so they don't rule out a crash.

**Proved**
- Once a day of a week has been played, that week is finished and is in the verdict, whenever you
  quit. Only input that can't be read stops it, and then there's no verdict at all.
- A finished week has exactly one exam, on Friday at the latest, and at most one accusation.
- Every turn scores what the table above says, so an expected exam scores nothing for the teacher.
  The totals behind the standings and the verdict count each day of each finished week once.
- The verdict is a win, a draw or a loss by the rule above, for the side that you played.
- Adding, subtracting, multiplying, dividing and comparing fractions give the exact answers.
- The chances in a mix are exact fractions, never negative, that add up to one. A draw takes one
  ticket from the random generator, and each choice holds exactly its share of the tickets.
- Each day, the computer draws once, before your move is read, by its chances for that day and its
  own side. The day's turn has the move that it drew and yours or the stand-in's, and both are
  allowed that day.
- The solver's chances are the solved mix. The learner's are that mix, leaned as above. They're
  worked out before the week from nothing but the solved timetable and your habits, once the week
  before has been recorded, and stay the same all week, even against the stand-in.
- Against the learner, the skill and luck that follow a verdict add up to exactly its margin, before
  rounding. How the margin is divided between them is only tested.
- From the start of a day until your side has moved, all that's printed comes from code that's given
  neither the computer's choice, its dice nor its leans.
- At a move's question, a line of nothing but spaces or tabs plays the latest move that you made in
  this term, if that's allowed today, and never any other. The end of the input there is quitting,
  and never makes a move for you.
- The stand-in only plays once you've quit, and no answer is read after that. Its move is the
  likeliest of the day's best mix, or the earlier of two such, whatever the computer has sealed.
  No week that it played in is counted among your habits.
- Against the solved mixes, on either side, no choice of a reply for each situation beats par over
  an average week. Nor does a rival that draws by any chances at all, so the best mix averages par
  or better in each week against the learner. Both rest on the check below.
- Given the mixes that stand for your habits, the report card's replies reach the average lead that
  it works out, and no other replies do better. Counting your habits is only tested.

The last two speak of a rival whose reply or chances depend on the day and on whether the accusation
is spent. One that remembers more or hands over to the stand-in is in effect choosing among those,
and so is one that tosses coins against your habits, but that step isn't proved. Nor is the step
from one week to a term, which you may stop on a Monday of your choosing. src/best_play.stet
defines the average, and src/ratio.stet the arithmetic.

**Checked each time that a table is solved**
- Neither side can do better than the table's value against the other's mix. It's proved that the
  check means that, but not that the solver's search always passes it. slow/every_timetable.stet
  shows that it does for all 215,040 timetables.

**Only tested**
- That a player who remembers the week and may quit at any question averages par at best against
  the solver. Every such way to play a week is tried against the game itself, on both sides of four
  timetables.
- Skill and luck, each against a model that plays the week forward.
- That the learner takes the earlier of two replies that are as good, and that a seed's first week
  has the same moves against both rivals.
- That a term with repeated moves prints the same as one where they're typed, down to the learner's
  leans, skill and luck and the report card, apart from the lines that say they were repeated.
- That the stand-in's week reads as if you had typed its moves, and leaves the report card as it was.
- The words and numbers that are printed, apart from which verdict it is. The chances that are shown
  after a turn are proved to be made from the mix that the computer drew by, and their text is
  tested against the moves that each rival makes in terms of 20,000 weeks.
- That nothing printed outside a day, such as the seed, gives a choice away.
- That the dice move on after each draw, so that one day's choice doesn't give away the next.
- The key's chances for the exam's day, against a model that plays the week forward.
- That fractions are in lowest terms, and which way a half is rounded.
- Reading your other answers, each habit's cost, the biggest tell and the grades.
