# The Surprise Exam

A teacher must hold one exam this week, but by Friday it would surprise nobody. Play the teacher or
the class against a computer that has solved the week, and then read a report card on how your
habits could have been exploited. It reads and prints whole lines.

    stet build                                   # writes tmp/main
    tmp/main                                     # asks for your side, and plays 8 weeks
    tmp/main --side class --weeks 3 --seed 7     # a seed repeats the timetable and the dice
    tmp/main --rival learner                     # a rival that punishes habits, and can be baited
    tmp/main --seed 7 --key                      # only prints the best mix of days

## The game
A seed gives each day a subject, whose *surprise* is worth 6 to 12, and a *fatigue* cost of 2 to 5.
From Monday to Thursday, both sides choose in secret:

| | The class rests | It crams | It accuses (once a week) |
|-|-|-|-|
| **The teacher tests** | teacher + surprise | no points | class + 5 |
| **The teacher waits** | no points | teacher + fatigue | teacher + 5 |

The exam ends the week. If it's left until Friday it happens by itself, and scores nothing. *Par* is
the teacher's average lead when both sides play their best. The teacher wins by finishing the term
above par, and the class by holding the lead below it.

Type a move or its first letter, or `odds` (today's payoff table and its solution), `key`, `help` or
`quit`. Those four work when you're asked your side too, and there the odds are Monday's.

The usual rival is the *solver*, which plays the best mix. No way of playing beats par against it on
average, even if you know its chances and choose when to quit, so a win takes some luck. A good
grade takes being hard to read.

Press Enter on an empty line to play your last move again, even if you made it in an earlier week.
It counts as if you had typed it, so it can't accuse twice in one week.

If you quit at a Monday's question, that week hasn't begun, and doesn't count. On a later day, a
stand-in finishes the week with the likeliest moves of your side's best mix, and then the term is
over. That week counts in the verdict, but the report card only covers those that you played out.

You can only win if every week of the term counts, though the stand-in may finish the last one. If
you leave sooner while you're ahead, you're told by how much, but it's no win. A loss or a draw
stands whenever you leave.

## The learner
With `--rival learner`, the computer studies your finished weeks before each new one. Wherever it
has seen you, it leans from its best mix toward the reply that the report card would give: 1/5 of
the way for each time, and 4/5 at most. It only tells you after the turn, since `odds` and `key`
still give the best mixes. Guess the lean and you can beat par on average. Play the best mix and
you'll average par or better.

After the verdict, your margin over par is split in two. *Skill* is what your moves were worth
against the learner's real chances, compared with best play. *Luck* is what its draws added.

## The report card
A habit's *cost* is what it alone would give away each week, to a rival who knows it. That assumes
that you play the best mix on every other day, so the costs needn't add up to the rival's total
gain. As the class, you can accuse sooner than the best mix ever does, and so come to a starred day
that it never reaches. That day's cost is `n/a`, though its habit still counts in the total. A day
that never came up shows `-`.

The card names your *biggest tell*: a move that you overdid. Say that you made it k times in n, and
that its exact chance in the best mix is p. It *stands out* if k − np is more than
2.5 × √(np(1 − p)).
- If it doesn't stand out, and your grade is A, B or C, the card says that luck alone could explain
  it.
- If it stands out, and k is at least 3, an A or a B becomes a C, and the card says why. Your rank
  among the 100 computers stays as it is.

These two are rules of thumb, and only look at the biggest tell. Luck can make a tell stand out, and
a real habit may not, or may be passed over for a costlier one.

## How sure it is
The proofs don't rule out a crash, and don't cover ending the program with Ctrl-C, which gives no
verdict. To *quit* is to type `quit` or to end the input.

Several of the rules below rely on three jobs that are only tested: reading the options and the
words that you type, counting your habits, and putting the results into words and numbers.

**Proved**
- Once a day of a week has been played, that week is finished and is in the verdict, whenever you
  quit. If the input can't be read, there's no verdict at all.
- A finished week has exactly one exam, on Friday at the latest, and at most one accusation.
- Every turn scores what the table above says, so an expected exam scores nothing for the teacher.
  The totals behind the standings and the verdict count each day of each finished week once.
- The verdict is a win exactly when every week of the term counts and your side has beaten par.
  Otherwise it's a loss if you're behind, a draw if you're on par, and no win if you left ahead.
- Adding, subtracting, multiplying and dividing fractions are exact, and so is finding the larger.
- The chances in a mix are exact fractions, never negative, that add up to one. A draw takes one
  ticket from the random generator, and each choice holds exactly its share of the tickets.
- Each day, the computer draws its move once, by its chances for that day, before your move is read.
  The turn is played with that move and your side's, and both are allowed that day. The chances that
  you're shown afterward come from the mix that it drew by.
- The solver's chances are the best mix. The learner's are that mix, leaned as above. They depend
  only on the timetable and your habits in earlier weeks, and are fixed before the week begins.
- Against the learner, skill and luck add up to exactly the verdict's margin, before rounding.
- From the start of a day until your side has moved, all that's printed comes from code that isn't
  given the computer's choice, its dice or its leans.
- At a move's question, a line of nothing but spaces or tabs plays your latest move of the term, if
  that's allowed today, and never any other. That includes a last line with no line ending. Once
  there's nothing left to read, you quit, and no move is repeated.
- The stand-in only plays once you've quit, and no answer is read after that. It makes the likeliest
  move of the day's best mix, whatever the computer has sealed. In a tie, it takes the one that the
  question lists first.
- A tell that stands out, with its move made three times or more, never comes with an A or a B. A
  tell is put down to luck exactly when it doesn't stand out and the grade is A, B or C. Finding the
  tell and your rank, working out whether it stands out, and putting the card together from them are
  only tested.
- Over an average week, the best mix gets par or better, on either side, whatever chances its
  opponent has for each situation. So you can't beat par on average against the solver, and the
  learner can't against your best mix. This rests on the check below.
- If you drew each move at random, as often as your habits say, the report card's replies would
  average the lead that it gives, and no other replies would do better.

In the last two, a *situation* is a day and whether the accusation is spent, and each side's play
depends on nothing else. That leaves two gaps:
- Against the best mix, it's also no help to remember more, to hand over to the stand-in or to
  choose when to end the term. That isn't proved, and the tests only try it within one week.
- Your own moves may follow a pattern, such as always cramming on Wednesday after cramming on
  Tuesday. The report card doesn't see that, and a rival who did could gain more than the card says.

src/best_play.stet defines the average, and src/ratio.stet the arithmetic.

**Checked each time that a table is solved**
- Neither side can do better than the table's value against the other's mix. It's proved that the
  check means that, but not that the solver's search always passes it. slow/every_timetable.stet
  shows that it does for all 215,040 timetables.

**Only tested**
- That the stand-in's week is left off the report card, and otherwise reads as if you had typed its
  moves.
- That a player who remembers the week and may quit at any question averages par at best against
  the solver. Every such way to play a week is tried against the game itself, on both sides of four
  timetables.
- How the margin is divided into skill and luck, against a model that plays the week forward.
- That the learner takes the earlier of two replies that are as good, and that a seed's first week
  has the same moves against both rivals.
- That a term with repeated moves prints the same as one where they're typed, down to the learner's
  leans, skill and luck and the report card, apart from the lines that say they were repeated.
- That each rival makes its moves as often as the printed chances say, in terms of 20,000 weeks.
- That nothing printed outside a day, such as the seed, gives a choice away.
- That the dice move on after each draw, so that one day's choice doesn't give away the next.
- The key's chances for the exam's day, against a model that plays the week forward.
- That fractions are in lowest terms, and which way a half is rounded.
- Each habit's cost. Which ones are `n/a` is tried against a model that plays the week forward.
- The biggest tell, whether it stands out, and the rest of the grading.
