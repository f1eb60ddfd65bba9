# The Surprise Exam

A teacher must hold one exam this week, but by Friday it would surprise nobody. This terminal game
lets you practice being hard to predict. You play the teacher or the class against a computer that
has worked out the *best mix*, which is how often to make each move on each day. At the end of the
term, a report card shows how your habits could have been exploited.

    stet build                                   # writes tmp/main
    tmp/main                                     # asks for your side, and plays 8 weeks
    tmp/main --side class --weeks 3 --seed 7     # a seed repeats the timetable and the dice
    tmp/main --rival learner                     # a rival that punishes habits, and can be baited
    tmp/main --seed 7 --key                      # only prints the best mixes

## How to play
Each day has a subject, whose *surprise* is worth 6 to 12 points, and a *fatigue* cost of 2 to 5.
From Monday to Thursday, both sides choose in secret, and this table gives the points.

| | The class rests | It crams | It accuses (once a week) |
|-|-|-|-|
| **The teacher tests** | teacher + surprise | no points | class + 5 |
| **The teacher waits** | no points | teacher + fatigue | teacher + 5 |

The exam ends the week. If it's left until Friday it happens by itself, and scores nothing. *Par* is
the teacher's average lead when both sides play their best. The teacher wins by finishing the term
above par, and the class by holding the lead below it. Finishing exactly on par is a draw.

Type a move or its first letter. You can also type `odds` for today's payoff table and its solution,
`key` for the whole week's best mixes, `help` or `quit`. Those four work when you're asked your side
too, and there the odds are Monday's. Press Enter on an empty line to play your last move again,
even from an earlier week. It counts as if you had typed it, so it can't accuse twice in one week.

### An example
This command plays a term of one week.

    tmp/main --side teacher --weeks 1 --seed 3

It prints the rules, and then goes on as below. You type the two lines `wait` and `test`.

    This term's timetable:
      Day        Subject    Surprise  Fatigue
      Monday     Latin            10        3
      Tuesday    Poetry            6        2
      Wednesday  Biology           9        4
      Thursday   Chemistry        11        5
      Friday     History           0        -

    --- Week 1 of 1 ---
    Monday: Latin (surprise 10, fatigue 3). The class has sealed its choice.
      Do you test or wait?
    wait
      The teacher waits, and the class rests. No points.
      The class's chances: cram 136661/346268 (39%), rest 209607/346268 (61%), accuse 0.
    Tuesday: Poetry (surprise 6, fatigue 2). The class has sealed its choice.
      Do you test or wait?
    test
      SURPRISE! The exam lands on a class that was resting. Teacher +6.
      The class's chances: cram 10039/53272 (19%), rest 43233/53272 (81%), accuse 0.
    After 1 week: teacher 6, class 0. The lead is 6, and par is 6.05.

    The class wins. You missed par by 0.05.

    --- Report card for the teacher ---
      Day         You chose  Best mix            Cost  Rival's reply
      Monday      wait 1     test 23%, wait 77%  1.18  rest
      Tuesday     test 1     test 25%, wait 75%  7.59  accuse
      Tuesday*    -          test 25%, wait 75%     -  cram
      Wednesday   -          test 29%, wait 71%     -  rest
      Wednesday*  -          test 31%, wait 69%     -  cram
      Thursday    -          test 24%, wait 76%     -  rest
      Thursday*   -          test 31%, wait 69%     -  cram
      * with the accusation already spent
      Cost is what that habit alone gives away each week, to a rival who knows it.

    A class that knew your habits and made those replies would gain 11.05 a week
    on you: the lead would average -5.00, where par is 6.05.

    Luck makes even the best mix look lopsided, so you're graded on a curve.
    You were at least as hard to read as 40 of 100 computers that played that mix.
    Grade: B. Hard to read.

    To play this term again, use --seed 3.

You surprised the class, but Poetry is only worth 6, so you fell just short of par.

### Reading the report card
Take Tuesday's row above. You reached that day once and chose to test, where the best mix tests 25%
of the time. A class that knew this habit would gain 7.59 points a week from it alone, which is the
habit's *cost*. The last column says that its best reply on Tuesday is to accuse. The row for
`Tuesday*` is the same day with the accusation already spent. It never came up, so it shows `-`.

A *habit* is how often you made each move in one row's situation. Its cost assumes that you play the
best mix on every other day, so the costs needn't add up to the total gain below the table. As the
class, you can accuse sooner than the best mix ever does, and so come to a starred day that it never
reaches. That day's cost is `n/a`, though its habit still counts in the total.

In a longer term, the card may name your *biggest tell*, which is a move that you overdid. Say that
you made it k times in n, and that its exact chance in the best mix is p. It *stands out* if k − np
is more than 2.5 × √(np(1 − p)).
- If it doesn't stand out, and your grade is A, B or C, the card says that luck alone could explain
  it.
- If it stands out, and k is at least 3, an A or a B becomes a C, and the card says why. Your rank
  among the 100 computers stays as it is.

These two are rules of thumb, and only look at the biggest tell. Luck can make a tell stand out, and
a real habit may not, or may be passed over for a costlier one.

### Leaving early
You can type `quit` or end the input at any question. On a Monday, that week hasn't begun, and
doesn't count. On a later day, a stand-in finishes the week with the likeliest moves of your side's
best mix, taking the one that's listed first in a tie. That week ends the term. It counts in the
verdict, but not on the report card.

You can only win if every week of the term counts, though the stand-in may finish the last one. If
you leave sooner while you're ahead, it's no win. A loss or a draw stands whenever you leave.

### The two rivals
The usual rival is the *solver*, which plays the best mix, so beating it takes some luck.

The *learner* studies your finished weeks before each new one. Wherever it has seen you, it leans
from its best mix toward the reply that the report card would give. It goes 1/5 of the way for each
time that it has seen you there, and 4/5 at most. It only tells you after the turn, and `odds` and
`key` still give the best mixes. If you guess the lean, you can beat par on average.

Against the learner, the verdict is followed by your margin over par, split in two. *Skill* is what
your moves were worth against its real chances, compared with best play. *Luck* is what its draws
added.

Of two replies that are as good, the learner leans toward the one that's listed first.

## How sure it is
What's *proved* holds for every game, and what's *tested* has only been tried on some. The proofs
don't rule out a crash, and there's no verdict after Ctrl-C or input that can't be read. They also
rely on three jobs that are only tested: reading your options and words, counting your habits, and
putting the results into words and numbers.

**Is the score right?** It's proved that each week you begin is finished whenever you quit, with one
exam and at most one accusation, and that its points follow the table and count once. The verdict is
proved to follow the rules above, and skill and luck to add up to your margin before rounding. How
they divide it is only tested. The arithmetic on fractions is proved exact, but lowest terms and the
rounding of halves are only tested.

**Can the computer cheat?** It's proved that it draws once, before your move is read, by exact
chances that add up to one, and then plays that move and shows those chances. Nothing that a day
prints before your move can depend on its choice. The learner is proved to lean as described, from
your earlier weeks alone. It's only tested that the dice are fair and move on after each draw, and
that nothing else, such as the seed, gives a choice away. The same goes for how the learner breaks
ties, and for a seed's first week having the same moves against both rivals.

**Is the best mix really best?** It's proved to average par or better, on either side, whatever
chances its opponent has in each situation. That rests on a check that runs each time a day is
solved. The solver isn't proved to pass it, but slow/every_timetable.stet shows that it does for all
215,040 timetables. It isn't proved that remembering more, or choosing when to quit, is no help
against it, and the tests only try that within one week. The key's chances for the exam's day are
only tested.

**Are my moves my own?** It's proved that an empty line plays your latest move, if that's allowed,
and no other, and that the end of the input never does. It's proved that the stand-in only plays
once you've quit, and makes the likeliest move. It's only tested that those moves read as if you had
typed them, and that the stand-in's week is left off the card.

**Can I trust the report card?** If you drew each move at random, as often as your habits say, it's
proved that its replies would average the lead that it gives, and that none would do better. It
doesn't see patterns across days or weeks, so an opponent who did could gain more. Given your tell
and your rank, it's proved that a tell that stands out, made three times or more, never gets an A or
a B, and that luck is blamed exactly when the rule above says. Each cost or `n/a`, finding
the tell, whether it stands out, your rank and the rest of the card are only tested.
