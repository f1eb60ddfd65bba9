# Notes

## Open questions about the spec
None.

## Rules that must always hold
"The computer" is either rival: the solver or the learner.

1. Every week that's begun has exactly one exam, on Friday at the latest, and all of its points
   count once in the verdict. A week has begun once Monday's turn has been played.
2. An expected exam scores nothing for the teacher. It's expected if the class crammed or accused
   that day, or if it's Friday.
3. The class accuses at most once a week, and never on Friday. It's a bet of 5 points.
4. The computer's chances are exact fractions that add up to one, and it draws by those chances.
5. The computer draws its choice before it reads mine, and sticks to it. Nothing that I'm shown
   before I move gives that choice away.
6. The solver plays the best mix: no way of playing beats par against it on average, whenever
   I quit.
7. What the report card says a rival could have scored against my habits is exactly the most that
   one could.
8. The stand-in knows no more of the computer's sealed choice than I do, and none of its moves is
   counted as my habit.
9. The learner's chances depend only on the timetable and my earlier, finished weeks.
10. If I play the best mix, I average par or better against the learner.
11. Before rounding, skill and luck add up exactly to my margin over par.
12. A move that I repeat with an empty line counts just as if I had typed it: in the points, the
    verdict, skill and luck, the report card and what the learner learns.
13. The end of the input is never taken for an empty line.
14. I'm told that I win exactly when every week of the term counts and I've beaten par.
15. A tell that stands out, with its move made three times or more, never comes with an A or a B.
    No tell that stands out is put down to luck.

## Other rules that a player would notice
- A term keeps one timetable, with no subject twice, so that habits can show from week to week.
- Fatigue is only charged for a wasted cram, and doesn't carry over to the next day.
- Nobody is asked anything on Friday.
- The seed is only shown at the end, since it gives away the computer's draws. A fresh one has 15
  digits, so that it can't be found by trying each against the timetable.
- Answers may be in any case, and any start of a word will do. A wrong one is asked again.
- An empty line has nothing but spaces or tabs. At a move's question it repeats the latest move that
  I made in this term, and says so. Before my first move, and at the question of sides, it's a wrong
  answer. Advice, wrong answers and Friday don't change my last move.
- An empty line can't repeat an accusation in the same week (rule 3). It's refused in the same words
  as typing `accuse`, and the accusation stays my last move, so it can be repeated in a new week.
- A last line with no line ending is still an answer, even if it's only spaces or tabs.
- The end of the input is the same as `quit`. Nothing is read after either, and the exit status is
  0. Input that can't be read exits with 1 and gives no verdict, and a wrong option exits with 2.
- The stand-in goes by the exact chances, and of two moves that are as likely, takes the one that
  the question lists first. It says what it chose in place of each question.
- If no week has begun there's no verdict, and if you played none to its end there's no report card.
- A lead that's exactly on par is a draw.
- Each percent and decimal is rounded on its own, with halves going to the even digit. So a pair of
  chances always shows as 100%, but the five for the exam's day may be a point or two off it.
- Only zero is shown as 0.00 or 0%. What's too small to show is "<0.01" or "<1%".
- A habit is how often you made each move on a weekday, before or after the accusation was spent.
  Patterns from one week to the next, such as taking the days in rotation, aren't looked for.
- Where a situation never came up, the report card assumes that you'd have played the best mix.
- The "biggest tell" is the costliest habit among those that came up at least three times. It
  names a move that you overdid there, and of two such, the one that gave the rival more. A habit
  is passed over if that move is at most one percentage point above its best chance.
- The grade compares you with 100 computers that play the best mix for as many weeks. It's an A if
  you're at least as hard to read as 50 of them, a B for 25, a C for 10, a D for 1, and else an F.
  Rule 15 may then lower it to a C. The rank goes by what habits cost and not by how regular they
  are, so a class that always rests can get an A in a short term, if its tell doesn't stand out.
- Before each week, the learner leans toward the report card's reply in each situation: by 1/5 for
  each time that it has come up, and by 4/5 at most. Its best mix shares what's left. Of replies
  that are as good, it takes the one that the question lists first.
- Both rivals roll the same dice, so a seed's first week has the same moves against either.
- The chances after a turn are those that the computer drew by, and a lean is only told then.
  `odds`, `key` and the stand-in go by the best mixes. Friday shows no chances, and so no lean.
- Skill is what my moves averaged against the learner's real chances, over each day's value in
  `odds`, and luck is what its draws added to that. The stand-in's turns count. They're only shown
  against the learner, after a verdict. Each is rounded on its own, so their sum may look 0.01
  off the margin.
- `--key` plays no term, so its last line never names the rival.
