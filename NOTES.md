# Notes

## Open questions about the spec
- **What makes an exam "expected"?** Here it's expected if the class crammed for it, if the class
  accused the teacher that day, or if it falls on Friday.
- **What does the accusation do?** Here it's a bet of 5 points that the exam is today, and the class
  has one for each week. It can't be made on Friday, when everybody knows.
- **Should quitting in the middle of a week wipe out that week's points?** Here it does, and that's
  a way to beat par. A class that accuses on the first Monday and then quits either wins or gets no
  verdict, and averages about 2.7 better than par. The alternative is to count the dropped week's
  points, with its remaining days at the key's "lead to come".

## Rules that must always hold
1. Exactly one exam happens each week, on Friday at the latest.
2. An expected exam scores nothing for the teacher.
3. The class accuses at most once a week.
4. The computer's chances are exact fractions that add up to one, and it draws by those chances.
5. The computer draws its choice before it reads mine, and sticks to it. Nothing that I'm shown
   before I move gives that choice away.
6. The computer plays the best mix: no way of playing beats par against it on average, so long as
   each week that's begun is played to its end.
7. What the report card says a rival could have scored against my habits is exactly the most that
   one could.

## Other rules that a player would notice
- A term keeps one timetable, with no subject twice, so that habits can show from week to week.
- Fatigue is only charged for a wasted cram, and doesn't carry over to the next day.
- Nobody is asked anything on Friday.
- The seed is only shown at the end, since it gives away the computer's draws. A fresh one has 15
  digits, so that it can't be found by trying each against the timetable.
- Answers may be in any case, and any start of a word will do. A wrong one is asked again.
- `quit`, or the end of the input, drops the unfinished week, reports on the others and exits with
  0. Input that can't be read exits with 1, and a wrong option with 2.
- A lead that's exactly on par is a draw.
- Each percent and decimal is rounded on its own, with halves going to the even digit. So a pair of
  chances always shows as 100%, but the five for the exam's day may be a point or two off it.
- Only zero is shown as 0.00 or 0%. What's too small to show is "<0.01" or "<1%".
- A habit is how often you made each move on a weekday, before or after the accusation was spent.
  Patterns from one week to the next, such as taking the days in rotation, aren't looked for.
- Where a situation never came up, the report card assumes that you'd have played the best mix.
- The "biggest tell" is the costliest habit among those that came up at least three times. It
  names a move that you overdid there, and of two such, the one that gave the rival more. A habit
  is passed over if that move is at most one percentage point above its best chance.
- The grade compares you with 100 computers that play the best mix for as many weeks. It's an A if
  you're at least as hard to read as 50 of them, a B for 25, a C for 10, a D for 1, and else an F.
  That's measured by what habits cost and not by how regular they are, so a class that always rests
  can get an A in a short term where resting was mostly right.
