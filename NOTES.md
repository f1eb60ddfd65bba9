# Notes

## Open questions about the spec
None.

## Rules that must always hold
"The computer" is either rival: the solver or the learner.

1. Every week that's begun has exactly one exam, on Friday at the latest, and all of its points
   count once in the verdict. A week has begun once Monday's turn has been played.
2. An expected exam scores nothing for the teacher. It's expected if the class crammed or accused
   that day, or if it's Friday.
3. The class accuses at most once a week, and never on Friday. It's a bet of 5 points.
4. The computer's chances are exact fractions that add up to one, and it draws by those chances.
5. The computer draws its choice before it reads mine, and sticks to it. Nothing that I'm shown
   before I move gives that choice away, and the stand-in knows no more of it than I do.
6. The best mix averages par or better. The solver plays it, so no way of playing beats par against
   the solver on average, whenever I quit. If I play it, the learner can't beat par on average.
7. What the report card says an opponent could have scored against my habits is exactly the most
   that one could.
8. None of the stand-in's moves is counted as my habit.
9. The learner's chances depend only on the timetable and my earlier, finished weeks.
10. Before rounding, skill and luck add up exactly to my margin over par.
11. A move that I repeat with an empty line counts just as if I had typed it: in the points, the
    verdict, skill and luck, the report card and what the learner learns. The end of the input is
    never taken for an empty line.
12. I'm told that I win exactly when every week of the term counts and I've beaten par.
13. A tell that stands out, with its move made three times or more, never comes with an A or a B.
    No tell that stands out is put down to luck.

## Other rules that a player would notice
- A term keeps one timetable, with no subject twice. Fatigue doesn't carry over to the next day.
- The seed is only shown on the last line, since it gives away the computer's draws. A fresh one has
  15 digits, so that it can't be found by trying each against the timetable. That line names the
  learner too, except with `--key`.
- Answers may be in any case, and any start of a word will do. A wrong one is asked again. A last
  line with no line ending is still an answer.
- A line of nothing but spaces or tabs is empty. Before my first move, and at the question of sides,
  it's a wrong answer. Advice, wrong answers, a refused accusation and Friday don't change the move
  that it repeats.
- A repeated move, and each of the stand-in's, is announced. A second accusation in a week is
  refused in the same words whether it's typed or repeated.
- Nothing is read after I quit. The exit status is 0 even then, 1 if the input can't be read, and 2
  for a wrong option.
- If no week has begun there's no verdict, and if I played none to its end there's no report card.
- Friday shows no chances, and so no lean.
- The stand-in's turns count in skill and luck.
- Each percent and decimal is rounded on its own, with halves going to the even digit. So a pair of
  chances always shows as 100%, but the five for the exam's day may be a point or two off it, and
  skill and luck may look 0.01 off the margin. Only zero is shown as 0.00 or 0%. What's too small to
  show is "<0.01" or "<1%".
- Where a situation never came up, the report card assumes that I'd have played the best mix.
- The biggest tell is the costliest habit among those that came up at least three times. It names a
  move that I overdid there, and of two such, the one that gave my opponent more. A habit is passed
  over if that move is at most one percentage point above its best chance.
- The grade is an A if I'm at least as hard to read as 50 of the 100 computers, a B for 25, a C for
  10, a D for 1, and else an F. They play the best mix for as many weeks as the card covers. The
  rank goes by what habits cost and not by how regular they are, so a class that always rests can
  get an A in a short term, if its tell doesn't stand out.
