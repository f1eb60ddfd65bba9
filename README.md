# The Surprise Exam

A teacher must hold one exam this week, but by Friday it would surprise nobody. Play the teacher or
the class against a computer that has solved the week, and then read a report card on how your
habits could have been exploited. It reads and prints whole lines.

    stet build                                   # writes tmp/main
    tmp/main                                     # asks for your side, and plays 8 weeks
    tmp/main --side class --weeks 3 --seed 7     # a seed repeats the timetable and the dice
    tmp/main --seed 7 --key                      # only prints the best mix of days

## The game
A seed gives each day a subject, whose *surprise* is worth 6 to 12, and a *fatigue* cost of 2 to 5.
From Monday to Thursday, both sides choose in secret:

| | The class rests | It crams | It accuses (once a week) |
|-|-|-|-|
| **The teacher tests** | teacher + surprise | no points | class + 5 |
| **The teacher waits** | no points | teacher + fatigue | teacher + 5 |

The exam ends the week. If it's left until Friday it happens by itself, and scores nothing. *Par* is
the teacher's average lead when both sides play their best. The teacher wins by finishing the term
above par, and the class by holding the lead below it.

Type a move or its first letter, or `odds` (today's payoff table and its solution), `key`, `help` or
`quit`. Knowing the computer's chances won't help you beat it on average, so a win takes some luck.
A good grade takes being hard to read.

## How sure it is
**Proved**
- A week that counts has exactly one exam, on Friday at the latest, and at most one accusation.
- An exam scores nothing for the teacher on Friday, or if the class crammed or accused. Any other
  exam scores its subject's worth.
- The chances in a mix are exact fractions, never negative, that add up to one. A draw takes one
  ticket from the random generator, and each choice holds exactly its share of the tickets.
- Each day, the computer draws once, before your move is read, and the day's turn has the move that
  it drew. Both sides' moves are ones that the day allows.

**Checked each time that a table is solved**
- Neither side can do better than the table's value against the other's mix.
  slow/every_timetable.stet shows that this check passes for all 215,040 timetables.

**Only tested**
- The other scores, their totals, the arithmetic on fractions, and all that's printed.
- That the computer draws from the mix that it shows you.
- That the days' tables fit together, so that no way of playing beats par on average. The report
  card's rival is tested the same way: against a model that tries every fixed way to play a week.
- The grades.
