# Reviews

## 2027-01-07, at 8173b92
**No bug found.**

### What I tried
- 5,992 random terms of up to 60 weeks, on both sides and against both rivals, with empty lines,
  wrong answers and quitting. All agreed with a separate model in exact fractions on the chances,
  leans, points, stand-in, verdict, skill and luck, and the card's counts, costs and replies. Eight
  more terms were left out, since their timetables have more than one best mix.
- The given cases. The ticket's 6 and the 15 in turns.jsonl match byte for byte, and so do the 16 in
  examples.jsonl apart from the rules' new line.
- CR LF, a lone CR, byte-order marks, NUL, bad UTF-8, closed input, a full disk, the program piped
  into itself, and Ctrl-D and Ctrl-C on a terminal. Negative, extreme and malformed options.
- Whether a draw can be guessed from the timetable or from earlier weeks' draws. I saw no sign.
- 200,000 weeks as the class: 10 s against the solver, and 19 s against the learner.

### For the owner to decide
None of these breaks a written rule, but each could mislead a player.

1. **A class that makes one bad move all term can be called inscrutable.** With
   `--side class --seed 333`, type `cram` eight times. Every exam falls on Monday, when the best mix
   never crams. The card says that this gives away 2.80 a week, and then "Grade: A. Inscrutable."
   NOTES.md only names the case where always resting was mostly right. It's rare: over seeds 0 to
   399, always cramming got one A and seven Bs, and always resting got one A and two Bs.
2. **The card misses patterns, within a week as well as between weeks.**
   - With `--side class --seed 7 --weeks 20000`, make each move as often as the best mix does, but
     always cram on Wednesday after cramming on Tuesday. The card gave an A, and said that a teacher
     who knew my habits would gain 0.07 a week. One who watched Tuesday would gain 1.84. NOTES.md
     doesn't name this kind, and its rule 7 only holds in its narrow sense of a habit.
   - With `--side teacher --seed 7`, hold the exam on Monday, then Tuesday, and so on in rotation.
     That gets an A too. NOTES.md names this kind.
3. **Quitting while ahead usually wins.** The average margin is still par at best, as README.md
   says, but the verdict only asks whether you're ahead. Over seeds 0 to 499, a teacher who always
   tests won 52% of full 8-week terms against the solver, but was ahead after some week in 84% of
   them. With `--weeks 100`, it was 94%.
4. **Spaces just before the input's end repeat a move.** `printf 't\n  '` into
   `--side teacher --seed 7` plays two weeks, though Enter was only pressed once. NOTES.md chose
   this, but the ticket says that the end of the input is never taken for an empty line. On a
   terminal, a space and then Ctrl-D twice makes the move, and the game goes on asking.
5. **Ctrl-C drops a week that has begun.** There's no stand-in, verdict or report card, and a fresh
   seed is never shown, so that term can't be played again.

## 2027-01-07, at 6cec69a
**No bug found.** This second review looked where the one above didn't.

### What I tried
- The rank, the grade, the biggest tell and the `odds` tables, along with the lead and the card's
  rows, in 2,000 terms of up to 40 weeks, on both sides and against both rivals. All agreed with a
  separate model in exact fractions that rolls the same dice. 500 of those terms were on timetables
  with more than one best mix (seeds 980, 4124 and 7782).
- `--key` for seeds 0 to 19,999. The mixes, leads, exam days and par all agreed with the model.
- Whether the curve is fair, in 8,800 terms played by the best mix. About half got an A, and the
  learner didn't make the grades worse.
- Whether the learner punishes habits and can be baited. A player who worked out its lean won 735
  of 800 terms. In the model, on 150 timetables, every way of always making the same move in each
  situation lost to its full lean by more than 1.3 a week.
- Whether passing over a tell hides a costly habit. For a class's Mondays, with 3 to 8 sightings on
  600 timetables, the costliest that was passed over gave away 0.15 a week.
- Playing live through a pipe, a socket and a terminal, non-blocking input and output, a slow
  reader, and stopping, continuing or signalling a resize in the middle of an answer. Nothing was
  lost, and the question was shown before the program waited. A terminal that goes away under a
  read exits with 1 and gives no verdict, as NOTES.md says.

### For the owner to decide
None of these breaks a written rule, but each could mislead a player.

1. **The habit that the rival feeds on can be shown as costing 0.00.** With `--side class --seed 1`,
   accuse every Monday and rest on the other days. The card's rival waits until Thursday and tests,
   which scores 8 of its 13 points a week. Yet that row reads
   `Thursday*   rest 6     cram 62%, rest 38%    0.00  test`. A habit's cost "alone" assumes the
   best mix on every other day, and here that never accuses before Thursday, so the day would never
   come up. Neither the card nor NOTES.md says so. Over seeds 0 to 399, this class saw such a 0.00
   in half of its terms. The total gain is right.
2. **A player who really draws by the best mix is almost always told of a "biggest tell".** That
   happened in 3,994 of 4,000 terms of 8 weeks against the solver, and in all 800 of 100 weeks. The
   tell is only the luck of their draws, so acting on it would make their play worse. The card's
   remark about luck is only made of the grade.
3. **`help` is refused at the question of sides,** as are `key` and `odds`, though the rules that
   were just printed offer them. Run with `--seed 7` and type `help`. The reply is
   "Type teacher, class or quit."
