# Reviews

## 2027-01-07, at 8173b92
**No bug found.**

### What I tried
- 5,992 random terms of up to 60 weeks, on both sides and against both rivals, with empty lines,
  wrong answers and quitting. All agreed with a separate model in exact fractions on the chances,
  leans, points, stand-in, verdict, skill and luck, and the card's counts, costs and replies. Eight
  more terms were left out, since their timetables have more than one best mix.
- The given cases. The ticket's 6 and the 15 in turns.jsonl match byte for byte, and so do the 16 in
  examples.jsonl apart from the rules' new line.
- CR LF, a lone CR, byte-order marks, NUL, bad UTF-8, closed input, a full disk, the program piped
  into itself, and Ctrl-D and Ctrl-C on a terminal. Negative, extreme and malformed options.
- Whether a draw can be guessed from the timetable or from earlier weeks' draws. I saw no sign.
- 200,000 weeks as the class: 10 s against the solver, and 19 s against the learner.

### For the owner to decide
None of these breaks a written rule, but each could mislead a player.

1. **A class that makes one bad move all term can be called inscrutable.** With
   `--side class --seed 333`, type `cram` eight times. Every exam falls on Monday, when the best mix
   never crams. The card says that this gives away 2.80 a week, and then "Grade: A. Inscrutable."
   NOTES.md only names the case where always resting was mostly right. It's rare: over seeds 0 to
   399, always cramming got one A and seven Bs, and always resting got one A and two Bs.
2. **The card misses patterns, within a week as well as between weeks.**
   - With `--side class --seed 7 --weeks 20000`, make each move as often as the best mix does, but
     always cram on Wednesday after cramming on Tuesday. The card gave an A, and said that a teacher
     who knew my habits would gain 0.07 a week. One who watched Tuesday would gain 1.84. NOTES.md
     doesn't name this kind, and its rule 7 only holds in its narrow sense of a habit.
   - With `--side teacher --seed 7`, hold the exam on Monday, then Tuesday, and so on in rotation.
     That gets an A too. NOTES.md names this kind.
3. **Quitting while ahead usually wins.** The average margin is still par at best, as README.md
   says, but the verdict only asks whether you're ahead. Over seeds 0 to 499, a teacher who always
   tests won 52% of full 8-week terms against the solver, but was ahead after some week in 84% of
   them. With `--weeks 100`, it was 94%.
4. **Spaces just before the input's end repeat a move.** `printf 't\n  '` into
   `--side teacher --seed 7` plays two weeks, though Enter was only pressed once. NOTES.md chose
   this, but the ticket says that the end of the input is never taken for an empty line. On a
   terminal, a space and then Ctrl-D twice makes the move, and the game goes on asking.
5. **Ctrl-C drops a week that has begun.** There's no stand-in, verdict or report card, and a fresh
   seed is never shown, so that term can't be played again.
