// These tests run the real main on a simulated machine.
import random
import server/scenarios { becomes_true, run_command, start_command }
import ./fraction { Fraction }
import ./rules { Move }

fn with_game(scene: fn()) { scenarios.run(main, autostart: false, scene) }

// Returns what a run printed, which has to end well.
fn played(arguments: Str, input: [u8]) -> Text {
  result = run_command(arguments, input: input)
  expect result.exit_code == 0 and result.stderr == ""
  result.stdout
}

test "a seed repeats its term" with scenarios {
  with_game(() => {
    moves = "r\nc\n".repeat(20)
    expect played("--side class --seed 7", moves) == played("--side class --seed 7", moves)
    expect played("--key --seed 7", "") != played("--key --seed 8", "")
  })
}

test "a wrong option is refused" with scenarios {
  with_game(() => {
    expect run_command(each("--seed seven", "--weeks 0", "--side janitor")).exit_code == 2

    refused = run_command("--side class --seed 7 --rival oracle", input: "r\n")
    expect refused.exit_code == 2 and refused.stdout == "" and refused.stderr.contains("learner")
  })
}

test "a class plays a week to Friday, and has only one accusation" with scenarios {
  with_game(() => {
    output = played("--seed 3 --weeks 1", "class\nrest\n CRAM \r\na\na\nr\n")
    expect output.contains("""
      --- Week 1 of 1 ---
      Monday: Latin (surprise 10, fatigue 3). The teacher has sealed its choice.
        Do you cram, rest or accuse?
        The teacher waits, and the class rests. No points.
        The teacher's chances: test 3/13 (23%), wait 10/13 (77%).
      Tuesday: Poetry (surprise 6, fatigue 2). The teacher has sealed its choice.
        Do you cram, rest or accuse?
        The teacher waits. The class crammed for nothing, and is worn out. Teacher +2.
        The teacher's chances: test 1/4 (25%), wait 3/4 (75%).
      Wednesday: Biology (surprise 9, fatigue 4). The teacher has sealed its choice.
        Do you cram, rest or accuse?
        "It's today!" cries the class, but the teacher waits. The accusation is spent. Teacher +5.
        The teacher's chances: test 1955/6659 (29%), wait 4704/6659 (71%).
      Thursday: Chemistry (surprise 11, fatigue 5). The teacher has sealed its choice.
        Do you cram or rest?
        You've spent this week's accusation.
        Do you cram or rest?
        The teacher waits, and the class rests. No points.
        The teacher's chances: test 5/16 (31%), wait 11/16 (69%).
      Friday: History. There's no other day left.
        The exam comes, as everybody knew it would. No points.
      After 1 week: teacher 7, class 0. The lead is 7, and par is 6.05.

      The teacher wins. You missed par by 0.95.
      """)
  })
}

test "a teacher's points add up over the weeks, and are judged from the teacher's side"
    with scenarios {
  with_game(() => {
    output = played("--side teacher --weeks 3 --seed 7", "t\nw\nt\nw\nw\nw\nt\n")
    expect output.lines()
        .filter(line => line.contains(" +") or line.starts_with("After"))
        .last_items(7)
        .join("\n")
      == """
          "It's today!" cries the class, and the teacher is caught holding the papers. Class +5.
        After 1 week: teacher 0, class 5. The lead is -5, and par is 5.79.
        After 2 weeks: teacher 0, class 5. The lead is -5, and par is 11.59.
          "It's today!" cries the class, but the teacher waits. The accusation is spent. Teacher +5.
          The teacher waits. The class crammed for nothing, and is worn out. Teacher +2.
          SURPRISE! The exam lands on a class that was resting. Teacher +7.
        After 3 weeks: teacher 14, class 5. The lead is 9, and par is 17.38.
        """
    expect output.contains("The exam comes, but the class crammed and is ready. No points.")
    expect output.contains("\n\nThe class wins. You missed par by 8.38.\n")
  })
}

test "either side can win, and a term that ends early is judged on its finished weeks"
    with scenarios {
  with_game(() => {
    expect played("--side teacher --seed 3", "t\n").contains("You were ahead of par by 3.95.")
    expect played("--side teacher --weeks 1 --seed 3", "t\n")
      .contains("You win! You beat par by 3.95.")
    expect played("--side class --weeks 1 --seed 3", "r\n".repeat(4))
      .contains("You win! You beat par by 6.05.")
  })
}

test "a teacher who only waits still holds one exam a week" with scenarios {
  with_game(() => {
    output = played("--side teacher --weeks 3 --seed 1", "wait\n".repeat(12))
    expect output.count("The exam comes, as everybody knew it would. No points.") == 3
    expect output.contains("After 3 weeks")
  })
}

test "an answer that isn't one of my moves is asked again, and changes nothing" with scenarios {
  with_game(() => {
    arguments = "--side teacher --weeks 1 --seed 3"
    wrong: [u8] = each("".bytes, "cram".bytes, "accuse".bytes, "tests".bytes, [0xff, 0])
    output = played(arguments, concat([wrong, "\nt"]))
    again = "  Type test or wait, or else odds, key, help or quit.\n  Do you test or wait?\n"
    expect output.count(again) == 1 and output.replace(again, "") == played(arguments, "t\n")
  })
}

test "any start of a word will do, in any case" with scenarios {
  with_game(() => {
    arguments = "--weeks 1 --seed 3"
    expect played(arguments, "Tea\nod\nWAI\ntes\n")
      == played(arguments, "teacher\nodds\nwait\ntest\n")
  })
}

test "a term that ends early has the margin and the report card of a shorter one" with scenarios {
  with_game(() => {
    moves = "w\nw\nt\nt\nw\nt\n"
    (_, early) = played("--side teacher --weeks 30 --seed 7", moves).cut_text("doesn't count.\n")
    ending = early else panic("the fourth week never begins")
    expect ending.contains("Grade: ")
    expect ending.starts_with("\nYou left early, so it's no win. You were ahead of par by 10.62.")
    expect played("--side teacher --weeks 3 --seed 7", moves).ends_with(
      ending.replace(
        "You left early, so it's no win. You were ahead of par",
        "You win! You beat par",
      )
    )
  })
}

test "quitting, or the input's end, keeps only the weeks that have begun" with scenarios {
  with_game(() => {
    output = played("--side teacher --seed 3", each("t\nquit\nt\n", "t\n"))
    expect output.contains("week 2 doesn't count") and not output.contains("After 2 weeks")
    expect output.ends_with("To play this term again, use --seed 3.\n")

    begun = played("--side teacher --seed 3", each("t\nw\nquit\nt\n", "t\nw\n"))
    expect begun.contains("After 2 weeks") and not begun.contains("Week 3")
    expect not begun.contains("ends early") and begun.ends_with("use --seed 3.\n")
    expect not played("--seed 3", each("q\n", "")).contains("Week 1")
  })
}

test "the computer's choice doesn't depend on mine" (seed: Int) with scenarios {
  set_time_limit(120s)
  with_game(() => {
    arguments = "--side class --weeks 1 --seed {seed}"
    had_exam = ["c", "r", "a"].map(move => not played(arguments, move).contains("Tuesday: "))
    expect had_exam[0] == had_exam[1] and had_exam[1] == had_exam[2]
  })
}

// Two seeds with one timetable, on whose first Monday the computer draws this move and another.
fn twin_seeds(move: Move) -> (Int, Int) {
  var earlier = Map<Timetable, Int>()
  for seed in 0..100_000 {
    lessons = Timetable.from_seed(seed)
    twin = earlier.get_or_insert(lessons, seed)
    if twin == seed { continue }
    draws = [seed, twin].map(one => {
      var dice = random.stream(one, 1)
      Plan(lessons).draw(rules.week_start, move.side, edit dice)
    })

    if draws[0] == move and draws[1] != move { return (seed, twin) }
  }

  panic("so many seeds have such twins")
}

test "a game looks the same whatever is sealed, until I've moved" with scenarios {
  sealed = each(Move.all)
  (seed, twin) = twin_seeds(sealed)
  with_game(() => {
    arguments = "--side {sealed.side.opponent().name} --weeks 1 --seed"
    advice = "odds\nkey\nhelp\npeek\n"
    expect played("{arguments} {seed}", advice).trim_suffix("{seed}.\n")
      == played("{arguments} {twin}", advice).trim_suffix("{twin}.\n")

    // The choices really were different.
    moved = if sealed.side is :teacher { "rest\n" } else { "wait\n" }
    expect played("{arguments} {seed}", moved).cut_text("chances: ").0
      != played("{arguments} {twin}", moved).cut_text("chances: ").0
  })
}

test "a fresh seed is too large to search for, and is only shown at the end" with scenarios {
  with_game(() => {
    arguments = "--side teacher --weeks 3"
    output = played(arguments, "wait\ntest\ntest\n")
    (game, ending) = output.cut_text("To play this term again, use --seed ")
    seed = ending?.trim_suffix(".\n").to_int() else panic("the last line has the seed")
    expect seed > 1_000_000_000_000 and not game.contains("{seed}")
    expect played("{arguments} --seed {seed}", "wait\ntest\ntest\n") == output
  })
}

test "every digit of a fresh seed varies, so that none can be guessed" with scenarios {
  with_game(() => {
    seeds = List.filled_by(20, _ => {
      Text(played("--key", "").cut_text("use --seed ").1 else panic("the last line has the seed"))
    })

    expect seeds.all(seed => seed.trim_suffix(".\n").size == 15)
    for at in 0..15 { expect Set.of(seeds.map(seed => seed[at])).size > 2 }
  })
}

test "each question is shown before its answer is awaited" with scenarios {
  with_game(() => {
    game = start_command("--side teacher --weeks 1 --seed 3", has_terminal: true)
    expect becomes_true(1s, () => game.terminal_output().contains("Do you test or wait?"))
    expect not game.terminal_output().contains("--seed")
    game.type_text("test\n")
    expect game.wait_for_exit(1s) == 0
  })
}

test "the odds show today's table, and its solution as exact fractions" with scenarios {
  with_game(() => {
    expect played("--side class --seed 3", "r\nc\na\nodds\n").contains("""
        The lead that the teacher gains from today on, with best play after today:
              cram   rest
        test  0.00  11.00
        wait  5.00   0.00
        With best play today too, it's 3.44.
        The teacher's chances: test 5/16 (31%), wait 11/16 (69%).
        The class's chances: cram 11/16 (69%), rest 5/16 (31%).
      """)
  })
}

test "the key shows the timetable, each day's mixes and the chances for the exam's day"
    with scenarios {
  with_game(() => {
    // By hand, Tuesday's chance is 75% of 20%, and Wednesday's is 75% of 80% of 14%.
    expect played("--key --seed 7", "") == """
      This term's timetable:
        Day        Subject    Surprise  Fatigue
        Monday     Latin            10        5
        Tuesday    History           8        2
        Wednesday  Logic            12        2
        Thursday   Geography         7        3
        Friday     Biology           0        -

      The answer key, worked backward from Friday:
        Day         Teacher's best mix  Class's best mix      Lead to come
        Friday      test 100%           rest 100%                     0.00
        Thursday*   test 30%, wait 70%  cram 70%, rest 30%            2.10
        Thursday    test 29%, wait 71%  rest 59%, accuse 41%          2.06
        Wednesday*  test 14%, wait 86%  cram 71%, rest 29%            3.51
        Wednesday   test 14%, wait 86%  cram 71%, rest 29%            3.48
        Tuesday*    test 20%, wait 80%  cram 45%, rest 55%            4.41
        Tuesday     test 20%, wait 80%  cram 45%, rest 55%            4.38
        Monday      test 25%, wait 75%  rest 72%, accuse 28%          5.79
        * with the accusation already spent
      With best play the exam falls on Mon 25%, Tue 15%, Wed 9%, Thu 15%, Fri 36%,
      and the teacher leads by exactly 172595/29792 a week on average.

      To play this term again, use --seed 7.

      """
  })
}

test "asking for advice doesn't make the computer draw again" (seed: Int) with scenarios {
  set_time_limit(120s)
  with_game(() => {
    arguments = "--side teacher --weeks 3 --seed {seed}"
    plain = played(arguments, "w\nw\nt\n".repeat(3))
    advised = played(arguments, "odds\nw\nkey\nw\nhelp\nt\n".repeat(3))
    expect advised.count("The answer key") == 3 and advised.count("The teacher must hold") == 4
    expect advised.cut_text("After 3 weeks").1 == plain.cut_text("After 3 weeks").1
  })
}

test "the report card shows how a class that always rests could be exploited" with scenarios {
  with_game(() => {
    expect played("--side class --seed 7", "rest\n".repeat(32)).contains("""
      --- Report card for the class ---
        Day         You chose  Best mix              Cost  Rival's reply
        Monday      rest 8     rest 72%, accuse 28%  4.21  wait
        Tuesday     rest 8     cram 45%, rest 55%    2.60  wait
        Tuesday*    -          cram 45%, rest 55%       -  test
        Wednesday   rest 8     cram 71%, rest 29%    6.13  test
        Wednesday*  -          cram 71%, rest 29%       -  test
        Thursday    rest 7     rest 59%, accuse 41%  3.56  test
        Thursday*   -          cram 70%, rest 30%       -  test
        * with the accusation already spent
        Cost is what that habit alone gives away each week, to a rival who knows it.

      A teacher that knew your habits and made those replies would gain 6.21 a week
      on you: the lead would average 12.00, where par is 5.79.
      Your biggest tell: on Wednesday you chose to rest 8 times in 8.
      The best mix does that 29% of the time.

      Luck makes even the best mix look lopsided, so you're graded on a curve.
      You were at least as hard to read as 0 of 100 computers that played that mix.
      Grade: F. An open book. See me after class.
      """)
  })
}

test "the report card covers only finished weeks, and two weeks make no tell" with scenarios {
  with_game(() => {
    output = played("--side teacher --seed 7", "t\nt\nw\n")
    expect output.contains("Monday      test 2     test 25%, wait 75%  10.79  accuse")
    expect output.contains("the lead would average -5.00") and not output.contains("biggest tell")
    expect not played("--side teacher --seed 7", "w\n").contains("Report card")
  })
}

test "the chances that are printed add up to exactly one" (seed: Int) with scenarios {
  set_time_limit(120s)
  with_game(() => {
    output = played("--side teacher --weeks 2 --seed {seed}", "odds\nwait\n".repeat(8))
    lines = output.lines().filter_map(line => line.cut_text("chances: ").1)
    expect lines.size == 8 * 3
    for line in lines {
      var total = Fraction(0)
      for part in line.trim_suffix(".").split_text(", ") {
        (top, bottom) = (part.words().get(1) else panic("a chance follows its move")).cut('/')
        numerator = top.to_int() else panic("it's a number")
        denominator = (bottom else "1").to_int() else panic("it's a number")
        total = total.plus(Fraction(numerator, denominator))
      }

      expect total == Fraction(1)
    }
  })
}

test "a win by a hair isn't called a win by nothing" with scenarios {
  with_game(() => {
    expect played("--side teacher --weeks 1 --seed 2328", "test\n")
      .contains("You win! You beat par by <0.01.")
  })
}

test "quitting after a bad Monday doesn't throw the week away" with scenarios {
  with_game(() => {
    expect played("--side class --weeks 8 --seed 7", "accuse\nquit\n").ends_with("""
      --- Week 1 of 8 ---
      Monday: Latin (surprise 10, fatigue 5). The teacher has sealed its choice.
        Do you cram, rest or accuse?
        "It's today!" cries the class, but the teacher waits. The accusation is spent. Teacher +5.
        The teacher's chances: test 2137/8512 (25%), wait 6375/8512 (75%).
      Tuesday: History (surprise 8, fatigue 2). The teacher has sealed its choice.
        Do you cram or rest?
        You leave, and a stand-in finishes the week.
        The stand-in chooses to rest.
        The teacher waits, and the class rests. No points.
        The teacher's chances: test 1/5 (20%), wait 4/5 (80%).
      Wednesday: Logic (surprise 12, fatigue 2). The teacher has sealed its choice.
        The stand-in chooses to cram.
        The teacher waits. The class crammed for nothing, and is worn out. Teacher +2.
        The teacher's chances: test 1/7 (14%), wait 6/7 (86%).
      Thursday: Geography (surprise 7, fatigue 3). The teacher has sealed its choice.
        The stand-in chooses to cram.
        The exam comes, but the class crammed and is ready. No points.
        The teacher's chances: test 3/10 (30%), wait 7/10 (70%).
      After 1 week: teacher 7, class 0. The lead is 7, and par is 5.79.

      The teacher wins. You missed par by 1.21.

      To play this term again, use --seed 7.

      """)
  })
}

test "a stand-in teacher takes over when the input ends, and the card is only about my week"
    with scenarios {
  with_game(() => {
    expect played("--side teacher --weeks 8 --seed 7", "test\nwait\n").ends_with("""
      Tuesday: History (surprise 8, fatigue 2). The class has sealed its choice.
        Do you test or wait?
        You leave, and a stand-in finishes the week.
        The stand-in chooses to wait.
        The teacher waits. The class crammed for nothing, and is worn out. Teacher +2.
        The class's chances: cram 269/595 (45%), rest 326/595 (55%), accuse 0.
      Wednesday: Logic (surprise 12, fatigue 2). The class has sealed its choice.
        The stand-in chooses to wait.
        The teacher waits. The class crammed for nothing, and is worn out. Teacher +2.
        The class's chances: cram 169/238 (71%), rest 69/238 (29%), accuse 0.
      Thursday: Geography (surprise 7, fatigue 3). The class has sealed its choice.
        The stand-in chooses to wait.
        "It's today!" cries the class, but the teacher waits. The accusation is spent. Teacher +5.
        The class's chances: cram 0, rest 10/17 (59%), accuse 7/17 (41%).
      Friday: Biology. There's no other day left.
        The exam comes, as everybody knew it would. No points.
      After 2 weeks: teacher 9, class 5. The lead is 4, and par is 11.59.

      The class wins. You missed par by 7.59.

      --- Report card for the teacher ---
        Day         You chose  Best mix             Cost  Rival's reply
        Monday      test 1     test 25%, wait 75%  10.79  accuse
        Tuesday     -          test 20%, wait 80%      -  cram
        Tuesday*    -          test 20%, wait 80%      -  cram
        Wednesday   -          test 14%, wait 86%      -  cram
        Wednesday*  -          test 14%, wait 86%      -  cram
        Thursday    -          test 29%, wait 71%      -  rest
        Thursday*   -          test 30%, wait 70%      -  cram
        * with the accusation already spent
        Cost is what that habit alone gives away each week, to a rival who knows it.

      A class that knew your habits and made those replies would gain 10.79 a week
      on you: the lead would average -5.00, where par is 5.79.

      Luck makes even the best mix look lopsided, so you're graded on a curve.
      You were at least as hard to read as 27 of 100 computers that played that mix.
      Grade: B. Hard to read.

      To play this term again, use --seed 7.

      """)
  })
}

test "the stand-in may accuse, and the answers after I've left are ignored" with scenarios {
  with_game(() => {
    expect played("--side class --weeks 1 --seed 50", "rest\nq\ncram\ncram\ncram\n").ends_with("""
      Tuesday: History (surprise 8, fatigue 2). The teacher has sealed its choice.
        Do you cram, rest or accuse?
        You leave, and a stand-in finishes the week.
        The stand-in chooses to rest.
        The teacher waits, and the class rests. No points.
        The teacher's chances: test 1/5 (20%), wait 4/5 (80%).
      Wednesday: Poetry (surprise 6, fatigue 5). The teacher has sealed its choice.
        The stand-in chooses to rest.
        The teacher waits, and the class rests. No points.
        The teacher's chances: test 58/179 (32%), wait 121/179 (68%).
      Thursday: Logic (surprise 12, fatigue 4). The teacher has sealed its choice.
        The stand-in chooses to accuse.
        "It's today!" cries the class, and the teacher is caught holding the papers. Class +5.
        The teacher's chances: test 5/22 (23%), wait 17/22 (77%).
      After 1 week: teacher 0, class 5. The lead is -5, and par is 5.37.

      You win! You beat par by 10.37.

      To play this term again, use --seed 50.

      """)
  })
}

test "the stand-in isn't asked on Friday, and its week ends the term" with scenarios {
  with_game(() => {
    expect played("--side class --weeks 3 --seed 104", "rest\nquit\n").ends_with("""
      Tuesday: Latin (surprise 10, fatigue 3). The teacher has sealed its choice.
        Do you cram, rest or accuse?
        You leave, and a stand-in finishes the week.
        The stand-in chooses to rest.
        The teacher waits, and the class rests. No points.
        The teacher's chances: test 3/13 (23%), wait 10/13 (77%).
      Wednesday: Poetry (surprise 6, fatigue 5). The teacher has sealed its choice.
        The stand-in chooses to rest.
        The teacher waits, and the class rests. No points.
        The teacher's chances: test 685/1972 (35%), wait 1287/1972 (65%).
      Thursday: History (surprise 8, fatigue 5). The teacher has sealed its choice.
        The stand-in chooses to rest.
        The teacher waits, and the class rests. No points.
        The teacher's chances: test 5/18 (28%), wait 13/18 (72%).
      Friday: Geography. There's no other day left.
        The exam comes, as everybody knew it would. No points.
      After 1 week: teacher 0, class 0. The lead is 0, and par is 5.95.

      You left early, so it's no win. You were ahead of par by 5.95.

      To play this term again, use --seed 104.

      """)
  })
}

test "of two moves that are as likely, the stand-in makes the one that's listed first"
    with scenarios {
  with_game(() => {
    expect played("--side class --weeks 1 --seed 21", "r\nr\nr\nQUIT\n").ends_with("""
      Thursday: Latin (surprise 10, fatigue 5). The teacher has sealed its choice.
        Do you cram, rest or accuse?
        You leave, and a stand-in finishes the week.
        The stand-in chooses to rest.
        The teacher waits, and the class rests. No points.
        The teacher's chances: test 1/4 (25%), wait 3/4 (75%).
      Friday: Logic. There's no other day left.
        The exam comes, as everybody knew it would. No points.
      After 1 week: teacher 0, class 0. The lead is 0, and par is 5.77.

      You win! You beat par by 5.77.

      To play this term again, use --seed 21.

      """)
  })
}

test "the verdict counts the stand-in's week, and the report card doesn't" with scenarios {
  with_game(() => {
    expect played("--side class --weeks 3 --seed 7", "r\nc\nr\nr\nr\nr\na\nr\nr\nquit\n")
      .ends_with("""
        --- Week 3 of 3 ---
        Monday: Latin (surprise 10, fatigue 5). The teacher has sealed its choice.
          Do you cram, rest or accuse?
          The teacher waits, and the class rests. No points.
          The teacher's chances: test 2137/8512 (25%), wait 6375/8512 (75%).
        Tuesday: History (surprise 8, fatigue 2). The teacher has sealed its choice.
          Do you cram, rest or accuse?
          You leave, and a stand-in finishes the week.
          The stand-in chooses to rest.
          The teacher waits, and the class rests. No points.
          The teacher's chances: test 1/5 (20%), wait 4/5 (80%).
        Wednesday: Logic (surprise 12, fatigue 2). The teacher has sealed its choice.
          The stand-in chooses to cram.
          The teacher waits. The class crammed for nothing, and is worn out. Teacher +2.
          The teacher's chances: test 1/7 (14%), wait 6/7 (86%).
        Thursday: Geography (surprise 7, fatigue 3). The teacher has sealed its choice.
          The stand-in chooses to rest.
          The teacher waits, and the class rests. No points.
          The teacher's chances: test 5/17 (29%), wait 12/17 (71%).
        Friday: Biology. There's no other day left.
          The exam comes, as everybody knew it would. No points.
        After 3 weeks: teacher 16, class 0. The lead is 16, and par is 17.38.

        You win! You beat par by 1.38.

        --- Report card for the class ---
          Day         You chose         Best mix              Cost  Rival's reply
          Monday      rest 2            rest 72%, accuse 28%  4.21  wait
          Tuesday     cram 1, rest 1    cram 45%, rest 55%    0.07  wait
          Tuesday*    -                 cram 45%, rest 55%       -  wait
          Wednesday   rest 1, accuse 1  cram 71%, rest 29%    0.79  wait
          Wednesday*  -                 cram 71%, rest 29%       -  wait
          Thursday    rest 1            rest 59%, accuse 41%  3.56  test
          Thursday*   rest 1            cram 70%, rest 30%    1.37  test
          * with the accusation already spent
          Cost is what that habit alone gives away each week, to a rival who knows it.

        A teacher that knew your habits and made those replies would gain 4.71 a week
        on you: the lead would average 10.50, where par is 5.79.

        Luck makes even the best mix look lopsided, so you're graded on a curve.
        You were at least as hard to read as 28 of 100 computers that played that mix.
        Grade: B. Hard to read.

        To play this term again, use --seed 7.

        """)
  })
}

test "a week that I leave at Monday's question hasn't begun" with scenarios {
  with_game(() => {
    expect played("--side teacher --weeks 8 --seed 7", "test\nquit\n").contains("""
        Do you test or wait?

      The term ends early, and week 2 doesn't count.

      The class wins. You missed par by 10.79.

      --- Report card for the teacher ---
      """)
    expect played("--side class --weeks 8 --seed 7", "odds\n").ends_with("""
        Do you cram, rest or accuse?

      The term ends early, and week 1 doesn't count.

      To play this term again, use --seed 7.

      """)
  })
}

test "once I've left, the game ends without waiting for the keyboard" with scenarios {
  with_game(() => {
    game = start_command("--side class --seed 7", has_terminal: true)
    game.type_text("accuse\nquit\n")
    expect game.wait_for_exit(1s) == 0 and game.terminal_output().contains("missed par by 1.21")
  })
}

test "the solver is the default rival, and the key is the same for both" with scenarios {
  with_game(() => {
    arguments = "--side teacher --weeks 3 --seed 7"
    output = played("{arguments} --rival solver", "odds\nt\nt\nt\n")
    expect output == played(arguments, "odds\nt\nt\nt\n")
    expect not output.contains("lean") and not output.contains("Skill")
    expect played("--key --seed 7 --rival learner", "") == played("--key --seed 7", "")
  })
}

test "the learner is announced before I pick a side, and its odds come with a warning"
    with scenarios {
  with_game(() => {
    output = played("--weeks 4 --seed 7 --rival learner", "class\nodds\nr\nr\nc\nc\na\nr\n")
    expect output.contains("""
        Friday     Biology           0        -

      Your rival is a learner: it leans against the habits of your finished weeks.

      Will you play the teacher or the class?
      """)
    expect output.contains("""
        The class's chances: cram 0, rest 21437/29792 (72%), accuse 8355/29792 (28%).
        Those are the best mixes, but the learner may be leaning.
        Do you cram, rest or accuse?
      """)

    // It hasn't seen a Tuesday with the accusation spent, so it doesn't lean there.
    expect output.contains("""
        The teacher's chances: test 853/2128 (40%), wait 1275/2128 (60%).
        It had seen you here 1 time, and leaned 1/5 of the way to test.
      Tuesday: History (surprise 8, fatigue 2). The teacher has sealed its choice.
        Do you cram or rest?
        The teacher waits, and the class rests. No points.
        The teacher's chances: test 1/5 (20%), wait 4/5 (80%).
      Wednesday:
      """)
    expect output.ends_with("\n\nTo play this term again, use --seed 7 --rival learner.\n")
  })
}

test "help and the key are the same against the learner, and so is leaving before a week begins"
    with scenarios {
  with_game(() => {
    arguments = "--side class --weeks 8 --seed 7"
    expect played("{arguments} --rival learner", "help\nkey\nquit\n")
      == played(arguments, "help\nkey\nquit\n")
        .replace("\n--- Week 1", "\n{screens.learner_notice}\n\n--- Week 1")
        .replace("--seed 7.", "--seed 7 --rival learner.")
  })
}

// What the learner said of its leans, and then the verdict with its skill and luck.
fn leans_and_verdict(output: Str) -> Text {
  output.lines()
    .filter(line => ["It had seen", " par by ", "Skill"].any(words => line.contains(words)))
    .map(line => line.trim())
    .join("\n")
}

test "the learner punishes a teacher who always tests on Monday" with scenarios {
  with_game(() => {
    output = played("--side teacher --weeks 7 --seed 7 --rival learner", "t\nt\nt\nt\nt\nt\nt\n")
    expect leans_and_verdict(output) == """
      It had seen you here 1 time, and leaned 1/5 of the way to accuse.
      It had seen you here 2 times, and leaned 2/5 of the way to accuse.
      It had seen you here 3 times, and leaned 3/5 of the way to accuse.
      It had seen you here 4 times, and leaned 4/5 of the way to accuse.
      It had seen you here 5 times, and leaned 4/5 of the way to accuse.
      It had seen you here 6 times, and leaned 4/5 of the way to accuse.
      The class wins. You missed par by 75.55.
      Skill was worth -38.86 to you, and luck -36.70.
      """
  })
}

test "the learner changes its reply as a class's habits change" with scenarios {
  with_game(() => {
    output = played(
      "--weeks 4 --seed 7 --rival learner",
      "class\nodds\nr\nr\nc\nc\na\nr\nc\nc\nr\nr\nc\nc\nr\nodds\nr\n",
    )
    expect leans_and_verdict(output) == """
      It had seen you here 1 time, and leaned 1/5 of the way to test.
      It had seen you here 2 times, and leaned 2/5 of the way to wait.
      It had seen you here 1 time, and leaned 1/5 of the way to test.
      It had seen you here 1 time, and leaned 1/5 of the way to wait.
      It had seen you here 1 time, and leaned 1/5 of the way to wait.
      It had seen you here 3 times, and leaned 3/5 of the way to wait.
      It had seen you here 2 times, and leaned 2/5 of the way to test.
      The teacher wins. You missed par by 1.83.
      Skill was worth 0.99 to you, and luck -2.82.
      """
  })
}

test "the learner follows a teacher who varies the day" with scenarios {
  with_game(() => {
    output = played(
      "--side teacher --weeks 6 --seed 12 --rival learner",
      "w\nw\nw\nw\nw\nw\nt\nw\nt\nw\nw\nw\nt\nw\nt\nw\nw\nw\nw\n",
    )
    expect leans_and_verdict(output) == """
      It had seen you here 1 time, and leaned 1/5 of the way to rest.
      It had seen you here 1 time, and leaned 1/5 of the way to rest.
      It had seen you here 1 time, and leaned 1/5 of the way to rest.
      It had seen you here 2 times, and leaned 2/5 of the way to rest.
      It had seen you here 2 times, and leaned 2/5 of the way to rest.
      It had seen you here 3 times, and leaned 3/5 of the way to rest.
      It had seen you here 3 times, and leaned 3/5 of the way to cram.
      It had seen you here 2 times, and leaned 2/5 of the way to accuse.
      It had seen you here 1 time, and leaned 1/5 of the way to rest.
      It had seen you here 4 times, and leaned 4/5 of the way to rest.
      It had seen you here 4 times, and leaned 4/5 of the way to rest.
      It had seen you here 5 times, and leaned 4/5 of the way to rest.
      It had seen you here 5 times, and leaned 4/5 of the way to accuse.
      It had seen you here 2 times, and leaned 2/5 of the way to cram.
      The class wins. You missed par by 3.84.
      Skill was worth 12.78 to you, and luck -16.62.
      """
  })
}

test "a win against the learner can be all luck" with scenarios {
  with_game(() => {
    output = played(
      "--side teacher --weeks 4 --seed 170 --rival learner",
      "w\nw\nw\nw\nw\nw\nw\nt\nw\nw\nw\nw\nw\nw\nw\nw\n",
    )
    expect leans_and_verdict(output) == """
      It had seen you here 1 time, and leaned 1/5 of the way to rest.
      It had seen you here 1 time, and leaned 1/5 of the way to rest.
      It had seen you here 2 times, and leaned 2/5 of the way to rest.
      It had seen you here 1 time, and leaned 1/5 of the way to rest.
      It had seen you here 1 time, and leaned 1/5 of the way to rest.
      It had seen you here 2 times, and leaned 2/5 of the way to cram.
      It had seen you here 3 times, and leaned 3/5 of the way to rest.
      It had seen you here 1 time, and leaned 1/5 of the way to rest.
      It had seen you here 1 time, and leaned 1/5 of the way to rest.
      It had seen you here 3 times, and leaned 3/5 of the way to cram.
      You win! You beat par by 13.64.
      Skill was worth -0.59 to you, and luck 14.23.
      """
  })
}

test "the learner keeps its chances against the stand-in, whose turns count in skill and luck"
    with scenarios {
  with_game(() => {
    output =
      played("--side class --weeks 8 --seed 22 --rival learner", "r\nr\nr\nr\nr\nr\nquit\nc\n")
    expect output.contains("""
      --- Week 3 of 8 ---
      Monday: Logic (surprise 12, fatigue 3). The teacher has sealed its choice.
        Do you cram, rest or accuse?
        The teacher waits, and the class rests. No points.
        The teacher's chances: test 13/25 (52%), wait 12/25 (48%).
        It had seen you here 2 times, and leaned 2/5 of the way to test.
      Tuesday: Geography (surprise 7, fatigue 2). The teacher has sealed its choice.
        Do you cram, rest or accuse?
        You leave, and a stand-in finishes the week.
        The stand-in chooses to rest.
        The teacher waits, and the class rests. No points.
        The teacher's chances: test 8/45 (18%), wait 37/45 (82%).
        It had seen you here 1 time, and leaned 1/5 of the way to wait.
      Wednesday: History (surprise 8, fatigue 4). The teacher has sealed its choice.
        The stand-in chooses to rest.
        The teacher waits, and the class rests. No points.
        The teacher's chances: test 5336/22725 (23%), wait 17389/22725 (77%).
        It had seen you here 1 time, and leaned 1/5 of the way to wait.
      Thursday: Biology (surprise 9, fatigue 4). The teacher has sealed its choice.
        The stand-in chooses to rest.
        The teacher waits, and the class rests. No points.
        The teacher's chances: test 39/95 (41%), wait 56/95 (59%).
        It had seen you here 1 time, and leaned 1/5 of the way to test.
      Friday: Latin. There's no other day left.
        The exam comes, as everybody knew it would. No points.
      After 3 weeks: teacher 12, class 0. The lead is 12, and par is 18.44.

      You left early, so it's no win. You were ahead of par by 6.44.
      Skill was worth -4.38 to you, and luck 10.82.

      --- Report card for the class ---
        Day         You chose  Best mix              Cost  Rival's reply
        Monday      rest 2     cram 49%, rest 51%    5.85  test
      """)
  })
}

// The moves that were said to be repeated, each of which has to come straight after its question.
fn repeats(output: Str) -> Text {
  lines = output.lines()
  var names = List<Text>()
  for at, line in lines {
    name = line.strip_prefix("  You choose to ") else continue
    expect lines[at - 1].starts_with("  Do you ") and name.ends_with(" again.")
    names.push(name.trim_suffix(" again."))
  }

  names.join(" ")
}

// Checks that `input` repeats these moves, and otherwise prints just what `typed_out` does.
fn expect_repeats(arguments: Str, input: Str, typed_out: Str, repeated: Str) -> Text {
  output = played(arguments, input)
  expect repeats(output) == repeated
  expect output.lines().filter(line => not line.starts_with("  You choose to "))
    == played(arguments, typed_out).lines()
  output
}

test "an empty line plays my last move again, from one week to the next" with scenarios {
  with_game(() => {
    output = expect_repeats(
      "--side teacher --weeks 3 --seed 7",
      "wait\n\n\ntest\n\nw\n\n\n\n",
      "w\nw\nw\nt\nt\nw\nw\nw\nw\n",
      "wait wait test wait wait wait",
    )
    expect output.contains("""
      --- Week 2 of 3 ---
      Monday: Latin (surprise 10, fatigue 5). The class has sealed its choice.
        Do you test or wait?
        You choose to test again.
        SURPRISE! The exam lands on a class that was resting. Teacher +10.
      """)
    expect output.contains("You win! You beat par by 6.62.")
  })
}

test "an empty line is a wrong answer until I've moved, and choosing a side isn't a move"
    with scenarios {
  with_game(() => {
    class = expect_repeats(
      "--side class --weeks 1 --seed 7",
      "\nr\n\nCRAM\n\n",
      "oops\nr\nr\nc\nc\n",
      "rest cram",
    )
    expect class.count("  Type cram, rest or accuse, or else odds, key, help or quit.\n") == 1
    expect class.contains("You win! You beat par by 3.79.")

    teacher = expect_repeats("--weeks 2 --seed 7", "\nt\n\nt\n\n", "oops\nt\noops\nt\nt\n", "test")
    expect teacher.count("  Type teacher or class, or else odds, key, help or quit.\n") == 1
    expect teacher.count("  Type test or wait, or else odds, key, help or quit.\n") == 1
    expect teacher.contains("The class wins. You missed par by 6.59.")
  })
}

test "advice and wrong answers don't change my last move, and the rules tell of it" with scenarios {
  with_game(() => {
    output = expect_repeats(
      "--side teacher --weeks 1 --seed 12",
      "w\nodds\n\ntests\n   \nkey\nhelp\n\t\n",
      "w\nodds\nw\ntests\nw\nkey\nhelp\nw\n",
      "wait wait wait",
    )
    expect output.contains("You win! You beat par by 5.36.")

    rules_end = "help or quit.\nAn empty line plays your last move again.\n"
    expect output.contains("{rules_end}\nThis term's") and output.contains("{rules_end}  Do you")
  })
}

test "only spaces and tabs make a line empty, however it ends" with scenarios {
  with_game(() => {
    arguments = "--side teacher --weeks 2 --seed 7"
    _ = expect_repeats(arguments, "t\n" + each("\r\n", " \t \r\n", " "), "t\nt\n", "test")

    // A form feed is what Ctrl-L types.
    other = each("\u{c}", " \u{b}", "\u{a0}", "\u{0}")
    _ = expect_repeats(arguments, "t\n{other}\n", "t\noops\n", "")
  })
}

test "Friday doesn't change my last move" with scenarios {
  with_game(() => {
    teacher = expect_repeats(
      "--side teacher --weeks 2 --seed 3",
      "w\nw\nw\nw\n\n",
      "w\nw\nw\nw\nw\n",
      "wait",
    )
    class =
      expect_repeats("--side class --weeks 2 --seed 3", "r\nr\nr\nc\n\n", "r\nr\nr\nc\nc\n", "cram")
    for output in [teacher, class] { expect output.cut_text("Week 2").0.contains("Friday: ") }
  })
}

test "an empty line can't accuse twice in a week, but can in the next" with scenarios {
  with_game(() => {
    arguments = "--side class --weeks 2 --seed 3"
    refused = expect_repeats(arguments, "a\n\n\nr\n\n", "a\na\na\nr\nr\n", "rest")
    expect refused.contains("""
        Do you cram or rest?
        You've spent this week's accusation.
        Do you cram or rest?
        You've spent this week's accusation.
        Do you cram or rest?
        The teacher waits, and the class rests. No points.
      """)

    _ = expect_repeats(arguments, "r\nr\nr\na\n\n", "r\nr\nr\na\na\n", "accuse")

    // An accusation that's refused isn't a move.
    _ = expect_repeats(arguments, "a\nc\na\n\n", "a\nc\na\nc\n", "cram")
  })
}

test "the learner learns from the moves that I repeat" with scenarios {
  with_game(() => {
    output = expect_repeats(
      "--side teacher --weeks 6 --seed 7 --rival learner",
      "t\n\n\n\n\n\n",
      "t\n".repeat(6),
      "test test test test test",
    )
    expect leans_and_verdict(output).ends_with("""
      It had seen you here 5 times, and leaned 4/5 of the way to accuse.
      The class wins. You missed par by 64.76.
      Skill was worth -30.22 to you, and luck -34.54.
      """)
  })
}

test "the end of the input isn't an empty line" with scenarios {
  with_game(() => {
    output = expect_repeats("--side class --weeks 3 --seed 7", "c\n\n", "c\nc\nquit\n", "cram")
    expect output.contains("""
      Wednesday: Logic (surprise 12, fatigue 2). The teacher has sealed its choice.
        Do you cram, rest or accuse?
        You leave, and a stand-in finishes the week.
        The stand-in chooses to cram.
      """)
    expect output.contains("The teacher wins. You missed par by 10.21.")

    _ = expect_repeats("--side teacher --weeks 3 --seed 7", each("t", "t\n"), "t\nquit\n", "")
  })
}

test "walking out while I'm ahead is no win" with scenarios {
  with_game(() => {
    expect played("--side teacher --seed 2", each("test\nquit\n", "test\n")).contains("""
      The term ends early, and week 2 doesn't count.

      You left early, so it's no win. You were ahead of par by 0.60.

      --- Report card for the teacher ---
      """)
  })
}

test "a tell that came of drawing by the best mix is put down to luck" with scenarios {
  with_game(() => {
    moves = "t w w w w w w w t t w w w t w w w w w t t ".replace(" ", "\n")
    expect played("--side teacher --seed 7", moves).contains("""
      Your biggest tell: on Monday you chose to test 3 times in 8.
      The best mix does that 25% of the time.
      Luck alone could explain that.

      Luck makes even the best mix look lopsided, so you're graded on a curve.
      You were at least as hard to read as 34 of 100 computers that played that mix.
      Grade: B. Hard to read.
      """)
  })
}

test "a tell that doesn't stand out isn't put down to luck if the grade is a D" with scenarios {
  with_game(() => {
    expect played("--side teacher --seed 7", "wait\n".repeat(32)).contains("""
      Your biggest tell: on Monday you chose to wait 8 times in 8.
      The best mix does that 75% of the time.

      Luck makes even the best mix look lopsided, so you're graded on a curve.
      You were at least as hard to read as 9 of 100 computers that played that mix.
      Grade: D. Rather too easy to read.
      """)
  })
}

test "one bad move all term isn't inscrutable" with scenarios {
  with_game(() => {
    expect played("--side class --seed 333", "cram\n".repeat(8)).contains("""
      Your biggest tell: on Monday you chose to cram 8 times in 8.
      The best mix does that 0% of the time.

      Luck makes even the best mix look lopsided, so you're graded on a curve.
      You were at least as hard to read as 63 of 100 computers that played that mix.
      But your tell is too plain for more than a C.
      Grade: C. Shows a pattern now and then.
      """)
  })
}

test "a bad move that's made only twice isn't luck, but keeps its grade" with scenarios {
  with_game(() => {
    moves = "r c r r c c r c r r c r c c c r r c c c ".replace(" ", "\n")
    expect played("--side class --weeks 5 --seed 7", moves).contains("""
      Your biggest tell: on Thursday you chose to cram 2 times in 5.
      The best mix does that 0% of the time.

      Luck makes even the best mix look lopsided, so you're graded on a curve.
      You were at least as hard to read as 65 of 100 computers that played that mix.
      Grade: A. Inscrutable.
      """)
  })
}

test "a habit on a day that the best mix never reaches isn't shown as free" with scenarios {
  with_game(() => {
    moves = "a r r r a r r r a r r r a r r r a r r a r r r a a r r r ".replace(" ", "\n")
    expect played("--side class --seed 1", moves).contains("""
      --- Report card for the class ---
        Day         You chose  Best mix              Cost  Rival's reply
        Monday      accuse 8   cram 48%, rest 52%    4.49  wait
        Tuesday     -          cram 29%, rest 71%       -  test
        Tuesday*    rest 7     cram 22%, rest 78%     n/a  wait
        Wednesday   -          cram 48%, rest 52%       -  test
        Wednesday*  rest 7     cram 39%, rest 61%     n/a  wait
        Thursday    -          rest 56%, accuse 44%     -  test
        Thursday*   rest 6     cram 62%, rest 38%     n/a  test
        * with the accusation already spent
        Cost is what that habit alone gives away each week, to a rival who knows it.
        n/a: a cost assumes the best mix on other days, and that never leads here.

      A teacher that knew your habits and made those replies would gain 7.80 a week
      on you: the lead would average 13.00, where par is 5.20.
      Your biggest tell: on Monday you chose to accuse 8 times in 8.
      """)
  })
}

test "the starred days after the best mix's first accusation keep their costs" with scenarios {
  with_game(() => {
    expect played("--side class --weeks 4 --seed 2", "a\nr\na\na\na\nr\nr\nr\n").contains("""
        Monday      accuse 4   cram 10%, rest 90%    5.20  wait
        Tuesday     -          rest 64%, accuse 36%     -  wait
        Tuesday*    rest 2     cram 49%, rest 51%     n/a  test
        Wednesday   -          cram 59%, rest 41%       -  test
        Wednesday*  rest 1     cram 55%, rest 45%    1.58  test
        Thursday    -          rest 59%, accuse 41%     -  test
        Thursday*   rest 1     cram 64%, rest 36%    1.61  test
      """)
  })
}

test "advice is given at the question of sides, and then I'm asked again" with scenarios {
  with_game(() => {
    arguments = "--weeks 1 --seed 7 --rival learner"
    question = "\nWill you play the teacher or the class?\n"
    replies = played(arguments, "help\nK\no\nx\nteacher\n\ntest\n")
      .split_text(question)
      .map(part => Text(part))
    expect replies.size == 6
    expect replies[1] == "{screens.rules_text}\n"
    expect replies[2].starts_with("The answer key, worked backward from Friday:\n")
    expect replies[3] == """
        The lead that the teacher gains from today on, with best play after today:
              cram   rest  accuse
        test  0.00  10.00   -5.00
        wait  9.38   4.38    9.41
        With best play today too, it's 5.79.
        The teacher's chances: test 2137/8512 (25%), wait 6375/8512 (75%).
        The class's chances: cram 0, rest 21437/29792 (72%), accuse 8355/29792 (28%).
        Those are the best mixes, but the learner may be leaning.

      """
    expect replies[4] == "  Type teacher or class, or else odds, key, help or quit.\n"
    expect played(arguments, "teacher\n\ntest\n") == replies[0] + question + replies[5]
  })
}

test "every question takes any start of each word of advice, and is then asked again"
    with scenarios {
  set_time_limit(120s)
  plan = Plan(Timetable.from_seed(3))
  rival = each(Rival.all)
  week = each(["class", "rest", "rest", "rest"], ["teacher", "wait", "wait", "wait"])
  answered = each(0..=4)
  with_game(() => {
    arguments = "--weeks 1 --seed 3 --rival {rival.name}"
    answers = week[..answered].map(answer => "{answer}\n").join("")
    plain = played(arguments, answers)
    lines = plain.lines()
    at = lines.find_last_where(line => line.ends_with("?")) else panic("something was asked")
    so_far = lines[..=at].join("\n")
    question = if answered == 0 { "\n{lines[at]}" } else { Text(lines[at]) }

    // At the question of sides, the odds are Monday's.
    today = rules.Situation {
      day: timetable.Day.all[max(answered - 1, 0)],
      has_accusation: not so_far.contains("cries"),
    }

    for (word, advice) in [
      ("odds", screens.odds(plan, today, rival)),
      ("KEY", screens.answer_key(plan)),
      ("Help", Text(screens.rules_text)),
    ] {
      for size in 1..=word.size {
        expect played(arguments, "{answers}{word[..size]}\n")
          == "{so_far}\n{advice}\n{question}{plain[so_far.size..]}"
      }
    }
  })
}
