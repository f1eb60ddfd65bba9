// Leaving before the term is over, and the stand-in who finishes the week.
import server/scenarios { start_command }
import /src/main { played, with_game }

test "quitting, or the input's end, keeps only the weeks that have begun" with scenarios {
  with_game(() => {
    output = played("--side teacher --seed 3", each("t\nquit\nt\n", "t\n"))
    expect output.contains("week 2 doesn't count") and not output.contains("After 2 weeks")
    expect output.ends_with("To play this term again, use --seed 3.\n")

    begun = played("--side teacher --seed 3", each("t\nw\nquit\nt\n", "t\nw\n"))
    expect begun.contains("After 2 weeks") and not begun.contains("Week 3")
    expect not begun.contains("ends early") and begun.ends_with("use --seed 3.\n")
    expect not played("--seed 3", each("q\n", "")).contains("Week 1")
  })
}

test "leaving at the question of sides ends the game there, without the seed" with scenarios {
  with_game(() => {
    expect played("--weeks 8 --seed 7 --rival learner", "q\nteacher\n") == """
      THE SURPRISE EXAM

      The teacher must hold one exam a week. Each day both sides choose in secret:
              rest               cram              accuse (once a week)
        test  teacher +surprise  no points         class +5
        wait  no points          teacher +fatigue  teacher +5
      An exam that's left until Friday surprises nobody, and scores nothing.
      Par is the teacher's average lead when both sides play their best. To win,
      finish above it as the teacher, or below it as the class.
      Type a move or its first letter. You can also type odds (today's payoff
      table), key (the whole week's best mixes), help or quit.
      An empty line plays your last move again.

      This term's timetable:
        Day        Subject    Surprise  Fatigue
        Monday     Latin            10        5
        Tuesday    History           8        2
        Wednesday  Logic            12        2
        Thursday   Geography         7        3
        Friday     Biology           0        -

      Your rival is a learner: it leans against the habits of your finished weeks.

      Will you play the teacher or the class?

      """
  })
}

test "a week that I leave at Monday's question hasn't begun" with scenarios {
  with_game(() => {
    expect played("--side teacher --weeks 8 --seed 7", "test\nquit\n").contains("""
        Do you test or wait?

      The term ends early, and week 2 doesn't count.

      The class wins. You missed par by 10.79.

      --- Report card for the teacher ---
      """)
    expect played("--side class --weeks 8 --seed 7", "odds\n").ends_with("""
        Do you cram, rest or accuse?

      The term ends early, and week 1 doesn't count.

      To play this term again, use --seed 7.

      """)
  })
}

test "quitting after a bad Monday doesn't throw the week away" with scenarios {
  with_game(() => {
    expect played("--side class --weeks 8 --seed 7", "accuse\nquit\n").ends_with("""
      --- Week 1 of 8 ---
      Monday: Latin (surprise 10, fatigue 5). The teacher has sealed its choice.
        Do you cram, rest or accuse?
        "It's today!" cries the class, but the teacher waits. The accusation is spent. Teacher +5.
        The teacher's chances: test 2137/8512 (25%), wait 6375/8512 (75%).
      Tuesday: History (surprise 8, fatigue 2). The teacher has sealed its choice.
        Do you cram or rest?
        You leave, and a stand-in finishes the week.
        The stand-in chooses to rest.
        The teacher waits, and the class rests. No points.
        The teacher's chances: test 1/5 (20%), wait 4/5 (80%).
      Wednesday: Logic (surprise 12, fatigue 2). The teacher has sealed its choice.
        The stand-in chooses to cram.
        The teacher waits. The class crammed for nothing, and is worn out. Teacher +2.
        The teacher's chances: test 1/7 (14%), wait 6/7 (86%).
      Thursday: Geography (surprise 7, fatigue 3). The teacher has sealed its choice.
        The stand-in chooses to cram.
        The exam comes, but the class crammed and is ready. No points.
        The teacher's chances: test 3/10 (30%), wait 7/10 (70%).
      After 1 week: teacher 7, class 0. The lead is 7, and par is 5.79.

      The teacher wins. You missed par by 1.21.

      To play this term again, use --seed 7.

      """)
  })
}

test "a stand-in teacher takes over when the input ends, and the card is only about my week"
    with scenarios {
  with_game(() => {
    expect played("--side teacher --weeks 8 --seed 7", "test\nwait\n").ends_with("""
      Tuesday: History (surprise 8, fatigue 2). The class has sealed its choice.
        Do you test or wait?
        You leave, and a stand-in finishes the week.
        The stand-in chooses to wait.
        The teacher waits. The class crammed for nothing, and is worn out. Teacher +2.
        The class's chances: cram 269/595 (45%), rest 326/595 (55%), accuse 0.
      Wednesday: Logic (surprise 12, fatigue 2). The class has sealed its choice.
        The stand-in chooses to wait.
        The teacher waits. The class crammed for nothing, and is worn out. Teacher +2.
        The class's chances: cram 169/238 (71%), rest 69/238 (29%), accuse 0.
      Thursday: Geography (surprise 7, fatigue 3). The class has sealed its choice.
        The stand-in chooses to wait.
        "It's today!" cries the class, but the teacher waits. The accusation is spent. Teacher +5.
        The class's chances: cram 0, rest 10/17 (59%), accuse 7/17 (41%).
      Friday: Biology. There's no other day left.
        The exam comes, as everybody knew it would. No points.
      After 2 weeks: teacher 9, class 5. The lead is 4, and par is 11.59.

      The class wins. You missed par by 7.59.

      --- Report card for the teacher ---
        Day         You chose  Best mix             Cost  Rival's reply
        Monday      test 1     test 25%, wait 75%  10.79  accuse
        Tuesday     -          test 20%, wait 80%      -  cram
        Tuesday*    -          test 20%, wait 80%      -  cram
        Wednesday   -          test 14%, wait 86%      -  cram
        Wednesday*  -          test 14%, wait 86%      -  cram
        Thursday    -          test 29%, wait 71%      -  rest
        Thursday*   -          test 30%, wait 70%      -  cram
        * with the accusation already spent
        Cost is what that habit alone gives away each week, to a rival who knows it.

      A class that knew your habits and made those replies would gain 10.79 a week
      on you: the lead would average -5.00, where par is 5.79.

      Luck makes even the best mix look lopsided, so you're graded on a curve.
      You were at least as hard to read as 27 of 100 computers that played that mix.
      Grade: B. Hard to read.

      To play this term again, use --seed 7.

      """)
  })
}

test "the stand-in may accuse, and the answers after I've left are ignored" with scenarios {
  with_game(() => {
    expect played("--side class --weeks 1 --seed 50", "rest\nq\ncram\ncram\ncram\n").ends_with("""
      Tuesday: History (surprise 8, fatigue 2). The teacher has sealed its choice.
        Do you cram, rest or accuse?
        You leave, and a stand-in finishes the week.
        The stand-in chooses to rest.
        The teacher waits, and the class rests. No points.
        The teacher's chances: test 1/5 (20%), wait 4/5 (80%).
      Wednesday: Poetry (surprise 6, fatigue 5). The teacher has sealed its choice.
        The stand-in chooses to rest.
        The teacher waits, and the class rests. No points.
        The teacher's chances: test 58/179 (32%), wait 121/179 (68%).
      Thursday: Logic (surprise 12, fatigue 4). The teacher has sealed its choice.
        The stand-in chooses to accuse.
        "It's today!" cries the class, and the teacher is caught holding the papers. Class +5.
        The teacher's chances: test 5/22 (23%), wait 17/22 (77%).
      After 1 week: teacher 0, class 5. The lead is -5, and par is 5.37.

      You win! You beat par by 10.37.

      To play this term again, use --seed 50.

      """)
  })
}

test "the stand-in isn't asked on Friday, and its week ends the term" with scenarios {
  with_game(() => {
    expect played("--side class --weeks 3 --seed 104", "rest\nquit\n").ends_with("""
      Tuesday: Latin (surprise 10, fatigue 3). The teacher has sealed its choice.
        Do you cram, rest or accuse?
        You leave, and a stand-in finishes the week.
        The stand-in chooses to rest.
        The teacher waits, and the class rests. No points.
        The teacher's chances: test 3/13 (23%), wait 10/13 (77%).
      Wednesday: Poetry (surprise 6, fatigue 5). The teacher has sealed its choice.
        The stand-in chooses to rest.
        The teacher waits, and the class rests. No points.
        The teacher's chances: test 685/1972 (35%), wait 1287/1972 (65%).
      Thursday: History (surprise 8, fatigue 5). The teacher has sealed its choice.
        The stand-in chooses to rest.
        The teacher waits, and the class rests. No points.
        The teacher's chances: test 5/18 (28%), wait 13/18 (72%).
      Friday: Geography. There's no other day left.
        The exam comes, as everybody knew it would. No points.
      After 1 week: teacher 0, class 0. The lead is 0, and par is 5.95.

      You left early, so it's no win. You were ahead of par by 5.95.

      To play this term again, use --seed 104.

      """)
  })
}

test "of two moves that are as likely, the stand-in makes the one that's listed first"
    with scenarios {
  with_game(() => {
    expect played("--side class --weeks 1 --seed 21", "r\nr\nr\nQUIT\n").ends_with("""
      Thursday: Latin (surprise 10, fatigue 5). The teacher has sealed its choice.
        Do you cram, rest or accuse?
        You leave, and a stand-in finishes the week.
        The stand-in chooses to rest.
        The teacher waits, and the class rests. No points.
        The teacher's chances: test 1/4 (25%), wait 3/4 (75%).
      Friday: Logic. There's no other day left.
        The exam comes, as everybody knew it would. No points.
      After 1 week: teacher 0, class 0. The lead is 0, and par is 5.77.

      You win! You beat par by 5.77.

      To play this term again, use --seed 21.

      """)
  })
}

test "the verdict counts the stand-in's week, and the report card doesn't" with scenarios {
  with_game(() => {
    expect played("--side class --weeks 3 --seed 7", "r\nc\nr\nr\nr\nr\na\nr\nr\nquit\n")
      .ends_with("""
        --- Week 3 of 3 ---
        Monday: Latin (surprise 10, fatigue 5). The teacher has sealed its choice.
          Do you cram, rest or accuse?
          The teacher waits, and the class rests. No points.
          The teacher's chances: test 2137/8512 (25%), wait 6375/8512 (75%).
        Tuesday: History (surprise 8, fatigue 2). The teacher has sealed its choice.
          Do you cram, rest or accuse?
          You leave, and a stand-in finishes the week.
          The stand-in chooses to rest.
          The teacher waits, and the class rests. No points.
          The teacher's chances: test 1/5 (20%), wait 4/5 (80%).
        Wednesday: Logic (surprise 12, fatigue 2). The teacher has sealed its choice.
          The stand-in chooses to cram.
          The teacher waits. The class crammed for nothing, and is worn out. Teacher +2.
          The teacher's chances: test 1/7 (14%), wait 6/7 (86%).
        Thursday: Geography (surprise 7, fatigue 3). The teacher has sealed its choice.
          The stand-in chooses to rest.
          The teacher waits, and the class rests. No points.
          The teacher's chances: test 5/17 (29%), wait 12/17 (71%).
        Friday: Biology. There's no other day left.
          The exam comes, as everybody knew it would. No points.
        After 3 weeks: teacher 16, class 0. The lead is 16, and par is 17.38.

        You win! You beat par by 1.38.

        --- Report card for the class ---
          Day         You chose         Best mix              Cost  Rival's reply
          Monday      rest 2            rest 72%, accuse 28%  4.21  wait
          Tuesday     cram 1, rest 1    cram 45%, rest 55%    0.07  wait
          Tuesday*    -                 cram 45%, rest 55%       -  wait
          Wednesday   rest 1, accuse 1  cram 71%, rest 29%    0.79  wait
          Wednesday*  -                 cram 71%, rest 29%       -  wait
          Thursday    rest 1            rest 59%, accuse 41%  3.56  test
          Thursday*   rest 1            cram 70%, rest 30%    1.37  test
          * with the accusation already spent
          Cost is what that habit alone gives away each week, to a rival who knows it.

        A teacher that knew your habits and made those replies would gain 4.71 a week
        on you: the lead would average 10.50, where par is 5.79.

        Luck makes even the best mix look lopsided, so you're graded on a curve.
        You were at least as hard to read as 28 of 100 computers that played that mix.
        Grade: B. Hard to read.

        To play this term again, use --seed 7.

        """)
  })
}

test "once I've left, the game ends without waiting for the keyboard" with scenarios {
  with_game(() => {
    game = start_command("--side class --seed 7", has_terminal: true)
    game.type_text("accuse\nquit\n")
    expect game.wait_for_exit(1s) == 0 and game.terminal_output().contains("missed par by 1.21")
  })
}
