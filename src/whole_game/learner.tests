// The learner's leans, and the split into skill and luck.
import server/scenarios
import /src/main { played, with_game }

// What the learner said of its leans, and then the verdict with its skill and luck.
pub fn leans_and_verdict(output: Str) -> Text {
  output.lines()
    .filter(line => ["It had seen", " par by ", "Skill"].any(words => line.contains(words)))
    .map(line => line.trim())
    .join("\n")
}

test "the learner is announced before I pick a side, and its odds come with a warning"
    with scenarios {
  with_game(() => {
    output = played("--weeks 4 --seed 7 --rival learner", "class\nodds\nr\nr\nc\nc\na\nr\n")
    expect output.contains("""
        Friday     Biology           0        -

      Your rival is a learner: it leans against the habits of your finished weeks.

      Will you play the teacher or the class?
      """)
    expect output.contains("""
        The class's chances: cram 0, rest 21437/29792 (72%), accuse 8355/29792 (28%).
        Those are the best mixes, but the learner may be leaning.
        Do you cram, rest or accuse?
      """)

    // It hasn't seen a Tuesday with the accusation spent, so it doesn't lean there.
    expect output.contains("""
        The teacher's chances: test 853/2128 (40%), wait 1275/2128 (60%).
        It had seen you here 1 time, and leaned 1/5 of the way to test.
      Tuesday: History (surprise 8, fatigue 2). The teacher has sealed its choice.
        Do you cram or rest?
        The teacher waits, and the class rests. No points.
        The teacher's chances: test 1/5 (20%), wait 4/5 (80%).
      Wednesday:
      """)
    expect output.ends_with("\n\nTo play this term again, use --seed 7 --rival learner.\n")
  })
}

test "the learner punishes a teacher who always tests on Monday" with scenarios {
  with_game(() => {
    output = played("--side teacher --weeks 7 --seed 7 --rival learner", "t\nt\nt\nt\nt\nt\nt\n")
    expect leans_and_verdict(output) == """
      It had seen you here 1 time, and leaned 1/5 of the way to accuse.
      It had seen you here 2 times, and leaned 2/5 of the way to accuse.
      It had seen you here 3 times, and leaned 3/5 of the way to accuse.
      It had seen you here 4 times, and leaned 4/5 of the way to accuse.
      It had seen you here 5 times, and leaned 4/5 of the way to accuse.
      It had seen you here 6 times, and leaned 4/5 of the way to accuse.
      The class wins. You missed par by 75.55.
      Skill was worth -38.86 to you, and luck -36.70.
      """
  })
}

test "the learner leans toward a move that its best mix never makes" with scenarios {
  with_game(() => {
    output = played("--side teacher --weeks 3 --seed 42 --rival learner", "odds\ntest\n\n\n")
    expect output.ends_with("""
        With best play today too, it's 6.14.
        The teacher's chances: test 0, wait 1.
        The class's chances: cram 0, rest 1, accuse 0.
        Those are the best mixes, but the learner may be leaning.
        Do you test or wait?
        SURPRISE! The exam lands on a class that was resting. Teacher +6.
        The class's chances: cram 0, rest 1, accuse 0.
      After 1 week: teacher 6, class 0. The lead is 6, and par is 6.14.

      --- Week 2 of 3 ---
      Monday: Poetry (surprise 6, fatigue 5). The class has sealed its choice.
        Do you test or wait?
        You choose to test again.
        SURPRISE! The exam lands on a class that was resting. Teacher +6.
        The class's chances: cram 0, rest 4/5 (80%), accuse 1/5 (20%).
        It had seen you here 1 time, and leaned 1/5 of the way to accuse.
      After 2 weeks: teacher 12, class 0. The lead is 12, and par is 12.28.

      --- Week 3 of 3 ---
      Monday: Poetry (surprise 6, fatigue 5). The class has sealed its choice.
        Do you test or wait?
        You choose to test again.
        SURPRISE! The exam lands on a class that was resting. Teacher +6.
        The class's chances: cram 0, rest 3/5 (60%), accuse 2/5 (40%).
        It had seen you here 2 times, and leaned 2/5 of the way to accuse.
      After 3 weeks: teacher 18, class 0. The lead is 18, and par is 18.42.

      The class wins. You missed par by 0.42.
      Skill was worth -7.02 to you, and luck 6.60.

      --- Report card for the teacher ---
        Day         You chose  Best mix             Cost  Rival's reply
        Monday      test 3     wait 100%           11.14  accuse
        Tuesday     -          test 30%, wait 70%      -  rest
        Tuesday*    -          test 31%, wait 69%      -  cram
        Wednesday   -          test 27%, wait 73%      -  rest
        Wednesday*  -          test 31%, wait 69%      -  cram
        Thursday    -          test 23%, wait 77%      -  rest
        Thursday*   -          test 29%, wait 71%      -  cram
        * with the accusation already spent
        Cost is what that habit alone gives away each week, to a rival who knows it.

      A class that knew your habits and made those replies would gain 11.14 a week
      on you: the lead would average -5.00, where par is 6.14.
      Your biggest tell: on Monday you chose to test 3 times in 3.
      The best mix does that 0% of the time.

      Luck makes even the best mix look lopsided, so you're graded on a curve.
      You were at least as hard to read as 2 of 100 computers that played that mix.
      Grade: D. Rather too easy to read.

      To play this term again, use --seed 42 --rival learner.

      """)
  })
}

test "the learner changes its reply as a class's habits change" with scenarios {
  with_game(() => {
    output = played(
      "--weeks 4 --seed 7 --rival learner",
      "class\nodds\nr\nr\nc\nc\na\nr\nc\nc\nr\nr\nc\nc\nr\nodds\nr\n",
    )
    expect leans_and_verdict(output) == """
      It had seen you here 1 time, and leaned 1/5 of the way to test.
      It had seen you here 2 times, and leaned 2/5 of the way to wait.
      It had seen you here 1 time, and leaned 1/5 of the way to test.
      It had seen you here 1 time, and leaned 1/5 of the way to wait.
      It had seen you here 1 time, and leaned 1/5 of the way to wait.
      It had seen you here 3 times, and leaned 3/5 of the way to wait.
      It had seen you here 2 times, and leaned 2/5 of the way to test.
      The teacher wins. You missed par by 1.83.
      Skill was worth 0.99 to you, and luck -2.82.
      """
  })
}

test "the learner follows a teacher who varies the day" with scenarios {
  with_game(() => {
    output = played(
      "--side teacher --weeks 6 --seed 12 --rival learner",
      "w\nw\nw\nw\nw\nw\nt\nw\nt\nw\nw\nw\nt\nw\nt\nw\nw\nw\nw\n",
    )
    expect leans_and_verdict(output) == """
      It had seen you here 1 time, and leaned 1/5 of the way to rest.
      It had seen you here 1 time, and leaned 1/5 of the way to rest.
      It had seen you here 1 time, and leaned 1/5 of the way to rest.
      It had seen you here 2 times, and leaned 2/5 of the way to rest.
      It had seen you here 2 times, and leaned 2/5 of the way to rest.
      It had seen you here 3 times, and leaned 3/5 of the way to rest.
      It had seen you here 3 times, and leaned 3/5 of the way to cram.
      It had seen you here 2 times, and leaned 2/5 of the way to accuse.
      It had seen you here 1 time, and leaned 1/5 of the way to rest.
      It had seen you here 4 times, and leaned 4/5 of the way to rest.
      It had seen you here 4 times, and leaned 4/5 of the way to rest.
      It had seen you here 5 times, and leaned 4/5 of the way to rest.
      It had seen you here 5 times, and leaned 4/5 of the way to accuse.
      It had seen you here 2 times, and leaned 2/5 of the way to cram.
      The class wins. You missed par by 3.84.
      Skill was worth 12.78 to you, and luck -16.62.
      """
  })
}

test "a win against the learner can be all luck" with scenarios {
  with_game(() => {
    output = played(
      "--side teacher --weeks 4 --seed 170 --rival learner",
      "w\nw\nw\nw\nw\nw\nw\nt\nw\nw\nw\nw\nw\nw\nw\nw\n",
    )
    expect leans_and_verdict(output) == """
      It had seen you here 1 time, and leaned 1/5 of the way to rest.
      It had seen you here 1 time, and leaned 1/5 of the way to rest.
      It had seen you here 2 times, and leaned 2/5 of the way to rest.
      It had seen you here 1 time, and leaned 1/5 of the way to rest.
      It had seen you here 1 time, and leaned 1/5 of the way to rest.
      It had seen you here 2 times, and leaned 2/5 of the way to cram.
      It had seen you here 3 times, and leaned 3/5 of the way to rest.
      It had seen you here 1 time, and leaned 1/5 of the way to rest.
      It had seen you here 1 time, and leaned 1/5 of the way to rest.
      It had seen you here 3 times, and leaned 3/5 of the way to cram.
      You win! You beat par by 13.64.
      Skill was worth -0.59 to you, and luck 14.23.
      """
  })
}

test "the learner keeps its chances against the stand-in, whose turns count in skill and luck"
    with scenarios {
  with_game(() => {
    output =
      played("--side class --weeks 8 --seed 22 --rival learner", "r\nr\nr\nr\nr\nr\nquit\nc\n")
    expect output.contains("""
      --- Week 3 of 8 ---
      Monday: Logic (surprise 12, fatigue 3). The teacher has sealed its choice.
        Do you cram, rest or accuse?
        The teacher waits, and the class rests. No points.
        The teacher's chances: test 13/25 (52%), wait 12/25 (48%).
        It had seen you here 2 times, and leaned 2/5 of the way to test.
      Tuesday: Geography (surprise 7, fatigue 2). The teacher has sealed its choice.
        Do you cram, rest or accuse?
        You leave, and a stand-in finishes the week.
        The stand-in chooses to rest.
        The teacher waits, and the class rests. No points.
        The teacher's chances: test 8/45 (18%), wait 37/45 (82%).
        It had seen you here 1 time, and leaned 1/5 of the way to wait.
      Wednesday: History (surprise 8, fatigue 4). The teacher has sealed its choice.
        The stand-in chooses to rest.
        The teacher waits, and the class rests. No points.
        The teacher's chances: test 5336/22725 (23%), wait 17389/22725 (77%).
        It had seen you here 1 time, and leaned 1/5 of the way to wait.
      Thursday: Biology (surprise 9, fatigue 4). The teacher has sealed its choice.
        The stand-in chooses to rest.
        The teacher waits, and the class rests. No points.
        The teacher's chances: test 39/95 (41%), wait 56/95 (59%).
        It had seen you here 1 time, and leaned 1/5 of the way to test.
      Friday: Latin. There's no other day left.
        The exam comes, as everybody knew it would. No points.
      After 3 weeks: teacher 12, class 0. The lead is 12, and par is 18.44.

      You left early, so it's no win. You were ahead of par by 6.44.
      Skill was worth -4.38 to you, and luck 10.82.

      --- Report card for the class ---
        Day         You chose  Best mix              Cost  Rival's reply
        Monday      rest 2     cram 49%, rest 51%    5.85  test
      """)
  })
}
