// How the days of a week go, and what they score.
import server/scenarios
import /src/main { played, with_game }

test "the example in README.md runs as it's shown" with scenarios {
  with_game(() => {
    expect played("--side teacher --weeks 1 --seed 3", "wait\ntest\n").ends_with("""
      This term's timetable:
        Day        Subject    Surprise  Fatigue
        Monday     Latin            10        3
        Tuesday    Poetry            6        2
        Wednesday  Biology           9        4
        Thursday   Chemistry        11        5
        Friday     History           0        -

      --- Week 1 of 1 ---
      Monday: Latin (surprise 10, fatigue 3). The class has sealed its choice.
        Do you test or wait?
        The teacher waits, and the class rests. No points.
        The class's chances: cram 136661/346268 (39%), rest 209607/346268 (61%), accuse 0.
      Tuesday: Poetry (surprise 6, fatigue 2). The class has sealed its choice.
        Do you test or wait?
        SURPRISE! The exam lands on a class that was resting. Teacher +6.
        The class's chances: cram 10039/53272 (19%), rest 43233/53272 (81%), accuse 0.
      After 1 week: teacher 6, class 0. The lead is 6, and par is 6.05.

      The class wins. You missed par by 0.05.

      --- Report card for the teacher ---
        Day         You chose  Best mix            Cost  Rival's reply
        Monday      wait 1     test 23%, wait 77%  1.18  rest
        Tuesday     test 1     test 25%, wait 75%  7.59  accuse
        Tuesday*    -          test 25%, wait 75%     -  cram
        Wednesday   -          test 29%, wait 71%     -  rest
        Wednesday*  -          test 31%, wait 69%     -  cram
        Thursday    -          test 24%, wait 76%     -  rest
        Thursday*   -          test 31%, wait 69%     -  cram
        * with the accusation already spent
        Cost is what that habit alone gives away each week, to a rival who knows it.

      A class that knew your habits and made those replies would gain 11.05 a week
      on you: the lead would average -5.00, where par is 6.05.

      Luck makes even the best mix look lopsided, so you're graded on a curve.
      You were at least as hard to read as 40 of 100 computers that played that mix.
      Grade: B. Hard to read.

      To play this term again, use --seed 3.

      """)
  })
}

test "a class plays a week to Friday, and has only one accusation" with scenarios {
  with_game(() => {
    output = played("--seed 3 --weeks 1", "class\nrest\n CRAM \r\na\na\nr\n")
    expect output.contains("""
      --- Week 1 of 1 ---
      Monday: Latin (surprise 10, fatigue 3). The teacher has sealed its choice.
        Do you cram, rest or accuse?
        The teacher waits, and the class rests. No points.
        The teacher's chances: test 3/13 (23%), wait 10/13 (77%).
      Tuesday: Poetry (surprise 6, fatigue 2). The teacher has sealed its choice.
        Do you cram, rest or accuse?
        The teacher waits. The class crammed for nothing, and is worn out. Teacher +2.
        The teacher's chances: test 1/4 (25%), wait 3/4 (75%).
      Wednesday: Biology (surprise 9, fatigue 4). The teacher has sealed its choice.
        Do you cram, rest or accuse?
        "It's today!" cries the class, but the teacher waits. The accusation is spent. Teacher +5.
        The teacher's chances: test 1955/6659 (29%), wait 4704/6659 (71%).
      Thursday: Chemistry (surprise 11, fatigue 5). The teacher has sealed its choice.
        Do you cram or rest?
        You've spent this week's accusation.
        Do you cram or rest?
        The teacher waits, and the class rests. No points.
        The teacher's chances: test 5/16 (31%), wait 11/16 (69%).
      Friday: History. There's no other day left.
        The exam comes, as everybody knew it would. No points.
      After 1 week: teacher 7, class 0. The lead is 7, and par is 6.05.

      The teacher wins. You missed par by 0.95.
      """)
  })
}

test "a teacher's points add up over the weeks, and are judged from the teacher's side"
    with scenarios {
  with_game(() => {
    output = played("--side teacher --weeks 3 --seed 7", "t\nw\nt\nw\nw\nw\nt\n")
    expect output.lines()
        .filter(line => line.contains(" +") or line.starts_with("After"))
        .last_items(7)
        .join("\n")
      == """
          "It's today!" cries the class, and the teacher is caught holding the papers. Class +5.
        After 1 week: teacher 0, class 5. The lead is -5, and par is 5.79.
        After 2 weeks: teacher 0, class 5. The lead is -5, and par is 11.59.
          "It's today!" cries the class, but the teacher waits. The accusation is spent. Teacher +5.
          The teacher waits. The class crammed for nothing, and is worn out. Teacher +2.
          SURPRISE! The exam lands on a class that was resting. Teacher +7.
        After 3 weeks: teacher 14, class 5. The lead is 9, and par is 17.38.
        """
    expect output.contains("The exam comes, but the class crammed and is ready. No points.")
    expect output.contains("\n\nThe class wins. You missed par by 8.38.\n")
  })
}

test "a teacher who only waits still holds one exam a week" with scenarios {
  with_game(() => {
    output = played("--side teacher --weeks 3 --seed 1", "wait\n".repeat(12))
    expect output.count("The exam comes, as everybody knew it would. No points.") == 3
    expect output.contains("After 3 weeks")
  })
}
