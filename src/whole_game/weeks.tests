// How the days of a week go, and what they score.
import server/scenarios
import /src/main { played, with_game }

test "a class plays a week to Friday, and has only one accusation" with scenarios {
  with_game(() => {
    output = played("--seed 3 --weeks 1", "class\nrest\n CRAM \r\na\na\nr\n")
    expect output.contains("""
      --- Week 1 of 1 ---
      Monday: Latin (surprise 10, fatigue 3). The teacher has sealed its choice.
        Do you cram, rest or accuse?
        The teacher waits, and the class rests. No points.
        The teacher's chances: test 3/13 (23%), wait 10/13 (77%).
      Tuesday: Poetry (surprise 6, fatigue 2). The teacher has sealed its choice.
        Do you cram, rest or accuse?
        The teacher waits. The class crammed for nothing, and is worn out. Teacher +2.
        The teacher's chances: test 1/4 (25%), wait 3/4 (75%).
      Wednesday: Biology (surprise 9, fatigue 4). The teacher has sealed its choice.
        Do you cram, rest or accuse?
        "It's today!" cries the class, but the teacher waits. The accusation is spent. Teacher +5.
        The teacher's chances: test 1955/6659 (29%), wait 4704/6659 (71%).
      Thursday: Chemistry (surprise 11, fatigue 5). The teacher has sealed its choice.
        Do you cram or rest?
        You've spent this week's accusation.
        Do you cram or rest?
        The teacher waits, and the class rests. No points.
        The teacher's chances: test 5/16 (31%), wait 11/16 (69%).
      Friday: History. There's no other day left.
        The exam comes, as everybody knew it would. No points.
      After 1 week: teacher 7, class 0. The lead is 7, and par is 6.05.

      The teacher wins. You missed par by 0.95.
      """)
  })
}

test "a teacher's points add up over the weeks, and are judged from the teacher's side"
    with scenarios {
  with_game(() => {
    output = played("--side teacher --weeks 3 --seed 7", "t\nw\nt\nw\nw\nw\nt\n")
    expect output.lines()
        .filter(line => line.contains(" +") or line.starts_with("After"))
        .last_items(7)
        .join("\n")
      == """
          "It's today!" cries the class, and the teacher is caught holding the papers. Class +5.
        After 1 week: teacher 0, class 5. The lead is -5, and par is 5.79.
        After 2 weeks: teacher 0, class 5. The lead is -5, and par is 11.59.
          "It's today!" cries the class, but the teacher waits. The accusation is spent. Teacher +5.
          The teacher waits. The class crammed for nothing, and is worn out. Teacher +2.
          SURPRISE! The exam lands on a class that was resting. Teacher +7.
        After 3 weeks: teacher 14, class 5. The lead is 9, and par is 17.38.
        """
    expect output.contains("The exam comes, but the class crammed and is ready. No points.")
    expect output.contains("\n\nThe class wins. You missed par by 8.38.\n")
  })
}

test "a teacher who only waits still holds one exam a week" with scenarios {
  with_game(() => {
    output = played("--side teacher --weeks 3 --seed 1", "wait\n".repeat(12))
    expect output.count("The exam comes, as everybody knew it would. No points.") == 3
    expect output.contains("After 3 weeks")
  })
}
