// The odds, the key and the help.
import server/scenarios
import /src/main { played, with_game }
import /src/computer { Rival }
import /src/plan { Plan }
import /src/rules
import /src/screens
import /src/timetable { Timetable }

test "the odds show today's table, and its solution as exact fractions" with scenarios {
  with_game(() => {
    expect played("--side class --seed 3", "r\nc\na\nodds\n").contains("""
        The lead that the teacher gains from today on, with best play after today:
              cram   rest
        test  0.00  11.00
        wait  5.00   0.00
        With best play today too, it's 3.44.
        The teacher's chances: test 5/16 (31%), wait 11/16 (69%).
        The class's chances: cram 11/16 (69%), rest 5/16 (31%).
      """)
  })
}

test "the key shows the timetable, each day's mixes and the chances for the exam's day"
    with scenarios {
  with_game(() => {
    // By hand, Tuesday's chance is 75% of 20%, and Wednesday's is 75% of 80% of 14%.
    expect played("--key --seed 7", "") == """
      This term's timetable:
        Day        Subject    Surprise  Fatigue
        Monday     Latin            10        5
        Tuesday    History           8        2
        Wednesday  Logic            12        2
        Thursday   Geography         7        3
        Friday     Biology           0        -

      The answer key, worked backward from Friday:
        Day         Teacher's best mix  Class's best mix      Lead to come
        Friday      test 100%           rest 100%                     0.00
        Thursday*   test 30%, wait 70%  cram 70%, rest 30%            2.10
        Thursday    test 29%, wait 71%  rest 59%, accuse 41%          2.06
        Wednesday*  test 14%, wait 86%  cram 71%, rest 29%            3.51
        Wednesday   test 14%, wait 86%  cram 71%, rest 29%            3.48
        Tuesday*    test 20%, wait 80%  cram 45%, rest 55%            4.41
        Tuesday     test 20%, wait 80%  cram 45%, rest 55%            4.38
        Monday      test 25%, wait 75%  rest 72%, accuse 28%          5.79
        * with the accusation already spent
      With best play the exam falls on Mon 25%, Tue 15%, Wed 9%, Thu 15%, Fri 36%,
      and the teacher leads by exactly 172595/29792 a week on average.

      To play this term again, use --seed 7.

      """
  })
}

test "the key alone never names the learner" with scenarios {
  with_game(() => {
    expect played("--seed 0 --key --rival learner", "") == """
      This term's timetable:
        Day        Subject    Surprise  Fatigue
        Monday     Latin            10        5
        Tuesday    Chemistry        11        3
        Wednesday  History           8        4
        Thursday   Poetry            6        5
        Friday     Logic             0        -

      The answer key, worked backward from Friday:
        Day         Teacher's best mix  Class's best mix      Lead to come
        Friday      test 100%           rest 100%                     0.00
        Thursday*   test 45%, wait 55%  cram 55%, rest 45%            2.73
        Thursday    test 31%, wait 69%  rest 62%, accuse 38%          1.88
        Wednesday*  test 33%, wait 67%  cram 44%, rest 56%            4.48
        Wednesday   test 31%, wait 69%  rest 68%, accuse 32%          3.78
        Tuesday*    test 21%, wait 79%  cram 47%, rest 53%            5.88
        Tuesday     test 21%, wait 79%  cram 52%, rest 48%            5.32
        Monday      test 27%, wait 73%  rest 77%, accuse 23%          6.59
        * with the accusation already spent
      With best play the exam falls on Mon 27%, Tue 16%, Wed 18%, Thu 15%, Fri 24%,
      and the teacher leads by exactly 449360/68207 a week on average.

      To play this term again, use --seed 0.

      """
  })
}

test "advice is given at the question of sides, and then I'm asked again" with scenarios {
  with_game(() => {
    arguments = "--weeks 1 --seed 7 --rival learner"
    question = "\nWill you play the teacher or the class?\n"
    replies = played(arguments, "help\nK\no\nx\nteacher\n\ntest\n")
      .split_text(question)
      .map(part => Text(part))
    expect replies.size == 6
    expect replies[1] == "{screens.rules_text}\n"
    expect replies[2].starts_with("The answer key, worked backward from Friday:\n")
    expect replies[3] == """
        The lead that the teacher gains from today on, with best play after today:
              cram   rest  accuse
        test  0.00  10.00   -5.00
        wait  9.38   4.38    9.41
        With best play today too, it's 5.79.
        The teacher's chances: test 2137/8512 (25%), wait 6375/8512 (75%).
        The class's chances: cram 0, rest 21437/29792 (72%), accuse 8355/29792 (28%).
        Those are the best mixes, but the learner may be leaning.

      """
    expect replies[4] == "  Type teacher or class, or else odds, key, help or quit.\n"
    expect played(arguments, "teacher\n\ntest\n") == replies[0] + question + replies[5]
  })
}

test "every question takes any start of each word of advice, and is then asked again"
    with scenarios {
  set_time_limit(120s)
  plan = Plan(Timetable.from_seed(3))
  rival = each(Rival.all)
  week = each(["class", "rest", "rest", "rest"], ["teacher", "wait", "wait", "wait"])
  answered = each(0..=4)
  with_game(() => {
    arguments = "--weeks 1 --seed 3 --rival {rival.name}"
    answers = week[..answered].map(answer => "{answer}\n").join("")
    plain = played(arguments, answers)
    lines = plain.lines()
    at = lines.find_last_where(line => line.ends_with("?")) else panic("something was asked")
    so_far = lines[..=at].join("\n")
    question = if answered == 0 { "\n{lines[at]}" } else { Text(lines[at]) }

    // At the question of sides, the odds are Monday's.
    today = rules.Situation {
      day: timetable.Day.all[max(answered - 1, 0)],
      has_accusation: not so_far.contains("cries"),
    }

    for (word, advice) in [
      ("odds", screens.odds(plan, today, rival)),
      ("KEY", screens.answer_key(plan)),
      ("Help", Text(screens.rules_text)),
    ] {
      for size in 1..=word.size {
        expect played(arguments, "{answers}{word[..size]}\n")
          == "{so_far}\n{advice}\n{question}{plain[so_far.size..]}"
      }
    }
  })
}

test "asking for advice doesn't make the computer draw again" (seed: Int) with scenarios {
  set_time_limit(120s)
  with_game(() => {
    arguments = "--side teacher --weeks 3 --seed {seed}"
    plain = played(arguments, "w\nw\nt\n".repeat(3))
    advised = played(arguments, "odds\nw\nkey\nw\nhelp\nt\n".repeat(3))
    expect advised.count("The answer key") == 3 and advised.count("The teacher must hold") == 4
    expect advised.cut_text("After 3 weeks").1 == plain.cut_text("After 3 weeks").1
  })
}

test "help and the key are the same against the learner, and so is leaving before a week begins"
    with scenarios {
  with_game(() => {
    arguments = "--side class --weeks 8 --seed 7"
    expect played("{arguments} --rival learner", "help\nkey\nquit\n")
      == played(arguments, "help\nkey\nquit\n")
        .replace("\n--- Week 1", "\n{screens.learner_notice}\n\n--- Week 1")
        .replace("--seed 7.", "--seed 7 --rival learner.")
  })
}
