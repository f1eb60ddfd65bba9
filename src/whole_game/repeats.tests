// Playing the last move again with an empty line.
import server/scenarios
import /src/main { played, with_game }
import ./learner { leans_and_verdict }

// The moves that were said to be repeated, each of which has to come straight after its question.
fn repeats(output: Str) -> Text {
  lines = output.lines()
  var names = List<Text>()
  for at, line in lines {
    name = line.strip_prefix("  You choose to ") else continue
    expect lines[at - 1].starts_with("  Do you ") and name.ends_with(" again.")
    names.push(name.trim_suffix(" again."))
  }

  names.join(" ")
}

// Checks that `input` repeats these moves, and otherwise prints just what `typed_out` does.
fn expect_repeats(arguments: Str, input: Str, typed_out: Str, repeated: Str) -> Text {
  output = played(arguments, input)
  expect repeats(output) == repeated
  expect output.lines().filter(line => not line.starts_with("  You choose to "))
    == played(arguments, typed_out).lines()
  output
}

test "an empty line plays my last move again, from one week to the next" with scenarios {
  with_game(() => {
    output = expect_repeats(
      "--side teacher --weeks 3 --seed 7",
      "wait\n\n\ntest\n\nw\n\n\n\n",
      "w\nw\nw\nt\nt\nw\nw\nw\nw\n",
      "wait wait test wait wait wait",
    )
    expect output.contains("""
      --- Week 2 of 3 ---
      Monday: Latin (surprise 10, fatigue 5). The class has sealed its choice.
        Do you test or wait?
        You choose to test again.
        SURPRISE! The exam lands on a class that was resting. Teacher +10.
      """)
    expect output.contains("You win! You beat par by 6.62.")
  })
}

test "an empty line is a wrong answer until I've moved, and choosing a side isn't a move"
    with scenarios {
  with_game(() => {
    class = expect_repeats(
      "--side class --weeks 1 --seed 7",
      "\nr\n\nCRAM\n\n",
      "oops\nr\nr\nc\nc\n",
      "rest cram",
    )
    expect class.count("  Type cram, rest or accuse, or else odds, key, help or quit.\n") == 1
    expect class.contains("You win! You beat par by 3.79.")

    teacher = expect_repeats("--weeks 2 --seed 7", "\nt\n\nt\n\n", "oops\nt\noops\nt\nt\n", "test")
    expect teacher.count("  Type teacher or class, or else odds, key, help or quit.\n") == 1
    expect teacher.count("  Type test or wait, or else odds, key, help or quit.\n") == 1
    expect teacher.contains("The class wins. You missed par by 6.59.")
  })
}

test "advice and wrong answers don't change my last move, and the rules tell of it" with scenarios {
  with_game(() => {
    output = expect_repeats(
      "--side teacher --weeks 1 --seed 12",
      "w\nodds\n\ntests\n   \nkey\nhelp\n\t\n",
      "w\nodds\nw\ntests\nw\nkey\nhelp\nw\n",
      "wait wait wait",
    )
    expect output.contains("You win! You beat par by 5.36.")

    rules_end = "help or quit.\nAn empty line plays your last move again.\n"
    expect output.contains("{rules_end}\nThis term's") and output.contains("{rules_end}  Do you")
  })
}

test "Friday doesn't change my last move" with scenarios {
  with_game(() => {
    teacher = expect_repeats(
      "--side teacher --weeks 2 --seed 3",
      "w\nw\nw\nw\n\n",
      "w\nw\nw\nw\nw\n",
      "wait",
    )
    class =
      expect_repeats("--side class --weeks 2 --seed 3", "r\nr\nr\nc\n\n", "r\nr\nr\nc\nc\n", "cram")
    for output in [teacher, class] { expect output.cut_text("Week 2").0.contains("Friday: ") }
  })
}

test "an empty line can't accuse twice in a week, but can in the next" with scenarios {
  with_game(() => {
    arguments = "--side class --weeks 2 --seed 3"
    refused = expect_repeats(arguments, "a\n\n\nr\n\n", "a\na\na\nr\nr\n", "rest")
    expect refused.contains("""
        Do you cram or rest?
        You've spent this week's accusation.
        Do you cram or rest?
        You've spent this week's accusation.
        Do you cram or rest?
        The teacher waits, and the class rests. No points.
      """)

    _ = expect_repeats(arguments, "r\nr\nr\na\n\n", "r\nr\nr\na\na\n", "accuse")

    // An accusation that's refused isn't a move.
    _ = expect_repeats(arguments, "a\nc\na\n\n", "a\nc\na\nc\n", "cram")
  })
}

test "an empty line that ends in CR LF can't accuse twice either" with scenarios {
  with_game(() => {
    output = expect_repeats(
      "--side class --weeks 2 --seed 3",
      "a\r\n\r\nr\r\nr\r\nr\r\na\r\n\r\nc\r\n\r\n\r\n",
      "a\na\nr\nr\nr\na\na\nc\n",
      "",
    )
    expect output.count("  You've spent this week's accusation.\n") == 2
    expect output.ends_with("""
      After 2 weeks: teacher 10, class 0. The lead is 10, and par is 12.11.

      You win! You beat par by 2.11.

      --- Report card for the class ---
        Day         You chose       Best mix              Cost  Rival's reply
        Monday      accuse 2        cram 39%, rest 61%    4.31  wait
        Tuesday     -               cram 19%, rest 81%       -  wait
        Tuesday*    cram 1, rest 1  cram 11%, rest 89%     n/a  wait
        Wednesday   -               rest 68%, accuse 32%     -  wait
        Wednesday*  rest 1          cram 43%, rest 57%     n/a  wait
        Thursday    -               rest 48%, accuse 52%     -  test
        Thursday*   rest 1          cram 69%, rest 31%    2.43  test
        * with the accusation already spent
        Cost is what that habit alone gives away each week, to a rival who knows it.
        n/a: a cost assumes the best mix on other days, and that never leads here.

      A teacher that knew your habits and made those replies would gain 10.95 a week
      on you: the lead would average 17.00, where par is 6.05.

      Luck makes even the best mix look lopsided, so you're graded on a curve.
      You were at least as hard to read as 4 of 100 computers that played that mix.
      Grade: D. Rather too easy to read.

      To play this term again, use --seed 3.

      """)
  })
}

test "the learner learns from the moves that I repeat" with scenarios {
  with_game(() => {
    output = expect_repeats(
      "--side teacher --weeks 6 --seed 7 --rival learner",
      "t\n\n\n\n\n\n",
      "t\n".repeat(6),
      "test test test test test",
    )
    expect leans_and_verdict(output).ends_with("""
      It had seen you here 5 times, and leaned 4/5 of the way to accuse.
      The class wins. You missed par by 64.76.
      Skill was worth -30.22 to you, and luck -34.54.
      """)
  })
}

test "only spaces and tabs make a line empty, however it ends" with scenarios {
  with_game(() => {
    arguments = "--side teacher --weeks 2 --seed 7"
    _ = expect_repeats(arguments, "t\n" + each("\r\n", " \t \r\n", " "), "t\nt\n", "test")

    // A form feed is what Ctrl-L types.
    other = each("\u{c}", " \u{b}", "\u{a0}", "\u{0}")
    _ = expect_repeats(arguments, "t\n{other}\n", "t\noops\n", "")
  })
}

test "the end of the input isn't an empty line" with scenarios {
  with_game(() => {
    output = expect_repeats("--side class --weeks 3 --seed 7", "c\n\n", "c\nc\nquit\n", "cram")
    expect output.contains("""
      Wednesday: Logic (surprise 12, fatigue 2). The teacher has sealed its choice.
        Do you cram, rest or accuse?
        You leave, and a stand-in finishes the week.
        The stand-in chooses to cram.
      """)
    expect output.contains("The teacher wins. You missed par by 10.21.")

    _ = expect_repeats("--side teacher --weeks 3 --seed 7", each("t", "t\n"), "t\nquit\n", "")
  })
}
