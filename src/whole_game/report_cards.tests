// The report card: its rows and costs, then the tell and the grade.
import server/scenarios
import /src/main { played, with_game }

test "the report card shows how a class that always rests could be exploited" with scenarios {
  with_game(() => {
    expect played("--side class --seed 7", "rest\n".repeat(32)).contains("""
      --- Report card for the class ---
        Day         You chose  Best mix              Cost  Rival's reply
        Monday      rest 8     rest 72%, accuse 28%  4.21  wait
        Tuesday     rest 8     cram 45%, rest 55%    2.60  wait
        Tuesday*    -          cram 45%, rest 55%       -  test
        Wednesday   rest 8     cram 71%, rest 29%    6.13  test
        Wednesday*  -          cram 71%, rest 29%       -  test
        Thursday    rest 7     rest 59%, accuse 41%  3.56  test
        Thursday*   -          cram 70%, rest 30%       -  test
        * with the accusation already spent
        Cost is what that habit alone gives away each week, to a rival who knows it.

      A teacher that knew your habits and made those replies would gain 6.21 a week
      on you: the lead would average 12.00, where par is 5.79.
      Your biggest tell: on Wednesday you chose to rest 8 times in 8.
      The best mix does that 29% of the time.

      Luck makes even the best mix look lopsided, so you're graded on a curve.
      You were at least as hard to read as 0 of 100 computers that played that mix.
      Grade: F. An open book. See me after class.
      """)
  })
}

test "the report card covers only finished weeks, and two weeks make no tell" with scenarios {
  with_game(() => {
    output = played("--side teacher --seed 7", "t\nt\nw\n")
    expect output.contains("Monday      test 2     test 25%, wait 75%  10.79  accuse")
    expect output.contains("the lead would average -5.00") and not output.contains("biggest tell")
    expect not played("--side teacher --seed 7", "w\n").contains("Report card")
  })
}

test "a habit on a day that the best mix never reaches isn't shown as free" with scenarios {
  with_game(() => {
    moves = "a r r r a r r r a r r r a r r r a r r a r r r a a r r r ".replace(" ", "\n")
    expect played("--side class --seed 1", moves).contains("""
      --- Report card for the class ---
        Day         You chose  Best mix              Cost  Rival's reply
        Monday      accuse 8   cram 48%, rest 52%    4.49  wait
        Tuesday     -          cram 29%, rest 71%       -  test
        Tuesday*    rest 7     cram 22%, rest 78%     n/a  wait
        Wednesday   -          cram 48%, rest 52%       -  test
        Wednesday*  rest 7     cram 39%, rest 61%     n/a  wait
        Thursday    -          rest 56%, accuse 44%     -  test
        Thursday*   rest 6     cram 62%, rest 38%     n/a  test
        * with the accusation already spent
        Cost is what that habit alone gives away each week, to a rival who knows it.
        n/a: a cost assumes the best mix on other days, and that never leads here.

      A teacher that knew your habits and made those replies would gain 7.80 a week
      on you: the lead would average 13.00, where par is 5.20.
      Your biggest tell: on Monday you chose to accuse 8 times in 8.
      """)
  })
}

test "the starred days after the best mix's first accusation keep their costs" with scenarios {
  with_game(() => {
    expect played("--side class --weeks 4 --seed 2", "a\nr\na\na\na\nr\nr\nr\n").contains("""
        Monday      accuse 4   cram 10%, rest 90%    5.20  wait
        Tuesday     -          rest 64%, accuse 36%     -  wait
        Tuesday*    rest 2     cram 49%, rest 51%     n/a  test
        Wednesday   -          cram 59%, rest 41%       -  test
        Wednesday*  rest 1     cram 55%, rest 45%    1.58  test
        Thursday    -          rest 59%, accuse 41%     -  test
        Thursday*   rest 1     cram 64%, rest 36%    1.61  test
      """)
  })
}

test "a tell that came of drawing by the best mix is put down to luck" with scenarios {
  with_game(() => {
    moves = "t w w w w w w w t t w w w t w w w w w t t ".replace(" ", "\n")
    expect played("--side teacher --seed 7", moves).contains("""
      Your biggest tell: on Monday you chose to test 3 times in 8.
      The best mix does that 25% of the time.
      Luck alone could explain that.

      Luck makes even the best mix look lopsided, so you're graded on a curve.
      You were at least as hard to read as 34 of 100 computers that played that mix.
      Grade: B. Hard to read.
      """)
  })
}

test "a tell that doesn't stand out isn't put down to luck if the grade is a D" with scenarios {
  with_game(() => {
    expect played("--side teacher --seed 7", "wait\n".repeat(32)).contains("""
      Your biggest tell: on Monday you chose to wait 8 times in 8.
      The best mix does that 75% of the time.

      Luck makes even the best mix look lopsided, so you're graded on a curve.
      You were at least as hard to read as 9 of 100 computers that played that mix.
      Grade: D. Rather too easy to read.
      """)
  })
}

test "one bad move all term isn't inscrutable" with scenarios {
  with_game(() => {
    expect played("--side class --seed 333", "cram\n".repeat(8)).contains("""
      Your biggest tell: on Monday you chose to cram 8 times in 8.
      The best mix does that 0% of the time.

      Luck makes even the best mix look lopsided, so you're graded on a curve.
      You were at least as hard to read as 63 of 100 computers that played that mix.
      But your tell is too plain for more than a C.
      Grade: C. Shows a pattern now and then.
      """)
  })
}

test "a bad move that's made only twice isn't luck, but keeps its grade" with scenarios {
  with_game(() => {
    moves = "r c r r c c r c r r c r c c c r r c c c ".replace(" ", "\n")
    expect played("--side class --weeks 5 --seed 7", moves).contains("""
      Your biggest tell: on Thursday you chose to cram 2 times in 5.
      The best mix does that 0% of the time.

      Luck makes even the best mix look lopsided, so you're graded on a curve.
      You were at least as hard to read as 65 of 100 computers that played that mix.
      Grade: A. Inscrutable.
      """)
  })
}
