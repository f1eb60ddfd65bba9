// Who wins, and by how much.
import server/scenarios
import /src/main { played, with_game }

test "either side can win, and a term that ends early is judged on its finished weeks"
    with scenarios {
  with_game(() => {
    expect played("--side teacher --seed 3", "t\n").contains("You were ahead of par by 3.95.")
    expect played("--side teacher --weeks 1 --seed 3", "t\n")
      .contains("You win! You beat par by 3.95.")
    expect played("--side class --weeks 1 --seed 3", "r\n".repeat(4))
      .contains("You win! You beat par by 6.05.")
  })
}

test "a win by a hair isn't called a win by nothing" with scenarios {
  with_game(() => {
    expect played("--side teacher --weeks 1 --seed 2328", "test\n")
      .contains("You win! You beat par by <0.01.")
  })
}

test "walking out while I'm ahead is no win" with scenarios {
  with_game(() => {
    expect played("--side teacher --seed 2", each("test\nquit\n", "test\n")).contains("""
      The term ends early, and week 2 doesn't count.

      You left early, so it's no win. You were ahead of par by 0.60.

      --- Report card for the teacher ---
      """)
  })
}

test "a lead that's exactly on par is a draw, even if I leave early" with scenarios {
  with_game(() => {
    output = played("--side teacher --weeks 8 --seed 7271", "wait\nwait\nwait\nwait\nquit\n")
    expect output.ends_with("""
      After 1 week: teacher 5, class 0. The lead is 5, and par is 5.00.

      --- Week 2 of 8 ---
      Monday: Poetry (surprise 6, fatigue 2). The class has sealed its choice.
        Do you test or wait?

      The term ends early, and week 2 doesn't count.

      It's a draw: you finished exactly on par.

      --- Report card for the teacher ---
        Day         You chose  Best mix            Cost  Rival's reply
        Monday      wait 1     test 25%, wait 75%  0.33  rest
        Tuesday     wait 1     test 22%, wait 78%  0.50  rest
        Tuesday*    -          test 22%, wait 78%     -  cram
        Wednesday   wait 1     test 15%, wait 85%  0.74  rest
        Wednesday*  -          test 15%, wait 85%     -  cram
        Thursday    wait 1     test 23%, wait 77%  1.35  rest
        Thursday*   -          test 29%, wait 71%     -  cram
        * with the accusation already spent
        Cost is what that habit alone gives away each week, to a rival who knows it.

      A class that knew your habits and made those replies would gain 5.00 a week
      on you: the lead would average 0.00, where par is 5.00.

      Luck makes even the best mix look lopsided, so you're graded on a curve.
      You were at least as hard to read as 100 of 100 computers that played that mix.
      Grade: A. Inscrutable.

      To play this term again, use --seed 7271.

      """)
  })
}

test "a term that ends early has the margin and the report card of a shorter one" with scenarios {
  with_game(() => {
    moves = "w\nw\nt\nt\nw\nt\n"
    (_, early) = played("--side teacher --weeks 30 --seed 7", moves).cut_text("doesn't count.\n")
    ending = early else panic("the fourth week never begins")
    expect ending.contains("Grade: ")
    expect ending.starts_with("\nYou left early, so it's no win. You were ahead of par by 10.62.")
    expect played("--side teacher --weeks 3 --seed 7", moves).ends_with(
      ending.replace(
        "You left early, so it's no win. You were ahead of par",
        "You win! You beat par",
      )
    )
  })
}
