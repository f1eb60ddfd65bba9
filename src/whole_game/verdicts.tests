// Who wins, and by how much.
import server/scenarios
import /src/main { played, with_game }

test "either side can win, and a term that ends early is judged on its finished weeks"
    with scenarios {
  with_game(() => {
    expect played("--side teacher --seed 3", "t\n").contains("You were ahead of par by 3.95.")
    expect played("--side teacher --weeks 1 --seed 3", "t\n")
      .contains("You win! You beat par by 3.95.")
    expect played("--side class --weeks 1 --seed 3", "r\n".repeat(4))
      .contains("You win! You beat par by 6.05.")
  })
}

test "a win by a hair isn't called a win by nothing" with scenarios {
  with_game(() => {
    expect played("--side teacher --weeks 1 --seed 2328", "test\n")
      .contains("You win! You beat par by <0.01.")
  })
}

test "walking out while I'm ahead is no win" with scenarios {
  with_game(() => {
    expect played("--side teacher --seed 2", each("test\nquit\n", "test\n")).contains("""
      The term ends early, and week 2 doesn't count.

      You left early, so it's no win. You were ahead of par by 0.60.

      --- Report card for the teacher ---
      """)
  })
}

test "a term that ends early has the margin and the report card of a shorter one" with scenarios {
  with_game(() => {
    moves = "w\nw\nt\nt\nw\nt\n"
    (_, early) = played("--side teacher --weeks 30 --seed 7", moves).cut_text("doesn't count.\n")
    ending = early else panic("the fourth week never begins")
    expect ending.contains("Grade: ")
    expect ending.starts_with("\nYou left early, so it's no win. You were ahead of par by 10.62.")
    expect played("--side teacher --weeks 3 --seed 7", moves).ends_with(
      ending.replace(
        "You left early, so it's no win. You were ahead of par",
        "You win! You beat par",
      )
    )
  })
}
