import ./samples { sample_plan }
import ./screens

fn sample_verdict(player: Side, teacher: Int, class: Int, weeks: Int) -> Text {
  screens.verdict_text(
    Verdict(sample_plan(), player, Score { teacher, class }, weeks, weeks),
    player,
  )
}

test sample_verdict {
  :teacher, 17, 5, 2           => "You win! You beat par by 0.41."
  :class, 17, 5, 2             => "The teacher wins. You missed par by 0.41."
  :teacher, 16, 5, 2           => "The class wins. You missed par by 0.59."
  :class, 16, 5, 2             => "You win! You beat par by 0.59."
  :teacher, 0, 5, 1            => "The class wins. You missed par by 10.79."
  :class, 0, 5, 1              => "You win! You beat par by 10.79."
  :teacher, 172_600, 5, 29_792 => "It's a draw: you finished exactly on par."
  :class, 172_600, 5, 29_792   => "It's a draw: you finished exactly on par."
}

fn early_verdict(player: Side, teacher: Int, class: Int, weeks: Int) -> Text {
  screens.verdict_text(
    Verdict(sample_plan(), player, Score { teacher, class }, weeks, weeks + 1),
    player,
  )
}

test early_verdict {
  :teacher, 17, 5, 2           => "You left early, so it's no win. You were ahead of par by 0.41."
  :class, 17, 5, 2             => "The teacher wins. You missed par by 0.41."
  :teacher, 16, 5, 2           => "The class wins. You missed par by 0.59."
  :class, 16, 5, 2             => "You left early, so it's no win. You were ahead of par by 0.59."
  :teacher, 172_600, 5, 29_792 => "It's a draw: you finished exactly on par."
  :class, 172_600, 5, 29_792   => "It's a draw: you finished exactly on par."
}
