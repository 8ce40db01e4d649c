import ./helpers { solutions }
import ./levels
import ./player { screen_after }
import ./screens { panel }

test "the notes chart each vent, and show a link once it's found" {
  expect not screen_after("1wddd").contains("A══B")
  expect screen_after("1wddd.").contains(each("····_!", "····o▲", "A══B"))
}

test "the chart has a symbol for each sign, with the newest under the word now" {
  expect panel(screen_after("1.wddd..")) == [
    "Rhythms            now",
    "A             ····oø!_",
    "B             ·····o▲·",
    "Connected",
    "A══B",
  ]
}

test "the notebook shows the plumbing, but only after a win" {
  expect not screen_after("1wddd......").contains("A → B")
  expect screen_after("1" + solutions[0])
    .contains(each("A → B", "holds 4, gains 1", "right on par"))
}

test "the notebook lists each chamber's vents from the least resistant to the most" {
  expect panel(screen_after("6" + solutions[5])) == [
    "Your notebook says",
    "B",
    "╚═(≈≈)",
    "holds 6, gains 2 a turn",
    "D → A → C",
    "╚═══╩═══╩═(≈≈)",
    "holds 5, gains 1 a turn",
  ]
}

test "every hill's notebook has all of its plans" {
  number = each(0..solutions.size)
  lines = panel(screen_after("{number + 1}{solutions[number]}"))
  plans = levels.all[number].chambers
  expect lines.size == 1 + 3 * plans.size
  for i, plan in plans {
    expect lines[3 * i + 1].replace(" → ", "") == plan.vents
    expect lines[3 * i + 3] == "holds {plan.capacity}, gains {plan.inflow} a turn"
  }
}
