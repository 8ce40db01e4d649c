import ./helpers { yard_after }

expect of_turn(yard_after(".")) == ""
expect of_turn(yard_after("...")) == "A hiccups 2 mud. E is bubbling."
expect of_turn(yard_after("....")) == "E burps 5 mud."
expect of_turn(yard_after("d.....")) == "B hiccups 2 mud, and A knocks under your boots!"
expect of_turn(yard_after("wesdea")) == "B hiccups 2 mud, and A knocks under its stone!"

expect of_win(23, 21).ends_with("23 turns, 2 over par.")
expect of_win(20, 21).ends_with("20 turns, 1 under par.")

test "each refusal names its cause" {
  cause = each(Refusal.all)
  expect of_refusal(cause).contains(match cause {
    :edge => "not leaving"
    :sinkhole => "sinkhole"
    :water => "water"
    :wet_mud => "still wet"
    :too_high => "too high"
    :too_low => "too far down"
    :no_stone => "no stone"
    :stone_in_the_way => "a stone here already"
    :already_won => "have your notebook"
  })
}
