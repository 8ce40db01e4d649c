import ./helpers { yard_after }

expect of_turn(yard_after(".")) == ""
expect of_turn(yard_after("...")) == "A hiccups 2 mud. E is bubbling."
expect of_turn(yard_after("....")) == "E burps 5 mud."
expect of_turn(yard_after("d.....")) == "B hiccups 2 mud, and A knocks under your boots!"
expect of_turn(yard_after("wesdea")) == "B hiccups 2 mud, and A knocks under its stone!"

expect of_win(23, 21).ends_with("23 turns, 2 over par.")
expect of_win(20, 21).ends_with("20 turns, 1 under par.")
