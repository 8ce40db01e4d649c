// The list of hills, and its question about a wild hill's number.
import extra/tui { Key }
import server/scenarios
import ./helpers { longest_wild, solutions, wild_solution }
import ./player { Player, screen_after }
import ./screens { above_last_line, is_on_wild_hill, last_line, menu_entry, menu_keys, shows }
import ./window { backspace_key, with_window }

test "the menu stops at its ends, and takes a hill's number" {
  expect screen_after("w09") == screen_after("")
  expect screen_after("ssssss\r") == screen_after("7")
  expect screen_after("sssssssss" + each("\r", " ")) == screen_after("8")
}

test "the menu points at the chosen hill, and Space opens it too" {
  expect screen_after("ssw").contains("@ 2. Scalding Creek")
  expect screen_after(each("sa", "sd")) == screen_after("s")
  expect screen_after("ssw ") == screen_after("2")
}

test "the menu shows her own score, for just the hills that she has won" {
  menu = screen_after("1{solutions[0].replace("......", ".......")}q")
  expect menu.contains("par 21   won in 22") and menu.count("won in") == 1
}

test "the menu's lines stay in line, even for a par of three digits" {
  menu = screen_after("8{longest_wild}\r{wild_solution(longest_wild)}q")
  expect [7, 8].map(number => menu_entry(menu, number)) == [
    "                   7. The Hiccuping Hill   par 68",
    "                 @ 8. Wild hills (895)     par 111  won in 111",
  ]
}

fn question_after(keys: Str) -> Text { last_line(screen_after(keys)) }

test question_after {
  "8"            => "Wild hill number (1 to 999):"
  "84275"        => "Wild hill number (1 to 999): 427"
  "8427\x7f\x08" => "Wild hill number (1 to 999): 4"
  "8\x7f9"       => "Wild hill number (1 to 999): 9"
  "8000\r"       => "Wild hill number (1 to 999): 000"
  "84q8"         => "Wild hill number (1 to 999):"
}

test "the question about a number takes the place of the line of keys, and of nothing else" {
  expect above_last_line(screen_after("8")) == above_last_line(screen_after("sssssss"))
  expect screen_after("").contains("  8. Wild hills")
}

test "the question about a number ignores the plain keys that it has no use for" {
  key = each("?", " ", "w", "s", "u", "t", "y", "-", ".", "٣", "\t", "\x1b[A", "\x1b[3~")
  expect screen_after("84{key}") == screen_after("84")
}

test "Q and Escape go back to the menu from the question about a number" {
  var player = Player.new()
  _ = player.press("84")
  player.session.send_event(:key(each(Key.char('q'), :char('Q'), :escape), :plain))
  expect player.press("").text() == screen_after("sssssss") and not player.session.has_quit()
}

test "she opens a wild hill by up to three digits, or else the last one" with scenarios {
  with_window((edit window) => {
    expect is_on_wild_hill(window.press("8\r"), 1, 0)
    expect is_on_wild_hill(window.press("q84275{backspace_key}\r"), 42, 0)
    expect is_on_wild_hill(window.press("q8\r"), 42, 0)
  })
}

test "wild hill zero is refused, and asking for it is no turn" with scenarios {
  with_window((edit window) => {
    expect shows(window.press("80\r"), "@ 8. Wild hills", "Wild hill number (1 to 999): 0")
    expect shows(window.press("q"), "@ 8. Wild hills", menu_keys)
    _ = window.press("q")
    expect window.program.exit_code() == 0
  })
}
