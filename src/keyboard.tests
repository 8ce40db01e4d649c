import ./helpers { solutions }
import ./player { Player, screen_after }

test "arrows, WASD and HJKL all walk, in either case" {
  walked = screen_after("1ddwasd")
  expect walked.contains("Turn 6")
  expect screen_after("1" + each("llkhjl", "DDWASD", "\x1b[C\x1b[C\x1b[A\x1b[D\x1b[B\x1b[C"))
    == walked
}

test "U and Backspace undo a turn, a restart or a win" {
  undo = each("u", "\x7f", "\x08")
  expect screen_after("1dd{undo}") == screen_after("1d")
  expect screen_after("1ddr{undo}") == screen_after("1dd")
  expect screen_after("1{solutions[0]}{undo}").contains(each("Turn 20", "Rhythms"))
}

test "R restarts" { expect screen_after("1ddr") == screen_after("1") }

test "Enter leaves a hill only after a win" { expect screen_after("1dd\r") == screen_after("1dd") }

test "Q and Escape go to the menu, and from there only Q quits" {
  var player = Player.new()
  _ = player.press("1")
  player.session.send_event(:key(each(Key.char('q'), :escape), :plain))
  expect player.press("").text() == screen_after("")
  player.session.send_event(:key(:escape, :plain))
  _ = player.press("")
  expect not player.session.has_quit()
  _ = player.press("q")
  expect player.session.has_quit()
}

test "a small window takes no key but Q" {
  var player = Player.new((79, 24))
  _ = player.press("1dd")
  expect player.app == App.new() and not player.session.has_quit()
  _ = player.press("q")
  expect player.session.has_quit()
}

// The two ways in which terminals send each key that isn't a character.
const spellings: List<(Text, Text)> = [
  ("\x1b[A", "\x1bOA"),  // Up
  ("\x1b[B", "\x1bOB"),  // Down
  ("\x1b[C", "\x1bOC"),  // Right
  ("\x1b[D", "\x1bOD"),  // Left
  ("\r", "\x1bOM"),      // Enter
  ("\x7f", "\x08"),      // Backspace
]

test "on every page, a key does the same however the terminal sends it" {
  page = each("s", "?", "1dd", "1{solutions[0]}")
  (usual, other) = spellings[each(0..spellings.size)]
  expect screen_after(page + other) == screen_after(page + usual)
}
