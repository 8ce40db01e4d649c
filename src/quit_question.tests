import server/scenarios
import ./helpers { drawn_keys, solutions }
import ./player { Player, screen_after }
import ./screens {
  above_last_line, asking_to_quit, last_line, menu_keys, shows, single_spaced, status,
}
import ./window { left_key, up_key, with_window }

test "before her first turn, Q quits at once" with scenarios {
  keys = each("q", "1{left_key}qq")
  with_window((edit window) => {
    _ = window.press(keys)
    expect window.program.exit_code() == 0
  })
}

test "nothing but a turn makes Q ask" {
  var player = Player.new()
  _ = player.press(each("ss", "??", "1eq", "1tq", "1urq", "1q2q") + "q")
  expect player.session.has_quit()
}

test "a turn on any hill makes Q ask, even if she took it back" {
  var player = Player.new()
  keys = each("1w", "1.", "1wu", "1wr", "7.q2", "1wa", "1{solutions[0]}r")
  expect player.press("{keys}qq").text().contains(asking_to_quit) and not player.session.has_quit()
}

test "after her first turn, Q asks, and then Y or Ctrl-C ends the program" with scenarios {
  (answer, status) = each(("y", 0), ("Y", 0), ("\x03", 130))
  with_window((edit window) => {
    expect shows(window.press("1{up_key}qq"), "@ 1. First Hiccup", asking_to_quit)
    expect window.program.exit_code() is none
    _ = window.press(answer)
    expect window.program.exit_code() == status
  })
}

test "a signal doesn't wait for her answer" with scenarios {
  with_window((edit window) => {
    _ = window.press("1{up_key}qq")
    window.program.signal(:term)
    expect window.program.wait_for_exit(1s) == 143
  })
}

test "holding Q down never quits, even after an undo" with scenarios {
  with_window((edit window) => {
    expect shows(window.press("1{up_key}u" + "q".repeat(11)), "@ 1. First Hiccup", menu_keys)
    expect shows(window.press("q"), "@ 1. First Hiccup", asking_to_quit)
    expect window.program.exit_code() is none
  })
}

test "any key but Y or Ctrl-C takes the quit question away, and does nothing else" {
  var player = Player.new()
  screen =
    player.press(each("1wddd.t", "1tttw", "1wa", "1w?", "1wqs", "1wq84", "1{solutions[0]}")).runs()
  before = player.app
  player.session.resize((40, 10))
  expect player.press("q").text().contains("Quit?")

  player.session.resize(each((40, 10), (80, 24)))

  // After the game's own keys come Tab, F1, Shift-Tab, Ctrl-Up, Alt-Y, Ctrl-Y and Ctrl-H.
  key = each(
    "q",
    "\r",
    " ",
    "2",
    "?",
    "u",
    "r",
    "\t",
    "\x1bOP",
    "\x1b[Z",
    "\x1b[1;5A",
    "\x1by",
    "\x19",
    "\x08",
  )
  _ = player.press(key)
  player.session.resize((80, 24))
  expect player.press("").runs() == screen
  expect player.app == before and not player.session.has_quit()
}

test "the key that she stays with does nothing else" with scenarios {
  // After the number of a hill come Esc, Ctrl-L, Ctrl-Z and the keypad's middle key.
  key = each("2", "\x1b", "\x0c", "\x1a", "\x1b[E")
  with_window((edit window) => {
    expect shows(window.press("1{up_key}qq{key}"), "@ 1. First Hiccup", menu_keys)
    expect window.press("\r").contains(each("1. First Hiccup", "Turn 1 "))
  })
}

test "neither a paste nor the passing of time answers the question" {
  var player = Player.new()
  _ = player.press("1wqq")
  player.session.send_event(:paste("y"))
  player.session.advance(1m)
  expect player.press("").text().contains(asking_to_quit) and not player.session.has_quit()
}

test "the question takes the place of the line of keys, and of nothing else" {
  expect screen_after("1wqq") == above_last_line(screen_after("1wq")) + "\n {asking_to_quit}"
}

test "in a small window the question is all that shows, and it wraps to fit" {
  var player = Player.new()
  _ = player.press("1w")
  player.session.resize(each((79, 24), (80, 1), (40, 2), (20, 4), (7, 10)))
  expect single_spaced(player.press("q").text()) == asking_to_quit
  _ = player.press("y")
  expect player.session.has_quit()
}

test "resizing neither answers the question nor hides it" with scenarios {
  with_window((edit window) => {
    hill = window.press("1{up_key}")
    expect status(hill).contains("First Hiccup") and status(hill).contains("Turn 1 ")
    _ = window.resize(40, 10)
    expect single_spaced(window.press("q")) == asking_to_quit
    expect shows(window.resize(80, 24), status(hill), asking_to_quit)
    expect shows(window.press(" "), status(hill), last_line(hill))
  })
}

test "whatever she types and however she resizes, Q quits and asks just when it should" (
  choices: List<u8>,
) {
  keys = drawn_keys(choices, "qqqqyYwa.ur?128\r\t<>")  // < shrinks the window, and > enlarges it.
  var player = Player.new(), is_small = false, has_moved = false, is_asked = false
  for key in keys.chars {
    before = player.app
    var should_quit = false
    if key is '<' | '>' {
      is_small = key == '<'
      player.session.resize(if is_small { (40, 10) } else { (80, 24) })
    } else {
      player.session.send_keys("{key}")
      if is_asked {
        (should_quit, is_asked) = (key is 'y' | 'Y', false)
      } else if key == 'q'
          and (is_small or (before.page is :menu and not before.is_reading_guide)) {
        (should_quit, is_asked) = (not has_moved, has_moved)
      }
    }

    screen = player.press("").text()
    expect player.session.has_quit() == should_quit
    if should_quit { return }
    expect screen.contains("Quit?") == is_asked
    has_moved = has_moved or player.app.attempts.any((_, attempt) => attempt.game.turn > 0)
  }
}
