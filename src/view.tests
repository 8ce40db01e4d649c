import ./helpers { solutions }

// Returns the text on the screen after these keys are typed.
fn screen_from_menu(keys: Str, size: (Int, Int) = (80, 24)) -> Text {
  var app = App.new(), session = ui.Session.new(size)
  session.send_keys(keys)
  frame = session.render((edit provider) => with ui.View = edit provider { show(edit app) })
  frame.text()
}

// The same, starting on the first hill.
fn screen_after(keys: Str) -> Text { screen_from_menu("\r" + keys) }

test "arrows, WASD and HJKL all walk, in either case" {
  walked = screen_after("ddwasd")
  expect walked.contains("Turn 6")
  expect screen_after(each("llkhjl", "DDWASD", "\x1b[C\x1b[C\x1b[A\x1b[D\x1b[B\x1b[C")) == walked
}

test "a refused move takes no turn, and says why until the next one" {
  expect screen_after("a").contains("Turn 0") and screen_after("a").contains("not leaving")
  expect screen_after("a ") == screen_after(".")
}

test "U undoes, R restarts and T gives a tip" {
  expect screen_after("ddu") == screen_after("d")
  expect screen_after("ddr") == screen_after("")
  expect screen_after("t").contains("Stand on A")
}

test "it says when the mud has run out" {
  expect screen_after("wddd" + ".".repeat(60)).contains("run out of mud")
}

test "it says when she's hemmed in" {
  // She caps B, dams the gully herself, and the mud piles up around her.
  expect screen_from_menu("4dsedsdeawwwwwdddddsa" + ".".repeat(12)).contains("hemmed in")
}

test "a small window asks for more room" {
  expect screen_from_menu("", each((79, 24), (80, 23))).contains("needs 80 columns")
}

test "the notes chart each vent, and show a link once it's found" {
  expect not screen_after("wddd").contains("A══B")
  expect screen_after("wddd.").contains(each("····_!", "····o▲", "A══B"))
}

test "the notebook shows the plumbing, but only after a win" {
  expect not screen_after("wddd......").contains("A → B")
  expect screen_after(solutions[0]).contains(each("A → B", "holds 4, gains 1", "right on par"))
}

test "winning each hill leads to the next, and the last to the scores" {
  scores = screen_after(solutions.join("\r") + "\r")
  for keys in solutions {
    expect scores.contains("par {keys.size}   won in {keys.size}")
  }
}

test "the menu stops at its ends, and takes a hill's number" {
  expect screen_from_menu("w089") == screen_from_menu("")
  expect screen_from_menu("sssssssss\r") == screen_from_menu("7")
}

test "a hill is kept as she left it, unless it was won" {
  expect screen_after("ddq2dq1") == screen_after("dd")
  expect screen_after(solutions[0] + "q1").contains("Turn 0")
}

test "the key that closes the guide does nothing else" {
  expect screen_after("?").contains("Field guide")
  expect screen_after("?d") == screen_after("")
}

// The library ends whatever doesn't fit in an ellipsis.
test "everything fits on 80 by 24, on every turn of every solution" {
  number = each(0..solutions.size)
  var app = App.new(), session = ui.Session.new((80, 24))
  for key in "??{number + 1}t{solutions[number]}q".chars {
    session.send_event(:key(:char(key), :plain))
    frame = session.render((edit provider) => with ui.View = edit provider { show(edit app) })
    expect not frame.text().contains("…")
  }
}

test "no keys can break the screen" (number: app.LevelIndex, choices: List<u8>) {
  keys = "wasddd..eeurt?\r".char_list()
  typed = choices.map(choice => "{keys[choice % keys.size]}").join("")
  expect not screen_from_menu("{number + 1}{typed}").contains("…")
}
