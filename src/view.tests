import ./helpers { solutions }

// Returns the text on the screen after these keys are typed.
fn screen_after(keys: Str, size: (Int, Int) = (80, 24)) -> Text {
  var app = App.new(), session = ui.Session.new(size)
  session.send_keys(keys, uses_alt: false)
  frame = session.render((edit provider) => with ui.View = edit provider { show(edit app) })
  frame.text()
}

test "arrows, WASD and HJKL all walk, in either case" {
  walked = screen_after("ddwasd")
  expect walked.contains("Turn 6")
  expect screen_after(each("llkhjl", "DDWASD", "\x1b[C\x1b[C\x1b[A\x1b[D\x1b[B\x1b[C")) == walked
}

test "a refused move takes no turn, and says why until the next one" {
  expect screen_after("a").contains("Turn 0") and screen_after("a").contains("not leaving")
  expect screen_after("a ") == screen_after(".")
}

test "U undoes, R restarts and T gives a tip" {
  expect screen_after("ddu") == screen_after("d")
  expect screen_after("ddr") == screen_after("")
  expect screen_after("t").contains("Stand on A")
}

test "it says when the mud has run out" {
  expect screen_after("wddd" + ".".repeat(60)).contains("run out of mud")
}

test "a small window asks for more room" {
  expect screen_after("", each((79, 24), (80, 23))).contains("needs 80 columns")
}

test "the notes chart each vent, and show a link once it's found" {
  expect not screen_after("wddd").contains("A══B")
  expect screen_after("wddd.").contains(each("····_!", "····o▲", "A══B"))
}

test "the notebook shows the plumbing, but only after a win" {
  expect not screen_after("wddd......").contains("A → B")
  expect screen_after(solutions[0]).contains(each("A → B", "holds 4, gains 1", "right on par"))
}
