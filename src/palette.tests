import colors { ColorSupport }
import extra/tui { Frame, Pane }
import ./player { Player }

// The text that a terminal with these colors would draw in the color of its own background.
fn hidden_text(frame: Frame, support: ColorSupport) -> Text {
  var hidden = ""
  for runs in frame.runs() {
    var terminal = Pane.new(80, 1, 0)
    _ = terminal.push(tui.format_runs(runs, support).bytes)
    for run in terminal.row(0) {
      if run.style.color == run.style.background { hidden.add(run.text.trim()) }
    }
  }

  hidden
}

test "ripples and dried mud show on a terminal with 16 colors" {
  var player = Player.new()
  expect hidden_text(player.press("1wddd......"), :ansi16) == ""
}
