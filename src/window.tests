// Runs the real main on a simulated terminal, and reads back what it has drawn there.
import tasks
import extra/tui { Frame, Pane }
import server/scenarios { HostProcess, start_command }
import ./main

pub const up_key = "\x1b[A"
pub const down_key = "\x1b[B"
pub const right_key = "\x1b[C"
pub const left_key = "\x1b[D"
pub const backspace_key = "\x7f"

pub const terminals = [
  "NO_COLOR=1", "TERM=dumb", "TERM=linux", "TERM=xterm-256color", "COLORTERM=truecolor",
]

pub data Window { program: HostProcess, pane: Pane, bytes_shown: Size = 0 }

// Starts the program at 80 by 24. `variables` are written as in a shell.
pub fn Window.open(variables: Str = "") -> Window {
  var window = Window {
    program: start_command(variables, has_terminal: true),
    pane: Pane.new(80, 24, 0),
  }

  _ = window.look()
  window
}

pub fn Window.frame(self) -> Frame { @pane.frame(0) }

// Gives the program time to answer, and returns what's then on the screen.
fn Window.look(edit self) -> Text {
  _ = tasks.sleep(200ms)
  output = @program.terminal_output()
  _ = @pane.push(output.bytes[@bytes_shown..])
  @bytes_shown = output.size
  @frame().text()
}

pub fn Window.press(edit self, keys: Str) -> Text {
  @program.type_text(keys)
  @look()
}

pub fn Window.resize(edit self, columns: tui.Dimension, rows: tui.Dimension) -> Text {
  @pane.resize(columns, rows)
  @program.resize(columns, rows)
  @look()
}

// Starts the program afresh, for one scene.
pub fn with_window(variables: Str = "", scene: fn(edit Window)) {
  scenarios.run(main.main, autostart: false, () => {
    var window = Window.open(variables)
    scene(edit window)
  })
}
