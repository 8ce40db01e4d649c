// These tests run the real main on a simulated terminal, and read back what it has drawn there.
import tasks
import extra/tui { Frame, Pane }
import server/scenarios { HostProcess, start_command }
import ./grid { Spot }
import ./main

const up = "\x1b[A"
const right = "\x1b[C"

data Window { program: HostProcess, pane: Pane, bytes_shown: Size = 0 }

// Starts the program at 80 by 24. `variables` are written as in a shell.
fn Window.open(variables: Str = "") -> Window {
  var window = Window {
    program: start_command(variables, has_terminal: true),
    pane: Pane.new(80, 24, 0),
  }

  _ = window.look()
  window
}

// Gives the program time to answer, and returns what's then on the screen.
fn Window.look(edit self) -> Frame {
  _ = tasks.sleep(200ms)
  output = @program.terminal_output()
  _ = @pane.push(output.bytes[@bytes_shown..])
  @bytes_shown = output.size
  @pane.frame(0)
}

fn Window.press(edit self, keys: Str) -> Frame {
  @program.type_text(keys)
  @look()
}

// The tiles whose heights are bold. The map begins one row down and one column in.
fn bold_heights(screen: Frame) -> Set<Spot> {
  var spots = Set<Spot>()
  for row in 0..grid.rows {
    cells = screen.runs()[1 + 2 * row]
      .flat_map(run => { run.text.char_list().map(symbol => (symbol, run.style.bold)) })

    for column in 0..grid.columns {
      (symbol, is_bold) = cells[4 + 4 * column]
      if symbol.is_digit() and is_bold { spots.add(Spot { column, row }) }
    }
  }

  spots
}

const terminals = [
  "NO_COLOR=1", "TERM=dumb", "TERM=linux", "TERM=xterm-256color", "COLORTERM=truecolor",
]

test "on every terminal, the ramp and the notebook turn bold once the mud dries" with scenarios {
  variables = each(terminals)
  notebook = Spot { column: 12, row: 4 }
  ramp = [(7, 2), (6, 3), (7, 3), (7, 4)].map(((column, row)) => Spot { column, row })
  cut_off = Set.of(ramp + [notebook])
  scenarios.run(main.main, autostart: false, () => {
    var window = Window.open(variables)
    at_first = bold_heights(window.press("1"))
    expect at_first.size == 48 and not at_first.has(notebook)

    wet = window.press(up + right.repeat(3) + " ".repeat(8))
    expect wet.text().contains("Turn 12") and not bold_heights(wet).has_any(cut_off)
    expect bold_heights(window.press(" ")).has_all(cut_off)
  })
}
