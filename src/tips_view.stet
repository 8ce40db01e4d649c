// Shows a tip below the map.
import extra/term_ui as ui
import extra/tui { Run }
import ./attempt { Attempt }
import ./game { Action }
import ./levels { Level }
import ./map_view
import ./palette { badge, ink, sky }
import ./tips { Tip }

// The longest solution then takes two rows.
const moves_per_row = 60

pub fn show(tip: Tip, level: Level, attempt: Attempt) {
  match tip {
    :vents => ui.text(tip.heading() + tips.of_vents(level), style: ink(sky))
    :covers => ui.text(tip.heading() + level.second_tip, style: ink(sky))
    :solution => show_moves(tip.heading(), level.solution, attempt)
  }
}

table symbol(action: Action) -> Str {
  :walk(direction) => map_view.arrow(direction)
  :wait            => "."
  :stone           => "E"
}

fn show_moves(heading: Str, solution: [Action], attempt: Attempt) {
  next = if attempt.is_following(solution) { some(attempt.actions.size) } else { none }
  runs = List.filled_by(solution.size, turn => move_run(solution[turn], turn == next))
  for row, moves in runs.chunks(moves_per_row) {
    margin = if row == 0 { "{heading}" } else { " ".repeat(heading.size) }
    ui.styled_text([Run { text: margin, style: ink(sky) }] + moves, wraps: false)
  }
}

fn move_run(action: Action, is_next: Bool) -> Run {
  if is_next { return Run { text: "[{symbol(action)}]", style: badge(sky) } }
  Run { text: symbol(action), style: ink(sky) }
}
