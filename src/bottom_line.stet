// The last line of every page: the question that she's being asked, or else the keys to press.
import extra/term_ui as ui
import extra/tui { Run }
import ./app { App }
import ./palette { gold, ink, pencil }
import ./quit_question
import ./wild

pub fn show(app: App) {
  match app.page {
    _ if app.is_asking_to_quit => quit_question.show()
    _ if app.is_reading_guide => key_bar([("Any key", "back")])
    :menu => key_bar([("↑↓", "choose"), ("Enter", "set out"), ("?", "guide"), ("Q", "quit")])
    :number_question(digits) => number_question(digits)
    :hill if app.attempt().game.is_won() => {
      key_bar([("Enter", "go on"), ("R", "try again"), ("Q", "menu")])
    }
    :hill => key_bar([
      ("←↑↓→", "walk"),
      ("Space", "wait"),
      ("E", "stone"),
      ("U", "undo"),
      ("R", "restart"),
      ("T", "tip"),
      ("?", "guide"),
      ("Q", "menu"),
    ])
  }
}

fn number_question(digits: Str) {
  ui.label("Wild hill number (1 to {wild.count}): {digits}", style: ink(gold, bold: true))
}

fn key_bar(keys: [(Str, Str)]) {
  ui.row(
    gap: 2,
    () => for (key, purpose) in keys {
      ui.styled_text(
        [Run { text: key, style: ink(gold) }, Run { text: " {purpose}", style: ink(pencil) }],
        wraps: false,
      )
    },
  )
}
