// The question that keeps her from losing a game to a stray Q. Its claims are on
// `keyboard.respond`, where they cover every key.
import extra/term_ui as ui
import extra/tui { Event }
import ./app { App }
import ./palette { gold, ink }

pub fn show() {
  ui.text("Quit? Nothing is saved. Y quits, and any other key stays.", style: ink(gold, bold: true))
}

pub fn quit_or_ask(edit app: App) {
  if app.has_taken_turn { app.is_asking_to_quit = true } else { ui.quit() }
}

// Every key but Ctrl-C is an answer, even one that the game has no other use for.
pub fn answer(edit app: App, event: Event) -> Bool {
  match event {
    :key(:char('c'), :ctrl) => return false
    :key(:char('y' | 'Y'), :plain) => ui.quit()
    :key(_, _) | :unknown(_) => app.is_asking_to_quit = false
    else => return false
  }

  true
}
