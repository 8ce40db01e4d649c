// The whole window: it shows the page that she's on, and hands her keys to keyboard.stet.
import extra/term_ui as ui
import ./app { App }
import ./bottom_line
import ./hill_view
import ./keyboard
import ./pages
import ./palette { chalk, ink }
import ./quit_question
import ./notes_view

const screen_columns = 80
const screen_rows = 24
const beat_length = 250ms

pub fn show(edit app: App) {
  claim never uses ui.quit except [keyboard.respond]

  ui.column(width: :fill, height: :fill, style: ink(chalk), () => ui.with_size((columns, rows) => {
    has_room = columns >= screen_columns and rows >= screen_rows
    if has_room {
      centered(() => show_page(app))
    } else if app.is_asking_to_quit {
      quit_question.show()
    } else {
      ui.text("The hill needs {screen_columns} columns and {screen_rows} rows.")
      ui.text("Enlarge the window, or press Q to quit.")
    }

    // Unlike `intercept_keys`, this also gets the keys that the library has no name for.
    ui.on_event(event => keyboard.respond(edit app, event, has_room))
  }))
}

fn show_page(app: App) {
  // The notebook is only opened once she has reached it, and only at this hill's plumbing.
  claim before notes_view.notebook(plumbing) {
    game = app.attempt().game
    game.geologist == game.notebook and plumbing == game.hill.plumbing()
  }

  _ = ui.every("animation", beat_length)
  beat = ui.elapsed().ms() / beat_length.ms()
  match app.page {
    _ if app.is_reading_guide => pages.guide()
    :menu | :number_question(_) => pages.menu(app, beat)
    :hill => hill_view.show(app, beat)
  }

  ui.spacer()
  bottom_line.show(app)
}

fn centered(page: fn()) {
  ui.spacer()
  ui.row(height: :fixed(screen_rows), () => {
    ui.spacer()
    ui.column(width: :fixed(screen_columns), padding: (1, 0), page)
    ui.spacer()
  })

  ui.spacer()
}
