// What the screen shows, and what each key does.
import extra/term_ui as ui
import extra/tui { Event, Key, Run }
import ./app { App }
import ./game { Action }
import ./hill_view
import ./pages
import ./palette { chalk, gold, ink, pencil }
import ./wild
import ./notes_view

const screen_columns = 80
const screen_rows = 24
const most_digits = 3
const beat_length = 250ms
const quit_question = "Quit? Nothing is saved. Y quits, and any other key stays."

pub fn show(edit app: App) {
  claim never uses ui.quit except [respond]

  ui.column(width: :fill, height: :fill, style: ink(chalk), () => ui.with_size((columns, rows) => {
    has_room = columns >= screen_columns and rows >= screen_rows
    if has_room {
      centered(() => show_page(app))
    } else if app.is_asking_to_quit {
      show_quit_question()
    } else {
      ui.text("The hill needs {screen_columns} columns and {screen_rows} rows.")
      ui.text("Enlarge the window, or press Q to quit.")
    }

    // Unlike `intercept_keys`, this also gets the keys that the library has no name for.
    ui.on_event(event => respond(edit app, event, has_room))
  }))
}

fn show_page(app: App) {
  // The notebook is only opened once she has reached it, and only at this hill's plumbing.
  claim before notes_view.notebook(plumbing) {
    game = app.attempt().game
    game.geologist == game.notebook and plumbing == game.hill.plumbing()
  }

  _ = ui.every("animation", beat_length)
  beat = ui.elapsed().ms() / beat_length.ms()
  match app.page {
    _ if app.is_reading_guide => pages.guide()
    :menu | :number_question(_) => pages.menu(app, beat)
    :hill => hill_view.show(app, beat)
  }

  ui.spacer()
  if app.is_asking_to_quit {
    show_quit_question()
  } else if app.page is :number_question(digits) {
    ui.label("Wild hill number (1 to {wild.count}): {digits}", style: ink(gold, bold: true))
  } else {
    key_bar(key_help(app))
  }
}

fn show_quit_question() { ui.text(quit_question, style: ink(gold, bold: true)) }

fn key_help(app: App) -> List<(Str, Str)> {
  match app.page {
    _ if app.is_reading_guide => [("Any key", "back")]
    :number_question(_) => []
    :menu => [("↑↓", "choose"), ("Enter", "set out"), ("?", "guide"), ("Q", "quit")]
    :hill if app.attempt().game.is_won() => [("Enter", "go on"), ("R", "try again"), ("Q", "menu")]
    :hill => [
      ("←↑↓→", "walk"),
      ("Space", "wait"),
      ("E", "stone"),
      ("U", "undo"),
      ("R", "restart"),
      ("T", "tip"),
      ("?", "guide"),
      ("Q", "menu"),
    ]
  }
}

fn centered(page: fn()) {
  ui.spacer()
  ui.row(height: :fixed(screen_rows), () => {
    ui.spacer()
    ui.column(width: :fixed(screen_columns), padding: (1, 0), page)
    ui.spacer()
  })

  ui.spacer()
}

spec fn is_yes(event: Event) -> Bool { event is :key(:char('y' | 'Y'), :plain) }

// Returns false to leave the event to the library, which handles keys such as Ctrl-C and Ctrl-Z.
fn respond(edit app: App, event: Event, has_room: Bool) -> Bool {
  // Once she has taken a turn, only Y to the question quits, and no key makes the program forget.
  claim before ui.quit() {
    not old app.has_taken_turn or (old app.is_asking_to_quit and is_yes(event))
  }

  claim if old app.has_taken_turn { app.has_taken_turn }

  // Nothing that she does on one hill changes another.
  claim app.keeps_other_hills(old app)

  // Neither asking nor answering changes anything else.
  claim if old app.is_asking_to_quit or app.is_asking_to_quit {
    app.is_same_but_for_asking(old app)
  }

  // Y does quit, Ctrl-C is left to the library, and any other key takes the question away.
  claim if old app.is_asking_to_quit and is_yes(event) { ui.quit called }
  claim if old app.is_asking_to_quit and event is :key(key, mods) and not is_yes(event) {
    if key == :char('c') and mods == :ctrl {
      not result
    } else {
      result and not app.is_asking_to_quit
    }
  }

  claim if event is :unknown(_) { not app.is_asking_to_quit }

  if app.is_asking_to_quit { return answer_quit_question(edit app, event) }
  key = key_of(event) else return false
  if has_room { press(edit app, key) } else if key is :char('q') { quit_or_ask(edit app) }

  true
}

// Letters come back in lower case.
fn key_of(event: Event) -> Key? {
  match event {
    :key(:char(letter), :plain) => :char(letter.lower_ascii())
    :key(key, :plain) => key
    :key(:char('h'), :ctrl) => :backspace  // Some terminals send Backspace this way.
    else => none
  }
}

fn quit_or_ask(edit app: App) {
  if app.has_taken_turn { app.is_asking_to_quit = true } else { ui.quit() }
}

// Every key but Ctrl-C is an answer, even one that the game has no other use for.
fn answer_quit_question(edit app: App, event: Event) -> Bool {
  match event {
    :key(:char('c'), :ctrl) => return false
    :key(:char('y' | 'Y'), :plain) => ui.quit()
    :key(_, _) | :unknown(_) => app.is_asking_to_quit = false
    else => return false
  }

  true
}

table action_for(key: Key) -> Action? {
  :up or :char('w') or :char('k')    => :walk(:north)
  :right or :char('d') or :char('l') => :walk(:east)
  :down or :char('s') or :char('j')  => :walk(:south)
  :left or :char('a') or :char('h')  => :walk(:west)
  :char(' ') or :char('.')           => :wait
  :char('e')                         => :stone
  else                               => none
}

fn press(edit app: App, key: Key) {
  match app.page {
    _ if app.is_reading_guide => app.is_reading_guide = false
    :number_question(digits) => press_in_number_question(edit app, digits, key)
    _ if key is :char('?') => app.is_reading_guide = true
    :menu => press_in_menu(edit app, key)
    :hill => press_on_hill(edit app, key)
  }
}

fn press_in_menu(edit app: App, key: Key) {
  if action_for(key) is some(:walk(direction)) { return app.choose(app.chosen + direction.down) }
  match key {
    :enter | :char(' ') => app.open_line(app.chosen)
    :char('q') => quit_or_ask(edit app)
    :char(digit) if digit.to_digit(10) is some(number) => app.open_line(Int(number) - 1)
    else => {}
  }
}

fn press_in_number_question(edit app: App, take digits: Text, key: Key) {
  match key {
    :enter => return app.open_wild(digits)
    :char('q') | :escape => {
      app.page = :menu
      return
    }
    :backspace => _ = digits.pop()
    :char(digit) if digit.is_digit() and digits.size < most_digits => digits.push_char(digit)
    else => {}
  }

  app.page = :number_question(digits)
}

fn press_on_hill(edit app: App, key: Key) {
  if action_for(key) is some(action) { return app.play(action) }
  match key {
    :char('u') | :backspace => app.undo()
    :char('r') => app.restart()
    :char('t') => app.show_next_tip()
    :char('q') | :escape => app.page = :menu
    :enter if app.attempt().game.is_won() => app.go_on()
    else => {}
  }
}

fn key_bar(keys: [(Str, Str)]) {
  ui.row(
    gap: 2,
    () => for (key, purpose) in keys {
      ui.styled_text(
        [Run { text: key, style: ink(gold) }, Run { text: " {purpose}", style: ink(pencil) }],
        wraps: false,
      )
    },
  )
}
