// What each key does, on each page.
import extra/term_ui as ui
import extra/tui { Event, Key }
import ./app { App }
import ./game { Action }
import ./quit_question

const most_digits = 3

spec fn is_yes(event: Event) -> Bool { event is :key(:char('y' | 'Y'), :plain) }

// Returns false to leave the event to the library, which handles keys such as Ctrl-C and Ctrl-Z.
pub fn respond(edit app: App, event: Event, has_room: Bool) -> Bool {
  // Once she has taken a turn, only Y to the question quits, and no key makes the program forget.
  claim before ui.quit() {
    not old app.has_taken_turn or (old app.is_asking_to_quit and is_yes(event))
  }

  claim if old app.has_taken_turn { app.has_taken_turn }

  // Nothing that she does on one hill changes another.
  claim app.keeps_other_hills(old app)

  // Neither asking nor answering changes anything else.
  claim if old app.is_asking_to_quit or app.is_asking_to_quit {
    app.is_same_but_for_asking(old app)
  }

  // Y does quit, Ctrl-C is left to the library, and any other key takes the question away.
  claim if old app.is_asking_to_quit and is_yes(event) { ui.quit called }
  claim if old app.is_asking_to_quit and event is :key(key, mods) and not is_yes(event) {
    if key == :char('c') and mods == :ctrl {
      not result
    } else {
      result and not app.is_asking_to_quit
    }
  }

  claim if event is :unknown(_) { not app.is_asking_to_quit }

  if app.is_asking_to_quit { return quit_question.answer(edit app, event) }
  key = key_of(event) else return false
  if has_room {
    press(edit app, key)
  } else if key is :char('q') {
    quit_question.quit_or_ask(edit app)
  }

  true
}

// Letters come back in lower case.
fn key_of(event: Event) -> Key? {
  match event {
    :key(:char(letter), :plain) => :char(letter.lower_ascii())
    :key(key, :plain) => key
    :key(:char('h'), :ctrl) => :backspace  // Some terminals send Backspace this way.
    else => none
  }
}

table action_for(key: Key) -> Action? {
  :up or :char('w') or :char('k')    => :walk(:north)
  :right or :char('d') or :char('l') => :walk(:east)
  :down or :char('s') or :char('j')  => :walk(:south)
  :left or :char('a') or :char('h')  => :walk(:west)
  :char(' ') or :char('.')           => :wait
  :char('e')                         => :stone
  else                               => none
}

fn press(edit app: App, key: Key) {
  match app.page {
    _ if app.is_reading_guide => app.is_reading_guide = false
    :number_question(digits) => press_in_number_question(edit app, digits, key)
    _ if key is :char('?') => app.is_reading_guide = true
    :menu => press_in_menu(edit app, key)
    :hill => press_on_hill(edit app, key)
  }
}

fn press_in_menu(edit app: App, key: Key) {
  if action_for(key) is some(:walk(direction)) { return app.choose(app.chosen + direction.down) }
  match key {
    :enter | :char(' ') => app.open_line(app.chosen)
    :char('q') => quit_question.quit_or_ask(edit app)
    :char(digit) if digit.to_digit(10) is some(number) => app.open_line(Int(number) - 1)
    else => {}
  }
}

fn press_in_number_question(edit app: App, take digits: Text, key: Key) {
  match key {
    :enter => return app.open_wild(digits)
    :char('q') | :escape => {
      app.page = :menu
      return
    }
    :backspace => _ = digits.pop()
    :char(digit) if digit.is_digit() and digits.size < most_digits => digits.push_char(digit)
    else => {}
  }

  app.page = :number_question(digits)
}

fn press_on_hill(edit app: App, key: Key) {
  if action_for(key) is some(action) { return app.play(action) }
  match key {
    :char('u') | :backspace => app.undo()
    :char('r') => app.restart()
    :char('t') => app.show_next_tip()
    :char('q') | :escape => app.page = :menu
    :enter if app.attempt().game.is_won() => app.go_on()
    else => {}
  }
}
