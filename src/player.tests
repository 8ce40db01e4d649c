import extra/term_ui as ui
import extra/tui { Frame }
import ./app { App }
import ./levels { Level }
import ./view

// The program, on a screen with no terminal.
pub data Player { app: App, session: ui.Session }

pub fn Player.new(size: (Int, Int) = (80, 24), hills: [Level] = levels.all) -> Player {
  Player { app: App.new(hills), session: ui.Session.new(size) }
}

pub fn Player.press(edit self, keys: Str) -> Frame {
  @session.send_keys(keys)
  @session.render((edit provider) => with ui.View = edit provider { view.show(edit @app) })
}

// The text on the screen once these keys have been typed, starting in the menu.
pub fn screen_after(keys: Str, size: (Int, Int) = (80, 24), hills: [Level] = levels.all) -> Text {
  var player = Player.new(size, hills)
  player.press(keys).text()
}
