// What the screen leads her to expect has to come true. These tests read a promise off the screen,
// and then play on to see that it's kept.
import extra/tui { Frame }
import ./app { HillId }
import ./game { Game }
import ./helpers { keys_for }
import ./player { Player, tiles_with }

// She opens a hill and its third tip, follows that for a while, and then presses other keys.
data Outing { hill: HillId, followed: u8, strayed: List<u8> }

fn Outing.check_each_screen<E>(self, check_screen: fn(Frame, Game) fails E) {
  var player = Player.new()
  _ = player.press(match @hill {
    :named(index) => "{index + 1}ttt"
    :wild(number) => "8{number}\rttt"
  })

  keys = "wasd....eeuurt".char_list()
  along = keys_for(player.app.level().solution.first_items(@followed)).char_list()
  for key in along + @strayed.map(choice => keys[choice % keys.size]) {
    screen = player.press("{key}")
    check_screen(screen, player.app.attempt().game)
  }
}

fn check_unmarked_tiles(screen: Frame, game: Game) {
  if game.is_won() or not tiles_with(screen, '?').is_empty() { return }
  var next = copy game
  next.play(:wait)
  if next.hill.chambers.count(chamber => chamber.eruption is not none) != 1 { return }
  marked = tiles_with(screen, '×')
  for flow in next.hill.flows { expect marked.has((flow.end.column + 1, flow.end.row + 1)) }
}

test "with no ? on the map, a vent that erupts alone puts no mud on an unmarked tile" (
  outing: Outing,
) {
  outing.check_each_screen(check_unmarked_tiles)
}
