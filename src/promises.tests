// What the screen leads her to expect has to come true. These tests read a promise off the screen,
// and then play on to see that it's kept.
import ./app { HillId }
import ./game { Action, Game }
import ./grid
import ./helpers { drawn_keys, keys_for, place_of }
import ./player { Player }
import ./screens { moves_left, remark_rows, tiles_with }
import ./solver

// She opens a hill and its third tip, follows that for a while, and then presses other keys.
data Outing { hill: HillId, followed: u8, strayed: List<u8> }

fn Outing.check_each_screen<E>(self, check_screen: fn(Str, Game) fails E) {
  var player = Player.new()
  _ = player.press(match @hill {
    :named(index) => "{index + 1}ttt"
    :wild(number) => "8{number}\rttt"
  })

  along = keys_for(player.app.level().solution.first_items(@followed))
  for key in (along + drawn_keys(@strayed, "wasd....eeuurt")).chars {
    screen = player.press("{key}").text()
    check_screen(screen, player.app.attempt().game)
  }
}

fn check_unmarked_tiles(screen: Str, game: Game) {
  if game.is_won() or not tiles_with(screen, '?').is_empty() { return }
  var next = copy game
  next.play(:wait)
  if next.hill.chambers.count(chamber => chamber.eruption is not none) != 1 { return }
  marked = tiles_with(screen, '×')
  for flow in next.hill.flows { expect marked.has(place_of(flow.end)) }
}

test "with no ? on the map, a vent that erupts alone puts no mud on an unmarked tile" (
  outing: Outing,
) {
  set_time_limit(120s)
  outing.check_each_screen(check_unmarked_tiles)
}

fn check_tip(screen: Str, game: Game) {
  trouble = if game.hill.is_spent() { "The hill has run out of mud." } else { "You're hemmed in." }
  (tip, advice) = remark_rows(screen).join("\n").cut_text(trouble)
  if moves_left(tip) is some(left) and (game.hill.is_spent() or game.is_hemmed_in()) {
    expect advice?.trim_end() == " Keep following the tip."
    expect solver.wins(game, left)
  } else {
    expect not screen.contains("Keep following")
  }
}

test "she's told to keep following the tip just when she's warned on its way, and it then wins" (
  outing: Outing,
) {
  set_time_limit(120s)
  outing.check_each_screen(check_tip)
}

// Few drawn outings meet a warning while she follows the tip. These are the turns on which one
// begins.
const warned_on_the_way: List<(HillId, u8)> = [
  (:named(5), 30),
  (:wild(16), 40),
  (:wild(257), 35),
  (:wild(516), 10),
  (:wild(757), 33),
]

test "a warning on the tip's way tells her to keep following it, until she wins" {
  (hill, _) = warned_on_the_way[each(0..warned_on_the_way.size)]
  Outing { hill, followed: 255, strayed: [] }.check_each_screen(check_tip)
}

test "after a warning on the tip's way, she's told to keep following it only while she does" (
  choice: u8,
  strayed: List<u8>,
) {
  (hill, followed) = warned_on_the_way[choice % warned_on_the_way.size]
  Outing { hill, followed, strayed }.check_each_screen(check_tip)
}

test "the tiles that show ≈ are just the wet ones" (outing: Outing) {
  set_time_limit(120s)
  outing.check_each_screen((screen, game) => {
    wet = grid.spots.filter(spot => game.hill.ground.at(spot).wet_turns > 0)
    expect tiles_with(screen, '≈') == wet.map(place_of)
  })
}
