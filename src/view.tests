import ./helpers { drawn_keys, longest_wild, solutions, wandering_keys, wild_solution }
import ./player { Player, screen_after }
import ./wild

test "a small window asks for more room" {
  expect screen_after("", each((79, 24), (80, 23))).contains("needs 80 columns")
}

test "a large window has the same page in its middle, and nothing around it" {
  page = screen_after("1").lines().map(line => " ".repeat(10) + line)
  margin = List.filled(3, Text())
  expect screen_after("1", (100, 30)).split('\n').map(line => line.trim_end())
    == (margin + page + margin).map(line => line.trim_end())
}

test "the bubbles move as time passes, but the game doesn't" {
  var player = Player.new()
  expect player.press("1wddd").text().contains("°B")
  before = player.app
  player.session.advance(10.5s)
  expect player.press("").text().contains("OB") and player.app == before
}

// The library ends whatever doesn't fit in an ellipsis.
test "everything fits on 80 by 24, on every turn of every solution" {
  number = each(0..solutions.size)
  var player = Player.new()
  for key in "??{number + 1}ttt{solutions[number]}q".chars {
    expect not player.press("{key}").text().contains("…")
  }
}

test "nothing is cut off on a wild hill, on any turn of its solution" {
  number = each(1, 2, 3, 5, longest_wild, wild.count)
  var player = Player.new()
  for key in "8{number}\rttt{wild_solution(number)}q".chars {
    expect not player.press("{key}").text().contains("…")
  }
}

test "no keys can break the screen" (number: app.LevelIndex, choices: List<u8>) {
  typed = drawn_keys(choices, wandering_keys)
  expect not screen_after("{number + 1}{typed}").contains("…")
}
