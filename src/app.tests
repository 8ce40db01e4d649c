// Going from one hill to another, and what each keeps.
import server/scenarios
import ./helpers { drawn_keys, solutions, wild_solution }
import ./player { Player, screen_after }
import ./screens { asking_to_quit, is_on_wild_hill, shows }
import ./window { Window, with_window }

test "winning each hill leads to the next, and the last to the scores" {
  scores = screen_after("1" + solutions.join("\r") + "\r")
  for keys in solutions {
    expect scores.contains("par {keys.size}   won in {keys.size}")
  }
}

test "after a win on a wild hill, Enter opens the next, which is then the one she last opened" {
  keys = "841\r{wild_solution(41)}\r"
  expect screen_after(keys + each("", "q8\r", "q3q8\r")) == screen_after("842\r")
}

test "a hill is kept as she left it, unless it was won" {
  expect screen_after("1ddq2dq1") == screen_after("1dd")
  expect screen_after("1" + solutions[0] + "q1").contains("Turn 0")
}

test "a wild hill keeps its best score, and starts again once it's won" {
  par = wild.level(5).par()
  keys = "85\r{wild_solution(5)}\r"
  expect not screen_after("{keys}q").contains("won in")
  expect screen_after("{keys}q85\r").contains("Turn 0 ")
  expect screen_after("{keys}q85\rq").contains("par {par}   won in {par}")
}

test "each wild hill keeps its own position and undo" with scenarios {
  with_window((edit window) => {
    expect is_on_wild_hill(window.press("87\r     "), 7, 5)
    second = window.press("q88\r")
    expect is_on_wild_hill(second, 8, 0) and second.contains("Nothing yet.")
    expect is_on_wild_hill(window.press("q8007\r"), 7, 5)
      and is_on_wild_hill(window.press("u"), 7, 4)
    expect shows(window.press("qq"), "@ 8. Wild hills", asking_to_quit)

    // This program opens hill 8 first, and is looked at after just as long, for the ripples' sake.
    var other = Window.open()
    _ = other.press("")
    expect other.press("88\r") == second
  })
}

type Visited = first | seventh | wild_1 | wild_7 | wild_999

table keys_to_open(hill: Visited) -> Str {
  :first    => "1"
  :seventh  => "7"
  :wild_1   => "81\r"
  :wild_7   => "8007\r"
  :wild_999 => "8999\r"
}

type Visits = List<(Visited, List<u8>)> where it.size <= 6

test "each hill ends up as it would if she had played no other" (visits: Visits, watched: Visited) {
  set_time_limit(120s)
  var roaming = Player.new(), loyal = Player.new()
  for (hill, choices) in visits {
    typed = drawn_keys(choices, "wasd....eurt")
    _ = roaming.press("{keys_to_open(hill)}{typed}q")
    if hill == watched { _ = loyal.press("{keys_to_open(hill)}{typed}q") }
  }

  expect roaming.press(keys_to_open(watched)).runs() == loyal.press(keys_to_open(watched)).runs()
  expect roaming.app.attempt() == loyal.app.attempt() and roaming.app.level() == loyal.app.level()
}
