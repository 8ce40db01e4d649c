import server/scenarios
import ./helpers { solutions, wild_solution }
import ./player { Player, screen_after }
import ./screens { menu_entry, menu_keys, moves_left, remark, remark_rows, shows }
import ./window { Window, down_key, left_key, right_key, up_key, with_window }

test "each T shows the next tip, and a fourth takes them away" with scenarios {
  with_window((edit window) => {
    introduction = remark(window.press("3"))
    expect remark(window.press("t")) == "Tip 1 of 3: The par solution walks on mud from B and D."
    expect remark(window.press("t"))
      == "Tip 2 of 3: Covering C makes D build a bridge. Covering both E and A makes B build a ramp."
    expect remark(window.press("t")) == "Tip 3 of 3: [→]→E↑↑E↓↓↓↓↓↓.↑↑←.....→→→→→→↑↑↑→→→↑→→"
    untipped = window.press("t")
    expect remark(untipped) == introduction and untipped.contains("Turn 0 ")
  })
}

test "the second T gives this hill's own tip" {
  expect screen_after("1tt").contains("Stand on A")
  expect screen_after("4tt").contains("Dam the gully")
}

test "a wild hill's second tip says what to cover for each crossing, in order" with scenarios {
  with_window((edit window) => {
    expect remark(window.press("81\rtt"))
      == "Tip 2 of 3: First stand on I, so that F builds a ramp. "
        + "Next cap H, then stand on E, so that C builds a ramp."
  })
}

test "the first two tips last until she moves, undoes, restarts or leaves, and then begin again" {
  keys = each("d", "e", "u", "r", "q1", "q2") + each("", "t")
  expect screen_after("1d{each("t", "tt")}{keys}") == screen_after("1d{keys}")
}

test "after a turn, T begins again at the first tip" with scenarios {
  with_window((edit window) => {
    expect remark(window.press("1tt t")) == "Tip 1 of 3: The par solution walks on mud from B."
  })
}

test "T does nothing after a win" {
  keys = each("", "u", "r")
  expect screen_after("1{solutions[0]}ttt{keys}") == screen_after("1{solutions[0]}{keys}")
}

test "the third tip has a character for each turn, and at most 60 to a row" {
  expect remark_rows(screen_after("7ttt..dse")) == [
    "Tip 3 of 3: ..→↓E[↑]↑↑E→↓↓↓↓↓......↑↑↑↑↑←E→→→→→E↓↓↓E↓↓↓←.↑↑→→E↑↑↑→→↓→↑→→↓.",
    "↓←←↓↓↓→→",
    "",
  ]
}

test "the third tip's brackets follow her through every turn of every solution" {
  number = each(0..solutions.size)
  symbols = levels.all[number].solution.map(action => "{symbol(action)}")
  var player = Player.new()
  _ = player.press("{number + 1}ttt")
  for turn, key in solutions[number].char_list() {
    shown = remark_rows(player.press("").text())[..2].join("")
    (done, left) = (symbols[..turn].join(""), symbols[turn + 1..].join(""))
    expect shown.starts_with("Tip 3 of 3: {done}[{symbols[turn]}]{left}")
    _ = player.press("{key}")
  }
}

test "without color, the third tip brackets her next move for as long as she follows it"
    with scenarios {
  with_window("NO_COLOR=1", (edit window) => {
    expect remark(window.press("1ttt")) == "Tip 3 of 3: [↑]→→→......→→→→↓→→→→→↓"
    expect remark(window.press(up_key + right_key + right_key))
      == "Tip 3 of 3: ↑→→[→]......→→→→↓→→→→→↓"
    expect remark(window.press(left_key)) == "Tip 3 of 3: ↑→→→......→→→→↓→→→→→↓"
    expect remark(window.press("u")) == "Tip 3 of 3: ↑→→[→]......→→→→↓→→→→→↓"
    expect remark(window.press("r")) == "Tip 3 of 3: [↑]→→→......→→→→↓→→→→→↓"
  })
}

test "no move is in brackets once she has strayed, even if her later turns match" {
  expect remark_rows(screen_after("1ttt" + each("d", ".ddd", "wdddd", ".".repeat(22))))
    == ["Tip 3 of 3: ↑→→→......→→→→↓→→→→→↓", "", ""]
}

test "the brackets count the turns that she took before asking, and an undone restart" {
  expect remark_rows(screen_after(each("1wdttt", "1wdtttru", "1twdttt??")))
    == ["Tip 3 of 3: ↑→[→]→......→→→→↓→→→→→↓", "", ""]
}

// The key that a player would press for each of the third tip's symbols.
table key_shown_for(action: Action) -> Str {
  :walk(:north) => up_key
  :walk(:east)  => right_key
  :walk(:south) => down_key
  :walk(:west)  => left_key
  :wait         => "."
  :stone        => "E"
}

// Reads the third tip off the screen, plays it, and returns its length.
fn Window.follow_tip(edit self) -> Size {
  tip = remark(@press("ttt"))
  expect tip.starts_with("Tip 3 of 3: [")
  moves = moves_left(tip) else panic("no move is in brackets")
  screen = @press(moves.map(action => "{key_shown_for(action)}").join(""))

  // A refused move would have taken no turn.
  expect screen.contains("That took {moves.size} turns, right on par.")
  expect screen.contains("Your notebook says")
  moves.size
}

test "the third tip wins a wild hill, and the menu then gives her score" with scenarios {
  (number, key) = each((42, "q"), (999, "\r"))
  with_window((edit window) => {
    _ = window.press("8{number}\r")
    par = window.follow_tip()
    menu = window.press(key)
    expect shows(menu, "@ 8. Wild hills ({number})", menu_keys)
    expect menu_entry(menu, 8).contains("par {par}   won in {par}")
  })
}

test "the third tip goes when she presses T, wins or leaves" {
  keys = each("q1", "q2", "q2q1", "{solutions[0]}u", "{solutions[0]}r", "{solutions[0]}\r")
  expect screen_after("1ttt{keys}") == screen_after("1{keys}")
  expect screen_after("1tttw{each("", "a")}t") == screen_after("1w")
  expect screen_after("1tttwtt") == screen_after("1wt")
}

test "a refusal takes the third tip's place until her next move" {
  expect screen_after("1tttwa") == screen_after("1wa")
  key = each("d", "u", "r")
  expect screen_after("1tttwa{key}") == screen_after("1tttw{key}")
}

// The row under a third tip that fits in one.
fn under_tip(screen: Str) -> Text {
  expect remark(screen).starts_with("Tip 3 of 3: ")
  remark_rows(screen)[1]
}

test "a refusal hides the third tip and its warning until she moves, even after the guide"
    with scenarios {
  with_window((edit window) => {
    for keys in ["6ttt{solutions[5][..30]}e", "?x"] {
      refused = window.press(keys)
      expect remark(refused) == "There's no stone here. Stand on one to pick it up."
      expect refused.contains("Turn 30 ")
    }

    moved = window.press(right_key)
    expect moved.contains("Turn 31 ")
    expect under_tip(moved) == "The hill has run out of mud. Keep following the tip."
  })
}

test "if the mud runs out, she's told to keep following the tip, unless she strays" with scenarios {
  with_window((edit window) => {
    following = under_tip(window.press("6ttt" + solutions[5][..30]))
    expect following == "The hill has run out of mud. Keep following the tip."
    expect under_tip(window.press(" ")) == "The hill has run out of mud."
    expect under_tip(window.press("u")) == following
  })
}

test "if she's hemmed in, she's told to keep following the tip, until she puts it away"
    with scenarios {
  with_window((edit window) => {
    expect under_tip(window.press("8516\rttt" + wild_solution(516)[..10]))
      == "You're hemmed in. Keep following the tip."
    expect remark(window.press("t"))
      == "You're hemmed in. If waiting doesn't open a way out, press U to undo."
  })
}

test "the third tip doesn't hide a warning, even when it takes two rows" {
  var hills = copy levels.all
  hills[6].deep_mud = 0
  expect remark_rows(screen_after("7tttd", hills: hills))[2] == "The hill has run out of mud."
  expect remark_rows(screen_after("4tttdsedsdeawwwwwdddddsa" + ".".repeat(12)))[1]
    == "You're hemmed in."
}

test "she's told to keep following the third tip, even when it takes two rows" {
  // Once The Leak has run out of mud, waiting only makes its solution longer.
  var hills = copy levels.all
  solution = hills[5].solution
  hills[5].solution = solution[..30] + List.filled(30, Action.wait) + solution[30..]
  expect remark_rows(screen_after("6ttt" + solutions[5][..30], hills: hills))[2]
    == "The hill has run out of mud. Keep following the tip."
}
