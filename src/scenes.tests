// These tests run the real main on a simulated terminal.
import server/scenarios
import ./game { Action }
import ./helpers { Place, solutions, wild_solution }
import ./screens {
  bold_heights, menu_entry, menu_keys, moves_left, remark, remark_rows, shows, tile_at, tiles_with,
}
import ./window { Window, down_key, left_key, right_key, terminals, up_key, with_window }

test "on every terminal, the ramp and the notebook turn bold once the mud dries" with scenarios {
  notebook = (13, 5)
  cut_off = Set.of([(8, 3), (7, 4), (8, 4), (8, 5), notebook])
  with_window(each(terminals), (edit window) => {
    _ = window.press("1")
    at_first = bold_heights(window.frame())
    expect at_first.size == 48 and not at_first.has(notebook)

    expect window.press(up_key + right_key.repeat(3) + " ".repeat(8)).contains("Turn 12")
    expect not bold_heights(window.frame()).has_any(cut_off)
    _ = window.press(" ")
    expect bold_heights(window.frame()).has_all(cut_off)
  })
}

test "each T shows the next tip, and a fourth takes them away" with scenarios {
  with_window((edit window) => {
    introduction = remark(window.press("3"))
    expect remark(window.press("t")) == "Tip 1 of 3: The par solution walks on mud from B and D."
    expect remark(window.press("t"))
      == "Tip 2 of 3: Covering C makes D build a bridge. Covering both E and A makes B build a ramp."
    expect remark(window.press("t")) == "Tip 3 of 3: [→]→E↑↑E↓↓↓↓↓↓.↑↑←.....→→→→→→↑↑↑→→→↑→→"
    untipped = window.press("t")
    expect remark(untipped) == introduction and untipped.contains("Turn 0 ")
  })
}

test "a wild hill's second tip says what to cover for each crossing, in order" with scenarios {
  with_window((edit window) => {
    expect remark(window.press("81\rtt"))
      == "Tip 2 of 3: First stand on I, so that F builds a ramp. "
        + "Next cap H, then stand on E, so that C builds a ramp."
  })
}

test "after a turn, T begins again at the first tip" with scenarios {
  with_window((edit window) => {
    expect remark(window.press("1tt t")) == "Tip 1 of 3: The par solution walks on mud from B."
  })
}

test "without color, the last tip brackets her next move for as long as she follows it"
    with scenarios {
  with_window("NO_COLOR=1", (edit window) => {
    expect remark(window.press("1ttt")) == "Tip 3 of 3: [↑]→→→......→→→→↓→→→→→↓"
    expect remark(window.press(up_key + right_key + right_key))
      == "Tip 3 of 3: ↑→→[→]......→→→→↓→→→→→↓"
    expect remark(window.press(left_key)) == "Tip 3 of 3: ↑→→→......→→→→↓→→→→→↓"
    expect remark(window.press("u")) == "Tip 3 of 3: ↑→→[→]......→→→→↓→→→→→↓"
    expect remark(window.press("r")) == "Tip 3 of 3: [↑]→→→......→→→→↓→→→→→↓"
  })
}

// The key that a player would press for each of the third tip's symbols.
table key_shown_for(action: Action) -> Str {
  :walk(:north) => up_key
  :walk(:east)  => right_key
  :walk(:south) => down_key
  :walk(:west)  => left_key
  :wait         => "."
  :stone        => "E"
}

// Reads the last tip off the screen, plays it, and returns its length.
fn Window.follow_tip(edit self) -> Size {
  tip = remark(@press("ttt"))
  expect tip.starts_with("Tip 3 of 3: [")
  moves = moves_left(tip) else panic("no move is in brackets")
  screen = @press(moves.map(action => "{key_shown_for(action)}").join(""))

  // A refused move would have taken no turn.
  expect screen.contains("That took {moves.size} turns, right on par.")
  expect screen.contains("Your notebook says")
  moves.size
}

test "the last tip wins a wild hill, and the menu then gives her score" with scenarios {
  (number, key) = each((42, "q"), (999, "\r"))
  with_window((edit window) => {
    _ = window.press("8{number}\r")
    par = window.follow_tip()
    menu = window.press(key)
    expect shows(menu, "@ 8. Wild hills ({number})", menu_keys)
    expect menu_entry(menu, 8).contains("par {par}   won in {par}")
  })
}

// The marked tiles, on a screen whose marks should all be ×.
fn marked(screen: Str) -> List<Place> {
  places = tiles_with(screen, '×')
  expect screen.count("×") == places.size and tiles_with(screen, '?') == []
  places
}

test "a sinkhole's mark follows her turns, an undo and a restart" with scenarios {
  with_window((edit window) => {
    bubbling = window.press("1" + " ".repeat(9))
    expect bubbling.contains("A is bubbling.") and marked(bubbling) == [(4, 2)]
    erupting = window.press(" ")
    expect erupting.contains("A hiccups") and marked(erupting) == []
    expect marked(window.press("u")) == [(4, 2)]
    expect marked(window.press("r")) == []
  })
}

const second_pile: List<Place> = [(8, 3), (7, 4), (8, 4), (8, 5)]

test "on every terminal, the marked tiles keep their heights, and then get wet" with scenarios {
  with_window(each(terminals), (edit window) => {
    bubbling = window.press("1" + up_key + right_key.repeat(3) + " ".repeat(5))
    expect bubbling.contains("Turn 9 ") and marked(bubbling) == second_pile
    expect second_pile.map(place => tile_at(bubbling, place)[3]) == ['1', '1', '2', '2']
    erupting = window.press(" ")
    expect tiles_with(erupting, '≈') == second_pile and marked(erupting) == []
  })
}

test "covering a bubbling vent moves the marks to the next" with scenarios {
  with_window((edit window) => {
    open = window.press("1" + up_key + right_key.repeat(3) + " " + left_key + " ".repeat(8))
    expect open.contains("Turn 14 ") and marked(open) == [(4, 2)]
    covered = window.press(right_key)
    expect covered.contains("oø") and covered.contains("B is bubbling.")
    expect marked(covered) == second_pile
  })
}

test "water is marked too" with scenarios {
  with_window((edit window) => {
    expect marked(window.press("2" + solutions[1][..23]))
      == [(7, 4), (8, 4), (9, 4), (10, 5), (9, 6)]
  })
}

test "the marks go around a stone, and leave out where the mud only runs" with scenarios {
  with_window((edit window) => {
    screen = window.press("4" + solutions[3][..27] + " ".repeat(4))
    expect screen.contains("Turn 31 ") and tiles_with(screen, '●') == [(7, 3)]
    expect marked(screen) == [(6, 1), (7, 1), (7, 2), (8, 2), (8, 3), (7, 6)]
  })
}

test "on a wild hill, two vents that bubble together are both marked" with scenarios {
  with_window((edit window) => {
    screen = window.press("842\r" + " ".repeat(9))
    expect screen.contains("A is bubbling. E is bubbling.")
    expect marked(screen) == [(2, 3), (11, 5)]
  })
}

test "on every terminal, a vent's mark is ? until she knows how much it gives" with scenarios {
  with_window(each(terminals), (edit window) => {
    unknown = window.press("1" + up_key + right_key.repeat(3))
    expect tiles_with(unknown, '?') == [(8, 5)] and tiles_with(unknown, '×') == []
    known = window.press(" u")
    expect marked(known) == [(8, 4), (7, 5), (8, 5), (8, 6)]
  })
}

test "two vents whose amounts she doesn't know each get a ?" with scenarios {
  with_window((edit window) => {
    screen = window.press("1" + up_key + right_key.repeat(3) + left_key)
    expect tiles_with(screen, '?') == [(4, 2), (8, 5)] and tiles_with(screen, '×') == []
  })
}

test "a tile that would get both marks gets ?" with scenarios {
  with_window((edit window) => {
    screen = window.press("8570\r" + wild_solution(570)[..11])
    expect screen.contains("A is bubbling. C is bubbling.")
    expect tiles_with(screen, '×') == [(1, 1), (1, 2)] and tiles_with(screen, '?') == [(3, 3)]
  })
}

// The row under a third tip that fits in one.
fn under_tip(screen: Str) -> Text {
  expect remark(screen).starts_with("Tip 3 of 3: ")
  remark_rows(screen)[1]
}

test "if the mud runs out, she's told to keep following the tip, unless she strays" with scenarios {
  with_window((edit window) => {
    following = under_tip(window.press("6ttt" + solutions[5][..30]))
    expect following == "The hill has run out of mud. Keep following the tip."
    expect under_tip(window.press(" ")) == "The hill has run out of mud."
    expect under_tip(window.press("u")) == following
  })
}

test "so she is if she's hemmed in, until she puts the tip away" with scenarios {
  with_window((edit window) => {
    expect under_tip(window.press("8516\rttt" + wild_solution(516)[..10]))
      == "You're hemmed in. Keep following the tip."
    expect remark(window.press("t"))
      == "You're hemmed in. If waiting doesn't open a way out, press U to undo."
  })
}

test "a refusal hides the third tip and its warning until she moves, even after the guide"
    with scenarios {
  with_window((edit window) => {
    for keys in ["6ttt{solutions[5][..30]}e", "?x"] {
      refused = window.press(keys)
      expect remark(refused) == "There's no stone here. Stand on one to pick it up."
      expect refused.contains("Turn 30 ")
    }

    moved = window.press(right_key)
    expect moved.contains("Turn 31 ")
    expect under_tip(moved) == "The hill has run out of mud. Keep following the tip."
  })
}

test "on every terminal, a vent between two cliffs shows ≈ until it's dry" with scenarios {
  with_window(each(terminals), (edit window) => {
    expect tile_at(window.press("8282\r" + " ".repeat(6)), (4, 6)) == "▌·C3▙▂≈▂".char_list()
    expect tile_at(window.press("  "), (4, 6)) == "▌·C3▙▂▂▂".char_list()
  })
}
