// The marks, as the real program shows them.
import server/scenarios
import ./helpers { Place, solutions, wild_solution }
import ./screens { tile_at, tiles_with }
import ./window { left_key, right_key, terminals, up_key, with_window }

// The marked tiles, on a screen whose marks should all be ×.
fn marked(screen: Str) -> List<Place> {
  places = tiles_with(screen, '×')
  expect screen.count("×") == places.size and tiles_with(screen, '?') == []
  places
}

test "a sinkhole's mark follows her turns, an undo and a restart" with scenarios {
  with_window((edit window) => {
    bubbling = window.press("1" + " ".repeat(9))
    expect bubbling.contains("A is bubbling.") and marked(bubbling) == [(4, 2)]
    erupting = window.press(" ")
    expect erupting.contains("A hiccups") and marked(erupting) == []
    expect marked(window.press("u")) == [(4, 2)]
    expect marked(window.press("r")) == []
  })
}

const second_pile: List<Place> = [(8, 3), (7, 4), (8, 4), (8, 5)]

test "on every terminal, the marked tiles keep their heights, and then get wet" with scenarios {
  with_window(each(terminals), (edit window) => {
    bubbling = window.press("1" + up_key + right_key.repeat(3) + " ".repeat(5))
    expect bubbling.contains("Turn 9 ") and marked(bubbling) == second_pile
    expect second_pile.map(place => tile_at(bubbling, place)[3]) == ['1', '1', '2', '2']
    erupting = window.press(" ")
    expect tiles_with(erupting, '≈') == second_pile and marked(erupting) == []
  })
}

test "covering a bubbling vent moves the marks to the next" with scenarios {
  with_window((edit window) => {
    open = window.press("1" + up_key + right_key.repeat(3) + " " + left_key + " ".repeat(8))
    expect open.contains("Turn 14 ") and marked(open) == [(4, 2)]
    covered = window.press(right_key)
    expect covered.contains("oø") and covered.contains("B is bubbling.")
    expect marked(covered) == second_pile
  })
}

test "water is marked where mud would land in it" with scenarios {
  with_window((edit window) => {
    expect marked(window.press("2" + solutions[1][..23]))
      == [(7, 4), (8, 4), (9, 4), (10, 5), (9, 6)]
  })
}

test "the marks go around a stone, and leave out where the mud only runs" with scenarios {
  with_window((edit window) => {
    screen = window.press("4" + solutions[3][..27] + " ".repeat(4))
    expect screen.contains("Turn 31 ") and tiles_with(screen, '●') == [(7, 3)]
    expect marked(screen) == [(6, 1), (7, 1), (7, 2), (8, 2), (8, 3), (7, 6)]
  })
}

test "on a wild hill, two vents that bubble together are both marked" with scenarios {
  with_window((edit window) => {
    screen = window.press("842\r" + " ".repeat(9))
    expect screen.contains("A is bubbling. E is bubbling.")
    expect marked(screen) == [(2, 3), (11, 5)]
  })
}

test "on every terminal, a vent's mark is ? until she knows how much it gives" with scenarios {
  with_window(each(terminals), (edit window) => {
    unknown = window.press("1" + up_key + right_key.repeat(3))
    expect tiles_with(unknown, '?') == [(8, 5)] and tiles_with(unknown, '×') == []
    known = window.press(" u")
    expect marked(known) == [(8, 4), (7, 5), (8, 5), (8, 6)]
  })
}

test "two vents whose amounts she doesn't know each get a ?" with scenarios {
  with_window((edit window) => {
    screen = window.press("1" + up_key + right_key.repeat(3) + left_key)
    expect tiles_with(screen, '?') == [(4, 2), (8, 5)] and tiles_with(screen, '×') == []
  })
}

test "a tile that would get both marks gets ?" with scenarios {
  with_window((edit window) => {
    screen = window.press("8570\r" + wild_solution(570)[..11])
    expect screen.contains("A is bubbling. C is bubbling.")
    expect tiles_with(screen, '×') == [(1, 1), (1, 2)] and tiles_with(screen, '?') == [(3, 3)]
  })
}
