import ./attempt { Attempt }
import ./helpers { Place, place_of, strip_game }
import ./levels
import ./moves { actions }

fn attempt_after(start: Game, keys: Str) -> Attempt {
  var attempt = Attempt.new(start)
  for key in keys.chars {
    match key {
      'u' => attempt.undo()
      'r' => attempt.restart()
      else => attempt.play(actions("{key}")[0])
    }
  }

  attempt
}

fn marks_after(start: Game, keys: Str) -> List<Place> {
  attempt_after(start, keys).marks().map((spot, _) => place_of(spot)).sorted()
}

fn first_hill_after(keys: Str) -> List<Place> { marks_after(levels.all[0].start(), keys) }

// Where the four units of B's first eruption land.
const first_pile: List<Place> = [(7, 5), (8, 4), (8, 5), (8, 6)]

test "until she knows how much a vent gives, only its first unit is marked" {
  expect first_hill_after("wddd") == [(8, 5)]
}

test "another vent's eruption doesn't tell her a vent's amount, as they might not be connected" {
  expect first_hill_after(".....wddd") == [(8, 5)]
}

test "a vent's own eruption tells her its amount, and that outlasts an undo and a restart" {
  expect first_hill_after("wddd." + each("u", "rwddd")) == first_pile
}

test "a knock tells her a vent's amount, and that outlasts a restart" {
  // She's standing on B when A erupts for the second time.
  expect first_hill_after("sddddddd..rwddd") == first_pile
}

test "the notebook tells her every vent's amount" {
  expect attempt_after(strip_game("1@ 1! 1A 1B", "AB"), "d").known_amounts.vents
    == Set.of(['A', 'B'])
}

test "a vent that's covered has no marks, though it still bubbles" {
  expect first_hill_after(".wdd") == [(4, 2)] and first_hill_after(".wddd") == [(8, 5)]
}

test "two bubbling vents of one chamber are both marked" {
  expect first_hill_after("wddda") == [(4, 2), (8, 5)]
}

test "a tile that would get both marks gets the partial one, whichever chamber comes first" {
  var game = strip_game("1@ 1! 2A () 2B", each("A B", "B A"))
  game.play(:wait)
  (known, mark) = each(("", Mark.partial), ("A", :partial), ("B", :partial), ("AB", :whole))
  expect marks(KnownAmounts { vents: Set.of(known.char_list()) }, game).values() == [mark]
}

test "nothing is marked after a win, though a vent is bubbling" {
  start = strip_game("1@ 1! 1A")
  expect marks_after(start, ".") == [(4, 1)] and marks_after(start, "d") == []
}
