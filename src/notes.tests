import ./game { Action }
import ./helpers { yard_game }
import ./moves { actions }
import ./links { Links }

fn notes_after(keys: Str) -> (Rhythms, Links) {
  var game = yard_game(), rhythms = Rhythms.new(game), links = Links.new()
  for action in actions(keys) {
    game.play(action)
    rhythms.observe(game)
    links.observe(game)
  }

  (rhythms, links)
}

test "stepping on a bubbling vent shows where its mud goes instead" {
  (rhythms, links) = notes_after("..d..")
  expect rhythms.by_vent.get('A') == [:quiet, :quiet, :bubbling, :rattling, :knocking, :covered]
  expect rhythms.by_vent.get('B') == [:quiet, :quiet, :quiet, :bubbling, :erupting, :quiet]
  expect links.groups == [['A', 'B']]
}

test "watching fills the chart, but gives no link away" {
  (rhythms, links) = notes_after(".".repeat(50))
  expect rhythms.by_vent.keys() == ['A', 'B', 'C', 'D', 'E']
  expect rhythms.by_vent.values().all(signs => signs.size == charted_turns)
  expect links.groups.is_empty()
}

test "a vent is always seen to bubble on the turn before it erupts" (moves: List<Action>) {
  var game = yard_game()
  for action in moves {
    before = sightings(game)
    game.play(action) catch _ { continue }
    for i, sighting in sightings(game) {
      if sighting.sign is :erupting { expect before[i].sign is :bubbling | :rattling }
    }
  }
}

test "a full chart has the latest twenty turns, in order" {
  (rhythms, _) = notes_after(".".repeat(25))
  beat: List<Sign> = [:bubbling, :erupting, :quiet]
  expect rhythms.by_vent.get('A') == List.filled(7, beat).join([])[1..]
}
