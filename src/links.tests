import ./game { Action }
import ./helpers { yard_game }

test "a link between two groups merges them" {
  var links = Links.new()
  for (a, b) in [('F', 'E'), ('A', 'D'), ('C', 'B'), ('D', 'B')] { links.join(a, b) }
  expect links.groups == [['A', 'B', 'C', 'D'], ['E', 'F']]
}

test "the notes never link vents of different chambers" (moves: List<Action>) {
  var game = yard_game(), links = Links.new()
  for action in moves {
    game.play(action) catch _ { continue }
    links.observe(game)
    for group in links.groups {
      expect group.all(name => name is 'A' | 'B') or group.all(name => name is 'C' | 'D' | 'E')
    }
  }
}
