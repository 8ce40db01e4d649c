import ./helpers { yard_after, yard_game }
import ./moves

const winning_keys = "d..d..dd"

fn Attempt.press(edit self, keys: Str) {
  for action in moves.actions(keys) { @play(action) }
}

type Step = act(Action) | restart

test "undo retraces every turn and restart" (steps: List<Step>) {
  var attempt = Attempt.new(yard_game()), past = List<(Game, Rhythms)>()
  for step in steps {
    before = (attempt.game, attempt.rhythms)
    match step {
      :act(action) => attempt.play(action) catch _ {}
      :restart => attempt.restart()
    }

    if attempt.game != before.0 { past.push(before) }
  }

  while past.pop() is some(before) {
    attempt.undo()
    expect (attempt.game, attempt.rhythms) == before
  }

  attempt.undo()
  expect attempt.game == yard_game()
}

test "links outlast an undo and a restart" {
  var attempt = Attempt.new(yard_game())
  attempt.press("d..")
  attempt.undo()
  expect attempt.game == yard_after("d.")
  attempt.restart()
  expect attempt.game == yard_game() and attempt.links.groups == [['A', 'B']]
}

test "the quickest win is kept" {
  var attempt = Attempt.new(yard_game())
  for (delay, fewest) in [("...", 11), ("", 8), ("...", 8)] {
    attempt.press(delay + winning_keys)
    expect attempt.fewest_turns == fewest
    attempt.restart()
  }
}
