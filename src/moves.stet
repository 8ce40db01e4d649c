// The notation that solutions are written in.
import ./game { Action }

// Moves are written as the keys that make them: w, a, s and d walk, e moves a stone, and . waits.
pub fn actions(keys: Str) -> List<Action> {
  keys.char_list().map(key => match key {
    'w' => Action.walk(:north)
    'd' => :walk(:east)
    's' => :walk(:south)
    'a' => :walk(:west)
    'e' => :stone
    '.' => :wait
    else => panic("that key isn't a move")
  })
}
