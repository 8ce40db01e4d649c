// A player's time on one hill: the game so far, the notes on it, and the way back.
import ./forecast { KnownAmounts, Marks }
import ./game { Action, Game }
import ./links { Links }
import ./notes { Rhythms }

pub type Attempt {
  start: Game,
  pub readonly game: Game,
  pub readonly rhythms: Rhythms,
  // The plumbing never changes, so what she has learned outlasts an undo or a restart.
  pub readonly links: Links,
  pub readonly known_amounts: KnownAmounts,
  pub readonly fewest_turns: Size? = none,
  // Undo replays these from the start, which is far smaller than keeping every turn's game.
  pub readonly actions: List<Action> = [],
  // The actions that each restart threw away, so that a restart can be undone too.
  abandoned: List<List<Action>> = [],
}
  // Undo and restart replace the game, so Game's own claims don't cover them.
  claim @game.could_follow(@start)
  claim every method { identical(@start, old @start) }
  // Her notes never link two vents that aren't connected, and never lose a link.
  claim @links.are_true_of(@game.hill.plumbing())
  claim every method { @links.includes(old @links) }

pub fn Attempt.new(start: Game) -> Attempt {
  Attempt {
    start,
    game: start,
    rhythms: Rhythms.new(start),
    links: Links.new(),
    known_amounts: KnownAmounts.new(),
  }
}

pub fn Attempt.marks(self) -> Marks { forecast.marks(@known_amounts, @game) }

// Whether her turns so far are the first of this solution's.
pub fn Attempt.is_following(self, solution: [Action]) -> Bool {
  solution.first_items(@actions.size) == @actions
}

pub fn Attempt.play(edit self, action: Action) {
  claim terminates
  claim if fails { identical(self, old self) }
  claim if succeeds { @links.are_up_to_date(@game) }
  claim if succeeds { @game.turn == old @game.turn + 1 }
  claim if succeeds { @rhythms.adds_turn_to(old @rhythms, notes.sightings(@game)) }

  @game.play(action)
  @actions.push(action)
  @rhythms.observe(@game)
  @links.observe(@game)
  @known_amounts.observe(@game)
  if @game.is_won() {
    @fewest_turns = min(@game.turn, @fewest_turns else @game.turn)
  }
}

pub fn Attempt.restart(edit self) {
  if @actions.is_empty() { return }
  @abandoned.push(@actions)
  @replay([])
}

// Takes back the latest turn or restart, if there is one.
pub fn Attempt.undo(edit self) {
  if @actions.pop() is not none {
    @replay(@actions)
  } else if @abandoned.pop() is some(actions) {
    @replay(actions)
  }
}

fn Attempt.replay(edit self, actions: [Action]) {
  @game = @start
  @rhythms = Rhythms.new(@start)
  @actions.clear()
  for action in actions {
    @play(action) catch _ { panic("an action that was accepted before is refused now") }
  }
}
