// Finds a short solution to a draft, by trying each order and each way of covering its vents.
import ./draft { Crossing }
import ./game { Action, Game }
import ./grid { Spot }
import ./routes

// What she does for one crossing: she caps these vents in order, and then may stand on one more.
pub data Stage { crossing: Crossing, capped: List<Spot> = [], stood_on: Spot? = none }

pub data Solution { actions: List<Action>, stages: List<Stage> }

// A solution in the making. Every move has been played, on `game`.
data Trial { game: Game, actions: List<Action> = [], stages: List<Stage> = [] }

data Search { most_turns: Int, best: Solution? = none }

// A trial has met a refusal, or can no longer beat the best so far.
type DeadEnd {}

pub fn solve(start: Game, crossings: [Crossing], most_turns: Int) -> Solution? {
  var search = Search { most_turns }
  search.cross(Trial { game: start }, crossings)
  best = try search.best
  Solution { ..best, actions: without_idle_waits(start, best.actions) }
}

fn Search.cross(edit self, trial: Trial, crossings: [Crossing]) {
  if crossings.is_empty() {
    return @finish(trial) catch _ {}
  }

  for crossing in crossings {
    @cover(trial, Stage { crossing }, crossings.filter(other => other != crossing))
  }
}

fn Search.finish(edit self, take trial: Trial) {
  trial.walk_to(trial.game.notebook, @most_turns)
  @most_turns = trial.actions.size - 1
  @best = Solution { actions: trial.actions, stages: trial.stages }
}

// Covers the rest of a stage's rivals, and goes on to the `later` crossings.
fn Search.cover(edit self, trial: Trial, stage: Stage, later: [Crossing]) {
  uncovered = stage.crossing.rivals.filter(vent => not stage.capped.has(vent))
  if uncovered.size <= 1 {
    @close(trial, Stage { ..stage, stood_on: uncovered.first() }, later) catch _ {}
  }

  for stone in trial.game.stones.filter(stone => not stage.capped.has(stone)) {
    var carrying = copy trial
    carrying.use_stone_at(stone, @most_turns) catch _ { continue }
    for vent in uncovered {
      var capped = copy carrying
      capped.use_stone_at(vent, @most_turns) catch _ { continue }
      var next = copy stage
      next.capped.push(vent)
      @cover(capped, next, later)
    }
  }
}

// If stones cover every rival, she can get on with the next thing while the mud builds.
fn Search.close(edit self, take trial: Trial, stage: Stage, later: [Crossing]) {
  if stage.stood_on is some(vent) {
    trial.walk_to(vent, @most_turns)
    trial.wait_for(stage.crossing, @most_turns)
  }

  trial.stages.push(stage)
  @cross(trial, later)
}

fn Trial.play(edit self, action: Action, most_turns: Int) {
  if @actions.size >= most_turns { fail DeadEnd {} }
  @game.play(action) catch _ { fail DeadEnd {} }
  @actions.push(action)
}

fn Trial.walk_to(edit self, goal: Spot, most_turns: Int) {
  // She still has to get from there to the notebook.
  spare_turns = most_turns - @actions.size - goal.distance(@game.notebook)
  route = routes.quickest(@game, goal, spare_turns) else fail DeadEnd {}
  for action in route { @play(action, most_turns) }
}

fn Trial.use_stone_at(edit self, spot: Spot, most_turns: Int) {
  @walk_to(spot, most_turns)
  @play(:stone, most_turns)
}

// Waits until the way has been built, though it may still be wet.
fn Trial.wait_for(edit self, crossing: Crossing, most_turns: Int) {
  while not routes.spread(routes.only(crossing.from), @game.hill.ground)[crossing.to.index()] {
    @play(:wait, most_turns)
    while @game.hill.flows.is_empty() { @play(:wait, most_turns) }
  }
}

pub fn wins(start: Game, actions: [Action]) -> Bool {
  var game = copy start
  for action in actions {
    game.play(action) catch _ { return false }
  }

  game.is_won()
}

fn without_idle_waits(start: Game, take actions: List<Action>) -> List<Action> {
  while with_fewer_waits(start, actions) is some(shorter) { actions = shorter }
  actions
}

// Leaves out one wait, or several in a row, if the rest still wins. Several may go where one can't,
// since the vents keep a rhythm.
fn with_fewer_waits(start: Game, actions: [Action]) -> List<Action>? {
  for first in 0..actions.size {
    if first > 0 and actions[first - 1] is :wait { continue }
    for last in first..actions.size {
      if actions[last] is not :wait { break }
      shorter = actions[..first] + actions[last + 1..]
      if wins(start, shorter) { return shorter }
    }
  }

  none
}
