// The plumbing is the puzzle's secret. These tests type the same keys into the real program and
// into a twin with other plumbing. Until the two hills do something different above ground, or she
// wins, the screens have to be the same in every cell and color.
import ./game { Game }
import ./ground { Flow, Ground }
import ./helpers { drawn_keys, solutions, wandering_keys }
import ./layout { ChamberPlan }
import ./levels
import ./player { Player }
import ./app

// All that the screen may tell her about a hill. It's in sets, which have no order to give away.
data Evidence {
  ground: Ground,
  flows: Set<Flow>,
  bubbling: Set<Char>,
  eruptions: Set<(Char, Size)> = Set(),
  knocks: Set<(Char, Char)> = Set(),
  deep_mud: Size,
  is_spent: Bool,
}

fn Evidence.of(game: Game) -> Evidence {
  hill = game.hill
  var evidence = Evidence {
    ground: hill.ground,
    flows: Set.of(hill.flows),
    bubbling: Set.of(hill.chambers.flat_map(chamber => chamber.bubbling).map(vent => vent.name)),
    deep_mud: hill.deep_mud,
    is_spent: hill.is_spent(),
  }

  for eruption in hill.chambers.filter_map(chamber => chamber.eruption) {
    evidence.eruptions.add((eruption.vent.name, eruption.units))
    for vent in eruption.knocks { evidence.knocks.add((eruption.vent.name, vent.name)) }
  }

  evidence
}

type Plans = List<ChamberPlan>

// Each twin differs in just one way, so that it can go on looking the same for a while.
fn twins(plans: Plans) -> List<Plans> {
  var found = List<Plans>()
  found.push(plans.reversed())
  for i, plan in plans {
    found.push(with_plan(plans, i, ChamberPlan { ..plan, capacity: plan.capacity + 1 }))
    found.push(with_plan(plans, i, ChamberPlan { ..plan, inflow: plan.inflow + 1 }))
    for at in 1..plan.vents.size {
      (before, vent, after) = (plan.vents[..at], plan.vents[at..=at], plan.vents[at + 1..])
      eased = "{before[..at - 1]}{vent}{before[at - 1..]}{after}"
      found.push(with_plan(plans, i, ChamberPlan { ..plan, vents: eased }))
      without = with_plan(plans, i, ChamberPlan { ..plan, vents: before + after })
      found.append(ways_to_connect(vent, without))
    }
  }

  found.filter(twin => twin != plans)
}

fn with_plan(take plans: Plans, at: Size, take plan: ChamberPlan) -> Plans {
  plans[at] = plan
  plans
}

// A vent can be the hardest of any chamber, or have one to itself.
fn ways_to_connect(vent: Str, plans: Plans) -> List<Plans> {
  var ways: List<Plans> = [plans + [ChamberPlan { vents: vent, capacity: 9 }]]
  for i, plan in plans {
    ways.push(with_plan(plans, i, ChamberPlan { ..plan, vents: plan.vents + vent }))
  }

  ways
}

// Gives one hill the twin's plumbing, and returns how many keys were typed while that was a secret.
fn compare_screens(number: Size, twin: Plans, keys: Str) -> Size {
  var hills = copy levels.all
  hills[number].chambers = twin
  var real = Player.new(), other = Player.new(hills: hills)
  for typed, key in keys.char_list() {
    (screen, other_screen) = (real.press("{key}"), other.press("{key}"))
    game = real.app.attempts[:named(number)].game
    if game.is_won() or Evidence.of(game) != Evidence.of(other.app.attempts[:named(number)].game) {
      return typed
    }

    expect screen.runs() == other_screen.runs()
    real.session.advance(250ms)
    other.session.advance(250ms)
  }

  keys.size
}

test "no screen on the way to a win depends on plumbing that hasn't shown itself" {
  number = each(0..solutions.size)
  opening = "??{number + 1}ttt??"
  twin = each(twins(levels.all[number].chambers))
  expect compare_screens(number, twin, opening + solutions[number]) >= opening.size
}

test "no screen after she strays depends on plumbing that hasn't shown itself" (
  number: app.LevelIndex,
  choice: u8,
  followed: u8,
  strayed: List<u8>,
) {
  typed = drawn_keys(strayed, wandering_keys)
  others = twins(levels.all[number].chambers)
  start = "{number + 1}{solutions[number].first_bytes(followed % solutions[number].size)}"
  expect compare_screens(number, others[choice % others.size], start + typed) >= 1
}

test "watching alone never tells her which chamber a quiet vent belongs to" {
  keys = "3" + ".".repeat(30)
  twin: Plans = [
    ChamberPlan { vents: "CBA", capacity: 3 },
    ChamberPlan { vents: "ED", capacity: 5 },
  ]
  expect compare_screens(2, twin, keys) == keys.size
}

// The twin draws as much deep mud as the real hill, and B first bubbles on the same turn.
test "the marks don't tell how much a vent gives before it erupts" {
  twin: Plans = [
    ChamberPlan { vents: "B", capacity: 3 },
    ChamberPlan { vents: "DAC", capacity: 10, inflow: 2 },
  ]
  expect compare_screens(5, twin, "6....") == "6...".size
}

test "the order of the chambers stays hidden until the winning step" {
  keys = "7" + solutions[6]
  expect compare_screens(6, levels.all[6].chambers.reversed(), keys) == keys.size - 1
}

test "winning one hill gives nothing away about the next" {
  keys = "1{solutions[0]}\r"
  expect compare_screens(1, [ChamberPlan { vents: "BAC", capacity: 9 }], keys) == keys.size
}
