// There are few enough wild hills to test every one.
import ./game { Action, Game }
import ./grid { Spot }
import ./helpers { keys_for }
import ./model
import ./notes
import ./patience

fn check_contents(game: Game) {
  sizes = game.hill.plumbing().map(pipes => pipes.vents.size)
  expect sizes.size is 2..=3 and sizes.sum() is 4..=9 and sizes.any(size => size >= 3)
  expect game.stones.size is 1..=3

  vents = notes.sightings(game).sorted_by(vent => (vent.spot.column, vent.spot.row))
  expect vents.map(vent => "{vent.name}").join("") == "ABCDEFGHI"[..vents.size]

  terrain = game.hill.ground
  land = grid.spots.filter(spot => terrain.at(spot).is_firm())
  climbs = land.flat_map(from => {
    from.neighbors()
      .filter(to => land.has(to))
      .map(to => terrain.at(to).rock - terrain.at(from).rock)
  })

  expect terrain.tiles.count(tile => tile.surface() is :water) >= 6
  expect climbs.count(climb => climb == 1) >= 15 and climbs.count(climb => climb > 1) >= 5
}

// The game after each turn, as far as the first move that's refused.
fn replay(take start: Game, actions: [Action]) -> List<Game> {
  var game = start, turns = List<Game>()
  for action in actions {
    game.play(action) catch _ { break }
    turns.push(game)
  }

  turns
}

fn check_par(hill: Level) {
  start = hill.start()
  turns = replay(start, hill.solution)
  expect hill.par() is 20..=120 and turns.size == hill.par() and turns[turns.size - 1].is_won()
  model.check_against_model(start, hill.solution)
  for turn, action in hill.solution {
    if action is not :wait { continue }
    rest = replay(if turn == 0 { start } else { turns[turn - 1] }, hill.solution[turn + 1..])
    expect not rest.any(game => game.is_won())
  }
}

// She does what the second tip says, in its order, and each builder that it names then erupts.
fn check_second_tip(hill: Level) {
  start = hill.start()
  spots = Map.of(notes.sightings(start), vent => ("{vent.name}", vent.spot))
  turns = replay(start, hill.solution)
  var now = 0, covered = List<Spot>(), builders = List<Text>(), previous = ""
  for word in hill.second_tip.replace(",", "").words() {
    if spots.get(word) is some(vent) {
      if previous == "that" {
        expect turns.any(game => game.hill.chambers.any(chamber => {
          chamber.eruption?.vent.spot == vent
            and covered.all(
              spot => chamber.eruption?.knocks.any(other => other.spot == spot) == true
            )
        }))

        builders.push(word)
        covered.clear()
      } else {
        expect previous is "cap" | "on"
        delay = turns[now..].find_where(
          game => game.geologist == vent and game.stones.has(vent) == (previous == "cap")
        )
        now += delay else panic("she doesn't cover {word}")
        covered.push(vent)
      }
    }

    previous = word
  }

  // With its heading, it then fits in the three rows that it has.
  expect hill.second_tip.size <= 2 * 78
  expect builders.sorted().join("") == hill.trodden_vents
  expect hill.second_tip.count("cap ") * 2 == hill.solution.count(action => action is :stone)
}

// The mud that her boots touch is from the vents of the first tip, and each has built what the
// second says that it does.
fn check_structures(hill: Level) {
  var before = hill.start(), top_mud = Map<Spot, Char>(), trodden = Set<Char>(), built = Set<Text>()
  for game in replay(before, hill.solution) {
    for (here, there) in [(before.geologist, game.geologist), (game.geologist, before.geologist)] {
      name = top_mud.get(here) else continue
      (rock, other_rock) = (game.hill.ground.at(here).rock, game.hill.ground.at(there).rock)
      trodden.add(name)
      if rock == 0 { built.add("{name} builds a bridge") }
      if other_rock > rock + 1 and other_rock > 2 { built.add("{name} builds a ramp") }
    }

    for flow in game.hill.flows {
      vent = notes.sightings(game).first_where(vent => vent.spot == (flow.passed + [flow.end])[0])
      top_mud[flow.end] = vent?.name else panic("mud came from nowhere")
    }

    before = game
  }

  expect (hill.name, trodden) == (hill.name, Set.of(hill.trodden_vents.char_list()))
  expect (hill.name, built.count(words => hill.second_tip.contains(words)))
    == (hill.name, trodden.size)
}

test "every wild hill has what it should, is won in par as its tips say, and isn't won by waiting" {
  set_time_limit(120s)
  batch = each(0..27)
  for number in 37 * batch + 1..=37 * batch + 37 {
    hill = level(number)
    expect hill.name == "Wild hill {number}" and hill.introduction == introduction
    check_contents(hill.start())
    check_par(hill)
    check_second_tip(hill)
    check_structures(hill)
    patience.check_waiting(hill)
    expect patience.check_timing_fails(hill.start()) > 1
  }
}

test "a wild hill agrees with the model after she strays" (
  number: Number,
  followed: u8,
  strayed: List<Action>,
) {
  hill = level(number)
  model.check_against_model(hill.start(), hill.solution.first_items(followed) + strayed)
}

// If this fails after a change to how hills are made, players' numbers no longer mean what they
// did.
test "no two have the same ground, and each number gives the hill that it always has" {
  set_time_limit(5m)
  var grounds = Set<List<Int>>(), checksum = 0
  for number in 1..=count {
    hill = level(number)
    grounds.add(hill.start().hill.ground.tiles.map(tile => tile.height()))
    record = "{hill.map} {hill.chambers} {hill.deep_mud} {keys_for(hill.solution)}"
    for byte in record.bytes { checksum = (checksum * 257 + byte) % 1_000_000_007 }
  }

  expect grounds.size == 999
  expect checksum == 593_100_130
}

type Feature = bridge | ramp | two_chambers | stone | travels(Direction)

fn features(hill: Level) -> Set<Feature> {
  start = hill.start()
  var found = Set<Feature>(), before = start
  for game in replay(start, hill.solution) {
    (from, to) = (before.hill.ground.at(before.geologist), game.hill.ground.at(game.geologist))
    if to.rock == 0 { found.add(:bridge) }
    if from.rock > 0 and from.mud > 0 and to.rock > from.rock + 1 { found.add(:ramp) }
    if before.is_carrying and not game.is_carrying { found.add(:stone) }
    before = game
  }

  trodden = hill.chambers.count(
    plan => hill.trodden_vents.char_list().any(name => plan.vents.contains("{name}"))
  )
  if trodden >= 2 { found.add(:two_chambers) }

  (across, down) =
    (start.notebook.column - start.geologist.column, start.notebook.row - start.geologist.row)
  heading =
    Direction.all.max_by(way => way.across * across + way.down * down) else panic("no directions")
  found.add(:travels(heading))
  found
}

test "the first hundred aren't one puzzle in disguise" {
  set_time_limit(120s)
  var counts = Map<Feature, Int>()
  for number in 1..=100 {
    for feature in features(level(number)) { counts.increment(feature) }
  }

  expect counts[:bridge] >= 25 and counts[:ramp] >= 25 and counts[:two_chambers] >= 25
  expect counts[:stone] >= 50
  for direction in Direction.all { expect counts.has(:travels(direction)) }
}

test "a hill isn't fair if its solution loses or is too long or short, or if it opens by itself" {
  var hill = levels.all[0]
  expect is_fair(hill)
  match each(0..4) {
    0 => _ = hill.solution.pop()
    1 => hill.solution = List.filled(100, Action.wait) + hill.solution
    2 => hill.map = hill.map.replace("3!", "3.").replace("1B 4.", "1B 4!")
    else => hill.chambers[0].vents = "BA"
  }

  expect not is_fair(hill)
}
