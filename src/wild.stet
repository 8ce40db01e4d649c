// The wild hills. Each is made from its number alone, by drafting puzzles until one is fit to play.
import ./country { Country, Profile }
import ./dice { Dice }
import ./draft { Draft }
import ./grid { Direction }
import ./levels { Level }
import ./routes
import ./solver { Solution, Stage }
import ./tips

pub const count = 999
pub type Number = Int where 1 <= it <= count

const least_par = 20
const most_par = 120

// With more vents to cover, the solver can take too much of the second that a hill has to show in.
const most_rivals = 4

const introduction =
  "Nobody has surveyed this hill. Watch the vents, cover some to learn how they're "
    + "connected, and let the mud build your way. The mud may run out as you watch, but a restart "
    + "keeps the links you've found."

// Any change to how the dice are used, here or in the modules below, changes the hills that players
// know by number.
pub fn level(number: Number) -> Level uses nothing {
  claim is_fair(result)

  var dice = Dice.new(number)

  // This is chosen just once, or the kinds of hill that are easy to draft would crowd out the rest.
  profile = dice.pick(country.profiles)
  loop {
    heading = dice.pick(Direction.all)
    land = Country.roll(edit dice, profile, heading)
    puzzle = Draft.roll(edit dice, land) else continue
    hill = solved(puzzle, "Wild hill {number}") else continue
    if is_fair(hill) { return hill }
  }
}

// Its solution wins in a fair number of turns, and it doesn't open by itself. That goes for when
// she waits at the start too, where she may turn the mud aside.
fn is_fair(hill: Level) -> Bool {
  start = hill.start()
  least_par <= hill.par() <= most_par
    and solver.wins(start, hill.solution)
    and not routes.may_open_by_itself(start, start.stones)
    and not routes.may_open_by_itself(start, start.covered())
}

fn solved(puzzle: Draft, name: Str) -> Level? {
  start = puzzle.start()
  if not country.is_varied(start.hill.ground) { return none }

  // The solver is slowest when there's nothing to find, so first see if the builders can build.
  rivals = puzzle.crossings.flat_map(crossing => crossing.rivals)
  if rivals.size > most_rivals or not routes.may_open_by_itself(start, rivals) { return none }
  solution = try solver.solve(start, puzzle.crossings, most_par)

  // The tips are only true if she uses each builder's mud as intended, and walks on no other.
  footings = try tips.footings(start, solution.actions)
  if footings.size != puzzle.crossings.size { return none }
  for crossing in puzzle.crossings {
    roles = try footings.get(puzzle.vent_names[crossing.builder])
    if not roles.has(crossing.needs) { return none }
  }

  Level {
    name,
    introduction,
    second_tip: second_tip_for(solution.stages, puzzle),
    trodden_vents: tips.trodden_vents(footings),
    solution: solution.actions,
    deep_mud: puzzle.deep_mud,
    chambers: puzzle.chambers,
    map: puzzle.map,
  }
}

fn second_tip_for(stages: [Stage], puzzle: Draft) -> Text {
  names = puzzle.vent_names
  var sentences = List<Text>()
  for stage in stages {
    var steps = stage.capped.map(vent => "cap {names[vent]}")
    if stage.stood_on is some(vent) { steps.push("stand on {names[vent]}") }
    opening = if sentences.is_empty() { "First" } else { "Next" }
    outcome = "{names[stage.crossing.builder]} builds a {stage.crossing.needs.name}"
    sentences.push("{opening} {steps.join(", then ")}, so that {outcome}.")
  }

  sentences.join(" ")
}
