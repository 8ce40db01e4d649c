// The tips that a stuck player can ask for, from a nudge to the whole answer.
import ./country { Structure }
import ./game { Action, Game }
import ./grid { Spot }
import ./ground
import ./levels { Level }

pub table Tip | number: Int {
  vents       | 1
  covers      | 2
  solution    | 3
}

// What T shows next.
pub table after(shown: Tip?) -> Tip? {
  none            => :vents
  some(:vents)    => :covers
  some(:covers)   => :solution
  some(:solution) => none
}

pub fn Tip.heading(self) -> Text { "Tip {@number} of {Tip.all.size}: " }

// For each vent whose mud she walks on, what that mud serves as, if it's more than just ground.
pub type Footings = Map<Char, Set<Structure>>

// Plays a solution. Returns none if she walks where two vents' mud has mixed, since it's then
// unclear which of them she needs.
pub fn footings(take start: Game, solution: [Action]) -> Footings? {
  var game = start, sources = Map<Spot, Set<Char>>(), found: Footings = Map()
  for action in solution {
    from = game.geologist
    game.play(action) catch _ { panic("a move of the solution is refused") }
    for (here, there) in [(from, game.geologist), (game.geologist, from)] {
      names = sources.get(here) else continue
      [name] = names.keys() else return none
      edit roles = found.get_or_insert(name, Set())
      rock = game.hill.ground.at(here).rock
      if rock == ground.water_level { roles.add(:bridge) }

      // A bank two levels above the water is no cliff, since any bridge leads onto it.
      if game.hill.ground.at(there).rock > max(rock, 1) + 1 { roles.add(:ramp) }
    }

    for eruption in game.hill.chambers.filter_map(chamber => chamber.eruption) {
      for flow in game.hill.flows {
        if (flow.passed.first() else flow.end) == eruption.vent.spot {
          sources.get_or_insert(flow.end, Set()).add(eruption.vent.name)
        }
      }
    }
  }

  found
}

pub fn trodden_vents(found: Footings) -> Text {
  found.keys().sorted().map(name => "{name}").join("")
}

pub fn of_vents(level: Level) -> Text {
  "The par solution walks on mud from {listed(level.trodden_vents.char_list())}."
}

fn listed(names: [Char]) -> Text {
  var text = ""
  for i, name in names {
    if i > 0 {
      text.add(if i == names.size - 1 { " and " } else { ", " })
    }

    text.push_char(name)
  }

  text
}
