// The tips that a stuck player can ask for, from a nudge to the whole answer.
import ./game { Action, Game }
import ./grid { Spot }
import ./levels { Level }

pub table Tip | number: Int {
  vents       | 1
  covers      | 2
  solution    | 3
}

// What T shows next.
pub table after(shown: Tip?) -> Tip? {
  none            => :vents
  some(:vents)    => :covers
  some(:covers)   => :solution
  some(:solution) => none
}

pub fn Tip.heading(self) -> Text { "Tip {@number} of {Tip.all.size}: " }

// The vents whose mud she walks on as she plays a solution, in alphabetical order.
pub fn trodden_vents(take start: Game, solution: [Action]) -> Text {
  var game = start, sources = Map<Spot, Set<Char>>(), trodden = Set<Char>()
  for action in solution {
    game.play(action) catch _ { panic("a move of the solution is refused") }
    if sources.get(game.geologist) is some(names) { trodden.add_all(names) }
    for eruption in game.hill.chambers.filter_map(chamber => chamber.eruption) {
      for flow in game.hill.flows {
        if (flow.passed.first() else flow.end) == eruption.vent.spot {
          sources.get_or_insert(flow.end, Set()).add(eruption.vent.name)
        }
      }
    }
  }

  trodden.keys().sorted().map(name => "{name}").join("")
}

pub fn of_vents(level: Level) -> Text {
  "The par solution walks on mud from {listed(level.trodden_vents.char_list())}."
}

fn listed(names: [Char]) -> Text {
  var text = ""
  for i, name in names {
    if i > 0 {
      text.add(if i == names.size - 1 { " and " } else { ", " })
    }

    text.push_char(name)
  }

  text
}
