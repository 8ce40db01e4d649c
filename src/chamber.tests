const hard = Vent { name: 'H', spot: Spot { column: 0, row: 0 }, resistance: 9 }
const easy = Vent { name: 'E', spot: Spot { column: 1, row: 0 }, resistance: 1 }
const middle = Vent { name: 'M', spot: Spot { column: 2, row: 0 }, resistance: 5 }

// Gives a word for each turn, in which those vents are covered. An eruption is a capital letter,
// bubbling vents are small letters, and a quiet turn is a dot.
fn rhythm(turns: [List<Vent>], vents: [Vent] = [hard, easy, middle], supply: Size = 99) -> Text {
  var chamber = Chamber.new(Plumbing { capacity: 3, inflow: 2, vents })
  var deep_mud = supply, words = List<Text>()
  for covered in turns {
    chamber.take_turn(edit deep_mud, covered.map(vent => vent.spot))
    bubbles = chamber.bubbling.map(vent => "{vent.name.lower_ascii()}").join("")
    words.push(match chamber.eruption {
      some(eruption) => "{eruption.vent.name}"
      none => if bubbles.is_empty() { "." } else { bubbles }
    })
  }

  words.join(" ")
}

test "left alone, the easiest vent keeps a steady beat" {
  expect rhythm([[], [], [], [], [], []]) == ". e E . e E"
}

test "covering vents sends the mud to the next easiest" {
  expect rhythm([[easy], [easy], [easy]]) == ". m M"
  expect rhythm([[], [easy, middle], [easy, middle]]) == ". h H"
  expect rhythm([[hard], [hard], [hard]]) == ". e E"
}

test "a cap at the last moment still gives the next vent a turn to bubble" {
  expect rhythm([[], [], [easy], [easy]]) == ". e em M"
}

test "an easier vent that's uncovered at the last moment still gets a turn to bubble" {
  expect rhythm([[easy], [easy], [], []]) == ". m me E"
}

test "hopping on and off a vent doesn't hold the mud back" {
  expect rhythm([[], [], [easy], []]) == ". e em E"
}

test "a sealed chamber waits until a vent opens" {
  all: List<Vent> = [easy, middle, hard]
  expect rhythm([all, all, all, all, [easy], [easy]]) == ". . . . m M"
}

test "a tie goes to the vent that's listed first" {
  expect rhythm([[], [], []], vents: [Vent { ..middle, resistance: 1 }, easy]) == ". m M"
}

test "a chamber goes quiet when the deep mud runs out" {
  expect rhythm([[], [], [], [], [], [], []], supply: 5) == ". e E . . . ."
}

test "an eruption knocks under its own covered vents" {
  var chamber = Chamber.new(Plumbing { capacity: 1, inflow: 1, vents: [easy, middle] })
  var deep_mud: Size = 1
  for _ in 0..2 { chamber.take_turn(edit deep_mud, [easy.spot, hard.spot]) }
  expect chamber.eruption == Eruption { vent: middle, units: 1, knocks: [easy] }
}
