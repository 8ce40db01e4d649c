fn rolled(seed: Int, choice: u8, heading: Direction) -> Country {
  var dice = Dice.new(seed)
  Country.roll(edit dice, profiles[choice % profiles.size], heading)
}

test "no step leads from one stretch to another" (seed: Int, choice: u8, heading: Direction) {
  country = rolled(seed, choice, heading)
  expect country.stretches.size == country.barriers.size + 1
  for stretch in country.stretches {
    for from in stretch {
      expect country.ground.at(from).is_firm()
      for to in from.neighbors() {
        if country.ground.at(to).is_firm() {
          expect stretch.has(to) == not country.ground.is_cliff(from, to)
            or not country.stretches.any(other => other.has(to))
        }
      }
    }
  }
}

test "a creek's shore is low enough to step onto a bridge" (seed: Int, heading: Direction) {
  country = rolled(seed, 0, heading)
  expect country.barriers[0].needs == :bridge and not country.barriers[0].shore.is_empty()
  for spot in country.barriers[0].shore {
    expect country.ground.at(spot).height() is 1..=2
    expect spot.neighbors().any(next => country.ground.at(next).surface() is :water)
  }
}

test "the stretches follow each other in the way that she travels" (seed: Int, heading: Direction) {
  ends = rolled(seed, 1, heading).stretches
  (first, last) = (ends[0][0], try ends[1].last())
  expect first.toward(heading) is not none and last.toward(heading) is none
}
