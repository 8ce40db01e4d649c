import ./grid { Direction }
import ./notes

// The first draft that fits, from this seed on.
fn first_draft(seed: Int, choice: u8, heading: Direction) -> Draft {
  var dice = Dice.new(seed)
  loop {
    land = Country.roll(edit dice, country.profiles[choice % country.profiles.size], heading)
    if Draft.roll(edit dice, land) is some(draft) { return draft }
  }
}

test "a builder is the easiest vent of its chamber after its rivals" (
  seed: Int,
  choice: u8,
  heading: Direction,
) {
  draft = first_draft(seed, choice, heading)
  game = draft.start()
  for crossing in draft.crossings {
    expect not crossing.rivals.is_empty() and game.stones.size >= crossing.rivals.size - 1
    expect game.hill.chambers.any(chamber => {
      chamber.easiest_open_vent(crossing.rivals)?.spot == crossing.builder
        and chamber.plumbing.vents.first()?.spot == crossing.rivals[0]
    })
  }

  expect draft.crossings[0].from == game.geologist and draft.crossings.last()?.to == game.notebook
  expect notes.sightings(game).all(vent => draft.vent_names.get(vent.spot) == vent.name)
}

test "vents are lettered column by column, and north first" {
  spots = [(5, 0), (2, 7), (2, 1), (12, 0)].map(((column, row)) => Spot { column, row })
  names = names_by_place(spots)
  expect spots.map(spot => names[spot]) == ['C', 'B', 'A', 'D']
}
