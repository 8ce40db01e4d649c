import ./helpers { yard_after }

// The part of the yard in which things happen.
fn corner(game: Game) -> Text {
  var frame = Frame.new((20, 4))
  draw(edit frame, game, 0)
  frame.text().lines().join("\n")
}

test "while she stands on A, B bubbles below a cliff" {
  expect corner(yard_after("d.")) == """
     ● 1╭──╮   1   1▌  3
        ╰──╯        ▌
       1 @A1   1 °B1▌≡≡3
                    ▌
    """
}

test "then its mud flows north, and the cliff is gone" {
  expect corner(yard_after("d..")) == """
     ● 1╭──╮   1≈≈≈2   3
        ╰──╯    ≈≈≈≈
       1 @A1   1≈▲B2 ≡≡3
                ≈↑≈≈
    """
}

test "a vent doesn't hide a height of two digits" {
  var frame = Frame.new((4, 2))
  spot = Spot { column: 0, row: 0 }
  draw_height(edit frame, spot, Tile { rock: 9, mud: 3 }, true)
  draw_vent(edit frame, Sighting { name: 'A', spot, sign: :quiet }, 0)
  expect frame.text().contains("12") and frame.text().contains("A")
}
