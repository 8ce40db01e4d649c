import ./helpers { drawn_keys, longest_wild, solutions, wandering_keys, wild_solution }
import ./levels
import ./player { Player, screen_after }
import ./screens { menu_entry, news, panel, picture, single_spaced, status }
import ./wild

test "a refused move takes no turn, and says why until the next one" {
  expect screen_after("1a").contains("Turn 0") and screen_after("1a").contains("not leaving")
  expect screen_after("1a ") == screen_after("1.")
}

test "the second T gives this hill's own tip" {
  expect screen_after("1tt").contains("Stand on A")
  expect screen_after("4tt").contains("Dam the gully")
}

test "the first two tips last until she moves, undoes, restarts or leaves, and then begin again" {
  keys = each("d", "e", "u", "r", "q1", "q2") + each("", "t")
  expect screen_after("1d{each("t", "tt")}{keys}") == screen_after("1d{keys}")
}

// The top line of the second hill's screen, with single spaces.
fn status_after(keys: Str) -> Text { single_spaced(status(screen_after("2{keys}"))) }

test status_after {
  ""       => "2. Scalding Creek Deep mud 50 Turn 0 (par 35)"
  "dd"     => "2. Scalding Creek ● underfoot Deep mud 48 Turn 2 (par 35)"
  "dde"    => "2. Scalding Creek ● in hand Deep mud 47 Turn 3 (par 35)"
  "ddew"   => "2. Scalding Creek ● in hand Deep mud 46 Turn 4 (par 35)"
  "ddewe"  => "2. Scalding Creek ● underfoot Deep mud 45 Turn 5 (par 35)"
  "ddewes" => "2. Scalding Creek Deep mud 50 Turn 6 (par 35)"
}

test "the screen tells what the vents have just done" {
  expect screen_after("1wddd").contains("B is bubbling.")
  expect screen_after("1wddd.").contains("B hiccups 4 mud, and A knocks under your boots!")
  expect screen_after("4....").contains("B belches 6 mud.")
}

test "three covered vents knock together" {
  expect news(screen_after("5" + solutions[4][..47]))
    == "B belches 6 mud, and A and C and D knock together!"
}

test "eruptions are told in alphabetical order, and then what's bubbling" {
  expect news(screen_after("845\r    ")) == "E hiccups 3 mud. F belches 6 mud. A is bubbling."
}

test "it says when the mud has run out" {
  expect screen_after("1wddd" + ".".repeat(60)).contains("run out of mud")
}

test "it says when she's hemmed in" {
  // She caps B, dams the gully herself, and the mud piles up around her.
  expect screen_after("4dsedsdeawwwwwdddddsa" + ".".repeat(12)).contains("hemmed in")
}

test "it gives neither warning while she has mud and room" {
  screen = screen_after("1wddd......")
  expect screen.contains("behind that cliff") and not screen.contains(each("hemmed in", "run out"))
}

test "a small window asks for more room" {
  expect screen_after("", each((79, 24), (80, 23))).contains("needs 80 columns")
}

test "a large window has the same page in its middle, and nothing around it" {
  page = screen_after("1").lines().map(line => " ".repeat(10) + line)
  margin = List.filled(3, Text())
  expect screen_after("1", (100, 30)).split('\n').map(line => line.trim_end())
    == (margin + page + margin).map(line => line.trim_end())
}

test "the notes chart each vent, and show a link once it's found" {
  expect not screen_after("1wddd").contains("A══B")
  expect screen_after("1wddd.").contains(each("····_!", "····o▲", "A══B"))
}

test "the notebook shows the plumbing, but only after a win" {
  expect not screen_after("1wddd......").contains("A → B")
  expect screen_after("1" + solutions[0])
    .contains(each("A → B", "holds 4, gains 1", "right on par"))
}

test "the chart has a symbol for each sign, with the newest under the word now" {
  expect panel(screen_after("1.wddd..")) == [
    "Rhythms            now",
    "A             ····oø!_",
    "B             ·····o▲·",
    "Connected",
    "A══B",
  ]
}

test "a step from the last notebook, the screen has all that she has learned, and no more" {
  screen = screen_after("7" + solutions[6].trim_suffix("d"))
  expect picture(screen) == """
     7. The Hiccuping Hill                          Deep mud 127   Turn 67 (par 68)
        1╭──╮   1   2▌  4   4╭──╮   4▌  7   8   7 ~  ~     Rhythms            now
         ╰──╯     ·· ▌       ╰──╯    ▌            ~    ~   A ····················
        1 ·A2   2   3   4   4 ●D5   5▌  7▌  9▌  7~    ~    B ····················
              ··  ··              ·· ▌   ▌   ▌     ~  ~    C ··o▲···o▲···o▲···o▲·
        1   1   2 ·B3   4   4   5 ·E6   7   8▌  6   5   4  D __!______!______!___
              ··  ··          ··  ··         ▌             E ···_················
        1   1   1   2▌  4   4   4   5▌  7   7   6╭──╮ °H3  F !___!___!___!___!___
                  ·· ▙▂▂▂         ·· ▌       ▂▂▂▂╰──×      G ·o▲·····o▲·····o▲···
        1   1   1   1   1▌  4   4   4▌  7   7▌·J2   2   2  H ▲··o▲··o▲··_!··o▲··o
                         ▌           ▌       ▌             J ···········o▲··_····
        1   1   1   1   1▌  4   4 ●F5▌  7  ~    1   1 ~
                         ▌           ▌   ~    ··  ··  ~    Connected
        1   1 ·C2   1   1▌  4   4╭──╮  ~  ~     1 ~    ~   A══B══C
                         ▌       ╰──╯~    ~   ··  ~  ~     D══E══G
      ~     1╭──╮   1╭──╮ ·G5   4   4 ~  ~      1 @ 1 ≡≡2  F══H══J
      ~      ╰──╯    ╰──╯             ~    ~

     H is bubbling.

     Three chambers, two cliffs and a crater lake. Don't leave a stone behind once
     its work is done.

     ←↑↓→ walk  Space wait  E stone  U undo  R restart  T tip  ? guide  Q menu
    """
}

test "a win gives her score against par, and the keys for going on" {
  screen = screen_after("1" + solutions[0].replace("......", "......."))
  expect screen.contains(each("22 turns, 1 over par", "Enter go on"))
}

test "the bubbles move as time passes, but the game doesn't" {
  var player = Player.new()
  expect player.press("1wddd").text().contains("°B")
  before = player.app
  player.session.advance(10.5s)
  expect player.press("").text().contains("OB") and player.app == before
}

test "the notebook lists each chamber's vents from the least resistant to the most" {
  expect panel(screen_after("6" + solutions[5])) == [
    "Your notebook says",
    "B",
    "╚═(≈≈)",
    "holds 6, gains 2 a turn",
    "D → A → C",
    "╚═══╩═══╩═(≈≈)",
    "holds 5, gains 1 a turn",
  ]
}

test "every hill's notebook has all of its plans" {
  number = each(0..solutions.size)
  lines = panel(screen_after("{number + 1}{solutions[number]}"))
  plans = levels.all[number].chambers
  expect lines.size == 1 + 3 * plans.size
  for i, plan in plans {
    expect lines[3 * i + 1].replace(" → ", "") == plan.vents
    expect lines[3 * i + 3] == "holds {plan.capacity}, gains {plan.inflow} a turn"
  }
}

// The library ends whatever doesn't fit in an ellipsis.
test "everything fits on 80 by 24, on every turn of every solution" {
  number = each(0..solutions.size)
  var player = Player.new()
  for key in "??{number + 1}ttt{solutions[number]}q".chars {
    expect not player.press("{key}").text().contains("…")
  }
}

test "no keys can break the screen" (number: app.LevelIndex, choices: List<u8>) {
  typed = drawn_keys(choices, wandering_keys)
  expect not screen_after("{number + 1}{typed}").contains("…")
}

test "a win by standing in the mud's way counts, even under par" {
  keys = "8597\rwd" + " ".repeat(19) + "sawwwwdwwwd"
  expect news(screen_after(keys))
    == "Your notebook, only slightly muddy! That took 32 turns, 47 under par."
  expect menu_entry(screen_after("{keys}q"), 8).trim()
    == "@ 8. Wild hills (597)     par 79   won in 32"
}

test "nothing is cut off on a wild hill, on any turn of its solution" {
  number = each(1, 2, 3, 5, longest_wild, wild.count)
  var player = Player.new()
  for key in "8{number}\rttt{wild_solution(number)}q".chars {
    expect not player.press("{key}").text().contains("…")
  }
}
