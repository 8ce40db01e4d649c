import extra/tui { Key }
import ./forecast { Mark }
import ./helpers { drawn_keys, longest_wild, solutions, wandering_keys, wild_solution }
import ./levels
import ./map_view
import ./player { Player, screen_after }
import ./screens {
  above_last_line, last_line, menu_entry, news, panel, picture, single_spaced, status,
}
import ./wild

test "a refused move takes no turn, and says why until the next one" {
  expect screen_after("1a").contains("Turn 0") and screen_after("1a").contains("not leaving")
  expect screen_after("1a ") == screen_after("1.")
}

test "the second T gives this hill's own tip" {
  expect screen_after("1tt").contains("Stand on A")
  expect screen_after("4tt").contains("Dam the gully")
}

test "the first two tips last until she moves, undoes, restarts or leaves, and then begin again" {
  keys = each("d", "e", "u", "r", "q1", "q2") + each("", "t")
  expect screen_after("1d{each("t", "tt")}{keys}") == screen_after("1d{keys}")
}

// The top line of the second hill's screen, with single spaces.
fn status_after(keys: Str) -> Text { single_spaced(status(screen_after("2{keys}"))) }

test status_after {
  ""       => "2. Scalding Creek Deep mud 50 Turn 0 (par 35)"
  "dd"     => "2. Scalding Creek ● underfoot Deep mud 48 Turn 2 (par 35)"
  "dde"    => "2. Scalding Creek ● in hand Deep mud 47 Turn 3 (par 35)"
  "ddew"   => "2. Scalding Creek ● in hand Deep mud 46 Turn 4 (par 35)"
  "ddewe"  => "2. Scalding Creek ● underfoot Deep mud 45 Turn 5 (par 35)"
  "ddewes" => "2. Scalding Creek Deep mud 50 Turn 6 (par 35)"
}

test "the screen tells what the vents have just done" {
  expect screen_after("1wddd").contains("B is bubbling.")
  expect screen_after("1wddd.").contains("B hiccups 4 mud, and A knocks under your boots!")
  expect screen_after("4....").contains("B belches 6 mud.")
}

test "three covered vents knock together" {
  expect news(screen_after("5" + solutions[4][..47]))
    == "B belches 6 mud, and A and C and D knock together!"
}

test "eruptions are told in alphabetical order, and then what's bubbling" {
  expect news(screen_after("845\r    ")) == "E hiccups 3 mud. F belches 6 mud. A is bubbling."
}

test "it says when the mud has run out" {
  expect screen_after("1wddd" + ".".repeat(60)).contains("run out of mud")
}

test "it says when she's hemmed in" {
  // She caps B, dams the gully herself, and the mud piles up around her.
  expect screen_after("4dsedsdeawwwwwdddddsa" + ".".repeat(12)).contains("hemmed in")
}

test "it gives neither warning while she has mud and room" {
  screen = screen_after("1wddd......")
  expect screen.contains("behind that cliff") and not screen.contains(each("hemmed in", "run out"))
}

test "a small window asks for more room" {
  expect screen_after("", each((79, 24), (80, 23))).contains("needs 80 columns")
}

test "a large window has the same page in its middle, and nothing around it" {
  page = screen_after("1").lines().map(line => " ".repeat(10) + line)
  margin = List.filled(3, Text())
  expect screen_after("1", (100, 30)).split('\n').map(line => line.trim_end())
    == (margin + page + margin).map(line => line.trim_end())
}

test "the notes chart each vent, and show a link once it's found" {
  expect not screen_after("1wddd").contains("A══B")
  expect screen_after("1wddd.").contains(each("····_!", "····o▲", "A══B"))
}

test "the notebook shows the plumbing, but only after a win" {
  expect not screen_after("1wddd......").contains("A → B")
  expect screen_after("1" + solutions[0])
    .contains(each("A → B", "holds 4, gains 1", "right on par"))
}

test "the chart has a symbol for each sign, with the newest under the word now" {
  expect panel(screen_after("1.wddd..")) == [
    "Rhythms            now",
    "A             ····oø!_",
    "B             ·····o▲·",
    "Connected",
    "A══B",
  ]
}

test "a step from the last notebook, the screen has all that she has learned, and no more" {
  screen = screen_after("7" + solutions[6].trim_suffix("d"))
  expect picture(screen) == """
     7. The Hiccuping Hill                          Deep mud 127   Turn 67 (par 68)
        1╭──╮   1   2▌  4   4╭──╮   4▌  7   8   7 ~  ~     Rhythms            now
         ╰──╯     ·· ▌       ╰──╯    ▌            ~    ~   A ····················
        1 ·A2   2   3   4   4 ●D5   5▌  7▌  9▌  7~    ~    B ····················
              ··  ··              ·· ▌   ▌   ▌     ~  ~    C ··o▲···o▲···o▲···o▲·
        1   1   2 ·B3   4   4   5 ·E6   7   8▌  6   5   4  D __!______!______!___
              ··  ··          ··  ··         ▌             E ···_················
        1   1   1   2▌  4   4   4   5▌  7   7   6╭──╮ °H3  F !___!___!___!___!___
                  ·· ▙▂▂▂         ·· ▌       ▂▂▂▂╰──×      G ·o▲·····o▲·····o▲···
        1   1   1   1   1▌  4   4   4▌  7   7▌·J2   2   2  H ▲··o▲··o▲··_!··o▲··o
                         ▌           ▌       ▌             J ···········o▲··_····
        1   1   1   1   1▌  4   4 ●F5▌  7  ~    1   1 ~
                         ▌           ▌   ~    ··  ··  ~    Connected
        1   1 ·C2   1   1▌  4   4╭──╮  ~  ~     1 ~    ~   A══B══C
                         ▌       ╰──╯~    ~   ··  ~  ~     D══E══G
      ~     1╭──╮   1╭──╮ ·G5   4   4 ~  ~      1 @ 1 ≡≡2  F══H══J
      ~      ╰──╯    ╰──╯             ~    ~

     H is bubbling.

     Three chambers, two cliffs and a crater lake. Don't leave a stone behind once
     its work is done.

     ←↑↓→ walk  Space wait  E stone  U undo  R restart  T tip  ? guide  Q menu
    """
}

test "a win gives her score against par, and the keys for going on" {
  screen = screen_after("1" + solutions[0].replace("......", "......."))
  expect screen.contains(each("22 turns, 1 over par", "Enter go on"))
}

test "the bubbles move as time passes, but the game doesn't" {
  var player = Player.new()
  expect player.press("1wddd").text().contains("°B")
  before = player.app
  player.session.advance(10.5s)
  expect player.press("").text().contains("OB") and player.app == before
}

test "the notebook lists each chamber's vents from the least resistant to the most" {
  expect panel(screen_after("6" + solutions[5])) == [
    "Your notebook says",
    "B",
    "╚═(≈≈)",
    "holds 6, gains 2 a turn",
    "D → A → C",
    "╚═══╩═══╩═(≈≈)",
    "holds 5, gains 1 a turn",
  ]
}

test "every hill's notebook has all of its plans" {
  number = each(0..solutions.size)
  lines = panel(screen_after("{number + 1}{solutions[number]}"))
  plans = levels.all[number].chambers
  expect lines.size == 1 + 3 * plans.size
  for i, plan in plans {
    expect lines[3 * i + 1].replace(" → ", "") == plan.vents
    expect lines[3 * i + 3] == "holds {plan.capacity}, gains {plan.inflow} a turn"
  }
}

test "winning each hill leads to the next, and the last to the scores" {
  scores = screen_after("1" + solutions.join("\r") + "\r")
  for keys in solutions {
    expect scores.contains("par {keys.size}   won in {keys.size}")
  }
}

test "the menu stops at its ends, and takes a hill's number" {
  expect screen_after("w09") == screen_after("")
  expect screen_after("ssssss\r") == screen_after("7")
  expect screen_after("sssssssss" + each("\r", " ")) == screen_after("8")
}

test "the menu points at the chosen hill, and Space opens it too" {
  expect screen_after("ssw").contains("@ 2. Scalding Creek")
  expect screen_after(each("sa", "sd")) == screen_after("s")
  expect screen_after("ssw ") == screen_after("2")
}

test "the menu shows her own score, for just the hills that she has won" {
  menu = screen_after("1{solutions[0].replace("......", ".......")}q")
  expect menu.contains("par 21   won in 22") and menu.count("won in") == 1
}

test "a hill is kept as she left it, unless it was won" {
  expect screen_after("1ddq2dq1") == screen_after("1dd")
  expect screen_after("1" + solutions[0] + "q1").contains("Turn 0")
}

test "the guide says how her reach is marked" {
  expect screen_after("1?").contains("you can reach are bold and white.")
}

test "the guide explains each mark that the map can show" {
  expect screen_after("1?").contains("  {map_view.mark_symbol(each(Mark.all))}   marks ")
}

// Each sentence is a promise to her, so check any new one against the rules in NOTES.md.
test "the whole guide shows, and promises no more than the rules do" {
  expect picture(screen_after("1wddda?")) == """
     Field guide

     Hidden chambers fill from the deep mud with every turn. A full one empties
     through its easiest open vent, which always bubbles first. Stand on a vent, or
     cap it with a stone, and the mud has to find another way out.

     Mud takes the steepest way down, around you and your stones. Each unit raises
     a tile by one level, and dries in three turns. Only sinkholes give it back.
     Each vent's marks show where mud would land if that vent alone erupted now.

     @   you                                ·   the vent is quiet
     ≡≡  your notebook                      o   bubbling, and about to erupt
     ●   a stone                            ▲   erupting
     ·A  a vent                             _   covered, by you or a stone
     ≈≈  wet mud                            ø   covered, but still bubbling
     ··  dried mud                          !   knocking: a connected vent erupted
     ~   scalding water                     ×   marks all of a bubbling vent's mud
     ╰╯  a sinkhole                         ?   marks just its first unit, until
     ▙▂  a cliff                                you've seen it erupt or knock

     You can step up or down one level. Heights you can reach are bold and white.
     Walk with the arrows, WASD or HJKL. E picks up the stone that you're standing
     on, or puts down the one that you're carrying.
     Any key back
    """
}

test "the key that closes the guide does nothing else" {
  expect screen_after("1?").contains("Field guide")
  expect screen_after("1?d") == screen_after("1")
}

// The library ends whatever doesn't fit in an ellipsis.
test "everything fits on 80 by 24, on every turn of every solution" {
  number = each(0..solutions.size)
  var player = Player.new()
  for key in "??{number + 1}ttt{solutions[number]}q".chars {
    expect not player.press("{key}").text().contains("…")
  }
}

test "no keys can break the screen" (number: app.LevelIndex, choices: List<u8>) {
  typed = drawn_keys(choices, wandering_keys)
  expect not screen_after("{number + 1}{typed}").contains("…")
}

fn question_after(keys: Str) -> Text { last_line(screen_after(keys)) }

test question_after {
  "8"            => "Wild hill number (1 to 999):"
  "84275"        => "Wild hill number (1 to 999): 427"
  "8427\x7f\x08" => "Wild hill number (1 to 999): 4"
  "8\x7f9"       => "Wild hill number (1 to 999): 9"
  "8000\r"       => "Wild hill number (1 to 999): 000"
  "84q8"         => "Wild hill number (1 to 999):"
}

test "the question about a number takes the place of the line of keys, and of nothing else" {
  expect above_last_line(screen_after("8")) == above_last_line(screen_after("sssssss"))
  expect screen_after("").contains("  8. Wild hills")
}

test "at that question, other plain keys do nothing" {
  key = each("?", " ", "w", "s", "u", "t", "y", "-", ".", "٣", "\t", "\x1b[A", "\x1b[3~")
  expect screen_after("84{key}") == screen_after("84")
}

test "Q and Escape go back from it to the menu" {
  var player = Player.new()
  _ = player.press("84")
  player.session.send_event(:key(each(Key.char('q'), :char('Q'), :escape), :plain))
  expect player.press("").text() == screen_after("sssssss") and not player.session.has_quit()
}

test "after a win on a wild hill, Enter opens the next, which is then the one she last opened" {
  keys = "841\r{wild_solution(41)}\r"
  expect screen_after(keys + each("", "q8\r", "q3q8\r")) == screen_after("842\r")
}

test "a wild hill keeps its best score, and starts again once it's won" {
  par = wild.level(5).par()
  keys = "85\r{wild_solution(5)}\r"
  expect not screen_after("{keys}q").contains("won in")
  expect screen_after("{keys}q85\r").contains("Turn 0 ")
  expect screen_after("{keys}q85\rq").contains("par {par}   won in {par}")
}

test "a win by standing in the mud's way counts, even under par" {
  keys = "8597\rwd" + " ".repeat(19) + "sawwwwdwwwd"
  expect news(screen_after(keys))
    == "Your notebook, only slightly muddy! That took 32 turns, 47 under par."
  expect menu_entry(screen_after("{keys}q"), 8).trim()
    == "@ 8. Wild hills (597)     par 79   won in 32"
}

test "the menu's lines stay in line, even for a par of three digits" {
  menu = screen_after("8{longest_wild}\r{wild_solution(longest_wild)}q")
  expect [7, 8].map(number => menu_entry(menu, number)) == [
    "                   7. The Hiccuping Hill   par 68",
    "                 @ 8. Wild hills (895)     par 111  won in 111",
  ]
}

test "nothing is cut off on a wild hill, on any turn of its solution" {
  number = each(1, 2, 3, 5, longest_wild, wild.count)
  var player = Player.new()
  for key in "8{number}\rttt{wild_solution(number)}q".chars {
    expect not player.press("{key}").text().contains("…")
  }
}

type Visited = first | seventh | wild_1 | wild_7 | wild_999

table keys_to_open(hill: Visited) -> Str {
  :first    => "1"
  :seventh  => "7"
  :wild_1   => "81\r"
  :wild_7   => "8007\r"
  :wild_999 => "8999\r"
}

type Visits = List<(Visited, List<u8>)> where it.size <= 6

test "each hill ends up as it would if she had played no other" (visits: Visits, watched: Visited) {
  set_time_limit(120s)
  var roaming = Player.new(), loyal = Player.new()
  for (hill, choices) in visits {
    typed = drawn_keys(choices, "wasd....eurt")
    _ = roaming.press("{keys_to_open(hill)}{typed}q")
    if hill == watched { _ = loyal.press("{keys_to_open(hill)}{typed}q") }
  }

  expect roaming.press(keys_to_open(watched)).runs() == loyal.press(keys_to_open(watched)).runs()
  expect roaming.app.attempt() == loyal.app.attempt() and roaming.app.level() == loyal.app.level()
}
