import server/scenarios
import ./helpers { solutions }
import ./player { screen_after }
import ./screens { hill_keys, menu_entry, news, picture, remark, shows, single_spaced, status }
import ./window { down_key, right_key, up_key, with_window }

// The top line of the second hill's screen, with single spaces.
fn status_after(keys: Str) -> Text { single_spaced(status(screen_after("2{keys}"))) }

test status_after {
  ""       => "2. Scalding Creek Deep mud 50 Turn 0 (par 35)"
  "dd"     => "2. Scalding Creek ● underfoot Deep mud 48 Turn 2 (par 35)"
  "dde"    => "2. Scalding Creek ● in hand Deep mud 47 Turn 3 (par 35)"
  "ddew"   => "2. Scalding Creek ● in hand Deep mud 46 Turn 4 (par 35)"
  "ddewe"  => "2. Scalding Creek ● underfoot Deep mud 45 Turn 5 (par 35)"
  "ddewes" => "2. Scalding Creek Deep mud 50 Turn 6 (par 35)"
}

test "the screen tells what the vents have just done" {
  expect screen_after("1wddd").contains("B is bubbling.")
  expect screen_after("1wddd.").contains("B hiccups 4 mud, and A knocks under your boots!")
  expect screen_after("4....").contains("B belches 6 mud.")
}

test "three covered vents knock together" {
  expect news(screen_after("5" + solutions[4][..47]))
    == "B belches 6 mud, and A and C and D knock together!"
}

test "eruptions are told in alphabetical order, and then what's bubbling" {
  expect news(screen_after("845\r    ")) == "E hiccups 3 mud. F belches 6 mud. A is bubbling."
}

test "a refused move takes no turn, and says why until the next one" {
  expect screen_after("1a").contains("Turn 0") and screen_after("1a").contains("not leaving")
  expect screen_after("1a ") == screen_after("1.")
}

test "the screen warns her when the mud has run out" {
  expect screen_after("1wddd" + ".".repeat(60)).contains("run out of mud")
}

test "the screen warns her when she's hemmed in" {
  // She caps B, dams the gully herself, and the mud piles up around her.
  expect screen_after("4dsedsdeawwwwwdddddsa" + ".".repeat(12)).contains("hemmed in")
}

test "no warning shows while she has mud and room" {
  screen = screen_after("1wddd......")
  expect screen.contains("behind that cliff") and not screen.contains(each("hemmed in", "run out"))
}

test "a wild hill's introduction warns that the mud may run out, as it does on 757" with scenarios {
  with_window((edit window) => {
    for keys in ["81\r", "q8757\r"] {
      screen = window.press(keys)
      expect remark(screen)
        == "Nobody has surveyed this hill. Watch the vents, cover some to learn how they're "
          + "connected, and let the mud build your way. The mud may run out as you watch, but a "
          + "restart keeps the links you've found."
      expect shows(screen, "Wild hill", hill_keys)
    }

    expect remark(window.press(" ".repeat(33))).starts_with("The hill has run out of mud.")
  })
}

test "the steps in README.md win the first hill on par" with scenarios {
  with_window((edit window) => {
    _ = window.press("\r" + up_key + right_key.repeat(3) + " ".repeat(6))
    won = window.press(right_key.repeat(4) + down_key + right_key.repeat(5) + down_key)
    expect news(won).ends_with("That took 21 turns, right on par.")
  })
}

test "a win gives her score against par, and the keys for going on" {
  screen = screen_after("1" + solutions[0].replace("......", "......."))
  expect screen.contains(each("22 turns, 1 over par", "Enter go on"))
}

test "a win by standing in the mud's way counts, even under par" {
  keys = "8597\rwd" + " ".repeat(19) + "sawwwwdwwwd"
  expect news(screen_after(keys))
    == "Your notebook, only slightly muddy! That took 32 turns, 47 under par."
  expect menu_entry(screen_after("{keys}q"), 8).trim()
    == "@ 8. Wild hills (597)     par 79   won in 32"
}

test "a step from the last notebook, the screen has all that she has learned, and no more" {
  screen = screen_after("7" + solutions[6].trim_suffix("d"))
  expect picture(screen) == """
     7. The Hiccuping Hill                          Deep mud 127   Turn 67 (par 68)
        1╭──╮   1   2▌  4   4╭──╮   4▌  7   8   7 ~  ~     Rhythms            now
         ╰──╯     ·· ▌       ╰──╯    ▌            ~    ~   A ····················
        1 ·A2   2   3   4   4 ●D5   5▌  7▌  9▌  7~    ~    B ····················
              ··  ··              ·· ▌   ▌   ▌     ~  ~    C ··o▲···o▲···o▲···o▲·
        1   1   2 ·B3   4   4   5 ·E6   7   8▌  6   5   4  D __!______!______!___
              ··  ··          ··  ··         ▌             E ···_················
        1   1   1   2▌  4   4   4   5▌  7   7   6╭──╮ °H3  F !___!___!___!___!___
                  ·· ▙▂▂▂         ·· ▌       ▂▂▂▂╰──×      G ·o▲·····o▲·····o▲···
        1   1   1   1   1▌  4   4   4▌  7   7▌·J2   2   2  H ▲··o▲··o▲··_!··o▲··o
                         ▌           ▌       ▌             J ···········o▲··_····
        1   1   1   1   1▌  4   4 ●F5▌  7  ~    1   1 ~
                         ▌           ▌   ~    ··  ··  ~    Connected
        1   1 ·C2   1   1▌  4   4╭──╮  ~  ~     1 ~    ~   A══B══C
                         ▌       ╰──╯~    ~   ··  ~  ~     D══E══G
      ~     1╭──╮   1╭──╮ ·G5   4   4 ~  ~      1 @ 1 ≡≡2  F══H══J
      ~      ╰──╯    ╰──╯             ~    ~

     H is bubbling.

     Three chambers, two cliffs and a crater lake. Don't leave a stone behind once
     its work is done.

     ←↑↓→ walk  Space wait  E stone  U undo  R restart  T tip  ? guide  Q menu
    """
}
