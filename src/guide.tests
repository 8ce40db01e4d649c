// The field guide.
import server/scenarios
import ./forecast { Mark }
import ./map_view
import ./player { screen_after }
import ./screens { picture, tiles_with }
import ./window { left_key, right_key, up_key, with_window }

// Each sentence is a promise to her, so check any new one against the rules in NOTES.md.
test "the whole guide shows, and promises no more than the rules do" {
  expect picture(screen_after("1wddda?")) == """
     Field guide

     Hidden chambers fill from the deep mud with every turn. A full one empties
     through its easiest open vent, which always bubbles first. Stand on a vent, or
     cap it with a stone, and the mud has to find another way out.

     Mud takes the steepest way down, around you and your stones. Each unit raises
     a tile by one level, and dries in three turns. Only sinkholes give it back.
     Each vent's marks show where mud would land if that vent alone erupted now.

     @   you                                ·   the vent is quiet
     ≡≡  your notebook                      o   bubbling, and about to erupt
     ●   a stone                            ▲   erupting
     ·A  a vent                             _   covered, by you or a stone
     ≈≈  wet mud                            ø   covered, but still bubbling
     ··  dried mud                          !   knocking: a connected vent erupted
     ~   scalding water                     ×   marks all of a bubbling vent's mud
     ╰╯  a sinkhole                         ?   marks just its first unit, until
     ▙▂  a cliff                                you've seen it erupt or knock

     You can step up or down one level. Heights you can reach are bold and white.
     Walk with the arrows, WASD or HJKL. E picks up the stone that you're standing
     on, or puts down the one that you're carrying.
     Any key back
    """
}

test "the guide explains each mark that the map can show" {
  expect screen_after("1?").contains("  {map_view.mark_symbol(each(Mark.all))}   marks ")
}

test "a marked tile can stay dry, so the guide only says where mud would land" with scenarios {
  with_window((edit window) => {
    expect tiles_with(window.press("1" + up_key + right_key.repeat(3) + left_key), '?').has((8, 5))
    guide = window.press("?")
    expect guide.contains("where mud would land if that vent alone erupted now.")
    erupting = window.press("? ")
    expect erupting.contains("A hiccups") and tiles_with(erupting, '≈') == []
  })
}

test "the key that closes the guide does nothing else" {
  expect screen_after("1?").contains("Field guide")
  expect screen_after("1?d") == screen_after("1")
}
