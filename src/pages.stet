// The two pages that aren't a hill: the list of hills, and the field guide.
import extra/term_ui as ui
import extra/tui { Run, Style }
import ./app { App, HillId, wild_line }
import ./forecast { Mark }
import ./map_view
import ./notes_view { chart_symbol }
import ./palette { badge, chalk, ember, gold, ink, pencil, sky }

const plumes = [
  ["             ", "             ", "             "],
  ["             ", "             ", "      °      "],
  ["             ", "      °      ", "     o       "],
  ["       °     ", "     o       ", "      O°     "],
  ["             ", "             ", "     ▄█▄     "],
  ["    hic!     ", "   ° ▄█▄ °   ", "    ▄███▄    "],
  [" °  hic!   ° ", "  o   °   o  ", "     ▄▄▄     "],
  ["    hic!     ", "°           °", " o         o "],
]

const slopes = [
  "▄▄██≈≈≈≈≈██▄▄", "▄▄█████≈≈████≈███▄▄", "▄▄▄███████≈███████≈≈██████▄▄▄",
  "▄▄▄▄▄██████████≈≈████████≈██████████▄▄▄▄▄",
]

fn centered_runs(take runs: List<Run>) { ui.styled_text(runs, wraps: false, align: :center) }

fn volcano(beat: Size) {
  for line in plumes[beat % plumes.size] { ui.label(line, style: ink(ember), align: :center) }
  for i, slope in slopes {
    var runs = slope.char_list().map(cell => Run {
      text: "{cell}",
      style: if cell == '≈' { wet_mud } else { ink(palette.dry_mud(7 - 2 * i)) },
    })

    if i == slopes.size - 1 {
      runs =
        [Run { text: " " }, geologist, Run { text: "  " }] + runs + [Run { text: "  " }, notebook]
    }

    centered_runs(runs)
  }
}

pub fn menu(app: App, beat: Size) {
  volcano(beat)
  ui.label("")
  ui.label("T H E   H I C C U P I N G   H I L L", style: ink(gold, bold: true), align: :center)
  ui.label("You've left your notebook on the far side of a mud volcano. Again.", align: :center)
  ui.label("")
  ui.label("")
  for i in 0..wild_line { menu_line(app, i, app.levels[:named(i)].name, :named(i)) }
  if app.last_wild is some(number) {
    menu_line(app, wild_line, "Wild hills ({number})", :wild(number))
  } else {
    menu_line(app, wild_line, "Wild hills", none)
  }
}

fn menu_line(app: App, line: Size, name: Str, hill: HillId?) {
  var par = "", record = ""
  if hill is some(id) {
    par = "par {app.levels[id].par()}"
    if app.attempts[id].fewest_turns is some(turns) { record = "won in {turns}" }
  }

  (pointer, style) = if line == app.chosen { ("@", badge(sky)) } else { (" ", ink(chalk)) }
  text = " {pointer} {line + 1}. {name.pad_end(20)} {par.pad_end(8)} {record.pad_end(11)}"
  centered_runs([Run { text, style }])
}

const geologist = Run { text: "@", style: badge(sky) }
const notebook = Run { text: "≡≡", style: badge(gold) }
const wet_mud = Style { color: ember, background: palette.wet_mud }
const dry_mud = Style { color: palette.night, background: palette.dry_mud(3) }
const water = Style { color: palette.ripple, background: palette.water }

const paragraphs: List<Text> = [
  "Hidden chambers fill from the deep mud with every turn. A full one empties through its easiest "
    + "open vent, which always bubbles first. Stand on a vent, or cap it with a stone, and the mud "
    + "has to find another way out.",
  "Mud takes the steepest way down, around you and your stones. Each unit raises a tile by one "
    + "level, and dries in three turns. Only sinkholes give it back. Each vent's marks show where "
    + "mud would land if that vent alone erupted now.",
]

fn forecast_mark(kind: Mark) -> Run {
  Run { text: map_view.mark_symbol(kind), style: badge(ember) }
}

fn legend(entries: [(Run, Str)]) {
  ui.column(width: :fill, () => {
    for (symbol, meaning) in entries {
      gap = " ".repeat(4 - symbol.text.char_count())
      ui.styled_text([symbol, Run { text: gap + meaning }], wraps: false)
    }
  })
}

pub fn guide() {
  ui.label("Field guide", style: ink(gold, bold: true))
  ui.label("")
  for paragraph in paragraphs {
    ui.text(paragraph)
    ui.label("")
  }

  ui.row(() => {
    legend([
      (geologist, "you"),
      (notebook, "your notebook"),
      (Run { text: "●", style: badge(chalk) }, "a stone"),
      (Run { text: "·A" }, "a vent"),
      (Run { text: "≈≈", style: wet_mud }, "wet mud"),
      (Run { text: "··", style: dry_mud }, "dried mud"),
      (Run { text: "~ ", style: water }, "scalding water"),
      (Run { text: "╰╯", style: ink(pencil) }, "a sinkhole"),
      (Run { text: "▙▂", style: badge(palette.rock(4)) }, "a cliff"),
    ])

    legend([
      (chart_symbol(:quiet), "the vent is quiet"),
      (chart_symbol(:bubbling), "bubbling, and about to erupt"),
      (chart_symbol(:erupting), "erupting"),
      (chart_symbol(:covered), "covered, by you or a stone"),
      (chart_symbol(:rattling), "covered, but still bubbling"),
      (chart_symbol(:knocking), "knocking: a connected vent erupted"),
      (forecast_mark(:whole), "marks all of a bubbling vent's mud"),
      (forecast_mark(:partial), "marks just its first unit, until"),
      (Run { text: "" }, "you've seen it erupt or knock"),
    ])
  })

  ui.label("")
  ui.text(
    "You can step up or down one level. Heights you can reach are bold and white. "
      + "Walk with the arrows, WASD or HJKL. E picks up the stone that you're standing on, "
      + "or puts down the one that you're carrying."
  )
}
