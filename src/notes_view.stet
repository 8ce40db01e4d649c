// The panel beside the map: her field notes while she plays, and the notebook once she has it.
import extra/term_ui as ui
import extra/tui { Run }
import ./attempt { Attempt }
import ./chamber { Plumbing }
import ./links { Links }
import ./notes { Rhythms, Sign }
import ./palette { chalk, gold, ink, pencil, sky }

table symbol(sign: Sign) -> Str {
  :quiet    => "·"
  :covered  => "_"
  :bubbling => "o"
  :rattling => "ø"
  :erupting => "▲"
  :knocking => "!"
}

pub fn chart_symbol(sign: Sign) -> Run {
  Run { text: symbol(sign), style: ink(palette.of_sign(sign)) }
}

fn heading(title: Str) { ui.label(title, style: ink(chalk, bold: true)) }

pub fn show(attempt: Attempt) {
  if attempt.game.is_won() {
    notebook(attempt.game.hill.plumbing())
  } else {
    field_notes(attempt.rhythms, attempt.links)
  }
}

fn field_notes(rhythms: Rhythms, links: Links) {
  ui.row(width: :fixed(notes.charted_turns + 2), () => {
    heading("Rhythms")
    ui.spacer()
    ui.label("now", style: ink(pencil))
  })

  for name, signs in rhythms.by_vent {
    margin = " ".repeat(notes.charted_turns - signs.size)
    ui.styled_text([Run { text: "{name} {margin}" }] + signs.map(chart_symbol), wraps: false)
  }

  ui.label("")
  heading("Connected")
  if links.groups.is_empty() {
    ui.text("Nothing yet. Cover a vent until it knocks.", style: ink(pencil))
  }

  for group in links.groups {
    ui.label(group.map(name => "{name}").join("══"), style: ink(sky))
  }
}

// The true plumbing, which is only shown after a win.
fn notebook(chambers: [Plumbing]) {
  heading("Your notebook says")
  for chamber in chambers {
    vents = chamber.vents.sorted_by(vent => vent.resistance)
    ui.label("")
    ui.label(vents.map(vent => "{vent.name}").join(" → "), style: ink(gold, bold: true))
    ui.label(pipes(vents.size), style: ink(palette.ember))
    ui.label("holds {chamber.capacity}, gains {chamber.inflow} a turn", style: ink(pencil))
  }
}

fn pipes(vent_count: Size) -> Text { "╚" + "═══╩".repeat(vent_count - 1) + "═(≈≈)" }
