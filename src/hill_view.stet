// The page that she plays on: a status bar, the map beside her notes, and the messages below them.
import extra/term_ui as ui
import ./app { App }
import ./attempt { Attempt }
import ./levels { Level }
import ./map_view
import ./narration
import ./notes_view
import ./palette { chalk, ember, gold, ink, pencil }
import ./tips_view

pub fn show(app: App, beat: Size) {
  status_bar(app)
  ui.row(height: :fixed(map_view.height), gap: 2, () => {
    ui.canvas(
      width: :fixed(map_view.width),
      (edit frame) => map_view.draw(edit frame, app.attempt().game, app.attempt().marks(), beat),
    )
    ui.column(width: :fill, () => notes_view.show(app.attempt()))
  })

  ui.label("")
  messages(app)
}

fn status_bar(app: App) {
  game = app.attempt().game
  ui.row(gap: 3, () => {
    number = if app.current is :named(index) { "{index + 1}. " } else { "" }
    ui.label("{number}{app.level().name}", style: ink(gold, bold: true))
    ui.spacer()
    if game.is_carrying {
      ui.label("● in hand", style: ink(chalk, bold: true))
    } else if game.stones.has(game.geologist) {
      ui.label("● underfoot", style: ink(pencil))
    }

    ui.label("Deep mud {game.hill.deep_mud}", style: ink(ember))
    ui.label("Turn {game.turn} (par {app.level().par()})")
  })
}

fn messages(app: App) {
  game = app.attempt().game
  if game.is_won() {
    return ui.text(narration.of_win(game.turn, app.level().par()), style: ink(gold, bold: true))
  }

  ui.column(height: :fixed(2), () => ui.text(narration.of_turn(game)))
  if app.refusal is some(refusal) {
    ui.text(narration.of_refusal(refusal), style: ink(ember))
  } else if app.tip is some(tip) {
    tips_view.show(tip, app.level(), app.attempt())
    if tip is :solution { warn_under_tip(app.level(), app.attempt()) }
  } else if game.trouble() is some(trouble) {
    ui.text(narration.warning(trouble), style: ink(ember))
  } else {
    ui.text(app.level().introduction, style: ink(pencil))
  }
}

// The third tip stays as she plays, so it mustn't hide a warning.
fn warn_under_tip(level: Level, attempt: Attempt) {
  trouble = attempt.game.trouble() else return
  warning = narration.warning_under_tip(trouble, attempt.is_following(level.solution))
  ui.label(warning, style: ink(ember))
}
