// The state of the interface, and what the player can do to it.
import ./attempt { Attempt }
import ./game { Action, Refusal }
import ./levels { Level }
import ./tips { Tip }

pub type LevelIndex = Size where it < levels.all.size

pub type Page = menu | hill

pub type App {
  pub page: Page = :menu,
  pub is_reading_guide: Bool = false,
  pub is_asking_to_quit: Bool = false,
  // The screen reads these and not `levels.all`, so that a test can change the plumbing behind it.
  pub readonly levels: List<Level>,
  // There's one for each level, so leaving a hill loses nothing.
  pub readonly attempts: List<Attempt>,
  pub readonly chosen: LevelIndex = 0,
  // This takes the place of any tip, until her next move.
  pub readonly refusal: Refusal? = none,
  pub readonly tip: Tip? = none,
  // On any hill, since the program started. No undo or restart takes this back.
  pub readonly has_taken_turn: Bool = false,
}

pub spec fn App.is_same_but_for_asking(self, before: App) -> Bool {
  identical(self, App { ..before, is_asking_to_quit: @is_asking_to_quit })
}

pub fn App.new(hills: [Level] = levels.all) -> App {
  require hills.size == levels.all.size

  App { levels: hills, attempts: hills.map(level => Attempt.new(level.start())) }
}

pub fn App.level(self) -> read Level { @levels[@chosen] }
pub fn App.attempt(self) -> read Attempt { @attempts[@chosen] }

// Selects a level, if there is one at that index.
pub fn App.choose(edit self, index: Int) {
  if LevelIndex.of(index) is some(chosen) { @chosen = chosen }
}

// Goes back to where she was on that hill, or to its start if she has won it. Past the last hill,
// it goes to the menu.
pub fn App.visit(edit self, index: Int) {
  @page = :menu
  @chosen = LevelIndex.of(index) else return
  @page = :hill
  (@refusal, @tip) = (none, none)
  if @attempt().game.is_won() { @restart() }
}

pub fn App.play(edit self, action: Action) {
  // Every turn counts, and a move that's refused doesn't.
  claim @has_taken_turn
    == (old @has_taken_turn or @attempt().game.turn != (old self).attempt().game.turn)

  @clear_remarks()
  @attempts[@chosen].play(action) catch refusal {
    @refusal = refusal
    return
  }

  @has_taken_turn = true
  if @attempt().game.is_won() { @tip = none }
}

pub fn App.undo(edit self) {
  @clear_remarks()
  @attempts[@chosen].undo()
}

pub fn App.restart(edit self) {
  @clear_remarks()
  @attempts[@chosen].restart()
}

// Only the last tip outlasts a move, so that she can follow it.
fn App.clear_remarks(edit self) {
  @refusal = none
  if @tip != :solution { @tip = none }
}

pub fn App.show_next_tip(edit self) {
  if @attempt().game.is_won() { return }
  (@refusal, @tip) = (none, tips.after(@tip))
}
