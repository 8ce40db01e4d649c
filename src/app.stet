// The state of the interface, and what the player can do to it.
import ./attempt { Attempt }
import ./game { Action, Refusal }
import ./levels { Level }
import ./tips { Tip }
import ./wild

pub type LevelIndex = Size where it < levels.all.size

pub type HillId = named(LevelIndex) | wild(wild.Number)

// The menu has a line for each of the seven hills, and then one for all the wild ones.
pub const wild_line = levels.all.size
pub type MenuLine = Size where it <= wild_line

// `number_question` is the menu as it asks for a wild hill, and has the digits that she has typed.
pub type Page = menu | number_question(Text) | hill

pub type App {
  pub page: Page = :menu,
  pub is_reading_guide: Bool = false,
  pub is_asking_to_quit: Bool = false,
  // The screen reads these and not `levels.all`, so that a test can change the plumbing behind it.
  // A wild hill is added when she first opens it.
  pub readonly levels: Map<HillId, Level>,
  // There's one for each level, so leaving a hill loses nothing.
  pub readonly attempts: Map<HillId, Attempt>,
  // The hill that she's on, or was on last.
  pub readonly current: HillId = :named(0),
  pub readonly last_wild: wild.Number? = none,
  pub readonly chosen: MenuLine = 0,
  // This takes the place of any tip, until her next move.
  pub readonly refusal: Refusal? = none,
  pub readonly tip: Tip? = none,
  // On any hill, since the program started. No undo or restart takes this back.
  pub readonly has_taken_turn: Bool = false,
}

pub spec fn App.is_same_but_for_asking(self, before: App) -> Bool {
  identical(self, App { ..before, is_asking_to_quit: @is_asking_to_quit })
}

// Every hill but the one that she's now on is as it was: her position, undo, notes and score, and
// the puzzle itself.
pub spec fn App.keeps_other_hills(self, before: App) -> Bool {
  every id: HillId {
    id == @current
      or (identical(@attempts.get(id), before.attempts.get(id))
        and identical(@levels.get(id), before.levels.get(id)))
  }
}

pub fn App.new(hills: [Level] = levels.all) -> App {
  require hills.size == levels.all.size

  var app = App { levels: Map(), attempts: Map() }
  for index, level in hills { app.add(:named(index), level) }
  app
}

fn App.add(edit self, id: HillId, take level: Level) {
  @attempts[id] = Attempt.new(level.start())
  @levels[id] = level
}

pub fn App.level(self) -> read Level { @levels[@current] }
pub fn App.attempt(self) -> read Attempt { @attempts[@current] }

// Points at a line of the menu, if there is one at that index.
pub fn App.choose(edit self, index: Int) {
  if MenuLine.of(index) is some(chosen) { @chosen = chosen }
}

// Does what a line of the menu offers, if there is one at that index.
pub fn App.open_line(edit self, index: Int) {
  @choose(index)
  if LevelIndex.of(index) is some(named) { @visit(:named(named)) }
  if index == wild_line { @page = :number_question("") }
}

// Opens the wild hill that she has asked for, unless there's none with that number.
pub fn App.open_wild(edit self, digits: Str) {
  asked = if digits.is_empty() { @last_wild else 1 } else { digits.to_int() else return }
  if wild.Number.of(asked) is some(number) { @visit(:wild(number)) }
}

// After the last of the seven, or the last wild hill, this goes to the menu.
pub fn App.go_on(edit self) {
  @page = :menu
  match @current {
    :named(index) => @visit(:named(LevelIndex.of(index + 1) else return))
    :wild(number) => @visit(:wild(wild.Number.of(number + 1) else return))
  }
}

// Goes back to where she was on that hill, or to its start if she has won it.
fn App.visit(edit self, id: HillId) {
  match id {
    :named(index) => @chosen = index
    :wild(number) => {
      if not @attempts.has(id) { @add(id, wild.level(number)) }
      (@chosen, @last_wild) = (wild_line, number)
    }
  }

  (@page, @current) = (:hill, id)
  (@refusal, @tip) = (none, none)
  if @attempt().game.is_won() { @restart() }
}

pub fn App.play(edit self, action: Action) {
  // Every turn counts, and a move that's refused doesn't.
  claim @has_taken_turn
    == (old @has_taken_turn or @attempt().game.turn != (old self).attempt().game.turn)

  @clear_remarks()
  @attempts[@current].play(action) catch refusal {
    @refusal = refusal
    return
  }

  @has_taken_turn = true
  if @attempt().game.is_won() { @tip = none }
}

pub fn App.undo(edit self) {
  @clear_remarks()
  @attempts[@current].undo()
}

pub fn App.restart(edit self) {
  @clear_remarks()
  @attempts[@current].restart()
}

// Only the last tip outlasts a move, so that she can follow it.
fn App.clear_remarks(edit self) {
  @refusal = none
  if @tip != :solution { @tip = none }
}

pub fn App.show_next_tip(edit self) {
  claim identical(self, App { ..old self, refusal: @refusal, tip: @tip })

  if @attempt().game.is_won() { return }
  (@refusal, @tip) = (none, tips.after(@tip))
}
