# Notes

## Rules that must always hold
1. A full chamber erupts through its least resistant open vent, and through no other.
2. No mud is ever made or lost. It moves in whole units between the underground and the surface.
3. No vent erupts without having bubbled for at least a turn.
4. A hill's plumbing never changes, during a game or from one game to the next.
5. Mud only flows downhill, and never lands on the geologist or on a stone.
6. No two chambers of a hill have a vent of the same name.
7. Every hill, wild or not, can be won in par by the moves of its third tip. None can be won by just
   waiting, or by any timing of her steps while the mud goes where it would without her.
8. A number always gives the same wild hill, whatever she played before, on every run and every
   machine.
9. Nothing that she does on one hill changes another, or her notes on it.
10. Her notes never link two vents that aren't connected.
11. Until she wins, the screen tells her no more of the plumbing than this: the ground, where mud has
    just run, which vents bubble, erupt and knock together, how much comes out, how much deep mud is
    left, and whether the hill has run out. A hill's tips may say more, and so may the introductions
    of the seven.
12. With or without color, a height is bold just when she can reach its tile.
13. With or without color, a tile shows `≈` just when it's wet.
14. No mark shows unless an uncovered vent is bubbling.
15. If she waits and just one vent erupts, some of its mud lands on, or sinks into, every tile that
    was marked for it. If no `?` was on the map, none of its mud lands on an unmarked tile.
16. She's told to keep following the tip only when its remaining moves win.
17. Once she has taken a turn, no key but Y to the question about quitting, or Ctrl-C, ends the
    program. Being asked and then staying changes nothing: the page, every hill, her notes and her
    scores are as they were.

## Other rules that a player would notice

### Mud
- In a turn she acts first, then mud dries, and then each chamber either erupts or fills.
- Each hill has a finite deep reservoir that feeds its chambers, and sinkholes drain back into it. It
  counts as underground mud, and the screen shows how much it has. It has no vents, so it never erupts.
- After a last-moment cap, the next vent bubbles for a turn before it erupts. A vent keeps bubbling
  while it's covered, so hopping on and off it can't put an eruption off for ever.
- A full chamber with every vent covered holds its mud, and takes no more. Nothing blows a stone off.
- Chambers take their turns in a fixed order, which decides who gets the last of the deep mud.
- Of two open vents with the same resistance, the one that its chamber lists first erupts.
- Mud leaves a vent one unit at a time, and none leaves by the edge of the map.
- Mud that settles on a vent raises it, and doesn't block it.

### Playing a hill
- Every hill is open from the start. One that she leaves is kept as it was, unless she has won it.
- She can walk over a stone.
- Her links outlast an undo and a restart, but the chart of rhythms doesn't.
- If the mud runs out, or she can reach neither a vent nor the notebook, the screen warns her and play
  goes on.
- Winning by standing in the mud's way, with no vent covered, is fair play.
- A win shows the hill's true plumbing.

### The map
- A tile that mud would only run over isn't marked.
- Two bubbling vents of one chamber both have marks, though only one will erupt.
- An amount that she might work out from the count of deep mud, or from a tip, doesn't turn a `?`
  into a `×`.
- A mark is in its tile's lower right corner, or the upper right if the height has two digits. It
  shows without color too.
- Neither a mark nor a `≈` hides the other, a height, a vent, a stone, an arrow, the notebook or her.
  They may take the place of part of a cliff's line, but each cliff still shows.

### Tips
- A fourth T in a row takes the tips away. None is ever cut off. After a win, T does nothing.
- The first names just the vents whose mud she walks on in the par solution. The second says what to
  cover, and in what order. The third gives the whole par solution, a character for each turn.
- The first two go away when she moves, is refused, undoes, restarts or leaves the hill, and T then
  begins again at the first. Reading the field guide isn't leaving.
- The third stays until she presses T, wins or leaves the hill. A refusal takes its place until her
  next move, undo or restart, and T then takes both away.
- While her turns so far match the third tip, its next move is in brackets.
- A warning shows under the third tip, without its advice. While her turns so far match the tip, it
  goes on, in the same row: "Keep following the tip."

### Wild hills
- The menu's eighth line asks for a number, in place of the line of keys. She types up to three
  digits, Backspace rubs one out, and Q or Escape goes back. Other plain keys do nothing, even `?`.
- Enter with no digits opens the wild hill that she last opened, or else number 1. Zero is refused:
  the question stays, and so do her digits. A hill shows within a second.
- The eighth line gives the number, par and best score of the wild hill that she last opened.
- After a win, Enter goes on to the next number. After 999, or the last of the seven, it goes to the
  menu.
- A wild hill has the usual size, four to nine vents in two or three chambers, and one to three
  stones. Some chamber has at least three vents. It has slopes, cliffs and water.
- Its vents are lettered from A, column by column from the west and north first. Every wild hill has
  the same introduction, which ends by warning that the mud may run out as she watches, but that a
  restart keeps her links.
- Its par is 20 to 120 turns, with no wait that could simply be left out.
- No two have the same ground, and she doesn't always travel the same way. Among hills 1 to 100, at
  least 25 par solutions cross a bridge, 25 climb a ramp, 25 walk on mud from two chambers, and 50 put
  down a stone.

### Quitting
- Before her first turn, Q quits at once. Ctrl-C and signals never ask.
- The question takes the place of the line of keys, or of all of a small window's request for more
  room. Resizing neither answers it nor hides it.
- Y answers yes in either case. A key that's held with Ctrl or Alt answers no, except for Ctrl-C, so
  Alt-Y doesn't quit and Ctrl-Z doesn't suspend. Pasted text is no answer.
- A window under 80 by 24 takes no key but Q and the answer to its question. There Q is for quitting,
  even from a hill or the field guide.
