# Notes

## Rules that must always hold
1. A full chamber erupts through its least resistant open vent, and through no other.
2. No mud is ever made or lost. It moves in whole units between the underground and the surface.
3. No vent erupts without having bubbled for at least a turn.
4. The plumbing never changes during a game.
5. Mud only flows downhill, and never lands on the geologist or on a stone.
6. Her notes never link two vents that aren't connected.
7. Every hill can be won, and none by just waiting.
8. Until she wins, the screen tells her no more of the plumbing than this: the ground, where mud has
   just run, which vents bubble, erupt and knock together, how much comes out, how much deep mud is
   left, and whether the hill has run out. A hill's tips may say more, and so may the introductions
   of the seven.
9. No two chambers of a hill have a vent of the same name.
10. Once she has taken a turn, no key but Y to the question about quitting, or Ctrl-C, ends the
    program.
11. Being asked and then staying changes nothing: the page, every hill, her notes and her scores are
    as they were.
12. With or without color, a height is bold just when she can reach its tile.
13. Every wild hill can be won in par by the moves of its third tip, and none by just waiting.
14. A number always gives the same wild hill, whatever she played before, on every run and every
    machine.
15. Nothing that she does on one hill changes another, or her notes on it.
16. No mark is false. If she waits and just one vent erupts, some of its mud lands on, or sinks into,
    every tile that was marked for it.
17. No mark shows unless an uncovered vent is bubbling.
18. If no `?` is on the map, and she waits and just one vent erupts, none of its mud lands on an
    unmarked tile.
19. She's told to keep following the tip only when its remaining moves win.
20. With or without color, a tile shows `≈` just when it's wet.

## Other rules that a player would notice
- In a turn she acts first, then mud dries, and then each chamber either erupts or fills.
- A move that's refused takes no turn.
- Each hill has a finite deep reservoir that feeds its chambers, and sinkholes drain back into it. It
  counts as underground mud. It has no vents, so it never erupts. Its count stays on the screen, even
  though inflows can be worked out from it.
- The warning comes first: after a last-moment cap, the next vent bubbles for a turn before it
  erupts. A vent keeps bubbling until its chamber empties, even when it's covered, so hopping on and
  off it can't put an eruption off for ever.
- A full chamber with every vent covered holds its mud, and takes no more. Nothing blows a stone off.
- Chambers take their turns in a fixed order, which decides who gets the last of the deep mud.
- Of two open vents with the same resistance, the one that its chamber lists first erupts.
- Mud leaves a vent one unit at a time. Each rolls to the lowest neighboring tile until none is
  lower. Ties go north, east, south and then west. No mud leaves by the edge of the map.
- Mud that settles on a vent raises it, and doesn't block it.
- A wet tile's `≈` hides no height, vent, arrow or mark, nor the notebook. It may take the place of
  part of a cliff's line, but each cliff still shows.
- Each hill is one game, with plumbing that's the same every time it's played.
- She carries one stone at a time, and a tile holds one. She can walk over a stone, and picking one
  up or putting it down takes a turn.
- She notes a link when a vent erupts while another of its chamber is covered. Links outlast an undo
  and a restart, but the chart of rhythms doesn't.
- She isn't told as soon as a hill is lost, since working that out is part of the puzzle. If the mud
  runs out, or she can reach neither a vent nor the notebook, the screen says so and play goes on.
- Winning by standing in the mud's way, with no vent covered, is fair play.
- Every hill is open from the start. One that she leaves is kept as it was, unless she has won it.
- A window under 80 by 24 takes no key but Q and the answer to its question. There Q is for quitting,
  even from a hill or the field guide.
- Before her first turn, Q quits at once. After a turn on any hill, even one that she undid or
  restarted, it asks first. Ctrl-C and signals never ask.
- The question takes the place of the line of keys, or of all of a small window's request for more
  room. Resizing neither answers it nor hides it.
- Y, in either case, answers yes. Any other key but Ctrl-C takes the question away and does nothing
  else. That includes keys held with Ctrl or Alt, so Alt-Y doesn't quit and Ctrl-Z doesn't suspend.
  Pasted text is no answer.
- A win shows the hill's true plumbing.

### Wild hills
- There are 999, after the seven. Each shows within a second, and every rule of the game holds on it.
- The menu's eighth line asks for a number, in place of the line of keys. She types up to three
  digits, Backspace rubs one out, and Q or Escape goes back. Other plain keys do nothing, even `?`.
- Enter with no digits opens the wild hill that she last opened, or else number 1. Zero is refused:
  the question stays, and so do her digits.
- The eighth line gives the number, par and best score of the wild hill that she last opened.
- After a win, Enter goes on to the next number. After 999, or the last of the seven, it goes to the
  menu.
- A wild hill has the usual size, four to nine vents in two or three chambers, and one to three
  stones. Some chamber has at least three vents. It has slopes, cliffs and water.
- Its vents are lettered from A, column by column from the west and north first. Every wild hill has
  the same introduction, which ends by warning that the mud may run out as she watches, but that a
  restart keeps her links.
- It can't be won by any timing of her steps while the mud goes where it would without her.
- Its par is the length of the shortest solution that the program knows: 20 to 120 turns, with no
  wait that could simply be left out.
- No two have the same ground, and she doesn't always travel the same way. Among hills 1 to 100, at
  least 25 par solutions cross a bridge, 25 climb a ramp, 25 walk on mud from two chambers, and 50 put
  down a stone.

### Tips
- Each T in a row shows the next of three tips, and a fourth takes them away. They take no turn, and
  none is ever cut off. After a win, T does nothing.
- The first names just the vents whose mud she walks on in the par solution. The second says what to
  cover, and in what order. The third gives the whole par solution, a character for each turn.
- The first two go away when she moves, is refused, undoes, restarts or leaves the hill, and T then
  begins again at the first. Reading the field guide isn't leaving.
- The third stays until she presses T, wins or leaves the hill. A refusal takes its place until her
  next move, undo or restart, and T then takes both away.
- While her turns so far match the third tip, its next move is in brackets.
- A warning that the mud has run out, or that she's hemmed in, shows under the third tip, without
  its advice. While her turns so far match the tip, it goes on, in the same row: "Keep following the
  tip."

### Marks
- While a vent is bubbling and uncovered, each tile where she can expect its mud to land has a mark.
  A sinkhole that would swallow some is marked, and a tile that it would only run over isn't.
- Each such vent is taken by itself, on the ground as it is, with her and the stones where they are.
  That goes for two of one chamber too, though only one will erupt. A tile gets one mark at most.
- She knows how much a vent gives once it has erupted or knocked, or she has won its hill and seen the
  notebook. Like her links, that outlasts an undo and a restart. Until then she can only count on one
  unit. What she might work out from the count of deep mud, or from a tip, isn't done for her.
- A vent's marks are `×` once she knows how much it gives, and until then its one mark is `?`. A tile
  that would get both gets `?`. Every rule about marks holds for both signs.
- Marks need no key and take no turn. They follow every move, undo and restart, on every hill, and
  none shows after a win.
- They show without color, and hide no height, vent, stone or arrow, nor her or the notebook. A mark
  is in its tile's lower right corner, or the upper right if the height has two digits.
