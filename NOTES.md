# Notes

## Rules that must always hold
1. A full chamber erupts through its least resistant open vent, and through no other.
2. No mud is ever made or lost. It moves in whole units between the underground and the surface.
3. No vent erupts without having bubbled for at least a turn.
4. The plumbing never changes during a game.
5. Mud only flows downhill, and never lands on the geologist or on a stone.
6. Her notes never link two vents that aren't connected.
7. Every hill can be won, and none by just waiting.
8. Until she wins, the screen tells her no more of the plumbing than this: the ground, where mud has
   just run, which vents bubble, erupt and knock together, how much comes out, how much deep mud is
   left, and whether the hill has run out. A hill's introduction and tip may say more.
9. No two chambers of a hill have a vent of the same name.
10. Once she has taken a turn, no key but Y to the question about quitting, or Ctrl-C, ends the
    program.
11. Being asked and then staying changes nothing: the page, every hill, her notes and her scores are
    as they were.
12. With or without color, a height is bold just when she can reach its tile.

## Other rules that a player would notice
- In a turn she acts first, then mud dries, and then each chamber either erupts or fills.
- A move that's refused takes no turn.
- Each hill has a finite deep reservoir that feeds its chambers, and sinkholes drain back into it. It
  counts as underground mud. It has no vents, so it never erupts. Its count stays on the screen, even
  though inflows can be worked out from it.
- The warning comes first: after a last-moment cap, the next vent bubbles for a turn before it
  erupts. A vent keeps bubbling until its chamber empties, even when it's covered, so hopping on and
  off it can't put an eruption off for ever.
- A full chamber with every vent covered holds its mud, and takes no more. Nothing blows a stone off.
- Chambers take their turns in a fixed order, which decides who gets the last of the deep mud.
- Of two open vents with the same resistance, the one that its chamber lists first erupts.
- Mud leaves a vent one unit at a time. Each rolls to the lowest neighboring tile until none is
  lower. Ties go north, east, south and then west. No mud leaves by the edge of the map.
- Mud that settles on a vent raises it, and doesn't block it.
- Each hill is one game, with plumbing that's the same every time it's played.
- She carries one stone at a time, and a tile holds one. She can walk over a stone, and picking one
  up or putting it down takes a turn.
- She notes a link when a vent erupts while another of its chamber is covered. Links outlast an undo
  and a restart, but the chart of rhythms doesn't.
- She isn't told as soon as a hill is lost, since working that out is part of the puzzle. If the mud
  runs out, or she can reach neither a vent nor the notebook, the screen says so and play goes on.
- Every hill is open from the start. One that she leaves is kept as it was, unless she has won it.
- A window under 80 by 24 takes no key but Q and the answer to its question. There Q is for quitting,
  even from a hill or the field guide.
- Before her first turn, Q quits at once. After a turn on any hill, even one that she undid or
  restarted, it asks first. Ctrl-C and signals never ask.
- The question takes the place of the line of keys, or of all of a small window's request for more
  room. Resizing neither answers it nor hides it.
- Y, in either case, answers yes. Any other key but Ctrl-C takes the question away and does nothing
  else. That includes keys held with Ctrl or Alt, so Alt-Y doesn't quit and Ctrl-Z doesn't suspend.
  Pasted text is no answer.
- A win shows the hill's true plumbing.
