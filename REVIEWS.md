# Reviews

## 2027-01-08, at 5625f61
**No bug found.** A tile is given as (column, row), with (1, 1) at the top left.

### What I tried, in the built program
- About 140,000 keys over all 1,006 hills, shared among four color settings, NO_COLOR included. On
  each I strayed from the third tip with random walks, stones, undos, restarts and tips, and then won
  by it. After every key, the heights, bold, marks, vents, stones, deep mud and the words about the
  vents matched a model that I wrote for this review. Nothing was cut off.
- The ticket's six cases, and README.md's walk through the first hill.
- Every byte, and 25 odd keys, on a hill and at the question about quitting. A paste, Ctrl-Z and `fg`,
  and windows from 0 by 0 to 500 by 200.
- Getting a won game back by undo, after leaving the hill, coming back, playing and restarting.
- 20,000 turns on one hill (an undo then took 5 ms), and then opening every wild hill (the slowest
  took 0.06 s, and the program used 43 MB).

### For the owner to decide
I saw each of these, but you could fairly have wanted it so.
1. **A vent's first eruption is only partly marked.** This is NOTES.md's open question. After 1, Up,
   Right, Right, Right, only (8, 5) is marked, but Space puts mud on (7, 5), (8, 4) and (8, 6) too.
   So the marks can't tell her whether that eruption will cut off her way. A partial forecast also
   looks just like a whole one. If rule 8 stays, should it look different?
2. **A marked tile can get no mud when she waits.** After 1, Up, Right, Right, Right, Left, both A and
   B bubble, and (4, 2) and (8, 5) are marked. At Space only A erupts, B stops bubbling, and (8, 5)
   stays dry. Rule 16 allows it, but the field guide says that a mark is where mud "will land", and
   README.md only warns of her moving or of two vents erupting together.
3. **At least seven wild hills can be won without covering a vent or touching a stone:** 23, 120, 145,
   251, 273, 597 and 988, by my model. She stands in the mud's way and waits, which the rules allow,
   but it skips the plumbing. On 597, type `wd`, 19 waits and `sawwwwdwwwd`: she wins in 32 turns,
   and par is 79.
4. **Without color, wet mud can lose all of its `≈`.** With NO_COLOR=1, open Wild hill 282 and wait
   six turns. C's tile, (4, 6), is wet, but its vent, height and two cliffs fill every cell. It has
   the same characters as at turn 8, when it's dry, and differs only in that its height isn't bold.

## 2027-01-08, again, at d3a134b
**No bug found.** This review looked where the one above didn't, and its four points still stand.

### What I tried, in the built program
- About 155,000 keys over all 1,006 hills, leaving each and coming back to it after others. After
  every key, the status bar, chart of rhythms, links, notebook, tips, refusals, warnings and score
  matched a model of my own. So did the menu's par and best score after each visit.
- The second tip on all 999 wild hills, followed by a script that found its own routes and never saw
  the third. It won every one, 15 of them under par.
- The ticket's "nothing else changes", against a build of 3f7191e. On every hill, at the start, halfway
  through par and at the win, the text on the two screens differed only in marks and animation.
- SIGTERM, SIGHUP, SIGINT and SIGQUIT in a game, after each of which the terminal was put back. A
  terminal that closes, one that takes no output for 70 s, and input or output that isn't a terminal.
  Arrows in application mode, and one whose bytes come apart: at 80 ms it acts as Escape.

### For the owner to decide
1. **A few wild hills punish watching, though their introduction says "Watch the vents".** If she waits
   at the start, 757 runs out of mud at turn 33, and 457 at turn 35. The Leak does so at 34, by my
   model, but its introduction warns her. In the model, my script could no longer win by the second
   tip after one wait on 757, three on 16 or seven on 973, though a cleverer player might. It still won
   the other 996 after ten waits. Should such hills warn her, as The Leak does?
2. **The third tip can look as if it has failed while she's following it exactly.** On The Leak, press
   T three times and make its first 30 moves: "The hill has run out of mud." shows under it, without
   the advice that there may still be a way across. Seven moves later she wins on par. The same shows
   on Wild hill 16 at turn 40 and on 757 at turn 33, and "You're hemmed in." on 257 at turn 35 and on
   516 at turn 10. The warnings are true, and NOTES.md asks for them, but she may restart a game that
   she's about to win.
