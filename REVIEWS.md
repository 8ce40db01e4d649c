# Reviews

## 2027-01-08, at 5625f61
**No bug found.** A tile is given as (column, row), with (1, 1) at the top left.

### What I tried, in the built program
- About 140,000 keys over all 1,006 hills, shared among four color settings, NO_COLOR included. On
  each I strayed from the third tip with random walks, stones, undos, restarts and tips, and then won
  by it. After every key, the heights, bold, marks, vents, stones, deep mud and the words about the
  vents matched a model that I wrote for this review. Nothing was cut off.
- The ticket's six cases, and README.md's walk through the first hill.
- Every byte, and 25 odd keys, on a hill and at the question about quitting. A paste, Ctrl-Z and `fg`,
  and windows from 0 by 0 to 500 by 200.
- Getting a won game back by undo, after leaving the hill, coming back, playing and restarting.
- 20,000 turns on one hill (an undo then took 5 ms), and then opening every wild hill (the slowest
  took 0.06 s, and the program used 43 MB).

### For the owner to decide
I saw each of these, but you could fairly have wanted it so.
1. **A vent's first eruption is only partly marked.** This is NOTES.md's open question. After 1, Up,
   Right, Right, Right, only (8, 5) is marked, but Space puts mud on (7, 5), (8, 4) and (8, 6) too.
   So the marks can't tell her whether that eruption will cut off her way. A partial forecast also
   looks just like a whole one. If rule 8 stays, should it look different?
2. **A marked tile can get no mud when she waits.** After 1, Up, Right, Right, Right, Left, both A and
   B bubble, and (4, 2) and (8, 5) are marked. At Space only A erupts, B stops bubbling, and (8, 5)
   stays dry. Rule 16 allows it, but the field guide says that a mark is where mud "will land", and
   README.md only warns of her moving or of two vents erupting together.
3. **At least seven wild hills can be won without covering a vent or touching a stone:** 23, 120, 145,
   251, 273, 597 and 988, by my model. She stands in the mud's way and waits, which the rules allow,
   but it skips the plumbing. On 597, type `wd`, 19 waits and `sawwwwdwwwd`: she wins in 32 turns,
   and par is 79.
4. **Without color, wet mud can lose all of its `≈`.** With NO_COLOR=1, open Wild hill 282 and wait
   six turns. C's tile, (4, 6), is wet, but its vent, height and two cliffs fill every cell. It has
   the same characters as at turn 8, when it's dry, and differs only in that its height isn't bold.
