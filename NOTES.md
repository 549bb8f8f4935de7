# Notes

## Rules that must always hold
1. The answer gets everyone across, and the rope goes with every crossing, over and back in turn.
2. No crossing overloads the bridge, and every condition holds on both banks after every crossing.
3. Each group moves at its slowest member's pace, and nobody can beat the stated total.
4. Every condition matters: without any one of them, the party could cross sooner.
5. Always sending back the fastest walker of the whole party doesn't reach the stated total, even if
   others may go back too. The remark about it is true: each time is the true minimum for its plan, and
   a plan that's said not to work has no schedule at all.
6. The sheet tells the riddle that was solved: its sentences are all that a solver needs, and its
   comic strip shows the answer.
7. The same riddle number and party size give the same sheet. In every later release they give the same
   riddle, answer and sentences, word for word, and every attempt keeps its verdict and its hint.
8. An attempt gets both "Everyone is across" and "Nobody can do it quicker." exactly when it obeys the
   riddle, gets everyone across and takes the stated total, whether or not it's the sheet's schedule.
9. A hint is always an allowed crossing, and following hint after hint gets everyone across as soon
   as is still possible.
10. Naming the scouts changes only what they're called: it's the same riddle, with the same answer.
11. Every report gives the names and walking times of the party that it judged, in the riddle's own words.
12. No two scouts on a sheet have the same mark on their shirts, and each keeps one mark throughout.

## Other rules
These are the ones that neither SPEC.md nor README.md gives.

### Riddles
- Any number of people may go either way with the rope, unless a condition says otherwise. A limit on
  people or on weight is a condition like any other, and is left out if it makes no difference.
- "Can't be left together" has two meanings, and each rule says which: the two can't be the only two
  on a bank, or they can't share a bank unless a named third person is on it. Neither applies on the bridge.
- Weights are only given if a weight limit is kept.
- Riddles in which sending back the fastest is merely slower are preferred, since they're more tempting
  than those in which it can't work. That's weighed against having more conditions and a shorter answer.
- If several schedules are quickest, the sheet shows one of them.
- The remark that begins "Always sending back NAME, the fastest walker, " has four endings. A is the best
  time if that walker makes every trip back alone, and C is the best if others may come too. It ends:
  - "never gets everyone across." if neither plan works
  - "takes A minutes at best." if A equals C, even if another schedule of that time has company
  - "only works if others may go back too, and then takes C minutes at best." if going alone can't work
  - "takes A minutes at best, or C if others may go back too." if A is longer

### The sheet
- That remark is whole and the same size as the others, on two lines if need be.
- A shirt's mark is only set smaller if it has a digit, and then just enough to fit inside the outline.
- A name is never cut short or split. If one is too wide for its place in the banner, the names there
  take two rows in turn, and any that's still too wide is set smaller. So are the words of a speech
  bubble that wouldn't fit its panel. A caption that would be too small to read takes two lines.

### Reading names and attempts
- Tabs and line breaks count as spaces, around a name and between walkers.
- A comma at either end of a list of names, or two in a row, makes an empty name, which is refused.
- In an attempt, a whole name comes before an initial, so with scouts called T and Tom, "t" is T.
- A blank attempt has no crossings, and `--hint` without `--check` is given a blank one. An attempt or a
  crossing that's only "and" is an empty crossing.
- A word that names nobody, an initial that several walkers share, a walker named twice in a crossing
  and an empty crossing are refused wherever they come.
- Each mistake in a list or an attempt gets a line on standard error, and nothing is printed or saved.
  `--walkers` is only compared with a good list.

### Reports and hints
- Judging goes on even after everyone is across.
- The report has the title line, the riddle's sentence of walking times without the weights, the
  allowed crossings if any, worded as in the answer, and the verdict, with blank lines between them.
  The verdict begins "Everyone is across in T minutes.", "Not everyone is across yet, after T minutes."
  or "Crossing K isn't allowed."
- A crossing that isn't allowed gets a line for each of its walkers on the wrong bank, in the party's
  order. If there's none, it gets a line for each rule that it breaks, with the load or the bank.
- The next line is about the allowed crossings alone. It's "Time was first lost at crossing K." if one
  is blamed. If none is, it's "Nobody can do it quicker." when they leave everyone across, and otherwise
  "No time has been lost so far."
- While the allowed crossings are how the sheet's answer begins, the hint is the sheet's next crossing.
  Otherwise a tie between hints goes to the fewest people, then the quicker slowest member, then the
  quicker next slowest, and so on.
