# Notes

## Rules that must always hold
1. The answer gets everyone across, and the rope goes with every crossing, over and back in turn.
2. No crossing overloads the bridge, and every condition holds on both banks after every crossing.
3. Each group moves at its slowest member's pace, and nobody can beat the stated total.
4. Every condition matters: without any one of them, the party could cross sooner.
5. Always sending back the fastest walker, who is the fastest of the whole party, doesn't reach the
   stated total, even if others may go back too.
6. The sheet tells the riddle that was solved: its sentences are all that a solver needs, and its
   comic strip shows the answer.
7. The same riddle number and party size give the same sheet, and every later release makes the same
   riddle from them. Its answer and its sentences stay word for word, apart from the one about
   sending back the fastest walker, which was reworded on purpose.
8. What that sentence says is true: each time is the true minimum for its plan, and a plan that's
   said not to work has no schedule at all.
9. An attempt gets both "Everyone is across" and "Nobody can do it quicker." exactly when it obeys the
   riddle, gets everyone across and takes the stated total, whether or not it's the sheet's schedule.
10. A hint is always an allowed crossing, and following hint after hint gets everyone across as soon
    as is still possible.
11. Naming the scouts changes only what they're called: it's the same riddle, with the same answer.
12. Every report gives the names and walking times of the party that it judged, in the riddle's own words.
13. No two scouts on a sheet have the same mark on their shirts, and each keeps one mark throughout.
14. From one release to the next, every attempt keeps its verdict and its hint.

## Other rules
- Any number of people may go either way with the rope, unless a condition says otherwise. A limit on
  people or on weight is a condition like any other, and is left out if it makes no difference.
- "Can't be left together" has two meanings, and each rule says which: the two can't be the only two
  on a bank, or they can't share a bank unless a named third person is on it.
- The rules about companions apply on the banks and not on the bridge. They apply as soon as a group
  arrives, even if someone is about to turn straight back.
- Weights are only given if a weight limit is kept.
- Walking times are different whole minutes from 1 to 20, and invented names have different initials.
- Riddles in which sending back the fastest is merely slower are preferred to those in which it
  can't work, since they're more tempting. For this, others may go back too. It's only a preference,
  and is weighed against having more conditions and a shorter answer.
- If several schedules are quickest, the sheet shows one of them.
- Below the answer, the text and the sheet say how long it takes if the fastest always goes back,
  and then how long without each rule.
- The first of those remarks begins "Always sending back NAME, the fastest walker, ". A is the best
  time if that walker makes every trip back alone, and C is the best if others may come too. It ends:
  - "never gets everyone across." if neither plan works
  - "takes A minutes at best." if A equals C, even if another schedule of that time has company
  - "only works if others may go back too, and then takes C minutes at best." if going alone can't work
  - "takes A minutes at best, or C if others may go back too." if A is longer
- On the sheet, that sentence is whole and the same size as the other remarks, on two lines if need be.
- The sheet is one tall picture, with no page breaks of its own.
- `--out` replaces a file that's already there.

### Naming the scouts
- Names may share an initial. A name that's given twice, in any case, and the name "and" are refused,
  since a sentence or an attempt couldn't say who is meant.
- Tabs and line breaks around a name are dropped, like spaces. A comma at either end of the list, or two
  in a row, makes an empty name, which is refused.
- Each mistake in a list is reported on standard error. `--walkers` is only compared with a good list.
- A scout's skin and shirt are the colors that they have without `--names`.
- A mark with a digit is set smaller where it needs to be, to fit inside the shirt's outline. An initial
  by itself never is.
- A name is never cut short or split. If one is too wide for its place in the banner, the names there
  take two rows in turn, and any that's still too wide is set smaller. So are the words of a speech
  bubble that wouldn't fit its panel. A caption that would be too small to read takes two lines.
  Invented names need none of this.

### Attempts and hints
- `--check` and `--hint` need `--number`, and write plain text. Without `--check`, the attempt is blank.
- In an attempt, commas separate crossings, and spaces, tabs or line breaks separate walkers. A walker
  is a whole name or an initial. Case doesn't matter, nor does it for "and", which is skipped.
- A comma always ends a crossing, even in "Milo, Tess and Amir".
- A whole name comes before an initial, so with scouts called T and Tom, "t" is T.
- A blank attempt has no crossings. An attempt or a crossing that's only "and" is an empty crossing.
- A word that names nobody, an initial that several walkers share, a walker named twice in a crossing
  and an empty crossing are refused wherever they come. Each gets a line on standard error, the exit
  code is 2, and nothing is written or saved. An attempt that's judged exits 0, whatever the verdict.
- Judging stops only at a crossing that isn't allowed, or at the end, even if everyone was across earlier.
- The report has the title line, the riddle's sentence of walking times without the weights, the
  allowed crossings if any, worded as in the answer, and the verdict, with blank lines between them.
  The verdict begins "Everyone is across in T minutes.", "Not everyone is across yet, after T minutes."
  or "Crossing K isn't allowed."
- A crossing that isn't allowed gets a line for each of its walkers on the wrong bank, in the party's
  order. If there's none, it gets a line for each rule that it breaks, with the load or the bank.
- The next line is about the allowed crossings alone. "Time was first lost at crossing K." names the
  first after which the best total can't be reached. If there's none, it's "Nobody can do it quicker."
  when they leave everyone across, and otherwise "No time has been lost so far."
- A hint is the next crossing of a quickest way to finish after the allowed crossings, and there's none
  if they leave everyone across. While they're how the sheet's answer begins, it's the sheet's next
  crossing. Otherwise a tie goes to the fewest people, then the quicker slowest member, then the
  quicker next slowest, and so on.
