# Notes

## Open questions
- **Who is "the fastest walker" that gets sent back?** We take it to be the fastest of the whole
  party. Sending that walker back "fails" if every schedule in which they're on every trip back,
  alone or in company, is slower than the answer, or if there's no such schedule. The
  time that the sheet gives for that plan allows company too. In about 3 riddles in 10, and 8 in 10
  for four walkers, it can't be reached if they go back alone (`--walkers 4 --number 1` is one).
  Should the sheet say "alone or with company"?
- **What does "can't be left together" allow?** The whole party starts and ends on one bank, so two
  people can't be kept apart outright. A riddle says either that they can't be the only two on a
  bank, or that they can't share a bank unless a named third person is on it.
- **Should a tempting plan that works always win?** It's weighed against having more conditions and
  a shorter answer, so about 1 riddle in 200 has a plan that can't work though another of its six
  drafts had one that's merely slower (`--walkers 6 --number 35` is one). Making it always win would
  change those numbers' riddles, against rule 7, so it stays as it is.
- **Should the sheet fit a size of paper?** It's one tall picture with no page breaks of its own, so a
  browser may print a long answer over three pages. The alternative is a file for each page.

## Rules that must always hold
1. The answer gets everyone across, and the rope goes with every crossing, over and back in turn.
2. No crossing overloads the bridge, and every condition holds on both banks after every crossing.
3. Each group moves at its slowest member's pace, and nobody can beat the stated total.
4. Every condition matters: without any one of them, the party could cross sooner.
5. Always sending back the fastest walker doesn't reach the stated total.
6. The sheet tells the riddle that was solved: its sentences are all that a solver needs, and its
   comic strip shows the answer.
7. The same riddle number and party size give the same sheet, and every later release makes the same
   riddle from them.

## Other rules
- Any number of people may go either way with the rope, unless a condition says otherwise. A limit on
  people or on weight is a condition like any other, and is left out if it makes no difference.
- The rules about companions apply on the banks and not on the bridge. They apply as soon as a group
  arrives, even if someone is about to turn straight back.
- Weights are only given if a weight limit is kept.
- Walking times are different whole minutes from 1 to 20, and names have different initials.
- Riddles in which sending back the fastest is merely slower are preferred to those in which it
  can't work, since they're more tempting.
- If several schedules are quickest, the sheet shows one of them.
- Below the answer, the sheet says how long it takes if the fastest always goes back, and how long
  without each rule.
- `--out` replaces a file that's already there.
