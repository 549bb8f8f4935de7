# Everyone Across the Bridge

Invents a campfire riddle: some scouts have to cross a bridge with one rope, despite their different
speeds, the bridge's load limits and companions who can't be left together. It makes one SVG sheet,
with the riddle in sentences above a fold and the quickest answer as a comic strip below it.
The sheet is one tall picture that fits no size of paper, so a browser may print it over several pages.

    stet build                                      # writes tmp/main
    tmp/main --out riddle.svg                       # a new riddle for five walkers
    tmp/main --walkers 7 --number 12 > riddle.svg   # the same riddle every time
    tmp/main --number 3 --text                      # plain text, to read aloud

A party has 4 to 8 walkers, and a riddle takes a fraction of a second. Each sheet shows its number and
party size, which make it again. The exit code is 2 for a bad option or an attempt that can't be read,
and 1 if saving fails.

## Naming the scouts
`--names LIST` puts your own scouts in the riddle, from the fastest walker to the slowest.

    tmp/main --names "Priya, Tom, Wen, Leo" --out riddle.svg
    tmp/main --names "Priya, Tom, Wen, Leo" --number 1 --check "Priya and Tom, p" --hint

It's the riddle that the number makes for a party of that size, and only the names change. To make the
sheet again or to judge an attempt at it, give the same list in the same order.
- There are 4 to 8 names, with commas between them, and the spaces around each are dropped. `--walkers`
  may be left out, and has to agree if it's given.
- A name has 1 to 12 characters: a letter from A to Z in either case, then such letters, hyphens or
  apostrophes ('). It's written as you typed it, and its initial is a capital on the shirt.
- No name can be given twice, even in another case, and nobody can be called "and".
- Names may share an initial, in either case. Those scouts' shirts then have a digit too, counting
  from the fastest of them, so Tom, Tim and Tess wear T1, T2 and T3. The digits are only on the shirts:
  an attempt has to give those scouts' whole names.

## Judging an attempt
`--check ATTEMPT` judges the schedule that a scout calls out, and `--hint` suggests the next crossing.
Use either or both, with the sheet's `--number`, and its `--walkers`, or its `--names` in the same
order. They write plain text, which `--out` saves.

    $ tmp/main --walkers 6 --number 39 --check "Milo and Dev, m, Amir Val Ravi Tess" --hint
    The Bridge at Moose Creek (Riddle 39 for 6 walkers)

    Milo can cross in 2 minutes, Dev in 3, Val in 4, Ravi in 7, Tess in 10 and Amir in 20.

    1. Milo and Dev cross in 3 minutes.
    2. Milo goes back in 2 minutes.

    Crossing 3 isn't allowed.
    It breaks rule 1 with 4 people on the bridge.
    It breaks rule 3 on the camp bank.
    No time has been lost so far.
    Hint: Milo, Tess and Amir cross in 20 minutes.

The program can't know which sheet you hold, so a slip in those options can't be detected: it just
judges another riddle. The line below the title gives the party that was judged, in the riddle's own
words. Compare it with the sheet before you pass on a verdict or a hint.

Commas separate crossings, which go over and back in turn. Spaces separate walkers, each given by name
or initial, in any order and either case, and "and" is skipped. A comma always ends a crossing, so type
that hint as `Milo Tess Amir`. An attempt that's judged exits with 0, whatever the verdict.

## What's proved
These hold for every riddle that the program invents, with or without `--names`, up to the point where
it's put into words.
- The answer gets everyone across. Someone takes the rope on each crossing, from the bank that it's on.
- No crossing is over a load limit, and the rules about companions hold on both banks after each one.
- The total is the sum of the crossings, each at its slowest member's pace, and no schedule of any
  length is quicker.
- Without any one of the conditions, the party could cross sooner, and the time that's found for that
  is the true minimum too.
- Every schedule that has the fastest walker on every trip back, alone or with company, is slower than
  the answer, or doesn't work.
- The time that's found for always sending that walker back alone is the true minimum, and so is the
  one found if others may go back too. If no time is found for a plan, it has no schedule at all.
  Going alone never works where allowing company doesn't, and is never quicker.
- The party is the size that was asked for. Its walking times are different, and from 1 to 20
  minutes, and invented names have different initials.
- There's a load limit and a rule about companions, and each such rule names different people in
  the party.
- The riddle is picked from a shortlist. More conditions count in its favor, and so does a way across
  that always sends back the fastest walker, with company if need be. It's never picked over a riddle
  that's better in one of those ways, as good in the other, and has no more crossings.

These hold for the names that are read from `--names`. That they're the ones you typed, in the same
spelling and order, is only tested.
- The walkers have those names, in order from the fastest to the slowest.
- Their times and weights, the conditions, the answer and the times without each condition are those
  of the riddle with the same number and size.
- There are 4 to 8 names. Whatever their case, no two are the same, and none is "and".

Whatever the scouts are called, no two of them are given the same mark for their shirts. Which mark
each gets, and drawing it, are only tested.

These hold for every attempt, once its text has been read into crossings.
- Judging stops at the first crossing that isn't allowed, or else at the end. The time is the sum of
  the allowed crossings.
- The verdict's lines are "Everyone is across" and "Nobody can do it quicker." exactly when the attempt
  obeys the riddle, gets everyone across and takes the stated total.
- The crossing that's blamed for losing time is the first after which no way of going on reaches the
  best total. If none is blamed, that total is still in reach after the allowed crossings.
- There's a hint unless the allowed crossings leave everyone across. It's allowed as the next crossing,
  and loses no time. So hint after hint gets everyone across as soon as is still possible.

The compiler also checks that inventing, telling, drawing and judging can't read the clock, a file or
a fresh random number.

## Where the proofs stop
- They're about calls that return, and don't rule out a panic or an endless search. Indexes and
  arithmetic that the compiler can't prove safe are checked at run time, and no rule above rests on
  such a check. `stet prove` lists one assumption of this kind, that the solver returns. It names
  `Trap.tempting_alone` there too, which only calls the solver.
- src/laws.stet says what a legal schedule is. src/promises.stet says it again from the walkers'
  side, and proves that the laws allow nothing harmful and forbid nothing fair. Both read the spec
  as NOTES.md does.
- Apart from those two lines of a verdict and the shirts' marks, nothing is proved of the words, the
  pictures or the command line. Putting those lines into the report is only tested.

## What's only tested
- That the sentences tell the riddle that was solved. The tests read them back word for word, apart
  from the place's name and the companions' quirks, and solve the riddle with the plain solver.
- That the sentence about the fastest walker picks the right one of its four endings, and puts each
  time in its place. The tests read it back too, and work out both times with the plain solver.
- That the comic strip shows the answer. The tests follow each scout and the rope from panel to
  panel, and check the shirts' colors, the arrows, the totals and the speech bubbles.
- That each scout wears the right mark in every picture, and that it fits on the shirt. The tests draw
  parties that share initials, and try eight names with each letter.
- That the sheet is well-formed, that the fold has all of the riddle above it and all of the answer
  below, and that no words or panels are cut off or overlap. The tests have their own strict SVG
  reader, which measures a curve by its ends, and text both as Arial and as the wider DejaVu Sans
  that Linux may use in its place.
- That a number keeps its riddle from one release to the next. src/golden/riddles.txt records 25
  riddles, and test/numbers.sh has checksums of the text of 500. The artwork isn't pinned.
- The rest of reading a list of names: splitting it, keeping the spelling and the order, a name's
  length and characters, and that a good list is accepted.
- That naming the scouts changes no other words of the text, and none of the sheet's colors. The
  tests of the sheet include names of the greatest width, and check that invented names need no extra room.
- Reading an attempt, and refusing one that can't be read.
- That a report gives the names and walking times of the party that it judged. The tests compare that
  line with the riddle's text, for drawn numbers, sizes and orders of names.
- The rest of a report: its wording, the reasons why a crossing isn't allowed, and which of several
  equally quick crossings is the hint. The tests compare whole reports with those of a slow referee
  that has only the riddle's text.
- That inventing and judging finish.
- The options, the exit codes and saving.

How the sheet looks was checked by eye. A font that's wider still may not fit.
