# Everyone Across the Bridge

Invents a campfire riddle: some scouts have to cross a bridge with one rope, despite their different
speeds, the bridge's load limits and companions who can't be left together. It makes one SVG sheet,
with the riddle in sentences above a fold and the quickest answer as a comic strip below it.

    stet build                                      # writes tmp/main
    tmp/main --out riddle.svg                       # a new riddle for five walkers
    tmp/main --walkers 7 --number 12 > riddle.svg   # the same riddle every time
    tmp/main --number 3 --text                      # plain text, to read aloud

A party has 4 to 8 walkers, and a riddle takes a fraction of a second. Each sheet shows its number and
party size, which make it again. The exit code is 2 for a bad option, and 1 if saving fails.

## What's proved
These hold for every riddle that the program invents, up to the point where it's put into words.
- The answer gets everyone across. Someone takes the rope on each crossing, from the bank that it's on.
- No crossing is over a load limit, and the rules about companions hold on both banks after each one.
- The total is the sum of the crossings, each at its slowest member's pace, and no schedule of any
  length is quicker.
- Without any one of the conditions, the party could cross sooner, and the time that's found for that
  is the true minimum too.
- Every schedule that has the fastest walker on every trip back is slower than the answer, or doesn't
  work.

src/laws.stet says what a legal schedule is, and src/promises.stet checks that from the walkers' side.

## What's only tested
- That the sentences and the comic strip show the riddle that was solved. The tests read them back,
  solve the riddle with a separate plain solver, and follow each scout from panel to panel.
- That each riddle has a load limit and awkward companions, and that a number gives the same sheet
  each time.
- That inventing finishes. It keeps making drafts until it has six good ones, and picks the best.

How the sheet looks was checked by eye. Its line breaks assume a font as wide as Arial.
