# Everyone Across the Bridge

This program invents campfire riddles for a scout leader, so that nobody can look the answer up. In
each riddle, some scouts have to cross a bridge with one rope, despite their different speeds, the
bridge's load limits and companions who can't be left together. The program finds the quickest way
across, and draws the riddle and its answer on one sheet. It can also put your own scouts in the
riddle, judge their attempts and give them hints.

## Making a riddle
Run `stet build` in this folder, which writes the program to tmp/main. Then ask it for a riddle as
plain text, to read aloud.

    $ tmp/main --walkers 4 --number 4 --text
    The Bridge at Goblin Gully (Riddle 4 for 4 walkers)

    At dusk, four scouts reach Goblin Gully, and camp is on the other side. Nobody may cross the old bridge without a safety rope, and they have only one. It can't be thrown, so someone has to carry it back. A group can share the rope in either direction, but goes at the pace of its slowest member.

    Gus can cross in 1 minute, Max in 3, Diego in 5 and Eli in 10. With packs on, Gus weighs 50 kg, Max 30 kg, Diego 70 kg and Eli 30 kg.

    1. The bridge bears at most 135 kg at a time.
    2. Max and Eli quarrel about the right way to tie a knot, so they can't be on the same bank unless Gus is there too.

    The rules hold on both banks after every crossing, even if someone is about to turn straight back.

    How quickly can everyone get across?

    The answer: 18 minutes

    1. Max and Diego cross in 5 minutes.
    2. Max goes back in 3 minutes.
    3. Gus, Max and Eli cross in 10 minutes.

    Always sending back Gus, the fastest walker, takes 20 minutes at best.
    Without rule 1, they could do it in 10 minutes.
    Without rule 2, they could do it in 16 minutes.

The last lines say how long it takes if the fastest walker always goes back, and how long without each
rule. They're on the sheet too.

Leave out `--text` to get the sheet. It's an SVG picture that a browser can open, with the riddle above
a fold and the answer as a comic strip below it.

    $ tmp/main --walkers 4 --number 4 --out riddle.svg

**The sheet fits no size of paper.** It's one tall picture with no page breaks, so a browser may print
it over several pages.

- `--walkers` sets the size of the party, from 4 to 8. There are five walkers if you leave it out.
- `--number` picks the riddle, and you get a new one at random if you leave it out. Each sheet shows
  its number and its party's size, which make the same riddle again.
- `--out` saves the result in a file, and replaces one that's already there. Without it, the result is
  printed.

A riddle takes a fraction of a second to make. The exit code is 2 for a bad option or an attempt that
can't be read, and 1 if saving fails.

## Naming the scouts
`--names` puts your own scouts in the riddle. List them from the fastest walker to the slowest.

    $ tmp/main --names "Priya, Tom, Wen, Leo" --out riddle.svg

You get the riddle that the number makes for a party of that size, and only the names change. To make
the sheet again or to judge an attempt at it, give the same list in the same order.
- There are 4 to 8 names, with commas between them, and the spaces around each are dropped. `--walkers`
  may be left out, and has to agree if it's given.
- A name has 1 to 12 characters: a letter from A to Z in either case, then such letters, hyphens or
  apostrophes ('). It's written as you typed it, and its initial is a capital on the shirt.
- No name can be given twice, even in another case, and nobody can be called "and".
- Names may share an initial, in either case. Those scouts' shirts then have a digit too, counting
  from the fastest of them, so Tom, Tim and Tess wear T1, T2 and T3. The digits are only on the shirts,
  so an attempt has to give those scouts' whole names.

## Judging an attempt
`--check` judges the crossings that a scout calls out, and `--hint` suggests the next one. Use either or
both. They need the sheet's `--number`, and also its `--walkers`, or its `--names` in the same order.
They write a report in plain text, which `--out` can save.

    $ tmp/main --walkers 6 --number 39 --check "Milo and Dev, m, Amir Val Ravi Tess" --hint
    The Bridge at Moose Creek (Riddle 39 for 6 walkers)

    Milo can cross in 2 minutes, Dev in 3, Val in 4, Ravi in 7, Tess in 10 and Amir in 20.

    1. Milo and Dev cross in 3 minutes.
    2. Milo goes back in 2 minutes.

    Crossing 3 isn't allowed.
    It breaks rule 1 with 4 people on the bridge.
    It breaks rule 3 on the camp bank.
    No time has been lost so far.
    Hint: Milo, Tess and Amir cross in 20 minutes.

Commas separate crossings, which go over and back in turn. Spaces separate walkers, each given by name
or initial, in any order and either case, and "and" is skipped. An attempt that's judged exits with 0,
whatever the verdict.

**A comma always ends a crossing,** even where the sheet has one between names. So type the hint above
as `Milo Tess Amir`.

**A slip in the options can't be detected.** The program can't know which sheet you hold, so it just
judges another riddle. The line below the title gives the party that was judged, in the riddle's own
words. Compare it with the sheet before you pass on a verdict or a hint.

## What's proved
A proof is checked by the compiler, and covers every case, while a test only tries some. The proofs here
are about the answers that the program gives. They don't rule out its stopping with an error, or never
finishing. They also stop short of the options, the words and the pictures, apart from the shirts' marks
and two lines of a verdict.

These things are proved of every riddle, with or without your own names.
- The answer gets everyone across. Someone takes the rope on each crossing, from the bank that it's on.
- No crossing is over a load limit, and the rules about companions hold on both banks after each one.
- The total is the sum of the crossings, each at its slowest member's pace, and no other way across is
  quicker, however many crossings it has.
- Without any one of the riddle's rules, the party could cross sooner, and the time that's found for
  that is the true minimum too.
- Always sending back the fastest walker, alone or with company, is slower than the answer, or doesn't
  work.
- The time that's found for always sending that walker back alone is the true minimum, and so is the
  one found if others may go back too. If no time is found for a plan, there's no way to make it work.
  Going alone never works where allowing company doesn't, and is never quicker.
- The party is the size that was asked for. Its walking times are different whole minutes from 1 to 20,
  and invented names have different initials.
- There's a load limit and a rule about companions, and each rule about companions names different
  people in the party.
- The riddle is picked from a shortlist. More rules count in its favor, and so does a way across that
  always sends back the fastest walker, with company if need be. It's never picked over a riddle that's
  better in one of those ways, as good in the other, and has no more crossings.
- No two scouts are given the same mark for their shirts.

These things are proved of your own names, once the list has been read.
- The walkers have those names, in order from the fastest to the slowest.
- Their times and weights, the rules, the answer and the times without each rule are those of the
  riddle with the same number and size.
- There are 4 to 8 names. Whatever their case, no two are the same, and none is "and".

These things are proved of every attempt, once it has been read into crossings.
- Judging stops at the first crossing that isn't allowed, or else at the end. The time is the sum of
  the allowed crossings.
- The lines chosen for the verdict are "Everyone is across" and "Nobody can do it quicker." exactly when
  the attempt obeys the riddle, gets everyone across and takes the stated total.
- The crossing that's blamed for losing time is the first after which no way of going on reaches the
  best total. If none is blamed, that total is still in reach after the allowed crossings.
- There's a hint unless the allowed crossings leave everyone across. It's allowed as the next crossing,
  and loses no time. So hint after hint gets everyone across as soon as is still possible.

The compiler also checks that making, drawing and judging a given riddle can't depend on the clock, a
file or chance.

## What's only tested
- The sentences tell the riddle that was solved, and give its times correctly. The tests read them back
  word for word, apart from the place's name and the companions' quirks, and solve the riddle afresh.
- The comic strip shows the answer. The tests follow each scout and the rope from panel to panel, and
  check the arrows, the totals and the speech bubbles.
- Each scout wears the right mark and the same color in every picture, and the mark fits on the shirt.
- The sheet is a valid picture, with all of the riddle above the fold and all of the answer below it.
  No words or panels are cut off or overlap, even with the widest names. The tests measure the words
  in Arial and in the wider DejaVu Sans, so a font that's wider still may not fit.
- A number keeps its riddle from one release to the next. The tests compare the text of 500 riddles with
  an earlier release's, but don't compare the artwork.
- A good list of names is accepted in the spelling and order that you typed, and a name that's too long
  or has a wrong character is refused. Your names change no other words, and none of the sheet's colors.
- An attempt is read as you typed it, and one that can't be read is refused.
- A report gives the party that it judged, its verdict, the reasons why a crossing isn't allowed and the
  right one of several equally quick hints. The tests compare whole reports with those of a separate
  referee that has only the riddle's text.
- Making a riddle and judging an attempt both finish.
- The options, the exit codes and saving work as this page says.

How the sheet looks was checked by eye.
