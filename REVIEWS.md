# Reviews

## 2027-01-07, at e56cbf3, after `--names`
No bug was found.

### What was tried
- 2,000 riddles of every size, half of them with awkward names (T beside Tom, "in", "Nobody", O'Neil,
  twelve Ws), were solved from their text by a separate solver. Every answer and remark agreed, and so
  did the whole reports on 4,000 attempts, with their hints. Naming changed only the names in the text,
  and every sheet was well-formed and had all of the text's sentences.
- Numbers 0 to 9,999 at each size all gave a riddle. An attempt of 60,001 crossings took under 0.1 s.
- Without `--names`, 500 riddles gave the same text, sheet and two reports as the program from before
  the ticket. The cases in examples.jsonl and ticket.jsonl pass.
- 180 sheets with long and wide names were measured in Chromium, in Liberation Sans and DejaVu Sans.
  No words overlapped or ran past the side of their picture. Two more were checked by eye.
- Bad lists (empty, too long, repeats, accents, bad UTF-8, markup) and bad options were refused with
  exit 2, and a bad list left the `--out` file alone. Saving through a link, a dangling link and a
  pipe worked. A missing folder and a full standard output gave exit 1.

### For the owner to decide
README.md or NOTES.md names each of these gaps, so they aren't counted as bugs.
1. Scouts who share an initial can't be told apart by their shirts in black and white. With
   `--number 267 --names "Tom,Tim,Tess,Quinn,jay"`, three shirts say T, and their colors turn into
   nearly the same gray (107, 97 and 95 out of 255). The captions still say who crosses. This bears on
   the first open question in NOTES.md.
2. The sheet's own answer is judged wrong if a crossing of three is typed with its comma.
   `--walkers 6 --number 39 --check "Milo and Dev, Milo, Milo, Tess and Amir, Dev, Dev, Val and Ravi"`
   gets "Crossing 4 isn't allowed." and exit 0, with no word about commas. The ticket chose this rule,
   and README.md warns of it, but `--help` doesn't. About a third of those 50,000 answers have such a crossing.
3. The sheet has no page breaks, so a page needn't end at the fold. Chromium printed riddle 772822330
   for eight named scouts on two Letter pages.

## 2027-01-07, at 62fc09f, where the review above didn't look
No bug was found.

### What was tried
- The pictures on 20,010 sheets of every size were read back and compared with each sheet's own
  sentences: the banner's figures, who stands where, the rules after each crossing, the arrows, captions
  and totals, and who says each speech bubble and whether it's true. All agreed. Three rare shapes were
  checked by eye: four on the bridge, a speaker in a crowd of six, and pairs going back.
- Those sheets had large and negative numbers, out to both 64-bit limits. No two had the same party,
  and none took 0.1 s. A number past the upper limit, a fraction and an empty number got exit 2.
- For 150 riddles, a separate referee checked the whole report and hint at every position that can be
  reached (19,730), and after a random crossing from each. It also tried going on after everyone is
  across, undoing the whole answer, and following hints from the worst position. All 43,077 reports agreed.
- 200 sheets made without `--number` were made again, byte for byte, from the number on them, on one
  core and with another locale set.
- A save that was cut short by a file size limit gave exit 1, kept the old file and left nothing behind.
  Twelve saves to one file at once, 20 times over, always left one whole sheet. A replaced file kept its
  permissions. A 255-byte name and one that isn't UTF-8 worked, and a folder and a looping link gave exit 1.
- The program's own hint, text and sheet, fed back as attempts, got exit 2. So did an unquoted attempt
  or list, a no-break space between walkers, a curly apostrophe in a name and a long option with one dash.

### For the owner to decide
README.md says to give the same list in the same order, and the riddle's `--walkers`, so this isn't
counted as a bug.
1. A slip in those options gets a verdict or a hint for another riddle, with exit 0 and no warning.
   `--number 1 --check "Priya Tom, Priya, Wen Leo, Tom, Priya Tom"` gets "Nobody can do it quicker." with
   `--names "Priya,Tom,Wen,Leo"`, and "Crossing 1 isn't allowed." with `--names "Leo,Priya,Tom,Wen"`,
   under the same title line. And `--number 39 --hint`, with `--walkers 6` forgotten, suggests "Dev and
   Amir cross in 3 minutes." Both are on the sheet for six, which is also at Moose Creek, so "for 5
   walkers" is easy to miss. `--help` says only that these options need `--number`.
