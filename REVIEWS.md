# Reviews

## 2027-01-07, at e56cbf3, after `--names`
No bug was found.

### What was tried
- 2,000 riddles of every size, half of them with awkward names (T beside Tom, "in", "Nobody", O'Neil,
  twelve Ws), were solved from their text by a separate solver. Every answer and remark agreed, and so
  did the whole reports on 4,000 attempts, with their hints. Naming changed only the names in the text,
  and every sheet was well-formed and had all of the text's sentences.
- Numbers 0 to 9,999 at each size all gave a riddle. An attempt of 60,001 crossings took under 0.1 s.
- Without `--names`, 500 riddles gave the same text, sheet and two reports as the program from before
  the ticket. The cases in examples.jsonl and ticket.jsonl pass.
- 180 sheets with long and wide names were measured in Chromium, in Liberation Sans and DejaVu Sans.
  No words overlapped or ran past the side of their picture. Two more were checked by eye.
- Bad lists (empty, too long, repeats, accents, bad UTF-8, markup) and bad options were refused with
  exit 2, and a bad list left the `--out` file alone. Saving through a link, a dangling link and a
  pipe worked. A missing folder and a full standard output gave exit 1.

### For the owner to decide
README.md or NOTES.md names each of these gaps, so they aren't counted as bugs.
1. Scouts who share an initial can't be told apart by their shirts in black and white. With
   `--number 267 --names "Tom,Tim,Tess,Quinn,jay"`, three shirts say T, and their colors turn into
   nearly the same gray (107, 97 and 95 out of 255). The captions still say who crosses. This bears on
   the first open question in NOTES.md.
2. The sheet's own answer is judged wrong if a crossing of three is typed with its comma.
   `--walkers 6 --number 39 --check "Milo and Dev, Milo, Milo, Tess and Amir, Dev, Dev, Val and Ravi"`
   gets "Crossing 4 isn't allowed." and exit 0, with no word about commas. The ticket chose this rule,
   and README.md warns of it, but `--help` doesn't. About a third of those 50,000 answers have such a crossing.
3. The sheet has no page breaks, so a page needn't end at the fold. Chromium printed riddle 772822330
   for eight named scouts on two Letter pages.
