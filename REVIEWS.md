# Reviews

## 2027-01-08, at 052b1f6

I read the code and ran the built program on some 250 hand-written lines, with and without `--ignore`:
remarks, counts, prices, ranges, guesses, headings and answers. I also tried 22,500 random lines, empty
and unreadable files, a full disk, a report as the shelf list, and the large bibliography. Nothing
crashed, and every wrong answer came from how a line was read.

### Bugs, worst first

Each uses examples/bibliography.txt, changed as it says. "Long Tide" is a novel added as `Long Tide,
Volume 1 | 1980 | Pan` to `Volume 3`, with `[part 1 of 3]` and so on, and volume 2 in stock. "Collected
Stories" is added in the same way as two volumes, each with a whole story of its own.

1. **A remark is taken for a publisher, so what may be an abridgment counts as the whole.** Change
   Gollancz to `Victor Gollancz`, and list `Hollow Year pbk, VG`. "VG" is the trade's "very good", so
   her copy may be the abridged Digit, and the novel belongs under MIGHT OWN (NOTES.md's rules 1 and 2),
   as it does without "VG". The report says "is The Hollow Year | 1969 | Victor Gollancz", and it's
   OWNED. If that edition is from `New English Library`, `Hollow Year, new edition` does the same, and
   so does `Hollow Year (new)`, even with `--ignore new`.
2. **A count after a volume completes a novel.** Each of these has no volume 1, by rule 9 and by
   NOTES.md's own example, "vols 2-3, 1 signed". Each is read as surely having it, and the novel is OWNED.
   - `Salt Road vol 2, one signed`, or `Salt Road vol 2, 1 signed`, with no option.
   - `Long Tide vols 2-3, 1 signed` with `--ignore signed`. Without the option it lists two volumes.
   - `Long Tide vols 2-3, one tatty` with `--ignore tatty`.
   - `Salt Road vol 2, 2 copies, 1 tatty` with `--ignore "tatty, copies"`.
3. **A range that repeats "vol" loses its middle, and she's told to buy it.** `Long Tide vol 1 - vol 3`
   is volumes 1 to 3, so she owns the novel (rule 9, and NOTES.md's line on ranges). It's read as surely
   volumes 1 and 3, the novel is LACKING, and volume 2 is suggested. `Long Tide v1-v3` does the same.
   `Long Tide vol 1 to vol 3` is in doubt, but also leaves out volume 2 and has the novel LACKING.
4. **An edition's number, or the pronoun "one", is surely a volume.** Beside `Salt Road vol 1`, the line
   `Salt Road, 2 ed.` "is" Volume Two, and the novel is OWNED. It's a second edition, as NOTES.md has it
   in "vol 1, 2 ed.", so it should be in doubt for all three editions, as `Salt Road 2nd ed` is. Beside
   `Salt Road vol 2`, `Salt Road, the one with the dust jacket` "is" Volume One, with the same result.
   So is `Salt Road, the tatty one` with `--ignore tatty`. Neither line gives a volume.
5. **Ignoring "copies" gives her another volume of a collection.** With `--ignore copies`, `Collected
   Stories vol 1, 2 copies` is surely volumes 1 and 2, and volume 2's story is OWNED. She has only volume
   1. README.md says that a remark stays if the line could then "turn a count into a volume", and
   NOTES.md that such a count is never one, though its first open question only protects novels.
6. **A price is taken for a year or a volume,** which NOTES.md says that it never is.
   - With `--ignore "£1"`, `Hollow Year £1.69` "is" the 1969 edition, and the novel is OWNED. It may be
     the abridgment. `Winter Tales £1.60` likewise "is" the 1960 Ace, and Mrs Pym's Comet is suggested.
   - With no option, `Salt Road 2/6` (two shillings and sixpence) is in doubt for Volume Two alone. The
     novel is LACKING and both volumes are suggested, though her book may be the whole Gollancz. It
     should be in doubt for all three, as `Salt Road, 2s 6d` is.
   - With `--ignore shillings`, `Salt Road, 2 shillings` "is" Volume Two, and completes the novel beside
     `Salt Road vol 1` (rule 9).
7. **An ignored remark leaves a range behind,** which NOTES.md says that it doesn't. With `--ignore
   tatty`, `Long Tide vol 1 - tatty 3 - tatty` lists volumes 1 and 3, as it does with a semicolon before
   the 3. It's read as surely 1, 2 and 3, and the novel is OWNED.

### For the owner to decide

These follow the written rules, or no rule covers them, but each could hurt her.

- **Ignoring "probably"** (an open question in NOTES.md) makes `Hollow Year, probably Gollancz` OWNED,
  though she has said that it might be the abridgment.
- **Ignoring a bare number:** with `--ignore II`, `Harbour Lights II` is the whole novel, and OWNED.
- **`has:` makes a work whole** under `Harbour Lights (excerpt)`, and under the unrecognized
  `Harbor Lites vol 1`, though each line says that she has only a part.
- **A denial picks what it denies.** `Winter Tales, not the Ace` is in doubt for the Ace alone, so Mrs
  Pym's Comet is LACKING and suggested, though it's in her Gollancz. `Salt Road (vol 2 missing)` is in
  doubt for Volume Two alone, and she's told to buy the Volume One that she has.
- **A list's number with no point or bracket may be a year.** `60 Winter Tales`, or the same with a tab
  as from a spreadsheet, is surely the 1960 Ace.
- **Harmless words can add up to a warning.** `Harbour Lights, dust jacket only` is OWNED.
- **Speed:** with `, vols 1-2, 71, Four Square (tatty?)` on each of test/large.sh's 1,167 lines, and
  `--ignore tatty`, a run of `stet build`'s program takes a minute. No real list is likely to be like
  that. One 40-part serial in five bindings was instant, so I didn't see the slowness that README.md
  warns of.

## 2027-01-08, at a2a3cd9

A second review, of what the first left out. None of its findings is repeated here, and no code has
changed since. I tried 95 awkward titles, each with and without its edition in the bibliography, odd
headings, authors and brackets in the bibliography, some 180 shelf lines, and a few rounds of answers,
suggestions and TO CHECK. For speed I tried 1,500 editions of one title, omnibuses 2,000 deep, a whole
list on one line, and 27 serials of 20 to 60 parts in several bindings. Each took a second or less, and
nothing crashed. Every bug is in how a line is matched to an edition.

### Bugs, worst first

Each uses examples/bibliography.txt, changed as it says, and no option.

1. **"First Series" is taken for "Second Series".** Add `Ghost Stories: Second Series | 1955 | Faber`
   with a story of its own, and list `Ghost Stories: First Series`. That's another book, and NOTES.md
   says that "first" to "twentieth" have to be right, so it should be in doubt, as `Third Series` is.
   It "is" the Second Series, with no note on spelling, and the story is OWNED. `1st series` does the
   same. If the First Series is added too, its exact title still "could be" either book, so she owns
   none of its stories, and the Second's are no gaps.
2. **A copy's number completes a novel.** `Salt Road vol 1, copy 2 of 2` is her spare of volume 1, so
   she lacks the novel (rules 2 and 9). It's read as surely volumes 1 and 2, and the novel is OWNED. So
   it is with `Salt Road vol 2 (copy 1 of 2)`, and with `Salt Road, signed copy no. 2` beside `Salt Road
   vol 1`. For a collection in two volumes, `Collected Stories, signed, no. 2 of 250` "is" Volume 2.
3. **One volume of a set counts as the whole set.** Retitle the 1961 Gollancz `The Salt Road, Volumes
   1-2`, and list `Salt Road vol 1 only, Gollancz`. She has said that she has half, so it should be in
   doubt, as it is under the plain title (SPEC.md: half a divided novel never counts as the whole). It
   "is" that edition, and the novel is OWNED, "whole on line 1". It's OWNED too if the set is one edition
   with both `[part 1 of 2]` and `[part 2 of 2]`, and she lists its `vol 1 only`.
4. **A price under a dollar is a year.** `Hollow Year $.69` may be the abridged Digit, and NOTES.md says
   that a price in $ is never a year, and puts the line in doubt. It "is" the 1969 Gollancz, and the novel
   is OWNED. `Winter Tales ($.60)` "is" the 1960 Ace, so The Ninth Stair is OWNED. `Hollow Year 69¢` and
   `Winter Tales (60¢)` do the same, though NOTES.md doesn't name that sign.
5. **"First and second volume" loses the first, and she's told to buy it.** `Salt Road, first and second
   volume` lists both, so she owns the novel (rule 9). It "is" Volume Two alone, with no sign of doubt.
   The novel is LACKING, and Volume One is suggested, "which completes it". `Salt Road 1st & 2nd vol.`
   does the same.
6. **A remark that starts with a number or "I" rules out the whole novel.** `Salt Road, one-volume
   edition` says that she has all of it, and so does `Salt Road, two-volume set`. Each should be in doubt
   for all three editions, with the novel under MIGHT OWN, as it is without the hyphen (rule 3). They're
   in doubt for Volume One alone and Volume Two alone, the novel is LACKING, and both volumes are
   suggested. `Salt Road, I lent it to Tom` does the same, though `Salt Road, lent to Tom` is right.
7. **"Second copy" picks the second printing.** Change the 1960 Ace to `Winter Tales | 1958 | Gollancz
   (second printing)`, as README.md advises for printings that differ. `Winter Tales, second copy` names
   no printing, so it may be either (rules 1 and 3). It "is" the second, so The Ninth Stair is OWNED, and
   Mrs Pym's Comet is LACKING and suggested. `Winter Tales, second-hand` is in doubt for the second
   printing alone, and gets the same suggestion. This is akin to the first review's bug 1.

### For the owner to decide

These follow the written rules, or no rule covers them, but each could hurt her.

- **Two slips can make another book.** If the bibliography has only `Uncollected Stories`, her `Collected
  Stories` surely is that, "allowing for spelling". So is `Galaxy, July 1953` the issue `Galaxy, June
  1953`, which can complete a serial. One slip makes `Hollow Year, cover worn` surely a Dover edition.
- **A bibliography can call a part the whole, with no mistake reported.** `also: Harbour Lights [Part
  One]` and `also: Harbour Lights (abridged)` are accepted, and a `contains:` in those words makes the
  novel OWNED. So does an edition called `Harbour Lights (Abridged)` whose `contains:` lacks `[abridged]`.
- **The year of first publication picks the first edition.** `Hollow Year pbk reprint, first published
  1969` is surely the 1969 Gollancz, and OWNED, though a reprint may be the abridged Digit.
- **A list numbered with "#" gives volumes.** `#2 Salt Road` "is" Volume Two, so two copies of one book
  on lines `#1` and `#2` complete the novel.
- **A number fits a publisher's name.** If Harbour Lights is from `Two Roads`, `Harbour Lights II` is
  surely the whole novel, and OWNED.
- **"Or" keeps only its first volume.** `Salt Road vol 1 or 2` is in doubt for Volume One alone. Beside
  `Salt Road vol 1`, she's told to buy Volume Two, with no warning that she may have it.
- **An answer with a bullet is a book.** `- lacks: Frost Fair` is in doubt for the book Frost Fair, so its
  stories move to MIGHT OWN, and are no longer gaps.
