# Reviews

## 2027-01-08, at 052b1f6

I read the code and ran the built program on some 250 hand-written lines, with and without `--ignore`:
remarks, counts, prices, ranges, guesses, headings and answers. I also tried 22,500 random lines, empty
and unreadable files, a full disk, a report as the shelf list, and the large bibliography. Nothing
crashed, and every wrong answer came from how a line was read.

### Bugs, worst first

Each uses examples/bibliography.txt, changed as it says. "Long Tide" is a novel added as `Long Tide,
Volume 1 | 1980 | Pan` to `Volume 3`, with `[part 1 of 3]` and so on, and volume 2 in stock. "Collected
Stories" is added in the same way as two volumes, each with a whole story of its own.

1. **A remark is taken for a publisher, so what may be an abridgment counts as the whole.** Change
   Gollancz to `Victor Gollancz`, and list `Hollow Year pbk, VG`. "VG" is the trade's "very good", so
   her copy may be the abridged Digit, and the novel belongs under MIGHT OWN (NOTES.md's rules 1 and 2),
   as it does without "VG". The report says "is The Hollow Year | 1969 | Victor Gollancz", and it's
   OWNED. If that edition is from `New English Library`, `Hollow Year, new edition` does the same, and
   so does `Hollow Year (new)`, even with `--ignore new`.
2. **A count after a volume completes a novel.** Each of these has no volume 1, by rule 9 and by
   NOTES.md's own example, "vols 2-3, 1 signed". Each is read as surely having it, and the novel is OWNED.
   - `Salt Road vol 2, one signed`, or `Salt Road vol 2, 1 signed`, with no option.
   - `Long Tide vols 2-3, 1 signed` with `--ignore signed`. Without the option it lists two volumes.
   - `Long Tide vols 2-3, one tatty` with `--ignore tatty`.
   - `Salt Road vol 2, 2 copies, 1 tatty` with `--ignore "tatty, copies"`.
3. **A range that repeats "vol" loses its middle, and she's told to buy it.** `Long Tide vol 1 - vol 3`
   is volumes 1 to 3, so she owns the novel (rule 9, and NOTES.md's line on ranges). It's read as surely
   volumes 1 and 3, the novel is LACKING, and volume 2 is suggested. `Long Tide v1-v3` does the same.
   `Long Tide vol 1 to vol 3` is in doubt, but also leaves out volume 2 and has the novel LACKING.
4. **An edition's number, or the pronoun "one", is surely a volume.** Beside `Salt Road vol 1`, the line
   `Salt Road, 2 ed.` "is" Volume Two, and the novel is OWNED. It's a second edition, as NOTES.md has it
   in "vol 1, 2 ed.", so it should be in doubt for all three editions, as `Salt Road 2nd ed` is. Beside
   `Salt Road vol 2`, `Salt Road, the one with the dust jacket` "is" Volume One, with the same result.
   So is `Salt Road, the tatty one` with `--ignore tatty`. Neither line gives a volume.
5. **Ignoring "copies" gives her another volume of a collection.** With `--ignore copies`, `Collected
   Stories vol 1, 2 copies` is surely volumes 1 and 2, and volume 2's story is OWNED. She has only volume
   1. README.md says that a remark stays if the line could then "turn a count into a volume", and
   NOTES.md that such a count is never one, though its first open question only protects novels.
6. **A price is taken for a year or a volume,** which NOTES.md says that it never is.
   - With `--ignore "£1"`, `Hollow Year £1.69` "is" the 1969 edition, and the novel is OWNED. It may be
     the abridgment. `Winter Tales £1.60` likewise "is" the 1960 Ace, and Mrs Pym's Comet is suggested.
   - With no option, `Salt Road 2/6` (two shillings and sixpence) is in doubt for Volume Two alone. The
     novel is LACKING and both volumes are suggested, though her book may be the whole Gollancz. It
     should be in doubt for all three, as `Salt Road, 2s 6d` is.
   - With `--ignore shillings`, `Salt Road, 2 shillings` "is" Volume Two, and completes the novel beside
     `Salt Road vol 1` (rule 9).
7. **An ignored remark leaves a range behind,** which NOTES.md says that it doesn't. With `--ignore
   tatty`, `Long Tide vol 1 - tatty 3 - tatty` lists volumes 1 and 3, as it does with a semicolon before
   the 3. It's read as surely 1, 2 and 3, and the novel is OWNED.

### For the owner to decide

These follow the written rules, or no rule covers them, but each could hurt her.

- **Ignoring "probably"** (an open question in NOTES.md) makes `Hollow Year, probably Gollancz` OWNED,
  though she has said that it might be the abridgment.
- **Ignoring a bare number:** with `--ignore II`, `Harbour Lights II` is the whole novel, and OWNED.
- **`has:` makes a work whole** under `Harbour Lights (excerpt)`, and under the unrecognized
  `Harbor Lites vol 1`, though each line says that she has only a part.
- **A denial picks what it denies.** `Winter Tales, not the Ace` is in doubt for the Ace alone, so Mrs
  Pym's Comet is LACKING and suggested, though it's in her Gollancz. `Salt Road (vol 2 missing)` is in
  doubt for Volume Two alone, and she's told to buy the Volume One that she has.
- **A list's number with no point or bracket may be a year.** `60 Winter Tales`, or the same with a tab
  as from a spreadsheet, is surely the 1960 Ace.
- **Harmless words can add up to a warning.** `Harbour Lights, dust jacket only` is OWNED.
- **Speed:** with `, vols 1-2, 71, Four Square (tatty?)` on each of test/large.sh's 1,167 lines, and
  `--ignore tatty`, a run of `stet build`'s program takes a minute. No real list is likely to be like
  that. One 40-part serial in five bindings was instant, so I didn't see the slowness that README.md
  warns of.
