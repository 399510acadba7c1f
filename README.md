# Stories Missing From the Shelf

`shelfgaps` is for a bookseller whose customer wants everything that one author wrote, and keeps buying
stories that she already has. It compares her loosely typed shelf list with a bibliography, story by
story, and sees through omnibuses, retitled editions and novels split into volumes. It then lists what
she owns, might own and lacks, and suggests a few books in stock that would fill the gaps.

It's proved that a work listed as owned is all there, whichever of the editions shown her books turn out
to be, and that every suggested book is in stock and needed to fill a gap. Reading the two files, and so
telling which editions a line means, is only tested. [The full list](#whats-proved-and-whats-only-tested)
is below.

## An example

Build the program, and give it a bibliography and a shelf list:

    stet release -o out/shelfgaps
    out/shelfgaps examples/bibliography.txt examples/shelf.txt

[This bibliography](examples/bibliography.txt) has the twelve works of an invented author, Ada Marsh, and
the contents of each of her editions. The collector's shelf list has five books:

    winter tales
    Salt Road vol. I (Pan pbk)
    The Hollow Year - Digit '72
    Harbor Lights, Faber, 1977  // a present from Tom
    The Moonstone

The program prints this report:

    Of 12 works by Ada Marsh: 3 owned, 2 might be owned, 7 lacking.
    Not recognized, so not counted: line 5. Check before buying.

    SHELF
      1: winter tales
          could be Winter Tales | 1958 | Gollancz
          could be Winter Tales | 1960 | Ace
      2: Salt Road vol. I (Pan pbk)
          is The Salt Road, Volume One | 1971 | Pan
      3: The Hollow Year - Digit '72
          is The Hollow Year | 1972 | Digit
      4: Harbor Lights, Faber, 1977
          is Harbour Lights | 1977 | Faber (allowing for spelling)
      5: The Moonstone
          not recognized

    OWNED
      The Glass Orchard: whole on line 1
      A Lamp for the Drowned: whole on line 1
      Harbour Lights: whole on line 4

    MIGHT OWN
      Mrs Pym's Comet: perhaps whole on line 1
      The Ninth Stair: perhaps whole on line 1

    LACKING
      Frost Fair
      The Beekeeper's Widow
      Low Water
      An Inventory of Keys
      The Last Ferry
      The Salt Road: part 1 of 2 on line 2
      The Hollow Year: abridged on line 3

    SUGGESTED
      1. The Ada Marsh Omnibus | 1990 | Penguin
          adds An Inventory of Keys
          adds Frost Fair
          adds The Beekeeper's Widow
          adds Low Water
          adds The Hollow Year
      2. The Salt Road, Volume Two | 1971 | Pan
          adds The Salt Road [part 2 of 2], which completes it
      This fills 6 of 7 gaps.
      Not in stock in full:
          The Last Ferry

- **SHELF** says how each line was read, so check it before buying. Line 1 could be either of two
  editions, and line 5 isn't in the bibliography.
- **OWNED** has the works that she certainly has in full. Both editions of Winter Tales have The Glass
  Orchard, so it's hers whichever she has.
- **MIGHT OWN** has those that depend on which edition she has. They aren't suggested, since she may have
  them already.
- **LACKING** has the rest, which are the gaps. An abridgment or half a novel doesn't count as the whole,
  so The Hollow Year and The Salt Road are here.
- **SUGGESTED** has the books in stock to buy, and what each adds. It ends with the gaps that are left.

## Running it

The first argument is the bibliography. The second is the shelf list, or `-` to read that from standard
input:

    echo 'Winter Tales (Ace)' | out/shelfgaps examples/bibliography.txt - --books 2

- `--books N` suggests at most N books. Without it, the limit is 5.
- `--checks N` adds [what to ask her](#asking-and-answering) about up to N of her books.
- `--ignore REMARKS` reads her lines [without remarks](#ignoring-her-remarks) like "tatty".

The exit code is 0 for a report, 1 for mistakes in the bibliography, 2 for a wrong command line or a file
that can't be read, and 3 if the report couldn't be written.

Both files are UTF-8 text. Blank lines are skipped, and `//` starts a note.

## Writing the shelf list

Put each book on a line of its own, with its title and perhaps a year, a publisher or its volumes, in any
order. Case, accents, punctuation, small misspellings, the author's name and words like "paperback" don't
matter. A question mark or a word like "maybe" marks a guess, and a line that starts with `=` names one
edition exactly.

    winter tales
    Salt Road vols I & II (Pan pbk)
    The Hollow Year - Digit '72  // a present from Tom
    Winter Tales (Ace?)
    = The Salt Road | 1961 | Gollancz

SHELF says one of four things about each book:

| It says | Because | What counts |
|-|-|-|
| is | one edition fits | all of its contents |
| could be | several fit | what they all have is owned, and the rest might be |
| in doubt | only part of a title is given, or something else doesn't fit | its contents might be owned |
| not recognized | no title fits | nothing |

If a line isn't read as she meant it, see [the limits](#limits) and [the fine print](#the-fine-print).

## Writing the bibliography

The bibliography lists the author's works, and then what's in each edition and whether it's in stock.

    author: Ada Marsh

    work: The Salt Road
    work: A Lamp for the Drowned
      also: Sea Light                       // another title for the same work

    edition: Winter Tales | 1960 | Ace      // the year may be n.d.
      contains: Sea Light
      contains: The Salt Road [abridged]

    edition: The Salt Road, Volume One | 1971 | Pan
      contains: The Salt Road [part 1 of 2]

    edition: The Ada Marsh Omnibus | 1990 | Penguin
      includes: Winter Tales | 1960 | Ace   // all that's in that edition
      stock: 1                              // copies in the shop

Entries can be in any order, and indentation is optional. If a novel was cut in two at different
places, name the splits, as in `[part 1 of 2, Ace]`, so that their halves don't add up. If two
printings differ, tell them apart by the publisher, as in `Ace (second printing)`.

## Asking and answering

What she might own is never suggested, so it pays to settle it. Ask what to check:

    out/shelfgaps examples/bibliography.txt examples/shelf.txt --checks 3

The report then ends with:

    TO CHECK
      1: winter tales
          look for Mrs Pym's Comet (2 works at stake)

She reads that book's contents page, and doesn't find the story. Put her answer under its line:

    winter tales
      lacks: Mrs Pym's Comet

The next report knows the edition. "The Ninth Stair" is hers, a book with "Mrs Pym's Comet" is
suggested, and there's nothing left to check.

    SHELF
      1: winter tales
          is Winter Tales | 1960 | Ace
      2: lacks: Mrs Pym's Comet
          line 1 lacks Mrs Pym's Comet

An answer is `has:` or `lacks:`, in any case, and one of a work's titles, spelled as for `contains:`.
It's about the nearest book's line above it. A book has a work even if it's abridged or only a part.

- Under "is" or "could be", answers rule out the editions that contradict them. If none is left, the
  line is in doubt for all of them, with `(doesn't fit: contents)`.
- Under a line that's in doubt or not recognized, an answer settles only its own work, so she can record
  a story in an anthology that the bibliography lacks. After `lacks:`, that book gives her none of it.
  After `has:`, it's hers, on the answer's own line. But it's only "perhaps whole" if some edition has
  it abridged or in parts, or if her line says so, as `Harbour Lights (abridged)` does.
- An answer is "not recognized", and changes nothing, if it names no work, has no book above it, or is
  under a line that lists several volumes. So are a `has:` and a `lacks:` of one work under one book.

A work is at stake on a book's line if MIGHT OWN gives that line for "perhaps whole" or "perhaps part".
TO CHECK quotes up to N lines, those with most at stake first, and gives the numbers of the rest. For one
book that could be several editions, it names the work at stake that divides them most evenly, by all of
its titles. Otherwise it says "find out its edition".

## Ignoring her remarks

A remark like "tatty" puts a good line in doubt. Name such remarks, with commas between them:

    echo 'Winter Tales. New York: Ace, 1960 (tatty)' |
      out/shelfgaps examples/bibliography.txt - --ignore "tatty, spine cracked, New York"

The line is read as it would be without them, and the report says which it had:

    SHELF
      1: Winter Tales. New York: Ace, 1960 (tatty)
          is Winter Tales | 1960 | Ace
          ignored: tatty, New York

- A line has a remark where its words stand together and in order, as whole words. Case, accents, and
  the spaces or punctuation between them don't matter, but no slip is allowed. Remarks may overlap.
- A remark stays on a line if it's in the title or publisher of an edition that the line is shown with
  when `--ignore` isn't given. So ignoring "winter" leaves `Winter Tales` alone.
- It also stays if the line could then pass off an abridgment or a part as the whole, turn a count into
  a volume, lose a listed volume, or turn the author's name into a title. So ignoring "abridged" leaves
  `Harbour Lights (abridged)` in doubt. [NOTES.md](NOTES.md) has the details.
- Nothing is ignored in an answer, a `=` line or a `//` note.
- A remark with no letter or digit in it is a wrong command line. So is one whose words are all among
  "maybe", "perhaps", "possibly", "probably", "I", "think", "not" and "missing", since a line would say
  more without them. "Probably a book club" and "dj missing" may be ignored.

## Limits

These lines are misread. Most can put a work under OWNED wrongly, and the rest can have her buy a book
that she has. A remark is always safe after `//`, and a `=` line is always read exactly.

| She writes | It's taken for | She can write |
|-|-|-|
| `vol 1, copy 2 of 2`, `signed copy no. 2` | volume 2 | `vol 1 // copy 2 of 2` |
| `Salt Road, 2 ed.` | volume 2 | `Salt Road, 2nd ed` |
| `Salt Road, 1 signed`, `the one with the jacket` | volume 1 | `Salt Road // 1 signed` |
| `one-volume edition`, `two-volume set`, `I lent it to Tom` | that one volume, in doubt | it after `//` |
| `Salt Road 02`, for volume 2 of a set from 2002 | the year, and so the whole set | `Salt Road vol 2` |
| `$.69`, `69¢` | the year 1969 | `$0.69` |
| `2/6` | volume 2, in doubt | `2s 6d` |
| `vol 1 - vol 3`, `v1-v3` | volumes 1 and 3 | `vols 1-3` |
| `first and second volume` | volume 2 alone | `vols 1 & 2` |
| `vol 1 or 2` | volume 1, in doubt | `vol 1?` |
| `#2 Salt Road`, `60 Winter Tales` in a numbered list | a volume or a year | `2. Salt Road`, `60. Winter Tales` |
| `second copy`, `second-hand` | a publisher's "(second printing)" | it after `//` |
| `cover worn`, `Harbour Lights II` | a publisher like Dover or Two Roads | `// cover worn`, `vol II` |
| `reprint, first published 1969` | the 1969 edition | the year of her own copy |
| `not the Ace`, `vol 2 missing` | that very book, in doubt | what she does have |
| `dust jacket only` | the book | `//` before the whole line |
| `Collected Stories`, `Galaxy, July 1953`, if the bibliography lacks it | a slip for "Uncollected Stories" or "Galaxy, June 1953" | `//` before the line, until the book is added |
| `has:` under `(excerpt)`, or under a `vol 1` that isn't recognized | the whole work | no answer there |
| `- lacks: Frost Fair` | the book Frost Fair, in doubt | `lacks: Frost Fair` |

`--ignore` can leave a number that's then misread, so put these after `//` instead:

- Ignoring "£1" leaves the year 69 of `£1.69`, and ignoring "shillings" leaves volume 2 of `2 shillings`.
- Ignoring "tatty" leaves volume 1 of `the tatty one`, and a range of `vol 1 - tatty 3`.
- Ignoring "II" makes `Harbour Lights II` the whole novel. `Harbour Lights vol II` is safe from that.

In the bibliography, only `[abridged]` or `[part 1 of 2]` on a `contains:` line says that a work is cut.
"(Abridged)" in an edition's title doesn't, and nor does "(abridged)" or "[Part One]" in an `also:`.

A bibliography of 6,500 works in 4,000 editions, with a shelf of 1,200 books, takes a few seconds.
It can take far longer if a serial of some 40 parts was bound in several different ways, and many
lines don't say which issue they are. Giving the issues' numbers avoids that.
A thousand lines that each have a list of volumes, a guess and an ignored remark can take a minute.

## What's proved, and what's only tested

### Proved

Reading the two files is only tested, and the proofs start from what was read. So if a line is taken
for the wrong edition or volume, a work can still be listed wrongly. Check the readings under SHELF
before buying. [Limits](#limits) lists the lines that are known to be misread.

A book is *sure* if SHELF says "is" or "could be". Here her books are those that SHELF shows, after her
answers: a book in doubt is without the works that it `lacks:`, and a `has:` that gives her a work counts
as a book of just that work.

These are proved of the report:

- A work under OWNED is all there, whichever of the editions shown her books turn out to be. A work is
  listed there if one book is sure to have it whole, or if each part of one split is sure to be in some
  book.
- A work is only complete if it's there whole, or in every part of one split. No number of
  abridgments and copies of a single part makes it so.
- No choice of the editions shown gives her a work under LACKING, whole or in volumes that add up.
- A work is only under MIGHT OWN if one of those editions has it whole, or has a part of it. Every
  work is under OWNED, MIGHT OWN or LACKING.
- Each book that's chosen for her is listed under SUGGESTED, and is in stock. Together with what she
  certainly has, those books fill some gaps, which are works under LACKING. Leaving out any one book
  would leave one of those gaps open.
- The suggestions keep to their limit. While there's room for another, no one book in stock would
  fill another gap. While there's room for all of a novel's volumes, it's only left a gap if she'd
  lack a volume that isn't in stock.
- Each line that's found on the shelf list is quoted under SHELF with its number. Below it is "not
  recognized", the title of each edition that it could be, or the row for its answer.
- A `has:` never by itself makes a work certain if some edition has it abridged or in parts.
- If a mistake is found in the bibliography, no report is printed and the exit code is 1. A run that
  reads the bibliography and exits with 0 has printed the whole report, on all of the shelf list.

These are each proved of one step. That the step is given the right input, and that its result reaches
the report, is only tested:

- An omnibus has all that's in the editions that it includes, at any depth, and nothing from any
  other.
- An edition that has a line's title, and fits the rest of the line exactly, is never ruled out by
  another edition. A book isn't sure if the line gives only part of the title of one of its editions, or
  has something that doesn't fit one.
- True answers never rule out the edition that she has, or put her book in doubt. Answers never make a
  book in doubt sure, and each edition that's left for a sure book agrees with all of them. A book in
  doubt loses just the works that it's said to lack.
- A work to "look for" is in one of a sure book's editions and not in another. Either answer about it
  rules out an edition, and leaves the book sure.
- Only remarks that were asked for and found on a line are ignored there. Those that it's read without
  are recorded, and a line with such a record has an `ignored:` row. That the row names each of them is
  only tested.
- A line on which none of the remarks is found is read, with its answers, as it is without `--ignore`.

The proofs are about runs that finish, and don't rule out a crash or an endless loop.

### Checked on every run

- Each work's id is its position in the catalog, and each included edition is in the list. The
  program would stop if they weren't.

### Only tested

- Reading the bibliography, which includes finding its mistakes and their lines, which contents are
  abridged, the splits of each work, and the edition that an `includes` line names. Drawn nests of
  omnibuses are compared with a plain model.
- Cutting the shelf list into lines, and leaving out blanks and notes.
- Finding a line's title and fitting its clues, which includes subtitles, the author's name, short
  years, guesses, final numbers, ranges, and telling volumes from years, counts of copies, prices and
  names. Loose lines are made from the true details of drawn editions, and each has to be a sure book
  that could be its edition, unless its number could be one volume of a set.
- That a remark isn't taken for a publisher, "first" for a later ordinal, or a count for a volume, and
  that some of a set's volumes never count as all of it. Each is tried in many ways of writing it.
- That a guess keeps each edition that its line allows without the mark, or without what's guessed.
  Drawn guesses are compared with both of those lines.
- Reading answers, finding the book that each is about, which of them count, and the wording of their
  rows. So is that `has:` does give her a work, and only perhaps if her own line calls it abridged or a
  part. Drawn collectors give true answers, and the report is compared with their real books.
- Reading `--ignore`, finding its remarks on a line, striking them out, which of them stay, and the
  wording of their row. Drawn lines with remarks put in have to give the report that they give without.
  Lines with counts and guesses are read with each choice of their remarks ignored, which may never turn
  a count into a volume, or make a guess certain.
- The rest of TO CHECK: what's at stake, the order, the limit, the most even work and the wording. It's
  compared with a plain reading of the other sections, and each "look for" is answered both ways.
- That a novel is only under MIGHT OWN if her volumes really could add up to it, which is compared
  with trying every case.
- That `--books` is the limit, and that the suggestions fill every gap that the stock can if enough
  books are allowed. With fewer, the book that fills most is taken first, which isn't always the
  best possible set.
- The one line of `report.write` that hands the findings to the wording, and that to the escaping of
  control characters.
- The rest of the report: its counts, the lines on which it finds each work, what each suggestion
  adds or repeats, and the gaps that are left. Whole reports are compared with the real books of
  drawn collectors.

## The fine print

This says how a shelf line is read. [NOTES.md](NOTES.md) has the remaining rules, and those that must
always hold.

### Titles

A subtitle names a book just as its title does, with the same allowance for spelling and the same
doubts. It's a later part of the title that follows a colon, a semicolon, a bracket, a dash, ", or",
a question mark or a volume number, as "Nightfall" does in "Collected Stories, Volume 1: Nightfall".
These are no subtitles, so they never make a book certain:

- What follows "and other" or "& other".
- Just "Stories", "Tales", "Poems" or "A Novel". That's the whole list, so "Essays" is a subtitle.
- Just a number, the author, the edition's publisher or year, or words like "first edition", unless
  that's the title of a work in the book.

A final number with no word like "Volume" before it may only be left off if the bibliography has
another title that's the same but for that number, or the same without it. So `Works` could be "Works
I" or "Works II", but `Power` is only a few words of "The Power of One", and is in doubt.

"First" or "1st" doesn't fit where it stands in place of a title's "second" to "twentieth". So `Ghost
Stories: First Series` is in doubt for the Second Series, though `Ghost Stories, first edition` fits it.

### The author's name

The author's name is no short title, and nor is the name without its first word or words, like "Conan
Doyle" or "Doyle". Where it's all that a title has before its first pause, as in "Ada Marsh: Early
Novels", or all of the title:

- The subtitle or the title in full names the book, so `Ada Marsh: Stories` is the book of that title.
- But a book whose whole title is the name can only be certain with `=`.
- The name with the edition's year or publisher, and nothing that doesn't fit, is in doubt, as in
  `Ada Marsh, Faber`.
- On any other line, the name says nothing for that book. `Ada Marsh` and `Ada Marsh, Low Tide` aren't
  recognized, and `Ada Marsh novels` is in doubt, just as `novels` is.

### Publishers and years

A publisher may be given by any word of its name, or by three or more initials, as in `NEL`. But `VG`
is a remark, and "New" only fits with the name's next word, as in `New English`.

A year may be all four digits or the last two, as in `2007`, `'07` or `07`. A lone `7` is no year.

### Volumes, counts and sets

A line may list several volumes, as in `vol. 1-3`, `part 1, 2` or `vols I & II`, and each of them
counts. A year, a count of copies or a price is no volume, so `vol 1, '71`, `vol 1 - 2 copies` and
`vol 1, £2` list one. Nor is the start of a title or a publisher, so `vols 1-3, Four Square` lists
three. `Volume 1, Part 2` is one book. Straight after a title, a rising range like `Long Tide II-IV`
needs no "vols", so long as that title has every volume in it.

After a volume and a comma, a lower number with a remark straight after it is a count, and puts the
line in doubt, as in `vol 2, 1 signed`. But `vols 2 & 1`, `vol 2, 1` and `vol 1, 2 signed` list two.

A *set* is an edition whose title lists several volumes, like "The Salt Road, Volumes 1-2", or one with
no volume number in its title that has several parts of one novel. A line that gives some of a set's
volumes but not all, and could be that set, is in doubt. So `Salt Road vol 1` doesn't give her the
novel. If she has a separate Volume One, its year or its publisher rules the set out.

A single digit alone in brackets, as in `Salt Road (2)`, is never a volume, and nor is a number before
"/-". Each puts the line in doubt as `£2` does, unless the edition's own title is written that way.
`(vol 2)`, `(II)` and `Salt Road 2` are volumes.

### Guesses

A line is a guess if it has a question mark, "maybe", "perhaps", "possibly", "probably" or "I think"
that isn't the title's own. It's in doubt for every edition that its title could be, whatever its
year, publisher or remarks say, so `Winter Tales (Ace?)` may be the Gollancz. A volume's number still
rules editions out, unless it's the line's only one and the question mark is straight after it, as in
`Salt Road vol 1?`.
