# Notes

## Rules that must always hold
1. I'm only told that I own a work if I have it whichever editions my books turn out to be.
2. An abridgment, or some of the volumes of a divided novel, never counts as the whole work.
3. I'm never told that I lack a work that the books identified on my shelf could give me whole,
   unless I've answered that they lack it.
4. Every suggested book is in stock, and adds a work that I lack and that the other suggestions
   wouldn't give me without it.
5. No line of my shelf list is dropped or guessed at silently: the report says how each was read.
6. A bibliography with a mistake in it gives no report, and the mistake is named with its line.
7. Whether I list a book by its title or by its subtitle, a small slip, a remark or a year that fits
   no edition has the same effect.
8. Giving only a few words of a title never makes a work certainly mine.
9. When my line lists several volumes, each of them counts. A year, a count of copies or a price never
   completes a novel.
10. A line with only the author's name, even without its first words, never makes a work mine, or
    possibly mine, unless it names an edition with `=`.
11. An edition's own year fits it, whether I write all four digits or the last two.
12. Marking a year, a publisher or "abridged" as a guess never rules out an edition that the line
    would allow without it.
13. True answers never rule out the edition that I really have.
14. Whichever way I answer a "look for", it rules out an edition and leaves one.
15. An answer never makes a known abridgment or part count as the whole work.
16. Every remark that's ignored is shown under its line.
17. A line with none of the bookseller's remarks on it is read just as it is without `--ignore`.
18. Some of a set's volumes never count as all of it.
19. Ignoring a remark never turns a count into a volume.
20. Ignoring only the mark of my guess never makes it certain.

## Other rules
These are the rules that neither SPEC.md nor README.md gives.

### The bibliography
- No two works may share a title, so add something to one, as in "Homecoming (1958)". A work's title, or
  an `also`, can't end in `[abridged]` or `[part 1 of 2]`, and an edition's title can't contain `|`.
- A part that's also abridged, as in `[part 1 of 2, abridged]`, is just an abridgment. So is one whose
  split has "abridged", "abr.", "abridgment" or "condensed" in its name.
- Splits into equally many parts are the same, unless the bibliography names them apart.

### Owning and buying
- A divided novel is only owned if each part of one split is certain. If the books would complete it
  by one split or another, depending on their editions, she might own it.
- A line in doubt may stand for several books, so it can make a divided novel "might own". A line
  that could be either volume, and is otherwise clear, can't.
- Volumes that complete a novel may be suggested together, though none adds it alone. They're marked
  to be bought together.
- Of books that fill equally many gaps, the one with the least else in it is suggested, and then the
  one that's first in the bibliography.

### Titles and spelling
- A line has to give a book's title. The title of a story inside it isn't recognized.
- A short title ends at a colon, a bracket, a dash, "and other" or a volume number. Unless it's the
  author's name, it could be any edition that has it, however plain it is. So "The Salt Road" could be
  "The Salt Road, Volume One", and "Stories" is "Stories, Volume 1".
- A short title may lose the author's name, but a subtitle may not be shortened. So "Early Stories" is
  in doubt for "Nightfall: The Early Stories of Ada Marsh".
- "The", "a", "and" and "of" never matter in a title. So a title that has only those words and a volume
  number can only be given with `=`, and Ada Marsh's "The Marsh" counts as her name.
- A title or a word of 5 to 11 letters may have one slip, and a longer one two. Numbers have to be
  right, and so do "first" to "twentieth". An exact spelling rules out a near one.
- "First" stands in place of a title's ordinal if the words that follow that come next, as in "First
  Series". If none do, as in "Series the Second", it's the word before that counts, unless "edition" or
  "printing" comes next. Anywhere else it may describe her copy, so "Ghost Stories, 1st" fits any
  series, and "First Love" could also be a book called "Love".
- "Condensed" or "Abridged" is part of a title that starts with it, if nothing in the book is
  abridged. Anywhere else it's a remark, which only fits a book that has an abridgment. "Not abridged",
  "non-abridged" and "un-abridged" say what "unabridged" does.

### Titles that end in a number
- To see if a final number may be left off, editions' short titles and subtitles are compared. So
  "Works I: At Sea" will do beside "Works II", but a reprint won't, and nor will a story called "Works".
  A novel's title needs no number to name a part or an abridgment of it, like "Salt Road II".
- The number in "Varna (II)" or "Varna - 2" is a final number too. A line may give a final number as a
  volume's, so "Varna vol 2" is surely "Varna II", and "Power vol 1" is surely "The Power of One". A
  year, the author's initial or the "Four" of "Four Square" doesn't give one, but the V in "Henry V.
  Gollancz" does.
- Once a line has spelled out a title like "The Power of One", its number isn't a volume's too. That
  goes for a work's title, and for one that has a volume number after it.

### The author's name
- The surname takes in words like "Le", "de la" and "van", and leaves out "Jr." and dates. The
  bibliography may give it first, as in "Marsh, Ada". A hyphenated "Marsh-Lee" is one word.
- A line is only the author's name even if it's turned round, has initials or lacks a middle name.
  Beside the first name, the surname may have a slip. The name never spells a title like "Ada" or
  "March", whether it's alone or on a longer line like "Books by Ada Marsh". A subtitle that's just the
  name counts as the name, even if it's a story's title.
- A title that starts with the author's name is given in full if all of its words are there in order.
  So "Stories by Ada Marsh" is in doubt for "Ada Marsh: Stories". "Ada Marsh, Volume 2" and "Ada Marsh
  II" need their number.
- Either form of the name will do beside a year or a publisher, so "Marsh, Faber" is in doubt for "Ada
  Marsh: Early Novels". A word like "Books" isn't the publisher, and an undated edition has no year
  for this.
- The author's initial is no volume, so "Salt Road, I. Marsh" could be any of Ida Marsh's volumes. It
  is one in "vol I. Marsh", "vols II & I. Marsh" and "Marsh, I & II".

### Years and publishers
- If the year points to one edition and the publisher to another, the line is in doubt between both.
- An undated edition fits any year, long or short. "n.d." on a line doesn't pick it, and puts the line
  in doubt.
- A short year that doesn't fit is reported without its zero.
- One or two initials that are in a publisher's name, like the V of "V. Gollancz", only fit if the line
  has another word of it, so "v. good" is a remark. A "New" that ends the name never fits.

### Volumes and lists of them
- A number in words or in Roman numerals is understood up to 49. Beyond that it's an ordinary word.
- "Volume", "Part", "Book" and "No." mean the same, unless a line has two of them. Then they describe
  one book, so "vol 1, part 2" is in doubt for a novel in two plain volumes.
- A range may be written with a dash, "--", "..", "~", "to" or "through".
- A list with no word like "vols" has to start at 1, unless it's a range straight after a title that has
  all of its volumes. Even then, an edition that's called "Long Tide II-IV" is still given by that.
- After "vol 1" or "vols 1-2", a number in brackets, or after a slash, a colon or a point, isn't
  another volume, unless the whole list is written that way, as in "vols 1/2/3". Even so,
  "vols (1) (2)" lists none.

### A volume or a year
- A year with an apostrophe, like '02, is never a volume, wherever it is on the line.
- A bare 02 straight after a title may be volume 2 or the year, so "Salt Road 02" could be either
  volume if both are from 2002. The 02 in "vol 1, 02", "Works II 02" or "Pan Books 02" is always a year.
- A list that jumps to a number like 12 or 71 only takes it for a volume if the book has that volume.
  Straight after "vols 1", "and" or "to", or in a range like "1-12" that ends by 20, it's also a
  volume if it isn't the book's year. After "vols 01-02", a 07 is judged as a 12 would be. But the very
  next number is no jump, so "vol 01, 02" and "vol 11, 12" each list two, whatever the book's year.
- For an undated edition, two bare digits are a volume's number if the title has that volume, or if
  they're below 50 and stand where a volume's would, as in "vols 1-12".
- Two digits after a title's own "Book", "Part", "No" or "V", as in "The Jungle Book 94", are the year
  if they're that book's year, unless the line could be about that volume of another title.

### A volume or the start of a name
- A number that starts a title, a subtitle or a publisher in the bibliography is no volume after
  "Book", "Books", "Part", "No" or "V", so "Pan Books, Seven Keys" lists none. In the same way, "72,
  Books of Blood" is no count of books.
- Nor does such a number continue a list, unless it follows "and" or "to", or has no space before it.
  So "vol 1, 2 Stories" is one volume if any book is called "Two Stories", though "vols 1-2" and
  "vols 1 & 2" are two.
- A name that's all numbers, like "Seven", only counts here if the rest of the line fits its book.
  "The Four Books, 10/18" is read as two volumes, even if 10/18 published it.

### Counts and prices
- A count is *stated* in "2 copies", "1 copy" and "x2", and is never a volume, wherever it is on the
  line. An "x" and a number from one to nine may have a space between them, so "Malcolm X Four Square"
  is in doubt without its comma.
- A count is *likely* in "2 vols" and "2 ed.", and adds no volume to a list like "vol 1, 2 ed.". "2 vols"
  doesn't say which volumes, so it puts the line in doubt.
- A count is *implied* in "vol 2, 1 signed", where any word is a remark but a year, or the book's title,
  publisher or author. So "vol 2, 1 Pan" lists two volumes of a book from Pan, and one of any other. The
  count may also follow a semicolon or a space, "vols 2", a bare "II" or another remark, as in "vol 2,
  tatty, 1 signed".
- A price in £, $, € or ¥, or in shillings, is never a volume or a year, even straight after "vol". It
  puts the line in doubt, as any remark does, unless the title has it as a price too. A title's own
  price may be typed in another currency, and its own "(2)" as "[2]".

### Sets
- A set's volumes have to be on one line, under one word. So "vol 1, part 2" is in doubt for a set of
  two, and so are "vol 1" and "vol 2" on lines of their own.
- A bare number gives a set's volume, as in "Salt Road II", unless it's in the set's title or publisher,
  or is its year. "Long Tide II-IV" is a set's title too.

### Guesses
- A guess may have only a few words of a title, as in "Winter (Ace?)". A remark, or a publisher that
  the bibliography lacks, then has to be set off by punctuation, since "Winter Journey?" is some other
  book, and isn't recognized.
- The "I" of "I think" is no volume. "Salt Road, maybe II" is in doubt for volume 2 alone.
- A volume's number doesn't rule out an edition that only a guess points to. "Salt Road vol 1,
  Gollancz?" may be the whole novel from Gollancz, as it may with no question mark.

### Answers, and what to check
- Any line that starts with `has:` or `lacks:` is an answer, even after a list's number or with a space
  before the colon, so a book whose title starts that way has to be given with `=`. Every other line is
  a book's line, even a heading, so an answer never reaches past it.
- An answer gives just a title, so `has: The Salt Road [abridged]` names no work.
- An answer may be given twice. But if one book has both answers for a work, none of them counts, and
  "look for" may still name that work. She answers it by taking out the wrong one.
- "vols 1-2, parts 1-2" lists several volumes, so it takes no answers. "2 vols" lists none, so an answer
  under it is about both.
- Under a line in doubt, `has:` doesn't take away what the line may give of that work. So a row may say
  "perhaps whole on lines 1, 2", and the work is still at stake on line 1. An answer's own line is never
  under TO CHECK.
- For rule 15, an abridgment or a part is "known" even if only her line says so. If "abridged" or
  "condensed" is on a line that isn't recognized, or doesn't fit one of its editions, every `has:` below
  it is only "perhaps whole". A volume's number that doesn't fit only does that for a book of that one
  work, as in "Harbour Lights vol 1". The bare number in "Harbour Lights II" doesn't, unless it's a set's.
- "look for" leaves out a title that differs from an earlier one only in case, accents or spacing.

### Finding and striking out remarks
- If `--ignore` is given twice, the last one counts, as with the other options.
- A remark's words are cut as a title's are, so "Tom's" is one word and "box2" is two. But "the" and
  "and" count, "&" is punctuation, and "2" isn't "two". Words aren't run together, so "tiein" isn't
  "tie-in". A price is only found with its sign, so "£2" isn't in "vol 2".
- Whether a line is an answer or a `=` line goes by how it's typed, and a list's number is no remark.
- A remark takes with it the brackets or quotes that hold nothing else, and the comma or dash that set
  it off. It leaves no range behind, so "vol 1 - tatty - 3" lists two volumes. A word that's in two
  overlapping remarks goes if either of them is ignored.
- A question mark after a remark stays, and makes the line a guess, unless the remark was given with it,
  as in `--ignore "signed?"`.

### Why a remark stays
`--ignore` doesn't overrule rules 2, 9, 10, 15 or 18 to 20. A remark stays on a line, and isn't shown as
ignored, for any of these reasons. The first three are about the remark, and the rest are about what
would be left of the line.

- **It names the book,** by being in the title or publisher of an edition that any of the line's volumes
  is shown with. An edition that her answers rule out doesn't count.
- **It only qualifies.** It only adds "the", "a", "an", "and" or "of" to words that can't be ignored, as
  "probably the" and "not a" do.
- **It gives a volume.** It's only a number or a volume, and is one of several that the line lists, or
  one of a set's.
- **Losing it hides an abridgment.** The line would no longer say "abridged", and could be an edition
  with nothing abridged.
- **Losing it hides a part.** The line would no longer give a volume or a part, and could be a set or a
  book of one whole work. A number after "no" or "#" doesn't count here, since it may be a shelf mark,
  and nor does one that starts a remark like "2 pages torn". But "first half foxed" stays, as "first
  half" does.
- **Losing it uncovers a volume.** A count or a price would be left to give a volume that the line
  doesn't give otherwise, as "copies" would leave "vol 1, 2 copies". That goes for a collection as much
  as for a novel.
- **Losing it makes a title of the name.** The line is only the author's name, and what's left of it
  would be taken for a title.
