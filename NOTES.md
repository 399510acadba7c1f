# Notes

## Open questions about the spec
- **Is "Salt Road 02" all of a set from 2002, or its volume 2?** Rules 11 and 18 clash here. We keep
  rule 11, so it's the year, and the set is hers.

## Rules that must always hold
1. I'm only told that I own a work if I have it whichever editions my books turn out to be.
2. An abridgment, or some of the volumes of a divided novel, never counts as the whole work.
3. I'm never told that I lack a work that the books identified on my shelf could give me whole,
   unless I've answered that they lack it.
4. Every suggested book is in stock, and adds a work that I lack and that the other suggestions
   wouldn't give me without it.
5. No line of my shelf list is dropped or guessed at silently: the report says how each was read.
6. A bibliography with a mistake in it gives no report, and the mistake is named with its line.
7. Whether I list a book by its title or by its subtitle, a small slip, a remark or a year that fits
   no edition has the same effect.
8. Giving only a few words of a title never makes a work certainly mine.
9. When my line lists several volumes, each of them counts. A year, a count of copies or a price never
   completes a novel.
10. A line with only the author's name, even without its first words, never makes a work mine, or
    possibly mine, unless it names an edition with `=`.
11. An edition's own year fits it, whether I write all four digits or the last two.
12. Marking a year, a publisher or "abridged" as a guess never rules out an edition that the line
    would allow without it.
13. True answers never rule out the edition that I really have.
14. Whichever way I answer a "look for", it rules out an edition and leaves one.
15. An answer never makes a known abridgment or part count as the whole work.
16. Every remark that's ignored is shown under its line.
17. A line with none of the bookseller's remarks on it is read just as it is without `--ignore`.
18. Some of a set's volumes never count as all of it.
19. Ignoring a remark never turns a count into a volume.
20. Ignoring only the mark of my guess never makes it certain.

## Other rules
- Volumes that complete a novel may be suggested together, though none adds it alone. They're marked
  to be bought together.
- A work that she might own isn't a gap.
- A line with a known title, and a year, a publisher or other words that fit no edition, makes
  nothing certain. Its works are listed under "might own".
- Splits into equally many parts are the same, unless the bibliography names them apart.
- "A few" books is five, unless the bookseller asks for another number.
- A bare title could be any edition that it's a short title of, so "The Salt Road" could be "The Salt
  Road, Volume One". A short title ends at a colon, a bracket, a dash, "and other" or a volume number.
- A short title may lose the author's name, but a subtitle may not be shortened. So "Early Stories" is
  in doubt for "Nightfall: The Early Stories of Ada Marsh".
- To see if a final number may be left off, editions' short titles and subtitles are compared. So
  "Works I: At Sea" will do beside "Works II", but a reprint won't, and nor will a story called "Works".
- The number in "Varna (II)" or "Varna - 2" is a final number too. A year, the author's initial or the
  "Four" of "Four Square" doesn't give one, but the V in "Henry V. Gollancz" does.
- A novel's title needs no number to name a part or an abridgment of it, like "Salt Road II".
- Once a line has spelled out a title like "The Power of One", its number isn't a volume's too. That
  goes for a work's title, and for one that has a volume number after it.
- Any short title but the author's name names its book however plain it is, so "Stories" is "Stories,
  Volume 1".
- The surname takes in words like "Le", "de la" and "van", and leaves out "Jr." and dates. The
  bibliography may give it first, as in "Marsh, Ada". A hyphenated "Marsh-Lee" is one word.
- A line is only the author's name even if it's turned round, has initials or lacks a middle name. It
  isn't recognized, though it may spell a title like "Ada" or "March". Nor does the name spell such a
  title on a longer line, like "Books by Ada Marsh". Beside the first name, the surname may have a slip.
- The author's initial is no volume, so "Salt Road, I. Marsh" could be any of Ida Marsh's volumes. It
  is one in "vol I. Marsh", "vols II & I. Marsh" and "Marsh, I & II".
- A title that starts with the author's name is given in full if all of its words are there in order.
  So "Stories by Ada Marsh" is in doubt for "Ada Marsh: Stories". "Ada Marsh, Volume 2" and "Ada Marsh
  II" need their number.
- Either form of the name will do beside a year or a publisher, so "Marsh, Faber" is in doubt for "Ada
  Marsh: Early Novels". A word like "Books" isn't the publisher, and an undated edition has no year
  for this.
- A story's title that's just the author's name counts as the name when it's a subtitle too.
- One or two initials that are in a publisher's name, like the V of "V. Gollancz", only fit if the line
  has another word of it, so "v. good" is a remark. A "New" that ends the name never fits.
- If the year points to one edition and the publisher to another, the line is in doubt between both.
- Giving only a few words of a title puts a line in doubt, and so does "2 vols" without saying which.
- A guess may have only a few words of a title, as in "Winter (Ace?)". A remark, or a publisher that
  the bibliography lacks, then has to be set off by punctuation, since "Winter Journey?" is some other
  book, and isn't recognized.
- The "I" of "I think" is no volume. "Salt Road, maybe II" is in doubt for volume 2 alone.
- A line in doubt may stand for several books, so it can make a divided novel "might own". A line
  that could be either volume, and is otherwise clear, can't.
- A title or a word of 5 to 11 letters may have one slip, and a longer one two. Numbers have to be
  right, and so do "first" to "twentieth". An exact spelling rules out a near one.
- "First" stands in place of a title's ordinal if the words that follow that come next, as in "First
  Series". If none do, as in "Series the Second", it's the word before that counts, unless "edition" or
  "printing" comes next. So "Ghost Stories, 1st" fits any series.
- A number in words or in Roman numerals is understood up to 49. Beyond that it's an ordinary word.
- An undated edition fits any year, long or short. But two bare digits are a volume's number if the
  title has that volume, or if they're below 50 and stand where a volume's would, as in "vols 1-12".
- A shelf line has to give a book's title. The title of a story inside it isn't recognized.
- A title with no word but "the", "a" or a volume number can only be given with `=`.
- A set's volumes have to be on one line, under one word. So "vol 1, part 2" is in doubt for a set of
  two, and so are "vol 1" and "vol 2" on lines of their own.
- A bare number gives a set's volume, as in "Salt Road II", unless it's in the set's title or publisher,
  or is its year. "Long Tide II-IV" is a set's title too.
- A divided novel is only owned if each part of one split is certain. If the books would complete it
  by one split or another, depending on their editions, she might own it.
- "Condensed" or "Abridged" is part of a title that starts with it, if nothing in the book is
  abridged. Anywhere else it's a remark, which only fits a book that has an abridgment.
- "Not abridged", "non-abridged" and "un-abridged" say what "unabridged" does.
- A part that's also abridged, as in `[part 1 of 2, abridged]`, is just an abridgment. So is one whose
  split has "abridged", "abr.", "abridgment" or "condensed" in its name.
- A work's title, or an `also`, can't end in `[abridged]` or `[part 1 of 2]`.
- No two works may share a title, so add something to one, as in "Homecoming (1958)". An edition's
  title can't contain `|`.
- Of books that fill equally many gaps, the one with the least else in it is suggested, and then the
  one that's first in the bibliography.
- A year with an apostrophe, like '02, and a count, like "2 copies", "1 copy" or "x2", are never
  volumes, wherever they are on the line.
- In "vol 2, 1 signed", any word is a remark but a year, or the book's title, publisher or author. So
  "vol 2, 1 Pan" lists two volumes of a book from Pan, and one of any other. The count may also follow
  a semicolon or a space, "vols 2", a bare "II" or another remark, as in "vol 2, tatty, 1 signed".
- A range may be written with a dash, "--", "..", "~", "to" or "through".
- A list with no word like "vols" has to start at 1, unless it's a range straight after a title that has
  all of its volumes. Even then, an edition that's called "Long Tide II-IV" is still given by that.
- "Volume", "Part", "Book" and "No." mean the same, unless a line has two of them. Then they describe
  one book, so "vol 1, part 2" is in doubt for a novel in two plain volumes.
- A price in £, $, € or ¥, or in shillings, is never a volume or a year, even straight after "vol". It
  puts the line in doubt, as any remark does, unless the title has it as a price too.
- A title's own "(2)" may be typed as "[2]", and its own price in another currency.
- After "vol 1" or "vols 1-2", a number in brackets, or after a slash, a colon or a point, isn't
  another volume, unless the whole list is written that way, as in "vols 1/2/3". Even so,
  "vols (1) (2)" lists none. Nor is the last number in "vol 1, 2 ed." a volume, or one
  that starts the book's title or subtitle, as in "vol 1, Two Sisters".
- A number that starts a title, a subtitle or a publisher in the bibliography is no volume after
  "Book", "Books", "Part", "No" or "V", so "Pan Books, Seven Keys" lists none. Nor does it continue a
  list, unless it follows "and" or "to", or has no space before it, as in "1-2". In the same way,
  "72, Books of Blood" is no count of books.
- That only holds for a name that's all numbers, like "Seven", if the rest of the line fits its book.
  "The Four Books, 10/18" is read as two volumes, even if 10/18 published it.
- An "x" and a number from one to nine, with only a space between them, are a count of copies. So
  "Malcolm X Four Square" is in doubt without its comma.
- A list that jumps to a number like 12 or 71 only takes it for a volume if the book has that volume.
  Straight after "vols 1", "and" or "to", or in a range like "1-12" that ends by 20, it's also a
  volume if it isn't the book's year. The 02 in "vol 1, 02", "Works II 02" or "Pan Books 02" is
  always a year, and after "vols 01-02", a 07 is judged as a 12 would be.
- A bare 02 straight after a title may be volume 2 or the year, so "Salt Road 02" could be either
  volume if both are from 2002. A short year that doesn't fit is reported without its zero.
- Two digits after a title's own "Book", "Part", "No" or "V", as in "The Jungle Book 94", are the year
  if they're that book's year, unless the line could be about that volume of another title.
- "The", "a", "and" and "of" never matter in a title, so "The Marsh" is Ada Marsh's name, and her book
  of that title can only be certain with `=`.
- `vol 01, 02` is two volumes even if the book is from 2002, as `vol 11, 12` is for a book of 2012. She
  can write `'02` for the year.
- "vol 1, 2 Stories" is one volume if some book is called "Two Stories". She can write `vols 1-2` or
  `vols 1 & 2`.
- If there's also a "Love", "First Love" could be either book, since "first" may describe her copy.
- "n.d." on a shelf line doesn't pick the undated edition, and puts the line in doubt.
- A volume's number doesn't rule out an edition that only a guess points to. "Salt Road vol 1,
  Gollancz?" may be the whole novel from Gollancz, as it may with no question mark.
- "Varna vol 2" doesn't leave off the number of "Varna II", so it's surely that book. In the same way,
  "Power vol 1" is surely "The Power of One".
- Any line that starts with `has:` or `lacks:` is an answer, even after a list's number or with a space
  before the colon. A book whose title starts that way has to be given with `=`.
- Every other line is a book's line, even a heading, so an answer never reaches past it.
- An answer gives just a title, so `has: The Salt Road [abridged]` names no work.
- An answer may be given twice. But if one book has both answers for a work, none of them counts.
- "vols 1-2, parts 1-2" lists several volumes, so it takes no answers. "2 vols" lists none, so an answer
  under it is about both.
- Under a line in doubt, `has:` doesn't take away what the line may give of that work. So a row may say
  "perhaps whole on lines 1, 2", and the work is still at stake on line 1.
- If "abridged" or "condensed" is on a line that isn't recognized, or doesn't fit one of its editions,
  every `has:` below it is only "perhaps whole". A volume's number that doesn't fit only does that for
  a book of that one work, and the bare number in "Harbour Lights II" doesn't, unless it's a set's.
- An answer's own line is never under TO CHECK.
- "look for" leaves out a title that differs from an earlier one only in case, accents or spacing.
- An abridgment or a part is "known" even if only her line says so. Under "Harbour Lights (abridged)" or
  "Harbour Lights vol 1", `has: Harbour Lights` is only "perhaps whole".
- "look for" may name a work that has both a `has:` and a `lacks:` under that book. She answers it by
  taking out the wrong one, since a third answer isn't recognized either.
- `--ignore` doesn't overrule rules 2, 9, 10, 15 or 18 to 20. A remark stays on a line, and isn't shown
  as ignored, in these cases:
  - The line would no longer say "abridged", and could be an edition with nothing abridged.
  - It would no longer give a volume or a part, and could be a set or a book of one whole work. A
    number after "no" or "#" doesn't count here, since it may be a shelf mark, and nor does one that
    starts a remark like "2 pages torn". But "first half foxed" stays, as "first half" does.
  - The remark is only a number or a volume, and is one of several that the line lists, or gives one
    volume of a set.
  - A count or a price would be left to give a volume that the line doesn't give otherwise, as
    "copies" would leave "vol 1, 2 copies". That goes for a collection as much as for a novel.
  - The line is only the author's name, and what's left of it would be taken for a title.
  - The remark only adds "the", "a", "an", "and" or "of" to words that can't be ignored, as "probably
    the" and "not a" do.
- A remark's words are cut as a title's are, so "Tom's" is one word and "box2" is two. But "the" and
  "and" count, "&" is punctuation, and "2" isn't "two". Words aren't run together, so "tiein" isn't
  "tie-in".
- A remark takes with it the brackets or quotes that hold nothing else, and the comma or dash that set
  it off. It leaves no range behind, so "vol 1 - tatty - 3" lists two volumes.
- A question mark after a remark stays, and makes the line a guess, unless the remark was given with it,
  as in `--ignore "signed?"`. A price is only found with its sign, so "£2" isn't in "vol 2".
- Whether a line is an answer or a `=` line goes by how it's typed, and a list's number is no remark.
- An edition that her answers rule out keeps no remark on a line. One that any of a line's volumes is
  shown with keeps it for all of them.
- A word that's in two overlapping remarks goes if either of them is ignored.
- If `--ignore` is given twice, the last one counts, as with the other options.
