# Notes

## Open questions about the spec
- **May two volumes of one novel be suggested together?** Neither adds the novel alone. We take
  "adds a work that no other suggestion supplies" to mean that the other suggestions, without this
  one, would leave the work missing. So both are suggested, marked to be bought together, or neither.
- **Is a work that she might own a gap?** We say no: she should look at her book before she buys.
- **What if a shelf line has a known title, but a year, a publisher or other words that fit no
  edition?** We count nothing in it as certain, and list its works under "might own".
- **Are two publishers' two-volume sets cut at the same place?** We assume so, unless the
  bibliography gives the splits different names.
- **How many is "a few"?** Five, unless the bookseller asks for another number.

## Rules that must always hold
1. I'm only told that I own a work if I have it whichever editions my books turn out to be.
2. An abridgment, or some of the volumes of a divided novel, never counts as the whole work.
3. I'm never told that I lack a work that the books identified on my shelf could give me whole.
4. Every suggested book is in stock, and adds a work that I lack and that the other suggestions
   wouldn't give me without it.
5. No line of my shelf list is dropped or guessed at silently: the report says how each was read.
6. A bibliography with a mistake in it gives no report, and the mistake is named with its line.
