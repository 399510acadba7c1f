// Chooses a few books from the shop's stock to fill a collector's gaps.
import ./basket { Gaps, would_own }
import ./catalog { Edition, Piece, Split, Work }

// `held` is what she certainly has.
pub fn choose(
  editions: [Frozen<Edition>],
  held: Set<Piece>,
  gaps: Gaps,
  limit: Size,
) -> List<Frozen<Edition>> {
  claim result.size <= limit
  claim every book in result { book.is_in_stock and editions.has(book) }

  // Leaving out any one book would cost her a work that she lacks.
  claim every at in 0..result.size {
    any work in gaps.values() {
      would_own(work, held, result, none) and not would_own(work, held, result, at)
    }
  }

  stock = editions.filter(edition => edition.is_in_stock)
  var books = List<Frozen<Edition>>()

  // Each round fills a gap, or drops a book and opens none, so this ends.
  loop {
    // This is why the first two claims hold. The third is what ends the loop.
    invariant books.size <= limit and every book in books { stock.has(book) }

    for pick in next_picks(stock, held, gaps, books, limit - books.size) { books.push(stock[pick]) }

    // Later picks can make an earlier one needless, which leaves room for another.
    spare = first_spare(books, held, gaps) else return books
    _ = books.remove(spare)
  }
}

fn first_spare(books: [Frozen<Edition>], held: Set<Piece>, gaps: Gaps) -> Size? {
  for at in 0..books.size {
    if basket.added_by(at, books, held, gaps).is_empty() { return at }
  }

  none
}

// Returns positions in `stock`, taking whatever fills the most gaps per book until there's no room.
// That's quick, but another choice may sometimes fill more.
fn next_picks(
  stock: [Frozen<Edition>],
  held: Set<Piece>,
  gaps: Gaps,
  chosen: [Frozen<Edition>],
  room: Size,
) -> List<Size> {
  claim result.size <= room

  var search = Search(stock, held, gaps), picks = List<Size>()
  for book in chosen { search.buy(book.value) }
  while picks.size < room {
    offer = search.offers()
        .filter(offer => offer.filled > 0 and offer.picks.size <= room - picks.size)
        .min_by(
          offer => (-F64(offer.filled) / F64(offer.picks.size), offer.picks.size, offer.surplus)
        )
      else break
    for pick in offer.picks { search.buy(stock[pick].value) }
    picks.extend(offer.picks)
  }

  picks
}

// What she'd have and lack after buying the books so far.
type Search {
  stock: [Frozen<Edition>],
  held: Set<Piece>,
  gaps: Gaps,
  printed_in: Map<Piece, List<Size>>,  // positions in `stock`
}

// Books to buy together. `surplus` counts the pieces in them that fill no gap, which are mostly
// stories that she has already.
data Offer { picks: List<Size>, filled: Int, surplus: Int }

fn Search.new(stock: [Frozen<Edition>], held: Set<Piece>, gaps: Gaps) -> Search {
  var printed_in = Map<Piece, List<Size>>()
  for pick, book in stock {
    for piece in book.pieces { printed_in.get_or_insert(piece, []).push(pick) }
  }

  Search { stock, held, gaps, printed_in }
}

fn Search.buy(edit self, book: Edition) {
  @held.add_all(book.pieces)
  for piece in book.pieces {
    if @gaps.get(piece.work) is some(work) and work.is_complete_in(@held) {
      _ = @gaps.swap_remove(piece.work)
    }
  }
}

// Each book alone, and each set of volumes that completes a work, since one of those fills nothing.
fn Search.offers(self) -> List<Offer> {
  var offers = List.filled_by(@stock.size, pick => @offer([pick]))
  for _, work in @gaps {
    for split in work.splits {
      if @missing_volumes(work, split) is some(picks) { offers.push(@offer(picks)) }
    }
  }

  offers
}

fn Search.offer(self, picks: [Size]) -> Offer {
  books = picks.map(pick => @stock[pick])
  var filled = Set<Size>(), surplus = 0
  for book in books {
    for piece in book.pieces {
      if @gaps.get(piece.work) is some(work)
          and not @held.has(piece)
          and basket.completes(work, @held, books) {
        filled.add(work.id)
      } else {
        surplus += 1
      }
    }
  }

  Offer { picks, filled: filled.size, surplus }
}

// Returns none if some part that she needs isn't in stock.
fn Search.missing_volumes(self, work: Work, split: Split) -> List<Size>? {
  var picks = List<Size>()
  for number in 1..=split.count {
    part = work.part(number, split)
    if @held.has(part) or picks.any(pick => @stock[pick].pieces.has(part)) { continue }
    picks.push(try (try @printed_in.get(part)).min_by(pick => {
      needed =
        @stock[pick].parts_of(work, split).count(other => not @held.has(work.part(other, split)))
      alone = @offer([pick])
      (-needed, -alone.filled, alone.surplus)
    }))
  }

  picks
}
