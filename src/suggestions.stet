// Chooses a few books from the shop's stock to fill a collector's gaps.
import ./basket { Gaps, is_keyed_by_id, would_hold, would_own }
import ./catalog { Edition, Piece, Split, Work, is_complete }

part proofs/suggestions

// With `room` for more beside `books`, she could get the work from the editions that are in stock:
// either one more book completes it, or there's room for a whole set of volumes and none is
// missing.
pub spec fn is_within_reach(
  work: Work,
  held: Set<Piece>,
  books: [Frozen<Edition>],
  editions: [Frozen<Edition>],
  room: Int,
) -> Bool {
  (room >= 1 and any extra in editions {
    extra.is_in_stock and would_own(work, held, books + [extra], none)
  })
    or any split in work.splits {
      room >= split.count and every number in 1..=split.count {
        is_obtainable(Piece { work: work.id, extent: :part(number, split) }, held, books, editions)
      }
    }
}

spec fn is_obtainable(
  piece: Piece,
  held: Set<Piece>,
  books: [Frozen<Edition>],
  editions: [Frozen<Edition>],
) -> Bool {
  would_hold(piece, held, books, none)
    or any extra in editions { extra.is_in_stock and extra.pieces.has(piece) }
}

// `held` is what she certainly has.
pub fn choose(
  editions: [Frozen<Edition>],
  held: Set<Piece>,
  gaps: Gaps,
  limit: Size,
) -> List<Frozen<Edition>> {
  proved require is_keyed_by_id(gaps)
  claim result.size <= limit
  claim every book in result { book.is_in_stock and editions.has(book) }

  // Leaving out any one book would cost her a work that she lacks.
  claim every at in 0..result.size {
    any work in gaps.values() {
      would_own(work, held, result, none) and not would_own(work, held, result, at)
    }
  }

  // A gap is only left open for want of stock or of room.
  claim every work in gaps.values() {
    would_own(work, held, result, none)
      or not is_within_reach(work, held, result, editions, limit - result.size)
  }

  stock = editions.filter(edition => edition.is_in_stock)
  var books = List<Frozen<Edition>>()

  // Each round fills a gap, or drops a book and opens none, so this ends.
  loop {
    // This is why the first two claims hold. The last round gives the other two.
    invariant books.size <= limit and every book in books { stock.has(book) }

    books = filled_up(books, stock, held, gaps, limit)

    // Later picks can make an earlier one needless, which leaves room for another.
    spare = first_spare(books, held, gaps) else return books
    _ = books.remove(spare)
  }
}

fn first_spare(books: [Frozen<Edition>], held: Set<Piece>, gaps: Gaps) -> Size? {
  claim if result is none {
    every at in 0..books.size {
      any work in gaps.values() {
        would_own(work, held, books, none) and not would_own(work, held, books, at)
      }
    }
  }

  for at in 0..books.size {
    if basket.added_by(at, books, held, gaps).is_empty() { return at }
  }

  none
}

// Adds whatever fills the most gaps per book until there's no room. That's quick, but another
// choice may sometimes fill more.
fn filled_up(
  chosen: [Frozen<Edition>],
  stock: [Frozen<Edition>],
  held: Set<Piece>,
  gaps: Gaps,
  limit: Size,
) -> List<Frozen<Edition>> {
  proved require is_keyed_by_id(gaps), chosen.size <= limit
  claim result.size <= limit and every book in result { chosen.has(book) or stock.has(book) }
  claim every work in gaps.values() {
    would_own(work, held, result, none)
      or not is_within_reach(work, held, result, stock, limit - result.size)
  }

  var search = Search(stock, held, gaps), books = copy chosen
  for at, book in chosen {
    invariant follows(search, stock, held, gaps, chosen[..at])

    spec before = search
    search.buy(book.value)

    // Buying each chosen book brings the search up to date with it.
    proof buying_keeps_track(before, search, stock, held, gaps, chosen[..at], book)
  }

  while books.size < limit {
    invariant books.size <= limit and every book in books { chosen.has(book) or stock.has(book) }

    offer = search.best_offer(limit - books.size) else {
      proof nothing_is_left(search, stock, held, gaps, books, limit - books.size)
      return books
    }

    for pick in offer.picks {
      invariant follows(search, stock, held, gaps, books)

      spec before = search
      search.buy(stock[pick].value)
      proof buying_keeps_track(before, search, stock, held, gaps, books, stock[pick])
      books.push(stock[pick])
    }
  }

  books
}

// What she'd have and lack after buying the books so far.
type Search {
  stock: [Frozen<Edition>],
  held: Set<Piece>,
  gaps: Gaps,
  printed_in: Map<Piece, List<Size>>,  // positions in `stock`
}

// Books to buy together. `surplus` counts the pieces in them that fill no gap, which are mostly
// stories that she has already.
data Offer { picks: List<Size>, filled: Int, surplus: Int }

fn Search.new(stock: [Frozen<Edition>], held: Set<Piece>, gaps: Gaps) -> Search {
  claim identical(result.stock, stock)
    and identical(result.held, held)
    and identical(result.gaps, gaps)
  claim is_index(result.printed_in, stock)

  var printed_in = Map<Piece, List<Size>>()
  for pick, book in stock {
    invariant is_index(printed_in, stock[..pick])

    for piece in book.pieces {
      invariant every known, picks in printed_in {
        picks.size > 0 and every at in picks { at <= pick and stock[at].pieces.has(known) }
      }

      invariant every earlier in stock[..pick] {
        every known in earlier.pieces { printed_in.has(known) }
      }

      invariant every known in book.pieces { _rest.has(known) or printed_in.has(known) }

      printed_in.get_or_insert(piece, []).push(pick)
    }
  }

  Search { stock, held, gaps, printed_in }
}

fn Search.buy(edit self, book: Edition) {
  claim has_bought(old self, self, book)

  @held.add_all(book.pieces)
  for piece in book.pieces {
    if @gaps.get(piece.work) is some(work) and work.is_complete_in(@held) {
      _ = @gaps.swap_remove(piece.work)
    }
  }
}

fn Search.best_offer(self, room: Int) -> Offer? {
  proved require is_keyed_by_id(@gaps), is_index(@printed_in, @stock)
  claim if result is some(offer) { offer.picks.size <= room }
  claim if result is none {
    every _, work in @gaps {
      is_complete(work, @held) or not is_within_reach(work, @held, [], @stock, room)
    }
  }

  offers = @offers()
  useful = offers.filter(offer => offer.filled > 0 and offer.picks.size <= room)
  useful.min_by(
    offer => (-F64(offer.filled) / F64(offer.picks.size), offer.picks.size, offer.surplus)
  )
}

// Each book alone, and each set of volumes that completes a work, since one of those fills nothing.
fn Search.offers(self) -> List<Offer> {
  proved require is_keyed_by_id(@gaps), is_index(@printed_in, @stock)
  claim offers_each_book(self, result)
  claim every _, work in @gaps {
    every split in work.splits { offers_volumes(self, result, work, split) }
  }

  var offers = List<Offer>()
  for pick in 0..@stock.size {
    invariant offers.size == pick
      and every at in 0..pick { offers_book(self, offers[at], @stock[at]) }

    offers.push(@offer([pick]))
  }

  for _, work in @gaps {
    for split in work.splits {
      if @missing_volumes(work, split) is some(picks) { offers.push(@offer(picks)) }
    }
  }

  offers
}

fn Search.offer(self, picks: [Size]) -> Offer {
  claim result.picks == picks
  claim result.filled > 0 or not is_keyed_by_id(@gaps) or every _, work in @gaps {
    is_complete(work, @held) or not is_completed_by(self, picks, work)
  }

  books = picks.map(pick => @stock[pick])
  var filled = Set<Size>(), surplus = 0
  for at, book in books {
    for piece in book.pieces {
      invariant filled.size > 0 or every earlier in books[..at] {
        every other in earlier.pieces { not is_useful(self, books, other) }
      }

      invariant filled.size > 0
        or every other in book.pieces { _rest.has(other) or not is_useful(self, books, other) }

      if @gaps.get(piece.work) is some(work)
          and not @held.has(piece)
          and basket.completes(work, @held, books) {
        filled.add(work.id)
      } else {
        surplus += 1
      }
    }
  }

  prove if filled.size == 0 and is_keyed_by_id(@gaps) {
    every _, work in @gaps {
      is_complete(work, @held) or not is_completed_by(self, picks, work)
    }
  } by {
    some_piece_is_useful(self, picks, books)
  }

  Offer { picks, filled: filled.size, surplus }
}

// Returns none if some part that she needs isn't in stock.
fn Search.missing_volumes(self, work: Work, split: Split) -> List<Size>? {
  proved require is_keyed_by_id(@gaps), is_index(@printed_in, @stock)
  claim if result is some(picks) {
    picks.size <= split.count and every number in 1..=split.count {
      is_picked(self, picks, Piece { work: work.id, extent: :part(number, split) })
    }
  }

  claim if result is none { not has_all_volumes(self, work, split) }

  var picks = List<Size>()
  for number in 1..=split.count {
    invariant picks.size < number and every earlier in 1..number {
      is_picked(self, picks, Piece { work: work.id, extent: :part(earlier, split) })
    }

    part = work.part(number, split)
    if @held.has(part) or picks.any(pick => @stock[pick].pieces.has(part)) { continue }
    picks.push(try (try @printed_in.get(part)).min_by(pick => {
      needed =
        @stock[pick].parts_of(work, split).count(other => not @held.has(work.part(other, split)))
      alone = @offer([pick])
      (-needed, -alone.filled, alone.surplus)
    }))
  }

  picks
}
