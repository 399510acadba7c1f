// Why the search stops only when no gap is within reach.
part of suggestions

// `printed_in` has each piece in the stock, with some of the books that print it.
spec fn is_index(printed_in: Map<Piece, List<Size>>, stock: [Frozen<Edition>]) -> Bool {
  (every piece, picks in printed_in {
    picks.size > 0 and every pick in picks { pick < stock.size and stock[pick].pieces.has(piece) }
  })
    and every book in stock {
      every piece in book.pieces { printed_in.has(piece) }
    }
}

// A purchase adds the book's pieces, and drops no gap that's still open.
spec fn has_bought(before: Search, after: Search, book: Edition) -> Bool {
  identical(after.stock, before.stock)
    and identical(after.printed_in, before.printed_in)
    and (every piece: Piece {
      after.held.has(piece) == (before.held.has(piece) or book.pieces.has(piece))
    })
    and (every id, work in after.gaps { before.gaps.get(id) == work })
    and every id, work in before.gaps { after.gaps.has(id) or is_complete(work, after.held) }
}

// The search is where she'd be after buying `books`.
spec fn follows(
  search: Search,
  stock: [Frozen<Edition>],
  held: Set<Piece>,
  gaps: Gaps,
  books: [Frozen<Edition>],
) -> Bool {
  identical(search.stock, stock)
    and is_index(search.printed_in, stock)
    and is_keyed_by_id(search.gaps)
    and (every piece: Piece {
      search.held.has(piece) == would_hold(piece, held, books, none)
    })
    and every id, work in gaps {
      search.gaps.get(id) == work or is_complete(work, search.held)
    }
}

proof fn buying_keeps_track(
  before: Search,
  after: Search,
  stock: [Frozen<Edition>],
  held: Set<Piece>,
  gaps: Gaps,
  books: [Frozen<Edition>],
  book: Frozen<Edition>,
) {
  require follows(before, stock, held, gaps, books), has_bought(before, after, book.value)
  claim follows(after, stock, held, gaps, books + [book])
}

proof fn nothing_is_left(
  search: Search,
  stock: [Frozen<Edition>],
  held: Set<Piece>,
  gaps: Gaps,
  books: [Frozen<Edition>],
  room: Int,
) {
  require follows(search, stock, held, gaps, books)
  require every _, work in search.gaps {
    is_complete(work, search.held) or not is_within_reach(work, search.held, [], stock, room)
  }

  claim every work in gaps.values() {
    would_own(work, held, books, none) or not is_within_reach(work, held, books, stock, room)
  }

  prove every _, work in gaps {
    would_own(work, held, books, none) or not is_within_reach(work, held, books, stock, room)
  } by {
    same_reach(work, search.held, held, books, stock, room)
  }
}

// It's all the same whether pieces are held, or in books that she's about to buy.
proof fn same_reach(
  work: Work,
  all: Set<Piece>,
  held: Set<Piece>,
  books: [Frozen<Edition>],
  stock: [Frozen<Edition>],
  room: Int,
) {
  require every piece: Piece { all.has(piece) == would_hold(piece, held, books, none) }
  claim if is_complete(work, all) { would_own(work, held, books, none) }
  claim if is_within_reach(work, held, books, stock, room) {
    is_within_reach(work, all, [], stock, room)
  }
}

spec fn is_picked(search: Search, picks: [Size], piece: Piece) -> Bool {
  search.held.has(piece) or any pick in picks {
    pick < search.stock.size and search.stock[pick].pieces.has(piece)
  }
}

spec fn is_completed_by(search: Search, picks: [Size], work: Work) -> Bool {
  is_picked(search, picks, Piece { work: work.id, extent: :whole }) or any split in work.splits {
    every number in 1..=split.count {
      is_picked(search, picks, Piece { work: work.id, extent: :part(number, split) })
    }
  }
}

spec fn has_all_volumes(search: Search, work: Work, split: Split) -> Bool {
  every number in 1..=split.count {
    is_obtainable(
      Piece { work: work.id, extent: :part(number, split) },
      search.held,
      [],
      search.stock,
    )
  }
}

spec fn is_useful(search: Search, books: [Frozen<Edition>], piece: Piece) -> Bool {
  search.gaps.get(piece.work) is some(work)
    and not search.held.has(piece)
    and would_own(work, search.held, books, none)
}

proof fn some_piece_is_useful(search: Search, picks: [Size], books: [Frozen<Edition>]) {
  require is_keyed_by_id(search.gaps), books.size == picks.size
  require every at, pick in picks {
    pick < search.stock.size and identical(books[at], search.stock[pick])
  }

  require every book in books {
    every piece in book.pieces { not is_useful(search, books, piece) }
  }

  claim every _, work in search.gaps {
    is_complete(work, search.held) or not is_completed_by(search, picks, work)
  }

  prove every _, work in search.gaps {
    if would_own(work, search.held, books, none) {
      every piece: Piece {
        if piece.work == work.id and would_hold(piece, search.held, books, none) {
          search.held.has(piece)
        }
      }
    }
  }
}

spec fn offers_book(search: Search, offer: Offer, book: Frozen<Edition>) -> Bool {
  offer.picks.size == 1
    and (offer.filled > 0 or every _, work in search.gaps {
      is_complete(work, search.held) or not would_own(work, search.held, [book], none)
    })
}

spec fn offers_each_book(search: Search, offers: [Offer]) -> Bool {
  search.stock.size <= offers.size
    and every pick, book in search.stock { offers_book(search, offers[pick], book) }
}

spec fn offers_volumes(search: Search, offers: [Offer], work: Work, split: Split) -> Bool {
  is_complete(work, search.held)
    or not has_all_volumes(search, work, split)
    or any offer in offers { offer.filled > 0 and offer.picks.size <= split.count }
}
