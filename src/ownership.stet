// What a collector has, given the editions that each of her books could be.
import ./catalog { Edition, Piece, Work, is_complete }

// A book that's sure is exactly one of its editions, though we may not know which. If it isn't
// sure, its line may stand for any number of them, or for something else.
pub data Book { line: Int, editions: List<Frozen<Edition>>, is_sure: Bool }

// An edition that prints all of a work has each of its parts too.
spec fn prints(edition: Edition, piece: Piece) -> Bool {
  edition.pieces.has(piece) or edition.pieces.has(Piece { work: piece.work, extent: :whole })
}

spec fn guarantees(book: Book, piece: Piece) -> Bool {
  book.is_sure
    and book.editions.size > 0
    and every edition in book.editions { prints(edition.value, piece) }
}

pub fn Book.surely_has(self, piece: Piece) -> Bool {
  claim result == guarantees(self, piece)

  whole = Piece { work: piece.work, extent: :whole }
  @is_sure
    and not @editions.is_empty()
    and @editions.all(edition => edition.pieces.has(piece) or edition.pieces.has(whole))
}

// The pieces that are on the shelf whichever editions the books are.
pub fn certain_pieces(books: [Book]) -> Set<Piece> {
  claim every piece in result {
    any book in books { guarantees(book, piece) }
  }

  var certain = Set<Piece>()
  for book in books {
    for edition in book.editions {
      for piece in edition.pieces {
        if not certain.has(piece) and book.surely_has(piece) { certain.add(piece) }
      }
    }
  }

  certain
}

// `actual` could be what's really on the shelf: it has all of one edition of each sure book.
spec fn could_be_shelf(actual: Set<Piece>, books: [Book]) -> Bool {
  every book in books {
    if book.is_sure and book.editions.size > 0 {
      any edition in book.editions { actual.has_all(edition.pieces) }
    }
  }
}

// She's never told that she owns a work, only to find that her copies don't have all of it.
pub proof fn certain_works_are_there(books: [Book], actual: Set<Piece>, work: Work) {
  require could_be_shelf(actual, books)
  claim if is_complete(work, certain_pieces(books)) { is_complete(work, actual) }
}
