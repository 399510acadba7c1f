// What a collector has, given the editions that each of her books could be.
import ./catalog { Edition, Piece, Split, Work, is_complete }
import ./volumes

// A book that's sure is exactly one of its editions, though we may not know which. If it isn't
// sure, its line may stand for any number of them, or for something else.
pub data Book { line: Int, editions: List<Frozen<Edition>>, is_sure: Bool }

// An edition that prints all of a work has each of its parts too.
spec fn prints(edition: Edition, piece: Piece) -> Bool {
  edition.pieces.has(piece) or edition.pieces.has(Piece { work: piece.work, extent: :whole })
}

spec fn guarantees(book: Book, piece: Piece) -> Bool {
  book.is_sure
    and book.editions.size > 0
    and every edition in book.editions { prints(edition.value, piece) }
}

pub fn Book.surely_has(self, piece: Piece) -> Bool {
  claim result == guarantees(self, piece)

  whole = Piece { work: piece.work, extent: :whole }
  @is_sure
    and not @editions.is_empty()
    and @editions.all(edition => edition.pieces.has(piece) or edition.pieces.has(whole))
}

// The pieces that are on the shelf whichever editions the books are.
pub fn certain_pieces(books: [Book]) -> Set<Piece> {
  claim every piece in result {
    any book in books { guarantees(book, piece) }
  }

  claim every book in books {
    every edition in book.editions {
      every piece in edition.pieces {
        if guarantees(book, piece) { result.has(piece) }
      }
    }
  }

  var certain = Set<Piece>()
  for book in books {
    for edition in book.editions {
      for piece in edition.pieces {
        if not certain.has(piece) and book.surely_has(piece) { certain.add(piece) }
      }
    }
  }

  certain
}

// `actual` could be what's really on the shelf: it has all of one edition of each sure book.
spec fn could_be_shelf(actual: Set<Piece>, books: [Book]) -> Bool {
  every book in books {
    if book.is_sure and book.editions.size > 0 {
      any edition in book.editions { actual.has_all(edition.pieces) }
    }
  }
}

// She's never told that she owns a work, only to find that her copies don't have all of it.
pub proof fn certain_works_are_there(books: [Book], actual: Set<Piece>, work: Work) {
  require could_be_shelf(actual, books)
  claim if is_complete(work, certain_pieces(books)) { is_complete(work, actual) }
}

pub type Status = owned | possible | lacking

// `certain` is the `certain_pieces` of these books.
pub fn status(work: Work, books: [Book], certain: Set<Piece>) -> Status {
  claim (result is :owned) == is_complete(work, certain)

  // She isn't sent to buy a work that one of her books may have whole.
  claim if result is :lacking {
    every book in books {
      every edition in book.editions {
        not edition.pieces.has(Piece { work: work.id, extent: :whole })
      }
    }
  }

  if work.is_complete_in(certain) { return :owned }
  whole = work.whole()
  if books.any(book => book.editions.any(edition => edition.pieces.has(whole))) { return :possible }
  if work.splits.any(split => could_have_every_part(books, work, split)) { return :possible }
  :lacking
}

fn could_have_every_part(books: [Book], work: Work, split: Split) -> Bool {
  var holders = List<volumes.Choices>()
  for book in books {
    var choices = volumes.Choices()
    for edition in book.editions {
      parts = edition.parts_of(work, split)
      if not parts.is_empty() { choices.push_unique(parts) }
    }

    if choices.is_empty() { continue }
    if book.is_sure { holders.push(choices) } else { holders.append(choices.map(parts => [parts])) }
  }

  volumes.could_hold_all(holders, split.count)
}
