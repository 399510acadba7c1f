// What a collector has, given the editions that each of her books could be.
import ./catalog { Edition, Piece, Split, Work, is_complete }
import ./coverage

part proofs/ownership

// A book that's sure is exactly one of its editions, though we may not know which. If it isn't
// sure, its line may stand for any number of them, or for something else.
pub data Book { line: Int, editions: List<Frozen<Edition>>, is_sure: Bool }

// An edition that prints all of a work has each of its parts too.
spec fn prints(edition: Edition, piece: Piece) -> Bool {
  edition.pieces.has(piece) or edition.pieces.has(Piece { work: piece.work, extent: :whole })
}

spec fn guarantees(book: Book, piece: Piece) -> Bool {
  book.is_sure
    and book.editions.size > 0
    and every edition in book.editions { prints(edition.value, piece) }
}

pub fn Book.surely_has(self, piece: Piece) -> Bool {
  claim result == guarantees(self, piece)

  whole = Piece { work: piece.work, extent: :whole }
  @is_sure
    and not @editions.is_empty()
    and @editions.all(edition => edition.pieces.has(piece) or edition.pieces.has(whole))
}

// Her books, and the pieces that are on the shelf whichever editions they are.
pub type Holdings { pub readonly books: List<Book>, pub readonly certain: Set<Piece> }
  claim every piece in @certain {
    any book in @books { guarantees(book, piece) }
  }

  claim every book in @books {
    every edition in book.editions {
      every piece in edition.pieces {
        if guarantees(book, piece) { @certain.has(piece) }
      }
    }
  }

pub fn Holdings.new(take books: List<Book>) -> Holdings {
  claim identical(result.books, old books)

  var certain = Set<Piece>()
  for book in books {
    for edition in book.editions {
      for piece in edition.pieces {
        if not certain.has(piece) and book.surely_has(piece) { certain.add(piece) }
      }
    }
  }

  Holdings { books, certain }
}

// `actual` could be what's really on the shelf: it has all of one edition of each sure book.
spec fn could_be_shelf(actual: Set<Piece>, books: [Book]) -> Bool {
  every book in books {
    if book.is_sure and book.editions.size > 0 {
      any edition in book.editions { actual.has_all(edition.pieces) }
    }
  }
}

// She has all of the work, whichever editions her books turn out to be.
pub spec fn always_has(work: Work, books: [Book]) -> Bool {
  every actual: Set<Piece> {
    if could_be_shelf(actual, books) { is_complete(work, actual) }
  }
}

// One of her books is sure to have the work whole, or each part of one split has such a book.
pub spec fn plainly_has(work: Work, books: [Book]) -> Bool {
  (any book in books { guarantees(book, Piece { work: work.id, extent: :whole }) })
    or any split in work.splits {
      every number in 1..=split.count {
        any book in books {
          guarantees(book, Piece { work: work.id, extent: :part(number, split) })
        }
      }
    }
}

// For each book that's sure, the position of the edition that it turns out to be.
pub spec data Guess { picks: List<Int> }

spec fn book_has(book: Book, pick: Int?, piece: Piece) -> Bool {
  any at, edition in book.editions {
    (pick == at or not book.is_sure) and edition.pieces.has(piece)
  }
}

spec fn shelf_has(books: [Book], guess: Guess, piece: Piece) -> Bool {
  any at, book in books { book_has(book, guess.picks.get(at), piece) }
}

// She has neither the whole work nor all of its volumes, whichever editions her books turn out to
// be.
pub spec fn never_has(work: Work, books: [Book]) -> Bool {
  every guess: Guess {
    not shelf_has(books, guess, Piece { work: work.id, extent: :whole })
      and every split in work.splits {
        not every number in 1..=split.count {
          shelf_has(books, guess, Piece { work: work.id, extent: :part(number, split) })
        }
      }
  }
}

// One of the editions that the book could be has the work whole, or a part of it.
pub spec fn may_have_some(book: Book, work: Work) -> Bool {
  any edition in book.editions {
    any piece in edition.pieces { piece.work == work.id and piece.extent is not :abridged }
  }
}

pub type Status = owned | possible | lacking

pub fn Holdings.status(self, work: Work) -> Status {
  claim (result is :owned) == is_complete(work, @certain)
  claim (result is :owned) == plainly_has(work, @books)

  // She's never told that she owns a work, only to find that her copies don't have all of it.
  claim if result is :owned { always_has(work, @books) }

  // She isn't sent to buy a work that her books may have, whole or in volumes.
  claim if result is :lacking { never_has(work, @books) }
  claim if result is :lacking {
    every book in @books {
      every edition in book.editions {
        not edition.pieces.has(Piece { work: work.id, extent: :whole })
      }
    }
  }

  // Nor is she put off one of which they can only have abridgments, or nothing.
  claim if result is :possible {
    any book in @books { may_have_some(book, work) }
  }

  prove every actual: Set<Piece> {
    if could_be_shelf(actual, @books) and is_complete(work, @certain) { is_complete(work, actual) }
  } by {
    certain_works_are_there(self, actual, work)
  }

  if work.is_complete_in(@certain) { return :owned }
  whole = work.whole()
  if @books.any(book => book.editions.any(edition => edition.pieces.has(whole))) {
    return :possible
  }

  if work.splits.any(split => could_have_every_part(@books, work, split)) { return :possible }
  :lacking
}

fn could_have_every_part(books: [Book], work: Work, split: Split) -> Bool {
  claim result or every guess: Guess {
    not every number in 1..=split.count {
      shelf_has(books, guess, Piece { work: work.id, extent: :part(number, split) })
    }
  }

  claim if result {
    any book in books { may_have_some(book, work) }
  }

  holders = books.map(book => book.choices(work, split))
  prove every guess: Guess {
    if every number in 1..=split.count {
      shelf_has(books, guess, Piece { work: work.id, extent: :part(number, split) })
    } {
      coverage.gives_all(holders, split.count, reading_of(books, guess, work, split))
    }
  } by {
    guess_is_a_reading(books, holders, guess, work, split)
  }

  coverage.could_hold_all(holders, split.count)
}

// The parts of one split that the book may have together.
fn Book.choices(self, work: Work, split: Split) -> coverage.Choices {
  claim stands_for(result, self, work, split)
  claim result.size == 0 or may_have_some(self, work)

  var choices = coverage.Choices(), pooled = Set<Int>()
  for at, edition in @editions {
    invariant every earlier in @editions[..at] {
      if @is_sure {
        (any parts in choices { has_parts_of(parts, earlier.value, work, split) })
          or has_no_part(earlier.value, work, split)
      } else {
        has_parts_of(pooled, earlier.value, work, split)
      }
    }

    parts = edition.parts_of(work, split)
    if parts.is_empty() { continue }
    prove edition.pieces.has(Piece { work: work.id, extent: :part(parts.keys()[0], split) })
    if @is_sure { choices.push_unique(parts) } else { pooled.add_all(parts) }
  }

  if pooled.is_empty() or @is_sure { choices } else { [pooled] }
}
