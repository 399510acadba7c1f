// Steps for the claims of `Holdings.status`.
part of ownership

proof fn certain_works_are_there(holdings: Holdings, actual: Set<Piece>, work: Work) {
  require could_be_shelf(actual, holdings.books)
  claim if is_complete(work, holdings.certain) { is_complete(work, actual) }

  prove every piece in holdings.certain {
    actual.has(piece) or actual.has(Piece { work: piece.work, extent: :whole })
  }
}

spec fn has_parts_of(parts: Set<Int>, edition: Edition, work: Work, split: Split) -> Bool {
  every number in 1..=split.count {
    if edition.pieces.has(Piece { work: work.id, extent: :part(number, split) }) {
      parts.has(number)
    }
  }
}

spec fn has_no_part(edition: Edition, work: Work, split: Split) -> Bool {
  every number in 1..=split.count {
    not edition.pieces.has(Piece { work: work.id, extent: :part(number, split) })
  }
}

// Whatever the book turns out to be, one of the choices has all of its parts.
spec fn stands_for(choices: coverage.Choices, book: Book, work: Work, split: Split) -> Bool {
  every edition in book.editions {
    has_no_part(edition.value, work, split) or any parts in choices {
      has_parts_of(parts, edition.value, work, split)
        and (book.is_sure
          or every other in book.editions { has_parts_of(parts, other.value, work, split) })
    }
  }
}

// The numbers up to `last` of the parts that the book has.
spec fn numbers_in(book: Book, pick: Int?, work: Work, split: Split, last: Int) -> [Int] {
  decreases max(last, 0)
  claim every number in result {
    1 <= number <= split.count
      and book_has(book, pick, Piece { work: work.id, extent: :part(number, split) })
  }

  claim every number in 1..=split.count {
    if number <= last
        and book_has(book, pick, Piece { work: work.id, extent: :part(number, split) }) {
      result.has(number)
    }
  }

  if last < 1 { return [] }
  earlier = numbers_in(book, pick, work, split, last - 1)
  if last <= split.count
      and book_has(book, pick, Piece { work: work.id, extent: :part(last, split) }) {
    earlier + [last]
  } else {
    earlier
  }
}

spec fn reading_of(books: [Book], guess: Guess, work: Work, split: Split) -> coverage.Reading {
  coverage.Reading {
    parts: range_list(0, books.size).map(at => if 0 <= at < books.size {
      numbers_in(books[at], guess.picks.get(at), work, split, split.count)
    } else {
      []
    }),
  }
}

proof fn pick_is_offered(
  choices: coverage.Choices,
  book: Book,
  pick: Int?,
  work: Work,
  split: Split,
) {
  require stands_for(choices, book, work, split)
  claim coverage.offers(choices, numbers_in(book, pick, work, split, split.count))
}

proof fn guess_is_a_reading(
  books: [Book],
  holders: [coverage.Choices],
  guess: Guess,
  work: Work,
  split: Split,
) {
  require holders.size == books.size,
    every at, book in books { stands_for(holders[at], book, work, split) }
  require every number in 1..=split.count {
    shelf_has(books, guess, Piece { work: work.id, extent: :part(number, split) })
  }

  claim coverage.gives_all(holders, split.count, reading_of(books, guess, work, split))

  spec reading = reading_of(books, guess, work, split)

  prove every at, book in books { coverage.offers(holders[at], reading.parts[at]) } by {
    pick_is_offered(holders[at], book, guess.picks.get(at), work, split)
  }
}
