// Why no choice of editions has more parts than `most_parts_held` says.
part of coverage

spec fn scarce(parts: Set<Int>, plentiful: Set<Int>) -> [Int] {
  parts.keys().filter(number => not plentiful.has(number))
}

spec fn most_scarce(choices: [Set<Int>], plentiful: Set<Int>) -> Int {
  claim result >= 0 and every parts in choices { scarce(parts, plentiful).size <= result }

  last = choices.last() else return 0
  max(most_scarce(choices[..choices.size - 1], plentiful), scarce(last, plentiful).size)
}

// A list that has every part that's read, and no more items than the bound allows.
spec fn tally(books: [Choices], wanted: [List<Int>], plentiful: Set<Int>) -> [Int] {
  choices = books.last() else return plentiful.keys()
  numbers = wanted.last() else return plentiful.keys()
  earlier = tally(books[..books.size - 1], wanted[..wanted.size - 1], plentiful)
  at = choices.find_where(parts => every number in numbers { parts.has(number) })
    else return earlier
  earlier + scarce(choices[at], plentiful)
}

proof fn tally_is_full(books: [Choices], wanted: [List<Int>], plentiful: Set<Int>) {
  require wanted.size == books.size, every at, choices in books { offers(choices, wanted[at]) }
  claim tally(books, wanted, plentiful).size
    <= plentiful.size + books.sum(choices => most_scarce(choices, plentiful))
  claim every number in plentiful { tally(books, wanted, plentiful).has(number) }
  claim every numbers in wanted {
    every number in numbers { tally(books, wanted, plentiful).has(number) }
  }

  if books.size > 0 {
    tally_is_full(books[..books.size - 1], wanted[..wanted.size - 1], plentiful)
  }
}

proof fn no_reading_has_more(books: [Choices], count: Int, reading: Reading, plentiful: Set<Int>) {
  require gives_all(books, count, reading)
  claim count <= plentiful.size + books.sum(choices => most_scarce(choices, plentiful))

  tally_is_full(books, reading.parts, plentiful)
  if count > 0 {
    pigeonhole(range_list(1, count + 1), number => number, tally(books, reading.parts, plentiful))
  }
}

// What she reads in just those books that may have a part.
spec fn in_relevant_books(books: [Choices], wanted: [List<Int>]) -> [List<Int>] {
  choices = books.last() else return []
  numbers = wanted.last() else return []
  earlier = in_relevant_books(books[..books.size - 1], wanted[..wanted.size - 1])
  if choices.size > 0 { earlier + [numbers] } else { earlier }
}

proof fn other_books_give_nothing(books: [Choices], wanted: [List<Int>]) {
  require wanted.size == books.size, every at, choices in books { offers(choices, wanted[at]) }

  spec relevant = books.filter(choices => choices.size > 0)
  spec kept = in_relevant_books(books, wanted)
  claim kept.size == relevant.size and every at, choices in relevant { offers(choices, kept[at]) }
  claim every numbers in wanted { numbers.size == 0 or kept.has(numbers) }

  if books.size > 0 {
    other_books_give_nothing(books[..books.size - 1], wanted[..wanted.size - 1])
  }
}

// Whichever edition with this part the book is, a supplier has as much in a book that's just like
// it.
spec fn is_covered(choices: Choices, number: Int, books: [Choices], suppliers: [Supplier]) -> Bool {
  every parts in choices {
    not parts.has(number) or any supplier in suppliers {
      supplier.at < books.size and books[supplier.at] == choices and supplier.parts.has_all(parts)
    }
  }
}

spec fn is_rest_of(rest: Choices, choices: Choices, taken: Set<Int>) -> Bool {
  rest.size == choices.size and every at, parts in choices {
    every number in parts { taken.has(number) or rest[at].has(number) }
  }
}

spec fn is_decided(after: [Choices], books: [Choices], supplier: Supplier) -> Bool {
  after.size == books.size and every at, choices in after {
    if at == supplier.at {
      choices.size == 1 and identical(choices[0], supplier.parts)
    } else {
      is_rest_of(choices, books[at], supplier.parts)
    }
  }
}

spec fn left_to_read(numbers: [Int], taken: Set<Int>) -> [Int] {
  claim every number: Int {
    result.has(number) == (numbers.has(number) and not taken.has(number))
  }

  numbers.filter(number => not taken.has(number))
}

// She reads all of the supplier's parts in its book, and what she read there in the `twin` instead.
spec fn read_instead(at: Int, reading: Reading, supplier: Supplier, twin: Int) -> [Int] {
  if at == supplier.at { return supplier.parts.keys() }
  source = if at == twin { supplier.at } else { at }
  if 0 <= source < reading.parts.size {
    left_to_read(reading.parts[source], supplier.parts)
  } else {
    []
  }
}

spec fn rearranged(reading: Reading, supplier: Supplier, twin: Int) -> Reading {
  Reading {
    parts: range_list(0, reading.parts.size).map(at => read_instead(at, reading, supplier, twin)),
  }
}

proof fn rest_is_offered(rest: Choices, choices: Choices, numbers: [Int], taken: Set<Int>) {
  require offers(choices, numbers), is_rest_of(rest, choices, taken)
  claim offers(rest, left_to_read(numbers, taken))

  at = choices.find_where(parts => every number in numbers { parts.has(number) }) else return
  prove every number in left_to_read(numbers, taken) { rest[at].has(number) }
}

proof fn each_is_offered(
  after: [Choices],
  books: [Choices],
  reading: Reading,
  supplier: Supplier,
  twin: Int,
  at: Int,
) {
  require reading.parts.size == books.size,
    every k, choices in books { offers(choices, reading.parts[k]) }
  require is_decided(after, books, supplier), 0 <= at < books.size
  require 0 <= twin < books.size, supplier.at < books.size, books[supplier.at] == books[twin]
  claim offers(after[at], read_instead(at, reading, supplier, twin))

  if at == twin and at != supplier.at {
    rest_is_offered(after[at], books[at], reading.parts[supplier.at], supplier.parts)
  }
}

proof fn each_is_read(reading: Reading, supplier: Supplier, twin: Int, number: Int) {
  require 0 <= twin < reading.parts.size, supplier.at < reading.parts.size
  require every part in reading.parts[twin] { supplier.parts.has(part) }
  require any numbers in reading.parts { numbers.has(number) }
  claim any numbers in rearranged(reading, supplier, twin).parts { numbers.has(number) }

  source = reading.parts.find_where(numbers => numbers.has(number)) else return
  at = if supplier.parts.has(number) {
    supplier.at
  } else if source == supplier.at {
    twin
  } else {
    source
  }

  prove rearranged(reading, supplier, twin).parts[at].has(number)
}

proof fn twin_will_do(
  after: [Choices],
  books: [Choices],
  count: Int,
  reading: Reading,
  supplier: Supplier,
  twin: Int,
) {
  require gives_all(books, count, reading), is_decided(after, books, supplier)
  require 0 <= twin < books.size, supplier.at < books.size, books[supplier.at] == books[twin]
  require every number in reading.parts[twin] { supplier.parts.has(number) }
  claim gives_all(after, count, rearranged(reading, supplier, twin))

  spec moved = rearranged(reading, supplier, twin)
  prove every at, choices in after { offers(choices, moved.parts[at]) } by {
    each_is_offered(after, books, reading, supplier, twin, at)
  }

  prove every number in 1..=count {
    any numbers in moved.parts { numbers.has(number) }
  } by {
    each_is_read(reading, supplier, twin, number)
  }
}

proof fn some_supplier_will_do(
  books: [Choices],
  count: Int,
  reading: Reading,
  number: Int,
  suppliers: [Supplier],
) {
  require 1 <= number <= count, books.size <= Size.max_items()
  require every choices in books { is_covered(choices, number, books, suppliers) }
  require every supplier in suppliers {
    every other: Reading { not gives_all(decided(books, supplier), count, other) }
  }

  claim not gives_all(books, count, reading)

  if gives_all(books, count, reading) {
    twin = reading.parts.find_where(numbers => numbers.has(number)) else return
    supplier = suppliers.first_where(supplier => {
      supplier.at < books.size
        and books[supplier.at] == books[twin]
        and every part in reading.parts[twin] { supplier.parts.has(part) }
    }) else return

    twin_will_do(decided(books, supplier), books, count, reading, supplier, twin)
  }
}
