// Why no choice of editions has more parts than `most_parts_held` says.
part of volumes

spec fn scarce(parts: Set<Int>, plentiful: Set<Int>) -> [Int] {
  parts.keys().filter(number => not plentiful.has(number))
}

spec fn most_scarce(choices: [Set<Int>], plentiful: Set<Int>) -> Int {
  claim result >= 0 and every parts in choices { scarce(parts, plentiful).size <= result }

  last = choices.last() else return 0
  max(most_scarce(choices[..choices.size - 1], plentiful), scarce(last, plentiful).size)
}

// A list that has every part that's read, and no more items than the bound allows.
spec fn tally(books: [Choices], wanted: [List<Int>], plentiful: Set<Int>) -> [Int] {
  choices = books.last() else return plentiful.keys()
  numbers = wanted.last() else return plentiful.keys()
  earlier = tally(books[..books.size - 1], wanted[..wanted.size - 1], plentiful)
  at = choices.find_where(parts => every number in numbers { parts.has(number) })
    else return earlier
  earlier + scarce(choices[at], plentiful)
}

proof fn tally_is_full(books: [Choices], wanted: [List<Int>], plentiful: Set<Int>) {
  require wanted.size == books.size, every at, choices in books { offers(choices, wanted[at]) }
  claim tally(books, wanted, plentiful).size
    <= plentiful.size + books.sum(choices => most_scarce(choices, plentiful))
  claim every number in plentiful { tally(books, wanted, plentiful).has(number) }
  claim every numbers in wanted {
    every number in numbers { tally(books, wanted, plentiful).has(number) }
  }

  if books.size > 0 {
    tally_is_full(books[..books.size - 1], wanted[..wanted.size - 1], plentiful)
  }
}

proof fn no_reading_has_more(books: [Choices], count: Int, reading: Reading, plentiful: Set<Int>) {
  require gives_all(books, count, reading)
  claim count <= plentiful.size + books.sum(choices => most_scarce(choices, plentiful))

  tally_is_full(books, reading.parts, plentiful)
  if count > 0 {
    pigeonhole(range_list(1, count + 1), number => number, tally(books, reading.parts, plentiful))
  }
}

// What she reads in just those books that may have a part.
spec fn in_relevant_books(books: [Choices], wanted: [List<Int>]) -> [List<Int>] {
  choices = books.last() else return []
  numbers = wanted.last() else return []
  earlier = in_relevant_books(books[..books.size - 1], wanted[..wanted.size - 1])
  if choices.size > 0 { earlier + [numbers] } else { earlier }
}

proof fn other_books_give_nothing(books: [Choices], wanted: [List<Int>]) {
  require wanted.size == books.size, every at, choices in books { offers(choices, wanted[at]) }

  spec relevant = books.filter(choices => choices.size > 0)
  spec kept = in_relevant_books(books, wanted)
  claim kept.size == relevant.size and every at, choices in relevant { offers(choices, kept[at]) }
  claim every numbers in wanted { numbers.size == 0 or kept.has(numbers) }

  if books.size > 0 {
    other_books_give_nothing(books[..books.size - 1], wanted[..wanted.size - 1])
  }
}
