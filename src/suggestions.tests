import ./samples { Printed, SmallId, halves }

fn book(title: Str, works: [Size], parts: [Piece] = []) -> Frozen<Edition> {
  pieces = Set.of(works.map(work => Piece { work, extent: :whole }) + parts)
  Frozen.of(Edition { title, pieces, is_in_stock: true })
}

fn gaps_for(ids: [Size]) -> Gaps { Map.of(ids, id => (id, samples.work(id))) }

fn chosen(stock: [Frozen<Edition>], lacking: [Size], limit: Size, held: [Piece] = []) -> Text {
  choose(stock, Set.of(held), gaps_for(lacking), limit).map(book => book.title).join(" ")
}

test "the book that fills most comes first, and then the one that repeats least" {
  stock = [book("repeats", [0, 8, 9]), book("slim", [0]), book("big", [1, 2])]
  expect chosen(stock, [0, 1, 2], 5) == "big slim"
  expect chosen(stock, [0, 1, 2], 1) == "big"
  expect chosen(stock, [0, 1, 2], 0) == ""
  expect chosen(stock, [], 5) == ""
}

test "a book that later ones make needless gives up its place" {
  stock = [
    book("a", [0, 1, 2, 3]),
    book("b", [0, 1, 4]),
    book("c", [2, 3, 5]),
    book("d", [6, 7, 8, 9]),
  ]
  expect chosen(stock, [0, 1, 2, 3, 4, 5, 6], 3) == "b c d"
}

test "volumes are only suggested if they complete the novel" {
  first = samples.work(0).part(1, halves)
  second = samples.work(0).part(2, halves)
  stock = [book("one", [], [first]), book("two", [], [second])]
  expect chosen(stock, [0], 5) == "one two"
  expect chosen(stock, [0], 5, held: [first]) == "two"
  expect chosen(stock, [0], 1) == ""
  expect chosen(stock[..1], [0], 5) == ""
  expect chosen(stock + [book("whole", [0])], [0], 5) == "whole"
}

data Listed { contents: List<Printed>, is_in_stock: Bool }

test "every book is needed, and with room to spare every gap that can be filled is" (
  listed: List<Listed>,
  shelf: List<Printed>,
) {
  limit: Size = each(1, 2, 3, 99)
  lacking = [0, 1, 2, 3].filter(work => not samples.can_read(work, shelf))
  editions = List.filled_by(listed.size, at => {
    Listed { contents, is_in_stock } = listed[at]
    Frozen.of(Edition { title: "", year: at, pieces: samples.pieces(contents), is_in_stock })
  })

  bought = choose(editions, samples.pieces(shelf), gaps_for(lacking.map(id => Size(id))), limit)
    .map(book => listed[book.year else panic("the year is a position")])
  expect bought.size <= limit and bought.all(book => book.is_in_stock)

  filled = filled_by(bought, lacking, shelf)
  for at in 0..bought.size {
    expect filled_by(bought[..at] + bought[at + 1..], lacking, shelf) < filled
  }

  stock = listed.filter(book => book.is_in_stock)
  expect stock.all(book => filled_by([book], lacking, shelf) <= filled)
  if limit == 99 { expect filled == filled_by(stock, lacking, shelf) }
}

fn filled_by(books: [Listed], lacking: [Int], shelf: [Printed]) -> Int {
  lacking.count(work => samples.can_read(work, shelf + books.flat_map(book => book.contents)))
}
