import ./samples { Portion, Printed, halves, one_of, printing }

fn status_with(books: [Book]) -> Status { Holdings(books).status(samples.work(0)) }

fn owns(books: [Book]) -> Bool { status_with(books) == :owned }

test "only what's common to a book's possible editions is certain" {
  expect owns([one_of([printing([:whole]), printing([:whole, :abridged])])])
  expect not owns([one_of([printing([:whole]), printing([])])])
  expect not owns([one_of([printing([:whole]), printing([:abridged])])])
  expect not owns([one_of([])])
}

test "nothing is certain in a book that isn't sure" {
  expect not owns([Book { ..one_of([printing([:whole])]), is_sure: false }])
}

test "a book that's either the first half or the whole is enough, beside the second half" {
  either = one_of([printing([:part(1, halves)]), printing([:whole])])
  expect not owns([either])
  expect owns([either, one_of([printing([:part(2, halves)])])])
}

test "a book that could be either half isn't even possibly the whole" {
  either = one_of([printing([:part(1, halves)]), printing([:part(2, halves)])])
  expect status_with([either]) == :lacking
  expect status_with([either, either]) == :possible
}

test "a line that isn't understood could stand for both halves" {
  either = one_of([printing([:part(1, halves)]), printing([:part(2, halves)])])
  expect status_with([Book { ..either, is_sure: false }]) == :possible
}

type Contents = List<Portion> where it.size <= 3
type Candidates = List<Contents> where 1 <= it.size <= 3
type Shelf = List<Candidates> where it.size <= 4

fn of_work_0(contents: [Portion]) -> List<Printed> {
  contents.map(portion => Printed { work: 0, portion })
}

fn book_of(candidates: [Contents]) -> Book {
  one_of(candidates.map(contents => {
    Frozen.of(Edition { title: "Book", pieces: samples.pieces(of_work_0(contents)) })
  }))
}

test "agrees with trying every edition of every book" (shelf: Shelf) {
  var books = List<Book>(), worlds: List<List<Printed>> = [[]]
  for candidates in shelf {
    worlds = worlds.flat_map(world => candidates.map(contents => world + of_work_0(contents)))
    books.push(book_of(candidates))
  }

  readable = worlds.count(world => samples.can_read(0, world))
  found = status_with(books)
  expect (found == :lacking) == (readable == 0)
  if found == :owned { expect readable == worlds.size }
  if worlds.size == 1 { expect found != :possible }
}

test "a book in doubt may supply anything that its editions have, and nothing for certain" (
  shelf: Shelf,
  doubtful: Candidates,
) {
  var books = List<Book>(), worlds: List<List<Portion>> = [doubtful.flat_map(contents => contents)]
  for candidates in shelf {
    worlds = worlds.flat_map(world => candidates.map(contents => world + contents))
    books.push(book_of(candidates))
  }

  found = status_with(books + [Book { ..book_of(doubtful), is_sure: false }])
  expect (found == :lacking) == not worlds.any(world => samples.can_read(0, of_work_0(world)))
  expect (found == :owned) == owns(books)
}
