import ./samples { halves, printing }

// Says for each book whether it adds work 0.
fn needed(books: [Frozen<Edition>], held: [Piece] = []) -> List<Bool> {
  gaps: Gaps = Map.of_pairs([(Size(0), samples.work(0))])
  List.filled_by(books.size, at => not added_by(at, books, Set.of(held), gaps).is_empty())
}

test "a work that two books supply is added by neither" {
  expect needed([printing([:whole]), printing([:abridged])]) == [true, false]
  expect needed([printing([:whole]), printing([:whole])]) == [false, false]
}

test "a volume adds a work only beside the other volume" {
  first = printing([:part(1, halves)])
  second = printing([:part(2, halves)])
  expect needed([first]) == [false]
  expect needed([first, second]) == [true, true]
  expect needed([first, second], held: first.pieces.keys()) == [false, true]
}
