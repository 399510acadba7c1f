import ./samples { halves, one_of, printing }

fn owns(books: [Book]) -> Bool { samples.work(0).is_complete_in(certain_pieces(books)) }

test "only what's common to a book's possible editions is certain" {
  expect owns([one_of([printing([:whole]), printing([:whole, :abridged])])])
  expect not owns([one_of([printing([:whole]), printing([])])])
  expect not owns([one_of([printing([:whole]), printing([:abridged])])])
  expect not owns([one_of([])])
}

test "nothing is certain in a book that isn't sure" {
  expect not owns([Book { ..one_of([printing([:whole])]), is_sure: false }])
}

test "a book that's either the first half or the whole is enough, beside the second half" {
  either = one_of([printing([:part(1, halves)]), printing([:whole])])
  expect not owns([either])
  expect owns([either, one_of([printing([:part(2, halves)])])])
}
