const halves = Split { count: 2 }
const other_halves = Split { count: 2, name: "Ace" }
const thirds = Split { count: 3 }

fn is_complete_with(extents: [Extent]) -> Bool {
  novel = Work { id: 0, title: "Novel", splits: [halves, other_halves, thirds] }
  novel.is_complete_in(Set.of(extents.map(extent => Piece { work: 0, extent })))
}

test "the whole text, or every part of one split, completes a work" {
  expect is_complete_with([:whole])
  expect is_complete_with([:part(2, halves), :part(1, halves)])
  expect is_complete_with([:part(1, thirds), :part(2, thirds), :part(3, thirds)])
}

test "an abridgment, or some of the parts, doesn't" {
  expect not is_complete_with([])
  expect not is_complete_with([:abridged, :part(1, halves)])
  expect not is_complete_with([:part(1, thirds), :part(3, thirds)])
}

test "parts of different splits don't add up" {
  expect not is_complete_with([:part(1, halves), :part(2, thirds), :part(3, thirds)])
  expect not is_complete_with([:part(1, halves), :part(2, other_halves)])
}
