// Whether some books could turn out to hold all the parts of a divided work between them. It isn't
// enough that each part could be there, since a book that's either volume one or two isn't both.
import graph

// For each edition that a book could be, the numbers of the parts that it prints.
pub type Choices = List<Set<Int>>

// The parts are numbered from 1 to `count`.
pub fn could_hold_all(books: [Choices], count: Int) -> Bool {
  if most_parts_held(books) < count { return false }

  // That estimate was exact, unless it mixed parts from two editions of one book.
  mixed = books.find_where(choices => choices.size > 1 and choices.any(parts => parts.size > 1))
    else return true
  books[mixed].any(parts => {
    var decided = copy books
    decided[mixed] = [parts]
    could_hold_all(decided, count)
  })
}

// An upper bound, in which each book supplies as many parts as its largest edition has, from any of
// its editions. It's the flow from a source, through books and then parts, to a sink.
fn most_parts_held(books: [Choices]) -> Int {
  source = books.size
  sink = source + 1
  var edges = List<(Int, Int)>(), capacities = List<u32>(), part_nodes = Map<Int, Int>()
  for book, choices in books {
    edges.push((source, book))
    capacities.push(u32(choices.map(parts => parts.size).max() else 0))
    for parts in choices {
      for part in parts {
        next_node = sink + 1 + part_nodes.size
        edges.push((book, part_nodes.get_or_insert(part, next_node)))
        capacities.push(1)
      }
    }
  }

  for _, node in part_nodes {
    edges.push((node, sink))
    capacities.push(1)
  }

  network = graph.Network.from_edges(sink + 1 + part_nodes.size, edges)
    else panic("every edge joins two of the nodes")
  network.max_flow(source, sink, capacities).total
}

test "one book can't be both volumes, but two can" {
  either: Choices = [Set.of([1]), Set.of([2])]
  expect not could_hold_all([either], 2)
  expect could_hold_all([either, either], 2)
}

test "parts from two editions of one book don't add up" {
  double: Choices = [Set.of([1, 2]), Set.of([2, 3])]
  expect not could_hold_all([double, [Set.of([2])]], 3)
  expect could_hold_all([double, [Set.of([1])]], 3)
}

test "a long serial is settled without trying every order" {
  any_issue = List.filled_by(40, index => Set.of([index + 1]))
  expect not could_hold_all(List.filled(39, any_issue), 40)
  expect could_hold_all(List.filled(40, any_issue), 40)
}
