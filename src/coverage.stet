// Whether some books could turn out to hold all the parts of a divided work between them. It isn't
// enough that each part could be there, since a book that's either volume one or two isn't both.
import graph

part proofs/coverage

// For each edition that a book could be, the numbers of the parts that it prints.
pub type Choices = List<Set<Int>>

// For each book, the numbers of the parts that she reads in it.
pub spec data Reading { parts: List<List<Int>> }

// She reads nothing in the book, or only what one of its editions has.
pub spec fn offers(choices: Choices, numbers: [Int]) -> Bool {
  numbers.size == 0 or any parts in choices {
    every number in numbers { parts.has(number) }
  }
}

pub spec fn gives_all(books: [Choices], count: Int, reading: Reading) -> Bool {
  reading.parts.size == books.size
    and (every at, choices in books { offers(choices, reading.parts[at]) })
    and every number in 1..=count {
      any numbers in reading.parts { numbers.has(number) }
    }
}

// The parts are numbered from 1 to `count`.
pub fn could_hold_all(books: [Choices], count: Int) -> Bool {
  claim result or every reading: Reading { not gives_all(books, count, reading) }
  claim if result and count > 0 {
    any choices in books { choices.size > 0 }
  }

  relevant = books.filter(choices => choices.size > 0)
  prove every reading: Reading {
    if gives_all(books, count, reading) {
      gives_all(relevant, count, Reading { parts: in_relevant_books(books, reading.parts) })
    }
  } by {
    other_books_give_nothing(books, reading.parts)
  }

  if relevant.is_empty() { count < 1 } else { search(relevant, count) }
}

fn search(books: [Choices], count: Int) -> Bool {
  claim result or every reading: Reading { not gives_all(books, count, reading) }

  plentiful = plentiful_parts(books)
  most = most_parts_held(books, plentiful)
  prove every reading: Reading {
    if gives_all(books, count, reading) { count <= most }
  } by {
    no_reading_has_more(books, count, reading, plentiful)
  }

  if most < count { return false }

  // That estimate was exact, unless it mixed parts from two editions of one book.
  number = contested_part(books, count) else return true
  suppliers = suppliers_of(number, books)
  for supplier in suppliers {
    if search(decided(books, supplier), count) { return true }
  }

  prove every reading: Reading { not gives_all(books, count, reading) } by {
    some_supplier_will_do(books, count, reading, number, suppliers)
  }

  false
}

// A part that comes with others in one edition of a book that could be several.
fn contested_part(books: [Choices], count: Int) -> Int? {
  claim if result is some(number) { 1 <= number <= count }

  for number in 1..=count {
    is_contested = books.any(choices => {
      choices.size > 1 and choices.any(parts => parts.size > 1 and parts.has(number))
    })

    if is_contested { return number }
  }

  none
}

// The position of a book, and the parts in one of its editions.
data Supplier { at: Size, parts: Set<Int> }

// The ways of having this part that are worth trying. Of books that look alike, the first stands
// for all, or else a dozen issues of a serial would be tried in every order.
fn suppliers_of(number: Int, books: [Choices]) -> List<Supplier> {
  claim every choices in books { is_covered(choices, number, books, result) }

  var suppliers = List<Supplier>()
  for at, choices in books {
    invariant every earlier in books[..at] { is_covered(earlier, number, books, suppliers) }

    if books[..at].has(choices) { continue }
    suppliers.extend(fullest_with(number, choices).map(parts => Supplier { at, parts }))
  }

  suppliers
}

// The editions that have this part, leaving out any that has no more than another.
fn fullest_with(number: Int, choices: Choices) -> Choices {
  claim every parts in choices {
    not parts.has(number) or any fuller in result { fuller.has_all(parts) }
  }

  var fullest = Choices()
  for parts in choices {
    if not parts.has(number) or fullest.any(fuller => fuller.has_all(parts)) { continue }
    fullest.retain(lesser => not parts.has_all(lesser))
    fullest.push(parts)
  }

  fullest
}

// The supplier's book is that edition, and so the others only matter for their other parts.
fn decided(books: [Choices], supplier: Supplier) -> List<Choices> {
  claim is_decided(result, books, supplier)

  List.filled_by(books.size, at => if at == supplier.at {
    [supplier.parts]
  } else {
    without(supplier.parts, books[at])
  })
}

fn without(taken: Set<Int>, choices: Choices) -> Choices {
  claim is_rest_of(result, choices, taken)

  choices.map(parts => parts.difference(taken))
}

// An upper bound, whichever parts are called plentiful: all of those, and from each book as many
// others as one of its editions has.
fn most_parts_held(books: [Choices], plentiful: Set<Int>) -> Int {
  claim result == plentiful.size + books.sum(choices => most_scarce(choices, plentiful))

  var total = plentiful.size
  for choices in books {
    var most = 0
    for at, parts in choices {
      invariant most == most_scarce(choices[..at], plentiful)

      most = max(most, parts.keys().filter(number => not plentiful.has(number)).size)
    }

    total += most
  }

  total
}

// The parts that make that bound tight. They're on the source's side of the narrowest cut in a flow
// from a source, through books and then parts, to a sink. In it, each book supplies as many parts
// as its largest edition has, from any of its editions.
fn plentiful_parts(books: [Choices]) -> Set<Int> {
  source = books.size
  sink = source + 1
  var edges = List<(Int, Int)>(), capacities = List<u32>(), part_nodes = Map<Int, Int>()
  for book, choices in books {
    edges.push((source, book))
    capacities.push(u32(choices.map(parts => parts.size).max() else 0))
    for parts in choices {
      for part in parts {
        next_node = sink + 1 + part_nodes.size
        edges.push((book, part_nodes.get_or_insert(part, next_node)))
        capacities.push(1)
      }
    }
  }

  for _, node in part_nodes {
    edges.push((node, sink))
    capacities.push(1)
  }

  network = graph.Network.from_edges(sink + 1 + part_nodes.size, edges)
    else panic("every edge joins two of the nodes")
  flow = network.max_flow(source, sink, capacities)
  Set.of(part_nodes.keys().filter(part => flow.is_source_side[part_nodes[part]]))
}
