// Opens collections that include other collections, down to works.
import graph
import ./catalog { Piece }

// What a bibliography lists under an edition. `includes` are positions in the list of editions.
pub data Listing { contains: Set<Piece>, includes: List<Size> }

// The edition at `at` lists the piece, or reaches one that does through `depth` includes at most.
pub spec fn leads_to(listings: [Listing], at: Int, piece: Piece, depth: Int) -> Bool {
  decreases max(depth, 0)

  0 <= at < listings.size
    and (listings[at].contains.has(piece)
      or (depth > 0
        and any inner in listings[at].includes { leads_to(listings, inner, piece, depth - 1) }))
}

// Returns all that each edition prints, or fails if one includes itself.
pub fn opened(listings: [Listing]) -> List<Set<Piece>> {
  require every listing in listings {
    every inner in listing.includes { inner < listings.size }
  }

  claim if succeeds { result.size == listings.size }

  // Nothing is lost, however deep it lies.
  claim if succeeds {
    every at, listing in listings {
      result[at].has_all(listing.contains)
        and every inner in listing.includes { result[at].has_all(result[inner]) }
    }
  }

  // Nothing gets in from any other edition.
  claim if succeeds {
    every at, pieces in result {
      every piece in pieces { leads_to(listings, at, piece, listings.size) }
    }
  }

  order = innermost_first(listings)
  var contents = listings.map(listing => listing.contains)
  for done, outer in order {
    invariant every at, listing in listings { contents[at].has_all(listing.contains) }
    invariant every i in 0..done {
      every inner in listings[Int(order[i])].includes {
        contents[Int(order[i])].has_all(contents[inner])
      }
    }

    invariant every at, pieces in contents {
      every piece in pieces { leads_to(listings, at, piece, done) }
    }

    proof one_level_deeper(listings, done)
    pieces = gathered(listings[Int(outer)], contents)
    contents[Int(outer)] = pieces
  }

  contents
}

// What an edition prints, given the `contents` of those that it includes.
fn gathered(listing: Listing, contents: [Set<Piece>]) -> Set<Piece> {
  require every inner in listing.includes { inner < contents.size }
  claim result.has_all(listing.contains)
  claim every inner in listing.includes { result.has_all(contents[inner]) }
  claim every piece in result {
    listing.contains.has(piece) or any inner in listing.includes { contents[inner].has(piece) }
  }

  var pieces = copy listing.contains
  for inner in listing.includes { pieces.add_all(contents[inner]) }
  pieces
}

// The position of each edition, after those of the editions that it includes.
fn innermost_first(listings: [Listing]) -> List<u32> {
  claim if succeeds {
    result.size == listings.size and every at in result { at < listings.size }
  }

  claim if succeeds {
    every at in 0..listings.size {
      any i in 0..result.size { result[i] == at }
    }
  }

  claim if succeeds {
    every i in 0..result.size {
      every j in 0..i { result[i] != result[j] }
    }
  }

  claim if succeeds {
    every i in 0..result.size {
      every inner in listings[Int(result[i])].includes {
        any j in 0..i { result[j] == inner }
      }
    }
  }

  var edges = List<(Int, Int)>()
  for outer, listing in listings {
    invariant every at in 0..outer {
      every inner in listings[at].includes { edges.has((at, inner)) }
    }

    edges.extend(listing.includes.map(inner => (outer, Int(inner))))
  }

  includes =
    graph.Graph.from_edges(listings.size, edges) else panic("every edge joins two editions")
  order = includes.reverse_toposort()

  // The order has room for each edition only once.
  proof pigeonhole(range_list(0, order.size), at => at, order.map(at => Int(at)))
  order
}

proof fn one_level_deeper(listings: [Listing], depth: Int) {
  claim every at in 0..listings.size {
    every piece: Piece {
      if leads_to(listings, at, piece, depth) { leads_to(listings, at, piece, depth + 1) }
    }
  }

  if depth > 0 { one_level_deeper(listings, depth - 1) }
}
