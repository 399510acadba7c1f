// Reads the bookseller's bibliography. README.md describes its format.
import unicode
import ./catalog { Catalog, Edition, Extent, Piece, Split, Work, WorkId }
import ./clues
import ./lines
import ./names
import ./omnibuses

pub data Mistake { line: Int, message: Text }

// Every mistake that was found, in the order of the file.
pub data Invalid { mistakes: List<Mistake> }

// A line of the form "name: value".
data Field { line: Int, name: Text, value: Text }

fn Field.mistake(self, message: Str) -> Mistake { Mistake { line: @line, message } }

// An author, a work or an edition, with the lines below it.
data Entry { heading: Field, details: List<Field> = [] }

// An edition whose included collections haven't been opened yet.
data Draft { line: Int, edition: Edition, includes: List<Field> = [] }

type Reader {
  author: Text = "",
  works: List<Work> = [],
  work_ids: Map<Text, WorkId> = Map(),  // by the key of each title that a work has had
  drafts: List<Draft> = [],
  draft_ids: Map<Text, Size> = Map(),
  mistakes: List<Mistake> = [],
}

pub fn parse(file: Str) -> Catalog {
  var reader = Reader {}
  entries = reader.split_into_entries(file)

  // Works are read first, so that the file can be in any order.
  for entry in entries.sorted_by(entry => entry.heading.name == "edition") {
    reader.read_entry(entry) catch mistake { reader.mistakes.push(mistake) }
  }

  reader.open_collections() catch mistake { reader.mistakes.push(mistake) }
  if reader.works.is_empty() and reader.mistakes.is_empty() {
    reader.mistakes.push(Mistake { line: 1, message: "the bibliography lists no works" })
  }

  if not reader.mistakes.is_empty() {
    fail Invalid { mistakes: reader.mistakes.sorted_by(mistake => mistake.line) }
  }

  editions = reader.drafts.map(draft => Frozen.of(draft.edition))
  Catalog { author: reader.author, works: reader.works, work_ids: reader.work_ids, editions }
}

fn Reader.split_into_entries(edit self, file: Str) -> List<Entry> {
  var entries = List<Entry>()
  for line in lines.meaningful(file) {
    (name, value) = line.text.cut(':')
    field = Field { line: line.number, name: names.key(name), value: unicode.trim(value else "") }
    if field.value.is_empty() {
      @mistakes.push(field.mistake("expected a name, a colon and a value, as in \"work: TITLE\""))
    } else if field.name is "author" | "work" | "edition" {
      entries.push(Entry { heading: field })
    } else if edit entries.last() is some(entry) {
      entry.details.push(field)
    } else {
      @mistakes.push(field.mistake("expected \"author:\", \"work:\" or \"edition:\""))
    }
  }

  entries
}

fn Reader.read_entry(edit self, entry: Entry) {
  heading = entry.heading
  match heading.name {
    "author" => {
      if not @author.is_empty() { fail heading.mistake("the author is given twice") }
      @author = heading.value
    }
    "work" => {
      @add_title(heading, @works.size)
      @works.push(Work { id: @works.size, title: heading.value })
    }
    else => @add_edition(entry)
  }

  for detail in entry.details {
    @read_detail(heading.name, detail) catch mistake { @mistakes.push(mistake) }
  }
}

// A detail belongs to the work or the edition that was added last.
fn Reader.read_detail(edit self, kind: Str, detail: Field) {
  match (kind, detail.name[..]) {
    ("work", "also") => {
      is_new = not @work_ids.has(names.key(detail.value))
      @add_title(detail, @works.size - 1)
      if is_new { @works[@works.size - 1].other_titles.push(detail.value) }
    }
    ("edition", "contains") => {
      piece = @read_piece(detail)
      @drafts[@drafts.size - 1].edition.pieces.add(piece)
    }
    ("edition", "includes") => @drafts[@drafts.size - 1].includes.push(detail)
    ("edition", "stock") => {
      copies = detail.value.parse_digits(10)
        else fail detail.mistake("expected a number of copies, as in \"stock: 1\"")
      @drafts[@drafts.size - 1].edition.is_in_stock = copies > 0
    }
    else => fail detail.mistake("\"{detail.name}:\" doesn't belong under \"{kind}:\"")
  }
}

fn Reader.add_title(edit self, field: Field, id: WorkId) {
  // Otherwise a "contains:" line with these brackets would name the whole work.
  if field.value.cut_last('[').1 is some(bracketed)
      and (parse_extent(bracketed) is not none or clues.read(bracketed).has(:abridged)) {
    fail field.mistake("\"[{bracketed}\" belongs on a \"contains:\" line, and not in a title")
  }

  key = names.key(field.value)
  if @work_ids.get(key) is some(other) and other != id {
    fail field.mistake("\"{field.value}\" is already a title of the work \"{@works[other].title}\"")
  }

  @work_ids[key] = id
}

fn parse_heading(field: Field) -> Edition {
  names.parse_heading(field.value)
    else fail field.mistake("expected TITLE | YEAR | PUBLISHER, with a four-digit year or n.d.")
}

fn Reader.add_edition(edit self, entry: Entry) {
  heading = entry.heading
  edition = parse_heading(heading)
  key = names.edition_key(edition)
  if @draft_ids.get(key) is some(other) {
    fail heading.mistake("this edition is already on line {@drafts[other].line}")
  }

  if not entry.details.any(detail => detail.name is "contains" | "includes") {
    @mistakes.push(heading.mistake("this edition has no contents"))
  }

  if entry.details.filter(detail => detail.name == "stock").get(1) is some(second) {
    @mistakes.push(second.mistake("the stock is given twice"))
  }

  @draft_ids[key] = @drafts.size
  @drafts.push(Draft { line: heading.line, edition })
}

// Reads "TITLE" or "TITLE [EXTENT]".
fn Reader.read_piece(edit self, field: Field) -> Piece {
  if @work_ids.get(names.key(field.value)) is some(work) { return Piece { work, extent: :whole } }

  (title, bracketed) = field.value.cut_last('[')
  work =
    @work_ids.get(names.key(title)) else fail field.mistake("no work is called \"{title.trim()}\"")
  extent = parse_extent(bracketed else "")
    else fail field.mistake("expected [abridged], [part N of M] or [part N of M, NAME]")
  if extent is :part(_, split) { @works[work].splits.push_unique(split) }
  Piece { work, extent }
}

// Reads what follows the opening bracket.
fn parse_extent(text: Str) -> Extent? {
  inside = names.key(try text.strip_suffix("]"))

  // A shortened part can't help to make up the work, so it's an abridgment like any other.
  if inside.split(',').any(remark => remark.trim() == "abridged") { return :abridged }

  (numbers, name) = inside.cut(',')
  ["part", first, "of", second] = numbers.words().list() else return none
  number = try first.to_int()
  count = try second.to_int()
  if count < 2 or not 1 <= number <= count { return none }
  if clues.read(name else "").has(:abridged) { return :abridged }
  :part(number, Split { count, name: (name else "").trim() })
}

// Gives each edition the contents of those that it includes, at any depth.
fn Reader.open_collections(edit self) {
  var listings = List<omnibuses.Listing>()
  for draft in @drafts {
    var includes = List<Size>()
    for field in draft.includes {
      includes.push(find_edition(@draft_ids, field) catch mistake {
        @mistakes.push(mistake)
        continue
      })
    }

    listings.push(omnibuses.Listing { contains: draft.edition.pieces, includes })
  }

  contents = omnibuses.opened(listings) catch cycle {
    line = @drafts[cycle.nodes[0]].line
    fail Mistake { line, message: "this edition includes itself, directly or through others" }
  }

  for id, pieces in take contents { @drafts[id].edition.pieces = pieces }
}

fn find_edition(draft_ids: Map<Text, Size>, field: Field) -> Size {
  draft_ids.get(names.edition_key(parse_heading(field)))
    else fail field.mistake("there is no edition \"{field.value}\"")
}
