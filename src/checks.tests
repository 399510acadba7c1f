// Drawn collectors answer questions about their books, and these tests read the printed reports.
import random
import ./collectors { Printing, Printings }
import ./reports { items_under, report_on, rows_under }
import ./samples { SmallId }

type Wording = loose | bare | exact | doubtful | unknown
type Asked = List<SmallId> where it.size <= 3

// A book that she really has, how she types it, and the works that she has looked for in it.
data Shelved { pick: u8, wording: Wording, asked: Asked }

type Copies = List<Shelved> where 1 <= it.size <= 4

fn has_any(book: Printing, work: Int) -> Bool { book.contents.any(printed => printed.work == work) }

// A shelf list with true answers, and her real books by the numbers of their lines.
data Collection { printings: List<Printing>, typed: List<Text>, hers: Map<Int, Printing> }

fn collection(drawn: Printings, copies: Copies, seed: u64) -> Collection {
  printings = collectors.with_namesakes(drawn)
  var rng = random.new(seed), typed = List<Text>(), hers = Map<Int, Printing>()
  for shelved in copies {
    book = printings[Int(shelved.pick) % printings.size]
    typed.push(match shelved.wording {
      :loose => book.loose_line(edit rng)
      :bare => book.title.full
      :exact => "= {book.heading()}"
      :doubtful => "{book.title.full}, tatty"
      :unknown => "Moby-Dick"
    })

    hers[typed.size] = book
    for work in shelved.asked {
      typed.push("{if has_any(book, work) { "has" } else { "lacks" }}: Work {work}")
    }
  }

  Collection { printings, typed, hers }
}

fn Collection.report(self, limit: Size = 9) -> Text {
  report_on(@typed.join("\n"), collectors.listing_of(@printings), checks: limit)
}

// What SHELF says below the line with this number.
fn reading_of(number: Int, output: Str) -> List<Text> {
  items_under("SHELF", output).first_where(item => item.row.starts_with("{number}: "))?.below
    else panic("the line isn't quoted")
}

fn Collection.editions_on(self, number: Int, output: Str) -> List<Printing> {
  var reading = reading_of(number, output)
  for caveat in [" (doesn't fit", " (only part", " (allowing"] {
    reading = reading.map(row => copy row.cut_text(caveat).0)
  }

  @printings.filter(book => reading.any(row => row.ends_with(" {book.heading()}")))
}

fn row_for(work: Int, title: Str, output: Str) -> Text? {
  copy try rows_under(title, output).first_where(row => row.starts_with("Work {work}"))
}

test "true answers keep her edition, and the report stays true of her books" (
  drawn: Printings,
  copies: Copies,
  seed: u64,
) {
  set_time_limit(120s)
  shelved = collection(drawn, copies, seed)
  output = shelved.report()
  expect not output.contains("doesn't fit: contents")

  identified = shelved.hers.filter((number, _) => shelved.typed[number - 1] != "Moby-Dick")
  for number, book in identified { expect shelved.editions_on(number, output).has(book) }

  for work in 0..4 {
    if row_for(work, "OWNED", output) is not none {
      expect samples.can_read(work, shelved.hers.values().flat_map(book => book.contents))
    }

    if row_for(work, "LACKING", output) is not none {
      expect not samples.can_read(work, identified.values().flat_map(book => book.contents))
    }
  }
}

// The works at stake on a line, read off the rows under MIGHT OWN.
fn at_stake_on(number: Int, output: Str) -> List<Int> {
  [0, 1, 2, 3].filter(work => {
    row = row_for(work, "MIGHT OWN", output) else return false
    row.trim_prefix("Work {work}: ").split_text("; ").any(note => {
      (note.starts_with("perhaps whole") or note.starts_with("perhaps part"))
        and "{note.cut_text(" on line").1 else panic("no lines")},".contains(" {number},")
    })
  })
}

// The work at stake that divides a sure line's editions most evenly, and then the first of those.
fn Collection.question_for(self, number: Int, output: Str) -> Int? {
  if not reading_of(number, output)[0].starts_with("could be") { return none }
  editions = @editions_on(number, output)
  var best: Int? = none, least_difference = editions.size
  for work in at_stake_on(number, output) {
    difference = (2 * editions.count(book => has_any(book, work)) - editions.size).abs()
    if difference < least_difference {
      best = work
      least_difference = difference
    }
  }

  best
}

test "TO CHECK agrees with a plain reading of the rest of the report" (
  drawn: Printings,
  copies: Copies,
  seed: u64,
  limit: SmallId,
) {
  set_time_limit(120s)
  shelved = collection(drawn, copies, seed)
  output = shelved.report(limit)
  var expected = List<Text>(), left = List<Int>()
  for size in reverse 1..=4 {
    for number in shelved.hers.keys().filter(number => at_stake_on(number, output).size == size) {
      if expected.size == 2 * limit {
        left.push(number)
        continue
      }

      question = shelved.question_for(number, output).map(work => "look for Work {work}")
      stake = if size == 1 { "1 work" } else { "{size} works" }
      expected.push("{number}: {shelved.typed[number - 1].cut_text("//").0.trim()}")
      expected.push("    {question else "find out its edition"} ({stake} at stake)")
    }
  }

  if not left.is_empty() {
    numbers = left.sorted().map(number => "{number}").join(", ")
    expected.push("Also worth checking: line{if left.size > 1 { "s" } else { "" }} {numbers}.")
  }

  if expected.is_empty() { expected.push("(none)") }
  expect rows_under("TO CHECK", output) == expected
}

test "either answer to a \"look for\" rules out an edition and leaves one" (
  drawn: Printings,
  copies: Copies,
  seed: u64,
) {
  set_time_limit(120s)
  shelved = collection(drawn, copies, seed)
  output = shelved.report()
  rows = rows_under("TO CHECK", output)
  for at, row in rows {
    title = row.strip_prefix("    look for ")?.cut_text(" (").0 else continue
    number = rows[at - 1].cut(':').0.to_int() else panic("no line is quoted")
    for keyword in ["has", "lacks"] {
      var answered = copy shelved
      answered.typed.insert(number, "{keyword}: {title}")
      reading = reading_of(number, answered.report())
      expect reading.all(said => said.starts_with("is ") or said.starts_with("could be "))
      expect reading.size < reading_of(number, output).size
    }
  }
}
