// Writes a report for a test, and cuts out its sections.
import ./bibliography
import ./outcomes { outcome }
import ./report

// `ignore` and `checks` are the options of those names, and up to five books are suggested.
pub fn report_on(shelf_list: Str, listing: Str, ignore: Str? = none, checks: Size? = none) -> Text {
  found = outcome(shelf_list, bibliography.parse(listing), ignore)
  report.write(found.catalog, found.entries, 5, checks)
}

// Every row of a section, without the two spaces that they all start with.
pub fn rows_under(title: Str, output: Str) -> List<Text> {
  section = (output.cut_text("\n\n{title}\n").1 else panic("no such section")).cut_text("\n\n").0
  section.lines().map(row => copy row[2..])
}

// A row of a section, and those that are indented below it.
pub data Item { row: Text, below: List<Text> = [] }

pub fn items_under(title: Str, output: Str) -> List<Item> {
  var items = List<Item>()
  for row in rows_under(title, output) {
    if row.starts_with(" ") {
      items[items.size - 1].below.push(row.trim())
    } else if row != "(none)" {
      items.push(Item { row })
    }
  }

  items
}

// All that SHELF says below the lines that it quotes.
pub fn readings_in(output: Str) -> List<Text> {
  items_under("SHELF", output).flat_map(item => item.below)
}
