// The command line, run on a simulated machine. The tests of each subject use the helpers here to
// run it too.
import server/scenarios { CommandResult, run_command, start_command, write_file }

const example_bibliography: [u8] = embed "../examples/bibliography.txt"
pub const example_shelf: [u8] = embed "../examples/shelf.txt"
const example_report: [u8] = embed "../examples/report.txt"
const readme: [u8] = embed "../README.md"

// The machine has the example's two files, as "books" and "shelf".
pub fn with_tool(scene: fn()) {
  files = [("books", example_bibliography), ("shelf", example_shelf)]
  scenarios.run(main, autostart: false, files: files, scene)
}

pub fn printed_for(shelf_list: Str) -> Text { run_command("books -", input: shelf_list).stdout }

// Runs the program on this bibliography and shelf list, and compares all that it prints.
pub fn expect_report(books: Str, shelf_list: Str, expected: Str, options: Str = "") {
  with_tool(() => {
    write_file("books", books)
    expect run_command("books - {options}", input: shelf_list)
      == CommandResult { stdout: "{expected}\n" }
  })
}

test "the example gives its report" with scenarios {
  with_tool(() => {
    expect run_command("books shelf") == CommandResult { stdout: example_report.utf8_lossy() }
  })
}

test "README.md shows the example's shelf list and report as they are" {
  for file in [example_shelf, example_report] {
    rows = file.utf8_lossy().lines().map(row => if row.is_empty() { "" } else { "    {row}" })
    expect readme.contains(rows.join("\n"))
  }
}

test "--books limits the suggestions, and the report says what's left" with scenarios {
  with_tool(() => {
    expect run_command("books shelf --books 1").stdout.ends_with("""
        This fills 5 of 7 gaps.
        Not in stock in full:
            The Last Ferry
        In stock, but needing more books:
            The Salt Road

      """)
    expect run_command("books shelf --books 0").stdout.contains("SUGGESTED\n  This fills 0 of 7")
    expect run_command("books shelf --books=-1").exit_code == 2
  })
}

test "a shelf list can't send escapes to the terminal" with scenarios {
  with_tool(() => {
    expect printed_for("a\u{1b}[2Jb").contains("1: a\u{fffd}[2Jb")
  })
}

test "a bibliography with mistakes gives no report" with scenarios {
  with_tool(() => {
    write_file("bad", "work: A\nwork: a\nedition: B")
    expect run_command("bad shelf") == CommandResult {
      exit_code: 1,
      stderr: """
        shelfgaps: bad:2: "a" is already a title of the work "A"
        shelfgaps: bad:3: expected TITLE | YEAR | PUBLISHER, with a four-digit year or n.d.

        """,
    }
  })
}

test "input that can't be read, and a wrong command line, exit with 2" with scenarios {
  with_tool(() => {
    expect run_command("books x")
      == CommandResult { exit_code: 2, stderr: "shelfgaps: \"x\": no such file or folder\n" }
    expect run_command("x shelf")
      == CommandResult { exit_code: 2, stderr: "shelfgaps: \"x\": no such file or folder\n" }
    expect run_command("books -", input: [0xff]).exit_code == 2
    expect run_command("books").exit_code == 2
    expect run_command("--help").stdout.contains("usage")
  })
}

// Changes one byte of a valid input, or truncates the input there.
fn damaged(file: [u8], position: u16, new_byte: u8?) -> Text {
  var input = copy file
  index = Int(position) % input.size
  if new_byte is some(byte) { input[index] = byte } else { input.truncate(index) }
  input.utf8_lossy()
}

test "damaged input is refused or reported on, without a crash" (position: u16, new_byte: u8?) {
  catalog = bibliography.parse(damaged(example_bibliography, position, new_byte)) catch _ { return }
  entries = shelf.identify(damaged(example_shelf, position, new_byte), catalog)
  expect report.write(catalog, entries, 5).starts_with("Of ")
}

test "a reader that goes away ends the tool with 141" with scenarios {
  with_tool(() => {
    process = start_command("books shelf")
    process.close_output()
    expect process.wait_for_exit(1m) == 141
  })
}

test "each volume of a novel takes up one of --books" with scenarios {
  expect_report(
    """
      author: Ada Marsh
      work: The Salt Road
      work: Frost Fair
      edition: The Salt Road, Volume One | 1971 | Pan
        contains: The Salt Road [part 1 of 2]
        stock: 1
      edition: The Salt Road, Volume Two | 1971 | Pan
        contains: The Salt Road [part 2 of 2]
        stock: 1
      edition: Winter Tales | 1960 | Ace
        contains: Frost Fair
        stock: 1
      """,
    "// nothing yet\n",
    """
      Of 2 works by Ada Marsh: 0 owned, 0 might be owned, 2 lacking.

      SHELF
        (none)

      OWNED
        (none)

      MIGHT OWN
        (none)

      LACKING
        The Salt Road
        Frost Fair

      SUGGESTED
        1. Winter Tales | 1960 | Ace
            adds Frost Fair
        This fills 1 of 2 gaps.
        In stock, but needing more books:
            The Salt Road
      """,
    "--books 2",
  )
}

test "contents that name no work are a mistake on their own line" with scenarios {
  with_tool(() => {
    write_file(
      "books.txt",
      """
        author: Ada Marsh
        work: Frost Fair
        edition: Winter Tales | 1960 | Ace
          contains: Frost Fare
        """,
    )
    outcome = run_command("books.txt -", input: "Winter Tales\n")
    expect (outcome.exit_code, outcome.stdout) == (1, "")
    expect outcome.stderr.contains("books.txt:4")
  })
}
