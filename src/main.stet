// shelfgaps BIBLIOGRAPHY SHELF [--books N] [--checks N] [--ignore REMARKS]
//
// This is the only module that reads or prints anything.
import cli
import io
import system
import ./bibliography
import ./remarks
import ./report
import ./shelf

// Lists which of an author's works a collector owns, lacks or might own, and what to buy next.
data Options {
  bibliography: cli.File,  // the author's works, and what's in each edition
  shelf: cli.FileOrDash,   // her books, one on each line, or - for standard input
  books: Size = 5,         // suggest at most N books
  checks: Size?,           // say what to check in at most N of her books
  ignore: Text?,           // read her lines without these remarks, which have commas between them
}

Options is cli.Cli {
  bibliography as "BIBLIOGRAPHY", shelf as "SHELF", ignore as "--ignore REMARKS"
}

// Prints the message on standard error, with any control characters escaped, and returns the code.
fn complain(exit_code: u8, message: Str) -> u8 {
  io.report(exit_code, "shelfgaps: {system.unquoted_line(message)}")
}

fn main() -> u8 {
  // A bibliography with a mistake in it gives no report.
  claim bibliography.parse never failed or (result == 1 and io.with_stdout never called)

  // The report is on all of the shelf list that was read, and it's printed as it was written.
  claim before report.write(catalog, entries, _, _) {
    any bibliography.parse(_) returned parsed {
      any io.Reader.read_all(_, _) returned typed {
        any shelf.identify(list, known, _) returned identified {
          list.bytes == typed
            and identical(known, parsed)
            and identical(catalog, parsed)
            and identical(entries, identified)
        }
      }
    }
  }

  claim result != 0 or bibliography.parse never called or report.write called
  claim every report.write(_, _, _, _) returned text { result != 0 or io.printed() == text.bytes }

  options = cli.read<Options>("shelfgaps") catch e { return cli.report(e) }
  unwanted = if options.ignore is some(list) {
    remarks.parse(list) catch refusal { return complain(2, "--ignore {refusal.message()}") }
  } else {
    List<remarks.Remark>()
  }

  listing = io.read_text(options.bibliography.path()) catch e { return complain(2, "{e}") }
  typed = io.reader_or_stdin(options.shelf.path()).read_all() catch e { return complain(2, "{e}") }
  shelf_list = typed.utf8() else return complain(2, "the shelf list isn't UTF-8")

  catalog = bibliography.parse(listing) catch invalid {
    for mistake in invalid.mistakes {
      _ = complain(1, "{options.bibliography.text()}:{mistake.line}: {mistake.message}")
    }

    return 1
  }

  entries = shelf.identify(shelf_list, catalog, unwanted)
  output = report.write(catalog, entries, options.books, options.checks)
  io.with_stdout(print => print(output)) catch e {
    return complain(3, "the report is incomplete: {e.text()}")
  }

  0
}
