// Drawn editions, and the loose but truthful lines that a collector might type for them.
import random
import ./samples { Printed }

// `forms` are other ways to type the title, with semicolons between them. None has two slips.
pub table Title | full: Str                                | forms: Str {
  plain         | "Winter Tales"                           | "wintertales;Wniter Tales"
  longer        | "More Winter Tales"                      | "More Winter Tails"
  and_other     | "The Glass Orchard and Other Stories"    | "Glass Orchard;Glas Orchard & other stories"
  accented      | "Mrs Pym’s Café"                         | "Mrs. Pym's Cafe;Mrs Pyms Caffe"
  question      | "Who Goes There?"                        | "Who Goes There"
  novel         | "The Salt Road"                          | "Salt Road;Salt Raod"
  volume_1      | "The Salt Road, Volume One"              | "Salt Road;Salt Road vol. 1;Salt Road I"
  volume_2      | "The Salt Road, Volume Two"              | "Salt Road;Salt Road #2;Salt Road (second volume)"
  subtitled     | "Collected Stories, Volume 3: Nightfall" | "Collected Stories;Night Fall;Nightfal"
  numbered      | "Works II"                               | "Works 2;Works vol 2"
  byline        | "Ada Marsh: Early Novels"                | "Early Novels"
  of_author     | "The Best Essays of Ada Marsh"           | "Best Essays"
  number_first  | "Seven Keys"                             | "7 Keys"
  number_last   | "Catch-22"                               | "Catch 22"
  number_only   | "Seven"                                  | "seven"
  year_only     | "1984"                                   | "1984"
  short_year    | "Summer of '42"                          | "Summer of 42"
  numeral       | "I, Robot"                               | "I Robot"
  book_last     | "The Jungle Book"                        | "Jungle Book"
  books_first   | "Books of Blood"                         | "Books of Blod"
  v_last        | "Henry V"                                | "henry v"
  remark_first  | "Condensed Novels"                       | "Condensed Novles"
}

pub table Publisher | full: Str               | loose: Str {
  pan               | "Pan Books"             | "Pan"
  gollancz          | "V. Gollancz"           | "Golancz"
  faber             | "Faber & Faber"         | "Faber"
  nel               | "New English Library"   | "NEL"
  ace               | "Ace"                   | "Ace Books"
  ace_again         | "Ace (second printing)" | "Ace"
  four_square       | "Four Square Books"     | "Four Square"
  two_continents    | "Two Continents"        | "Two Continants"
}

type Year = Int where 1900 <= it <= 2029
type Contents = List<Printed> where 1 <= it.size <= 4

pub data Printing {
  title: Title,
  year: Year?,
  publisher: Publisher,
  contents: Contents,
  is_in_stock: Bool,
}

pub type Printings = List<Printing> where 1 <= it.size <= 6

pub fn Printing.heading(self) -> Text {
  "{@title.full} | {@year.map(year => "{year}") else "n.d."} | {@publisher.full}"
}

// Gives every second printing the title of the one before, since those are hardest to tell apart.
pub fn with_namesakes(drawn: [Printing]) -> List<Printing> {
  printings =
    List.filled_by(drawn.size, at => Printing { ..drawn[at], title: drawn[at - at % 2].title })
  Map.of(printings, printing => (printing.heading(), printing)).values()
}

pub fn listing_of(printings: [Printing]) -> Text {
  var file = "author: Ada Marsh\n"
  for id in 0..4 { file.add("work: Work {id}\n") }
  for printing in printings {
    file.add("edition: {printing.heading()}\nstock: {Int(printing.is_in_stock)}\n")
    for printed in printing.contents {
      file.add("contains: Work {printed.work}{printed.portion.brackets}\n")
    }
  }

  file
}

fn one_of(choices: [Text], edit rng: random.Rng) -> Text { choices[rng.below(choices.size)] }

// A form of the title, with some of the book's other details, in any order.
pub fn Printing.loose_line(self, edit rng: random.Rng) -> Text {
  var phrases = [
    one_of([@title.full] + @title.forms.split(';').map(form => copy form), edit rng),
    one_of(["", @publisher.full, @publisher.loose], edit rng),
    one_of(["", "", "", "Ada Marsh", "by A. Marsh", "Marsh"], edit rng),
    one_of(["", "", "", "pbk", "signed copy", "1st edition"], edit rng),
    "",
  ]

  if @year is some(year) {
    digits = (year % 100).zero_pad(2)
    phrases[4] = one_of(["", "{year}", "'{digits}", digits], edit rng)
  }

  rng.shuffle(edit phrases)
  var line = ""
  for phrase in phrases.filter(phrase => not phrase.is_empty()) {
    marks = if line.is_empty() { "@" } else { one_of([" @", ", @", " - @", " (@)"], edit rng) }
    line.add(marks.replace("@", phrase))
  }

  one_of([line, line.upper_ascii(), "12. {line}", "{line}  // from Tom"], edit rng)
}
