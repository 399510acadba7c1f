// Bibliographies that the tests of several subjects use, and the makings of others.
import ./bibliography
import ./catalog { Catalog }

// Each edition has a year of its own, so that the tests can name it by that.
pub const assorted = """
  author: Ada Marsh
  work: Story
  work: The Salt Road
  edition: Winter Tales | 1951 | Gollancz
    contains: Story
  edition: Winter Tales | 1952 | Ace
    contains: Story
  edition: Winter Tales | 1953 | Ace (second printing)
    contains: Story
  edition: More Winter Tales | 1954 | Ace
    contains: Story
  edition: Night Tales | 1955 | Ace
    contains: Story
  edition: Light Tales | 1956 | Ace
    contains: Story
  edition: The Salt Road | 1961 | Gollancz
    contains: The Salt Road
  edition: The Salt Road, Volume One | 1962 | Pan
    contains: The Salt Road [part 1 of 2]
  edition: The Salt Road, Volume Two | 1963 | Pan
    contains: The Salt Road [part 2 of 2]
  edition: The Salt Road | 1964 | Digit
    contains: The Salt Road [abridged]
  """

pub const two_volumes = """
  author: Ada Marsh
  work: The Salt Road
  edition: The Salt Road, Volume One | 1971 | Pan
    contains: The Salt Road [part 1 of 2]
    stock: 1
  edition: The Salt Road, Volume Two | 1971 | Pan
    contains: The Salt Road [part 2 of 2]
    stock: 1
  """

pub const early_novels = """
  author: Ada Marsh
  work: The Salt Road
  work: The Hollow Year
  work: Frost Fair
  edition: Ada Marsh: Early Novels | 2007 | Faber
    contains: The Salt Road
    contains: The Hollow Year
    stock: 1
  edition: Winter Tales | 1960 | Ace
    contains: Frost Fair
    stock: 1
  """

pub const with_contents = """
  author: Ada Marsh
  work: The Glass Orchard
  work: A Lamp for the Drowned
    also: Sea Light
  work: Mrs Pym's Comet
  work: The Ninth Stair
  work: The Last Ferry
  work: The Hollow Year
  edition: Winter Tales | 1958 | Gollancz
    contains: The Glass Orchard
    contains: A Lamp for the Drowned
    contains: Mrs Pym's Comet
  edition: Winter Tales | 1960 | Ace
    contains: The Glass Orchard
    contains: Sea Light
    contains: The Ninth Stair
  edition: Late Stories | 1983 | Faber
    contains: Mrs Pym's Comet
    contains: The Last Ferry
    stock: 1
  edition: The Hollow Year | 1969 | Gollancz
    contains: The Hollow Year
    stock: 1
  edition: The Hollow Year | 1972 | Digit
    contains: The Hollow Year [abridged]
  """

// A bibliography in which each of these editions has the same story.
pub fn listing_of(headings: [Text], story: Str = "Story") -> Text {
  entries = headings.map(heading => "edition: {heading}\ncontains: {story}\n")
  "author: Ada Marsh\nwork: {story}\n{entries.join("")}"
}

// A bibliography of this author, with one book of this title.
pub fn one_book(author: Str, title: Str) -> Text {
  "author: {author}\nwork: Story\nedition: {title} | 1990 | Pan\ncontains: Story"
}

// A novel in as many volumes as asked for, each titled with `label` and its number.
pub fn divided_novel(count: Int, label: Str = ", Volume") -> Catalog {
  entries = List.filled_by(count, index => """
    edition: The Salt Road{label} {index + 1} | 1971 | Pan
    contains: The Salt Road [part {index + 1} of {count}]
    """)
  bibliography.parse("author: Ida Marsh\nwork: The Salt Road\n{entries.join("\n")}")
}

// The number in digits, in Roman numerals and in words.
pub fn ways_to_write(number: Int) -> List<Text> {
  (tens, units) = (number / 10, number % 10)
  roman = ["", "X", "XX", "XXX", "XL"][tens]
    + ["", "I", "II", "III", "IV", "V", "VI", "VII", "VIII", "IX"][units]
  unit = ["", "One", "Two", "Three", "Four", "Five", "Six", "Seven", "Eight", "Nine"][units]
  ten = ["", "", "Twenty", "Thirty", "Forty"][tens]
  var ways: List<Text> = ["{number}", roman]
  if tens >= 2 and units == 0 { ways.push(ten) }
  if tens >= 2 and units > 0 { ways.extend(["{ten} {unit}", "{ten}-{unit}"]) }
  ways
}
