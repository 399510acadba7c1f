// The remarks that a bookseller asks to have ignored, like "tatty" or "film tie-in".
import text_search
import unicode
import ./tokens

pub type Remark {
  pub readonly name: Text,  // as he first wrote it, if he gave it more than once
  words: List<Text>,
  opening: Text,  // the punctuation before its first word, as in "£2"
  closing: Text,  // and after its last, as in "signed?"
  is_price: Bool,
}

// Reads remarks with commas between them. Returns none if one has no letter or digit.
pub fn parse(list: Str) -> List<Remark>? {
  var remarks = List<Remark>()
  for written in list.split(',').map(each => unicode.trim(each)) {
    text = Worded(written)
    if text.words.is_empty() { return none }
    remark = Remark {
      name: written,
      words: text.words,
      opening: text.gaps[0],
      closing: text.gaps[text.words.size],
      is_price: tokens.tokenize(written).any(token => token.role is :price),
    }

    name = remarks.first_where(earlier => earlier.is_same_as(remark))?.name else written
    remarks.push(Remark { ..remark, name })
  }

  remarks
}

// "Tatty" is "tatty?", but "£2" isn't "2/-".
fn Remark.is_same_as(self, other: Remark) -> Bool {
  has_same_marks = @opening == other.opening and @closing == other.closing
  @words == other.words and (has_same_marks or not (@is_price or other.is_price))
}

// Text in lower case with no accents. `gaps` has what's before each word, and then after the last.
data Worded { words: List<Text>, gaps: List<Text> }

// Words end where tokens do, but each is kept as it's spelled, and no sign is one.
fn Worded.new(text: Str) -> Worded {
  var words = List<Text>(), gaps = List<Text>(), gap = "", follows_letter = false
  for c in text_search.fold(text).chars {
    if unicode.is_letter(c) or unicode.is_digit(c) {
      is_in_word = not words.is_empty() and gap is "" | "'" | "’"
      if not is_in_word or (follows_letter and c.is_digit()) {
        words.push("")
        gaps.push(gap)
      }

      words[words.size - 1].push_char(c)
      gap = ""
    } else {
      gap.push_char(c)
    }

    follows_letter = unicode.is_letter(c)
  }

  Worded { words, gaps: gaps + [gap] }
}

// Those of the remarks that the text has, in their own order.
pub fn found_in(text: Str, remarks: [Remark]) -> List<Remark> {
  worded = Worded(text)
  remarks.filter(remark => not remark.places_in(worded).is_empty())
}

// The positions of the words at which the remark starts.
fn Remark.places_in(self, text: Worded) -> List<Size> {
  var places = List<Size>()
  for at in 0..text.words.size {
    if text.words[at..].starts_with(@words) and (not @is_price or @has_own_marks_at(at, text)) {
      places.push(at)
    }
  }

  places
}

fn Remark.has_own_marks_at(self, at: Size, text: Worded) -> Bool {
  text.gaps[at].ends_with(@opening) and text.gaps[at + @words.size].starts_with(@closing)
}
