fn names_in(text: Str, list: Str) -> List<Text> {
  found_in(text, parse(list)).map(remark => remark.name)
}

test "each remark needs a letter or a digit" {
  expect parse(
    each("", " ", "tatty,", ",tatty", "tatty, ,torn", "?", "tatty, &", "£", "'")
  ) fails :no_word
  expect parse(each("7", "é", "потёртый", "(a)")).size == 1
}

test "a remark is named as it was first written, without the spaces around it" {
  expect parse(" new  york\u{a0},Café, NEW-YORK").map(remark => remark.name)
    == ["new  york", "Café", "new  york"]
}

test "case, accents and what's between the words don't matter" {
  line = each("CAFE STAIN", "Tales (café-stain)", "cafe\u{301}, stain.", "'cafe' & 'stain'")
  expect names_in(line, "Café stain") == ["Café stain"]
}

test "a remark's words have to be whole, together, in order and spelled right" {
  line = each("spine", "cracked spine", "spine a cracked", "spinecracked", "spine craked", "")
  expect names_in(line, "spine cracked") == []
  expect names_in(each("tattyish", "untatty", "taty", "tatty's"), "tatty") == []
  expect names_in("two copies", "2 copies") == []
}

test "words end where a title's do" {
  expect names_in(each("owners name", "Owner’s name"), "owner's name") == ["owner's name"]
  expect names_in("box2", "box 2") == ["box 2"]
}

test "remarks may overlap, and are found in their own order" {
  expect names_in("spine cracked badly, tatty", "tatty, foxed, cracked badly, spine cracked, spine")
    == ["tatty", "cracked badly", "spine cracked", "spine"]
}

test "a price is only found with its sign" {
  expect names_in("Salt Road vol 2", "£2, 2/-, 2€") == []
  expect names_in("Salt Road, £2", "£2, 2/-, 2€") == ["£2"]
  expect names_in("Salt Road 2/-", "£2, 2/-, 2€") == ["2/-"]
}

// Spaces before punctuation make no difference to a reading, so they're left out here.
fn struck(text: Str, list: Str = "tatty, spine cracked") -> Text {
  var rest = struck_from(text, parse(list))
  for mark in [",", ".", ":", ")", "?"] { rest = rest.replace(" {mark}", mark) }
  rest
}

test "a remark is struck out wherever it stands, and the rest is left as it was" {
  expect struck("Tatty Winter tatty Tales TATTY") == "winter tales"
  expect struck("Mrs Pym's Café'83 & co, spine? cracked") == "mrs pym's cafe'83 & co"
  expect struck("Winter(tatty)Tales (tatty)'83") == "winter tales '83"
  expect struck("tatty") == ""
}

test "overlapping remarks all go, and striking one out doesn't make another" {
  expect struck("Tales spine cracked badly", "spine cracked, cracked badly") == "tales"
  expect struck("Tales very very very", "very very") == "tales"
  expect struck("Tales spine tatty cracked") == "tales spine cracked"
}

test "a remark takes its own brackets, quotes and pause with it" {
  remark = each("(tatty)", "[ tatty ]", "'tatty'", "(“spine cracked”)", "(tatty, spine-cracked)")
  expect struck("vol 1 {remark} 2") == "vol 1 2"
  expect struck("vol 1, {remark}, 2") == "vol 1, 2"
  expect struck("{remark}: vol 1 - {remark}") == "vol 1"
}

test "a digit that shared its brackets with a remark is alone in them" {
  inside = each("2, tatty", "tatty, 2", "2 - spine cracked", "spine cracked; 2", "tatty 2 tatty")
  expect struck("Road ({inside})") == "road (2)"
}

test "a remark leaves no range behind, and doesn't break one or a price" {
  expect struck("vol 1{each(" - tatty, ", " - tatty - ", ", tatty – ", " -- (tatty), ")}3")
    == "vol 1, 3"
  expect struck("vol 1. tatty. 3") == "vol 1. 3"
  expect struck("vols 1 (tatty) - 3") == "vols 1 - 3"
  expect struck("vols 1 - tatty & 3") == "vols 1 & 3"
  expect struck("2/- tatty, Pan 3/-, tatty") == "2/-, pan 3/-"
}

test "the punctuation that a remark was given with goes too, and no other" {
  expect struck("Tales, tatty?") == "tales?"
  expect struck("Tales, tatty? spine cracked") == "tales?"
  expect struck("Tales, tatty?", "tatty, tatty?") == "tales"
  expect struck("vol 1 {each("£2", "2/-", "#12", "12")} 1971", "£2, 2/-, #12") == "vol 1 1971"
}

test "any text can have any remarks struck out, and keeps its other words" (
  text: Text,
  list: Text,
) {
  remarks = parse(list) catch _ { parse("a") }
  words = Worded(text).words
  left = Worded(struck_from(text, remarks)).words
  expect left.all(word => words.has(word))
  expect (left == words) == found_in(text, remarks).is_empty()
}
