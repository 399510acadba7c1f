fn listed(list: Str) -> List<Remark> { parse(list) else panic("a remark has no word") }

fn names_in(text: Str, list: Str) -> List<Text> {
  found_in(text, listed(list)).map(remark => remark.name)
}

test "each remark needs a letter or a digit" {
  expect parse(each("", " ", "tatty,", ",tatty", "tatty, ,torn", "?", "tatty, &", "£", "'")) is none
  expect parse(each("7", "é", "потёртый", "(a)")) is not none
}

test "a remark is named as it was first written, without the spaces around it" {
  expect listed(" new  york\u{a0},Café, NEW-YORK").map(remark => remark.name)
    == ["new  york", "Café", "new  york"]
}

test "case, accents and what's between the words don't matter" {
  line = each("CAFE STAIN", "Tales (café-stain)", "cafe\u{301}, stain.", "'cafe' & 'stain'")
  expect names_in(line, "Café stain") == ["Café stain"]
}

test "a remark's words have to be whole, together, in order and spelled right" {
  line = each("spine", "cracked spine", "spine a cracked", "spinecracked", "spine craked", "")
  expect names_in(line, "spine cracked") == []
  expect names_in(each("tattyish", "untatty", "taty", "tatty's"), "tatty") == []
  expect names_in("two copies", "2 copies") == []
}

test "words end where a title's do" {
  expect names_in(each("owners name", "Owner’s name"), "owner's name") == ["owner's name"]
  expect names_in("box2", "box 2") == ["box 2"]
}

test "remarks may overlap, and are found in their own order" {
  expect names_in("spine cracked badly, tatty", "tatty, foxed, cracked badly, spine cracked, spine")
    == ["tatty", "cracked badly", "spine cracked", "spine"]
}

test "a price is only found with its sign" {
  expect names_in("Salt Road vol 2", "£2, 2/-, 2€") == []
  expect names_in("Salt Road, £2", "£2, 2/-, 2€") == ["£2"]
  expect names_in("Salt Road 2/-", "£2, 2/-, 2€") == ["2/-"]
}
