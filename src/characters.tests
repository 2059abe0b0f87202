fn divided(text: Str) -> Text { clusters(text).join("/") }

test "a variant marker or an accent stays with its character" {
  expect divided("葛\u{E0100}城") == "葛\u{E0100}/城"
  expect divided("神\u{FE00}か\u{309A}ｶﾞ") == "神\u{FE00}/か\u{309A}/ｶﾞ"
}

test "not even a control character is parted from a variant marker" {
  expect divided("\u{200B}\u{E0100}A\n\u{FE00}B") == "\u{200B}\u{E0100}/A/\n\u{FE00}/B"
}

test "the variant markers are Unicode's variation selectors" {
  ranges = unicode.property_ranges("Variation_Selector") else panic("Unicode has that property")
  var selectors = List<Int>(), markers = List<Int>()
  for range in ranges.chunks(2) {
    for code in range[0]..=range[1] { selectors.push(code) }
  }

  for code in 0..=0x10FFFF {
    if Char.of(u32(code)) is some(c) and is_variant_marker(c) { markers.push(code) }
  }

  expect markers == selectors
}

test "a Western word or number is one cluster" {
  expect divided("第12回Dvořák 3.14!?") == "第/12/回/Dvořák/ /3.14!?"
  expect divided("ＮＨＫ") == "Ｎ/Ｈ/Ｋ"
}

test "a word is whole with any apostrophe, hyphen or middle dot, and ends at the last letter" {
  mark = each("’", "‘", "ʼ", "ʻ", "ʹ", "ʾ", "ʿ", "‐", "‑", "\u{AD}", "·")
  (before, after) = each(("O", "Brien"), ("é", "a"), ("e\u{301}", "я"), ("1", "000"))
  word = before + mark + after
  expect divided("山{word}{mark}s山") == "山/{word}{mark}s/山"
  expect divided("{mark}{word}{mark}山{mark}") == "{mark}/{word}/{mark}/山/{mark}"
}

test "a long dash, leader or repeat mark is one cluster" {
  expect divided("あ――……いろ〳〵") == "あ/――/……/い/ろ/〳〵"
}

test "clusters rejoin to the text, and none is empty" (text: Text) {
  expect clusters(text).join("") == text
  expect clusters(text).all(cluster => not cluster.is_empty())
}

expect "漢々〆〇ヶ𠮷\u{FA11}\u{E000}".char_list().all(is_kanji)
expect not "あアー。A１".char_list().any(is_kanji)
