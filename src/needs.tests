import unicode

fn labels(text: Str, ruby: Str? = none) -> Text {
  of_span(Span { text, ruby }).map(need => need.label()).join(", ")
}

test "a variant is needed in place of its bare character" {
  expect labels("葛") == "U+845B"
  expect labels("葛\u{E0100}") == "U+845B U+E0100"
  expect labels("葛\u{E0100}\u{E0101}") == "U+845B U+E0100, U+E0101"
}

test "nothing is normalized" {
  expect labels("\u{FA19}") == "U+FA19"
  expect labels("か\u{3099}") == "U+304B, U+3099"
}

test "ruby needs its own characters and features too" {
  expect labels("茶", "ちゃ") == "U+8336, U+3061, U+3083, vertical_forms, ruby"
}

expect labels("\r\n\t") == ""
expect labels(" ") == "U+0020"

test "a cluster's layout follows from its characters" {
  expect layout_of(each("山", "あ", "7", "A", "Ａ", "！", "・")) is none
  expect layout_of(each("。", "「", "ー", "っ", "――", "〜", "㍉")) == :vertical_forms
}

fn characters_in(first: Int, last: Int) -> List<Char> {
  List.filled_by(last - first + 1, i => first + i).filter_map(code => Char.of(u32(code)))
}

test "none of Unicode's brackets, quotes and dashes stands as it is, unless it's a vertical form" {
  ranges = unicode.category_ranges(each("Ps", "Pe", "Pi", "Pf", "Pd")) else panic("it's a category")
  for range in ranges.chunks(2) {
    for c in characters_in(range[0], range[1]) {
      is_vertical = Int(c) is 0xFE10..=0xFE19 | 0xFE30..=0xFE48
      expect (c, layout_of("{c}") is none) == (c, is_vertical)
    }
  }
}

test "a half-width sign or kana has the layout of the full-width one" {
  for c in characters_in(0xFF61, 0xFF9D) {
    expect (c, layout_of("{c}")) == (c, layout_of(unicode.nfkc("{c}")))
  }
}

test "the small kana that Unicode added later are small kana too" {
  code = each(0x1B132, 0x1B150, 0x1B151, 0x1B152, 0x1B155, 0x1B164, 0x1B165, 0x1B166, 0x1B167)
  expect layout_of("{Char.of(u32(code)) else panic("it's a character")}") == :vertical_forms
}

test "two digits or marks share a square, and other Western text lies sideways" {
  expect layout_of(each("12", "!?")) == :tate_chu_yoko
  expect layout_of(each("123", "1.", "of", "Dvořák", "(")) == :sideways
}

test "a marker belongs to the character just before it, wherever that is in a cluster" {
  expect labels("1\u{FE00}0\u{FE00}") == "U+0031 U+FE00, U+0030 U+FE00, sideways"
  expect labels("葛\n\u{E0100}") == "U+845B, U+E0100"
  expect labels("神", "神\u{FE00}") == "U+795E, U+795E U+FE00, ruby"
}
