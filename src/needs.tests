fn labels(text: Str, ruby: Str? = none) -> Text {
  of_span(Span { text, ruby }).map(need => need.label()).join(", ")
}

test "a variant is needed in place of its bare character" {
  expect labels("葛") == "U+845B"
  expect labels("葛\u{E0100}") == "U+845B U+E0100"
  expect labels("葛\u{E0100}\u{E0101}") == "U+845B U+E0100, U+E0101"
}

test "nothing is normalized" {
  expect labels("\u{FA19}") == "U+FA19"
  expect labels("か\u{3099}") == "U+304B, U+3099"
}

test "ruby needs its own characters and features too" {
  expect labels("茶", "ちゃ") == "U+8336, U+3061, U+3083, vertical_forms, ruby"
}

expect labels("\r\n\t") == ""
expect labels(" ") == "U+0020"

test "a cluster's layout follows from its characters" {
  expect layout_of(each("山", "あ", "7", "A", "Ａ", "！", "・")) is none
  expect layout_of(each("。", "「", "ー", "っ", "――", "〜", "㍉")) == :vertical_forms
}

test "two digits or marks share a square, and other Western text lies sideways" {
  expect layout_of(each("12", "!?")) == :tate_chu_yoko
  expect layout_of(each("123", "1.", "of", "Dvořák", "(")) == :sideways
}

test "a marker belongs to the character just before it, wherever that is in a cluster" {
  expect labels("1\u{FE00}0\u{FE00}") == "U+0031 U+FE00, U+0030 U+FE00, sideways"
  expect labels("葛\n\u{E0100}") == "U+845B, U+E0100"
  expect labels("神", "神\u{FE00}") == "U+795E, U+795E U+FE00, ruby"
}
