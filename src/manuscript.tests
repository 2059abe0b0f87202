test "only a line feed ends a line, and the last may lack it" {
  expect lines("山\r\n\n川\r\u{2028}海") == ["山\r\n", "\n", "川\r\u{2028}海"]
  expect lines("山\n") == ["山\n"]
  expect lines("").is_empty()
}

test "only the byte order mark that begins the manuscript is skipped" {
  expect lines("\u{FEFF}\u{FEFF}山\n\u{FEFF}") == ["\u{FEFF}山\n", "\u{FEFF}"]
  expect lines("\u{FEFF}").is_empty()
}

test "the first line that isn't UTF-8 is named" {
  expect lines(concat(["山\n\n", "川".bytes[..2], "\n", [0xFF]])) fails NotUtf8 { line: 3 }
}
