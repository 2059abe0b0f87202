fn texts(manuscript: [u8]) -> List<Str> { lines(manuscript).map(line => line.text) }

test "only a line feed ends a line, and the last may lack it" {
  expect texts("山\r\n\n川\r\u{2028}海") == ["山\r\n", "\n", "川\r\u{2028}海"]
  expect texts("山\n") == ["山\n"]
  expect texts("").is_empty()
}

test "only the byte order mark that begins the manuscript is skipped" {
  expect texts("\u{FEFF}\u{FEFF}山\n\u{FEFF}") == ["\u{FEFF}山\n", "\u{FEFF}"]
  expect texts("\u{FEFF}").is_empty()
}

test "the first line that isn't UTF-8 is named" {
  expect lines(concat(["山\n\n", "川".bytes[..2], "\n", [0xFF]])) fails NotUtf8 { line: 3 }
}
