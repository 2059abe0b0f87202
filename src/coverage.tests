test "a range has both its ends, and nothing beyond them" {
  coverage = Coverage.of(Announcement { characters: ["3042-3044", "20bb7", "10FFFF"] })
  expect "あぃい𠮷\u{10FFFF}".char_list().all(c => coverage.meets(:character(c)))
  expect not "ぁぅ吉".char_list().any(c => coverage.meets(:character(c)))
  expect coverage.summary() == Summary { characters: 5, variants: 0, features: [] }
}

test "only the very variant that was announced is covered" {
  coverage = Coverage.of(Announcement { characters: ["0-10FFFF"], variants: ["845B E0100"] })
  expect coverage.meets(:variant('葛', '\u{E0100}'))
  expect not coverage.meets(:variant('葛', '\u{E0101}'))
  expect not coverage.meets(:variant('辻', '\u{E0100}'))
}

test "a variant doesn't stand for its bare character" {
  coverage = Coverage.of(Announcement { characters: [], variants: ["845B E0100"] })
  expect not coverage.meets(:character('葛'))
}

test "unknown features are let by" {
  coverage = Coverage.of(Announcement { characters: [], features: ["warichu", "ruby"] })
  expect Feature.all.filter(feature => coverage.meets(:feature(feature))) == [Feature.ruby]
}

test "a bad range spoils the announcement" {
  entry = each("", "あ", "3044-3042", "3042-", "-1", "110000", "D800", "FFFFFFFFFFFFFFFFFF")
  expect Coverage.of(Announcement { characters: [entry] }) fails e and e.entry == entry
}

test "a bad variant spoils the announcement" {
  entry = each("845B", "845B 845C", "845B E0100 E0101", " E0100")
  expect Coverage.of(Announcement { characters: [], variants: [entry] }) fails BadEntry { .. }
}

test "ranges may overlap, repeat and come in any order" {
  coverage = Coverage.of(Announcement { characters: ["7F-C0", "3F-40", "80-81", "3F"] })
  code = u8(each(0..256))
  expect coverage.meets(:character(Char(code))) == (code is 0x3F | 0x40 | 0x7F..=0xC0)
}
