import ./samples

fn explained(text: Str) -> List<Unsupported> {
  offers = samples.offers("body names")
  parsed = passage.parse(text)
  list(parsed, pieces.divide(parsed, offers), offers)
}

test "each place is listed, and each missing character once in it" {
  found = explained("あ𩸽𩸽と辻\u{E0101}").map(place => (place.at, place.missing.join(",")))
  expect found == [(3, "U+29E3D"), (14, "U+8FBB U+E0101")]
}

test "a word that the helpers only have between them says what each lacks" {
  [word] = explained("𠮷《ヨッ》") else panic("there's one word")
  expect word.text == "𠮷《ヨッ》" and word.missing.is_empty()
  expect word.lacks.get("body")?.join(",") == "U+20BB7"
  expect word.lacks.get("names")?.join(",") == "U+30E8,U+30C3,vertical_forms"
}
