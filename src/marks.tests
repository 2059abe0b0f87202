import ./client_protocol { Typeset }
import ./pieces
import ./samples
import ./unsupported

fn marked_for(helpers: Str, line: Str, unavailable: Map<Text, Text> = Map()) -> Text? {
  (parsed, offers) = (passage.parse(line), samples.offers(helpers))
  places = unsupported.list(parsed, pieces.divide(parsed, offers), offers)
  for_line(line, :set(Typeset { output: none, pieces: [], unsupported: places, unavailable }))
}

test "each missing character is one mark" {
  expect marked_for("body names", "𠮷田と𩸽𠀋\r\n") == "𠮷田と〓〓\r\n"
  expect marked_for("body", "〓と𩸽") == "〓と〓"
  expect marked_for("body", "café") == "caf〓"
  expect marked_for("body", "e\u{301}") == "e〓"
}

test "a variant and its bare character are marked separately" {
  expect marked_for("body names", "葛\u{E0101}葛\u{E0100}葛") == "〓葛\u{E0100}葛"
  expect marked_for("names", "葛葛\u{E0100}") == "〓葛\u{E0100}"
  expect marked_for("body", "𩸽\u{E0100}𩸽") == "〓〓"
}

test "ruby gets marks, and keeps the whole of its base" {
  expect marked_for("body", "𩸽《ほっけ》") == "｜〓《ほっけ》"
  expect marked_for("body", "の山𩸽田《あ》") == "の｜山〓田《あ》"
  expect marked_for("body", "山｜𩸽《あ》") == "山｜〓《あ》"
  expect marked_for("body", "山《𩸽あ》") == "山《〓あ》"
}

// U+0600 joins the character after it, which then isn't part of a base.
test "ruby gains no base" {
  expect marked_for("body", "\u{600}山田《だ》") == "〓山｜田《だ》"
}

test "a plain sign is marked, but notation isn't" {
  expect marked_for("names", "｜｜｜《》｜あ《い》") == "〓〓〓｜あ《い》"
  expect marked_for("body", "｜《𩸽》") == "｜《〓》"
}

test "a line that lacks no character gets no marks" {
  expect marked_for("body names", each("山", "abc", "𠮷《ヨシ》")) is none
  expect for_line("𩸽《》", client_protocol.bad_notation(4, "ruby can't be empty")) is none
  expect for_line("𩸽", client_protocol.too_long()) is none
}

test "a line gets no marks if a helper was unavailable for it" {
  expect marked_for("body", "𠮷", Map.of_pairs([("names", "ended")])) is none
}

// U+16FF0 counts as a kanji, but would attach itself to the ｜ that this base needs.
test "a line gets no marks if the notation can't say where its ruby goes" {
  expect marked_for("body", "\u{16FF0}𩸽《あ》") == "｜〓〓《あ》"

  place = unsupported.Unsupported { at: 0, text: "", missing: ["U+29E3D"], lacks: Map() }
  reply = Reply.set(Typeset { output: none, pieces: [], unsupported: [place], unavailable: Map() })
  expect for_line("\u{16FF0}𩸽《あ》", reply) is none
}
