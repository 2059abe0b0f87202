// The passage's text, with a slash at each place where it may be divided.
fn safe_places(text: Str) -> Text {
  var marked = copy text
  for unit in reverse parse(text).units {
    if unit.start > 0 { marked.insert(unit.start, "/") }
  }

  marked
}

fn spans_of(text: Str) -> List<Span> { parse(text).units.map(unit => unit.span) }

test "ruby takes the whole run of kanji before it" {
  expect safe_places("私は佐々木《ささき》です") == "私/は/佐々木《ささき》/で/す"
  expect safe_places("葛\u{E0100}城《かつらぎ》市") == "葛\u{E0100}城《かつらぎ》/市"
  expect safe_places("山《やま》田《だ》") == "山《やま》/田《だ》"
  expect spans_of("𠮷田《よしだ》") == [Span { text: "𠮷田", ruby: "よしだ" }]
}

test "a bar says where the base begins" {
  expect safe_places("新｜東京タワー《たわー》へ") == "新/｜東京タワー《たわー》/へ"
  expect spans_of("｜New York《紐育》") == [Span { text: "New York", ruby: "紐育" }]
}

test "a bar makes the next sign plain" {
  expect safe_places("｜｜本｜《題》") == "｜｜/本/｜《/題/》"
  expect spans_of("｜｜｜《").map(span => span.text) == ["｜", "《"]
}

test "doubtful notation is refused, with its place" {
  expect parse("あ《a》") fails BadNotation { at: 3, problem: :no_base }
  expect parse("山《やま》《さん》") fails BadNotation { at: 15, problem: :no_base }
  expect parse("あ｜山") fails BadNotation { at: 3, problem: :no_ruby }
  expect parse("｜山\n田《だ》") fails BadNotation { at: 0, problem: :no_ruby }
  expect parse("山《やま") fails BadNotation { at: 3, problem: :unclosed_ruby }
  expect parse("山《や\r\nま》") fails BadNotation { at: 3, problem: :unclosed_ruby }
  expect parse("山《山《やま》》") fails BadNotation { at: 3, problem: :unclosed_ruby }
  expect parse("山《》") fails BadNotation { at: 3, problem: :empty_ruby }
}

test "a variant marker that has already lost its character is refused" {
  expect parse("\u{E0100}葛") fails BadNotation { at: 0, problem: :lone_marker }
  expect parse("葛\n\u{E0100}") fails BadNotation { at: 4, problem: :lone_marker }
  expect parse("葛《\u{E0100}くず》") fails BadNotation { at: 3, problem: :marked_notation }
  expect parse("葛《くず》\u{E0100}") fails BadNotation { at: 12, problem: :marked_notation }
}

test "neighbors without ruby are sent as one span" {
  expect parse("この山《やま》と｜｜川だ").spans(0, 6)
    == [Span { text: "この" }, Span { text: "山", ruby: "やま" }, Span { text: "と｜川" }]
}

expect parse("").units.is_empty()

// Each of these has the same safe places whatever is beside it.
table Sample | marked: Str {
  kana       | "あ"
  kanji      | "山"
  variant    | "葛\u{E0100}"
  voiced     | "か\u{309A}"
  line       | "\r\n"
  word       | "No.1/ "
  ruby       | "の/辻\u{E0101}堂《つじどう》"
  barred     | "｜Aの神\u{FE00}《か\u{3099}み》"
  plain_bar  | "｜｜"
  plain_open | "｜《"
  close      | "》"
}

test "any passage divides at just the places where it was put together" (samples: List<Sample>) {
  marked = samples.map(sample => sample.marked).join("/")
  expect safe_places(marked.replace("/", "")) == marked
}

test "whatever is accepted keeps its markers and its ruby" (picks: List<u8>) {
  alphabet = ["葛", "あ", "A", "｜", "《", "》", "《く》", "\u{E0100}", "\u{3099}", "\n", "\u{600}"]
  text = picks.first_items(8).map(pick => alphabet[pick % 11]).join("")
  passage = parse(text) catch _ { return }
  for unit in passage.units {
    expect first_char(text[unit.start..]) is not '\u{E0100}' | '《'
  }
}

// README.md's notation, read a character at a time, for the alphabet of the test below. It gives
// none for a passage that has to be refused.
fn model_spans(text: Str) -> List<Span>? {
  strays = ["\n", "｜", "《", "》"].map(before => "{before}\u{E0100}")
  if strays.any(stray => "\n{text}".contains(stray)) { return none }

  var spans = List<Span>(), rest = text
  while rest.chars.first() is some(c) {
    (kanji, after_kanji) = unicode.split_prefix_where(rest, next => next is '葛' | '\u{E0100}')
    after = rest[c.utf8_size()..]
    if c == '｜' and after.chars.first() is some('｜' | '《') {
      spans.push(Span { text: after[..3] })
      rest = after[3..]
    } else if c == '｜' or after_kanji.starts_with("《") {
      (base, after_base) = rest.trim_prefix("｜").cut_text("《")
      (ruby, after_ruby) = (try after_base).cut_text("》")
      if not (is_model_word(base) and is_model_word(ruby)) { return none }
      spans.push(Span { text: base, ruby })
      rest = try after_ruby
    } else {
      (markers, after_markers) = unicode.split_prefix_where(after, next => next == '\u{E0100}')
      spans.push(Span { text: "{c}{markers}" })
      rest = after_markers
    }
  }

  spans
}

fn is_model_word(text: Str) -> Bool {
  not text.is_empty() and text.chars.all(c => c is '葛' | 'あ' | '\u{E0100}')
}

// The claims would hold of a `parse` that refused everything.
test "every short passage is read, or refused, as the model says" {
  alphabet = ["", "葛", "あ", "｜", "《", "》", "《あ》", "\u{E0100}", "\n"]
  for number in 0..alphabet.size.pow(5) {
    var text = ""
    for place in 0..5 {
      text.add(alphabet[number / alphabet.size.pow(place) % alphabet.size])
    }

    found: List<Span>? = some(spans_of(text)) catch BadNotation(_) { none }
    expect (text, found) == (text, model_spans(text))
  }
}

fn joined_spans(text: Str) -> List<Span> {
  passage = parse(text)
  passage.spans(0, passage.units.size)
}

test "spans are written with a bar just where one is needed" {
  same = each(
    "葛\u{E0100}城《かつらぎ》市",
    "山《やま》田《だ》",
    "新｜山《やま》",
    "｜〓田《よしだ》",
    "｜｜｜《》",
  )
  expect write(joined_spans(same)) == same
  expect write(joined_spans("｜山《やま》の｜川《かわ》")) == "山《やま》の川《かわ》"
}

test "what's written is read back the same, and is no longer" (samples: List<Sample>) {
  text = samples.map(sample => sample.marked).join("").replace("/", "")
  written = write(joined_spans(text))
  expect joined_spans(written) == joined_spans(text) and written.size <= text.size
}
