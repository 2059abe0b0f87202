// Reads a passage's ruby notation, and finds the places where it's safe to divide.
//
//     漢字《かんじ》        ruby on the run of kanji before it
//     ｜base《reading》     ruby on everything after the bar
//     ｜｜ and ｜《         a plain ｜ or 《
import unicode
import ./characters { first_char }

// Something to set, with the notation taken off.
pub data Span { text: Text, ruby: Text? = none }

// A part of a passage that's never divided. It begins at byte `start`, counting its notation, and
// goes on until the next one begins.
pub data Unit { start: Size, span: Span }

pub data Passage { text: Text, units: List<Unit> }
  where if units.is_empty() { text.is_empty() } else { units[0].start == 0 }

// Returns the byte where a unit begins. The one after the last begins at the end.
pub fn Passage.start_of(self, unit: Size) -> Size {
  if unit < @units.size { @units[unit].start } else { @text.size }
}

// Returns what a helper is sent for the units `first..end`. Neighbors without ruby share one span.
pub fn Passage.spans(self, first: Size, end: Size) -> List<Span> {
  var spans = List<Span>()
  for unit in @units[first..end] {
    if unit.span.ruby is none and edit spans.last() is some(last) and last.ruby is none {
      last.text.add(unit.span.text)
    } else {
      spans.push(unit.span)
    }
  }

  spans
}

pub table Problem | message: Str {
  lone_marker     | "a variant marker has no character before it"
  marked_notation | "a variant marker or an accent is attached to ｜, 《 or 》"
  no_base         | "ruby needs kanji before it, or a ｜ before its base (a plain 《 is ｜《)"
  no_ruby         | "a ｜ needs a base and 《ruby》 after it, on the same line (a plain ｜ is ｜｜)"
  unclosed_ruby   | "ruby needs a 》 on the same line, before any other notation"
  empty_ruby      | "ruby can't be empty"
}

// Doubtful notation is refused, since a wrong guess could part a word from its ruby.
pub data BadNotation { at: Size, problem: Problem }

pub fn parse(text: Str) -> Passage {
  claim if succeeds { result.text == text }

  check_markers(text)
  var reader = Reader { clusters: characters.clusters(text) }, units = List<Unit>()
  while reader.peek() is some(cluster) {
    match cluster {
      "｜" => units.push(reader.read_after_bar())
      "《" => {
        base = pop_kanji(edit units) else fail BadNotation { at: reader.at, problem: :no_base }
        units.push(Unit { ..base, span: Span { ..base.span, ruby: reader.read_ruby() } })
      }
      else => units.push(Unit { start: reader.at, span: Span { text: reader.advance() } })
    }
  }

  Passage { text, units }
}

fn is_notation(c: Char) -> Bool { c is '｜' | '《' | '》' }

fn ends_line(c: Char) -> Bool { Int(c) is 0x0A..=0x0D | 0x85 | 0x2028 | 0x2029 }

// After this check, each sign of the notation is a cluster by itself, and each variant marker is in
// the cluster of a character that will be set.
fn check_markers(text: Str) {
  var at = 0
  for grapheme in unicode.graphemes(text) {
    if characters.is_variant_marker(first_char(grapheme)) {
      fail BadNotation { at, problem: :lone_marker }
    }

    if grapheme.char_count() > 1 and grapheme.char_list().any(is_notation) {
      fail BadNotation { at, problem: :marked_notation }
    }

    at += grapheme.size
  }
}

// Removes the kanji at the end that have no ruby yet, and returns them as one unit.
fn pop_kanji(edit units: List<Unit>) -> Unit? {
  var first = units.size
  while first > 0 and units[first - 1].span.is_bare_kanji() { first -= 1 }
  kanji = units.split_off(first)
  start = (try kanji.first()).start
  Unit { start, span: Span { text: kanji.map(unit => unit.span.text).join("") } }
}

fn Span.is_bare_kanji(self) -> Bool { @ruby is none and characters.is_kanji(first_char(@text)) }

// `next` counts the clusters that have been read, and `at` their bytes.
type Reader { clusters: List<Str>, next: Size = 0, at: Size = 0 }

fn Reader.peek(self) -> Str? { @clusters.get(@next) }

fn Reader.advance(edit self) -> Text {
  cluster: Text = @clusters[@next]
  @next += 1
  @at += cluster.size
  cluster
}

fn Reader.skip(edit self, sign: Str) -> Bool {
  if @peek() != sign { return false }
  _ = @advance()
  true
}

// Reads up to the next sign of the notation, or the end of the line.
fn Reader.read_plain(edit self) -> Text {
  var plain = ""
  while @peek().map(first_char) is some(c) and not is_notation(c) and not ends_line(c) {
    plain.add(@advance())
  }

  plain
}

// Reads from a ｜ to the end of what it introduces.
fn Reader.read_after_bar(edit self) -> Unit {
  start = @at
  _ = @advance()
  if @peek() is some("｜" | "《") { return Unit { start, span: Span { text: @advance() } } }

  base = @read_plain()
  if @peek() != "《" { fail BadNotation { at: start, problem: :no_ruby } }
  Unit { start, span: Span { text: base, ruby: @read_ruby() } }
}

// Reads from a 《 to its 》.
fn Reader.read_ruby(edit self) -> Text {
  start = @at
  _ = @advance()
  ruby = @read_plain()
  if not @skip("》") { fail BadNotation { at: start, problem: :unclosed_ruby } }
  if ruby.is_empty() { fail BadNotation { at: start, problem: :empty_ruby } }
  ruby
}
