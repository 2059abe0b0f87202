// Reads a passage's ruby notation, and finds the places where it's safe to divide.
//
//     漢字《かんじ》        ruby on the run of kanji before it
//     ｜base《reading》     ruby on everything after the bar
//     ｜｜ and ｜《         a plain ｜ or 《
part passage_proof

import unicode
import ./characters { begins_with_marker, first_char }

// Something to set, with the notation taken off.
pub data Span { text: Text, ruby: Text? = none }

// A part of a passage that's never divided. It begins at byte `start`, counting its notation, and
// goes on until the next one begins.
pub data Unit { start: Size, span: Span }

pub type Passage { pub readonly text: Text, pub readonly units: List<Unit> }
  where if units.is_empty() { text.is_empty() } else { units[0].start == 0 }
  // Each unit has the very characters and ruby of its part of the text.
  claim every i in 0..@units.size { is_read_exactly(@text, @units, i) }
  // Ruby that has no ｜ takes the whole run of kanji before it.
  claim every i in 1..@units.size { not divides_base(@text, @units[i - 1], @units[i]) }

// Returns the byte where a unit begins. The one after the last begins at the end.
pub fn Passage.start_of(self, unit: Size) -> Size {
  if unit < @units.size { @units[unit].start } else { @text.size }
}

// Returns what a helper is sent for the units `first..end`. Neighbors without ruby share one span.
pub fn Passage.spans(self, first: Size, end: Size) -> List<Span> {
  require first <= end <= @units.size

  // Nothing is lost, added or moved, and each ruby is on just its own base.
  claim result.flat_map(span => contents(span))
    == @units[first..end].flat_map(unit => contents(unit.span))

  // No span parts a variant marker from its character.
  claim every span in result {
    begins_with_character(span.text)
      and (span.ruby is none or begins_with_character(span.ruby else ""))
  }

  var spans = List<Span>()
  for at, unit in @units[first..end] {
    invariant spans.flat_map(span => contents(span))
      == @units[first..end][..at].flat_map(done => contents(done.span))

    prove is_read_exactly(@text, @units, first + at)
    prove begins_with_character(unit.span.text)
    if unit.span.ruby is none and edit spans.last() is some(last) and last.ruby is none {
      proof utf8_chars_join(last.text, unit.span.text)
      last.text.add(unit.span.text)
    } else {
      spans.push(unit.span)
    }
  }

  spans
}

pub table Problem | message: Str {
  lone_marker     | "a variant marker has no character before it"
  marked_notation | "a variant marker or an accent is attached to ｜, 《 or 》"
  no_base         | "ruby needs kanji before it, or a ｜ before its base (a plain 《 is ｜《)"
  no_ruby         | "a ｜ needs a base and 《ruby》 after it, on the same line (a plain ｜ is ｜｜)"
  unclosed_ruby   | "ruby needs a 》 on the same line, before any other notation"
  empty_ruby      | "ruby can't be empty"
}

// Doubtful notation is refused, since a wrong guess could part a word from its ruby.
pub data BadNotation { at: Size, problem: Problem }

pub fn parse(text: Str) -> Passage {
  claim if succeeds { result.text == text }

  clusters = characters.clusters(text)
  check_markers(clusters)
  var reader = Reader { clusters }, units = List<Unit>()
  while reader.peek() is some(cluster) {
    invariant reader.whole() == text.bytes and is_reading(reader.done(), units)

    match cluster {
      "｜" => units.push(reader.read_after_bar())
      "《" => {
        base = pop_kanji(edit units) else fail BadNotation { at: reader.at, problem: :no_base }
        units.push(Unit { ..base, span: Span { ..base.span, ruby: reader.read_ruby() } })
      }
      else => units.push(Unit { start: reader.at, span: Span { text: reader.advance() } })
    }
  }

  prove every i in 0..units.size { is_read_exactly(text, units, i) } by {
    each_unit_is_read(text, units, i)
  }

  prove every i in 1..units.size { not divides_base(text, units[i - 1], units[i]) } by {
    each_unit_is_read(text, units, i)
  }

  Passage { text, units }
}

// Writes what `Passage.spans` returns in the notation, with no ｜ that isn't needed.
pub fn write(spans: [Span]) -> Text {
  var text = "", follows_kanji = false
  for span in spans {
    clusters = characters.clusters(span.text)
    if span.ruby is some(ruby) {
      if follows_kanji or not clusters.all(begins_with_kanji) { text.add("｜") }
      text.add("{span.text}《{ruby}》")
    } else {
      text.add(span.text.replace("｜", "｜｜").replace("《", "｜《"))
    }

    follows_kanji = span.ruby is none and clusters.last() is some(last) and begins_with_kanji(last)
  }

  text
}

fn is_notation(c: Char) -> Bool {
  claim result == is_sign(Int(c))

  c is '｜' | '《' | '》'
}

fn ends_line(c: Char) -> Bool { Int(c) is 0x0A..=0x0D | 0x85 | 0x2028 | 0x2029 }

// After this check, each sign of the notation is a cluster by itself, and each variant marker is in
// the cluster of a character that will be set.
fn check_markers(clusters: [Str]) {
  proved require every cluster in clusters { cluster.size > 0 }
  claim if succeeds {
    every cluster in clusters { is_sign_or_plain(cluster) }
  }

  var at: Size = 0
  for cluster in clusters {
    check_cluster(cluster, at)
    at += cluster.size
  }
}

fn check_cluster(cluster: Str, at: Size) {
  proved require cluster.size > 0
  claim if succeeds { is_sign_or_plain(cluster) }

  proof chars_are_codes(cluster)
  if cluster.chars.any(characters.is_variant_marker) { check_bases(cluster, at) }
  if cluster.chars.any(is_notation) and cluster.char_count() > 1 {
    fail BadNotation { at, problem: :marked_notation }
  }
}

// A variant marker can't come first, or follow a line's end or another control character.
fn check_bases(cluster: Str, start: Size) {
  claim if succeeds { not begins_with_marker(cluster) }

  var at = start
  for grapheme in unicode.graphemes(cluster) {
    invariant (at == start and _rest.rest.bytes == cluster.bytes) or not begins_with_marker(cluster)

    if characters.is_variant_marker(first_char(grapheme)) {
      fail BadNotation { at, problem: :lone_marker }
    }

    at += grapheme.size
  }
}

// Removes the kanji at the end that have no ruby yet, and returns them as one unit.
fn pop_kanji(edit units: List<Unit>) -> Unit? {
  claim every text: List<u8> {
    if is_reading(text, old units) and result is some(base) {
      base.start <= text.size
        and is_reading(text[..base.start], units)
        and text[base.start..] == base.span.text.bytes
        and is_plain(base.span.text)
    }
  }

  claim if units.last() is some(last) { not is_kanji_without_ruby(last.span) }

  var first = units.size
  while first > 0 and units[first - 1].span.is_bare_kanji() { first -= 1 }
  prove every text: List<u8> {
    if is_reading(text, units) and first < units.size { is_plain_from(text, units, first) }
  } by {
    kanji_are_plain(text, units, first)
  }

  kanji = units.split_off(first)
  start = (try kanji.first()).start
  Unit { start, span: Span { text: kanji.map(unit => unit.span.text).join("") } }
}

fn Span.is_bare_kanji(self) -> Bool { @ruby is none and begins_with_kanji(@text) }

fn begins_with_kanji(text: Str) -> Bool { characters.is_kanji(first_char(text)) }

// `next` counts the clusters that have been read, and `at` their bytes.
type Reader { clusters: List<Str>, next: Size = 0, at: Size = 0 }
  claim every cluster in @clusters { is_sign_or_plain(cluster) }
  claim @next <= @clusters.size and @at == joined(@clusters[..@next]).size
  claim every method { @clusters == old @clusters }

fn Reader.peek(self) -> Str? { @clusters.get(@next) }

fn Reader.advance(edit self) -> Text {
  claim result == old @peek() and @done() == old @done() + result.bytes

  cluster: Text = @clusters[@next]
  @next += 1
  @at += cluster.size
  cluster
}

fn Reader.skip(edit self, sign: Str) -> Bool {
  claim if result { @done() == old @done() + sign.bytes }

  if @peek() != sign { return false }
  _ = @advance()
  true
}

// Reads up to the next sign of the notation, or the end of the line.
fn Reader.read_plain(edit self) -> Text {
  claim @done() == old @done() + result.bytes
  claim if result.is_empty() { @next == old @next } else { is_plain(result) }

  var plain = ""
  while @peek().map(first_char) is some(c) and not is_notation(c) and not ends_line(c) {
    plain.add(@advance())
  }

  plain
}

// Reads from a ｜ to the end of what it introduces.
fn Reader.read_after_bar(edit self) -> Unit {
  proved require @peek() == "｜"
  claim if succeeds {
    result.start == old @at
      and is_span(result.span)
      and (result.span.ruby is not none or result.span.text is "｜" | "《")
      and @done() == old @done() + "｜".bytes + written(result.span)
  }

  start = @at
  _ = @advance()
  if @peek() is some("｜" | "《") { return Unit { start, span: Span { text: @advance() } } }

  base = @read_plain()
  if @peek() != "《" { fail BadNotation { at: start, problem: :no_ruby } }
  Unit { start, span: Span { text: base, ruby: @read_ruby() } }
}

// Reads from a 《 to its 》.
fn Reader.read_ruby(edit self) -> Text {
  proved require @peek() == "《"
  claim if succeeds {
    is_plain(result) and @done() == old @done() + "《".bytes + result.bytes + "》".bytes
  }

  start = @at
  _ = @advance()
  ruby = @read_plain()
  if not @skip("》") { fail BadNotation { at: start, problem: :unclosed_ruby } }
  if ruby.is_empty() { fail BadNotation { at: start, problem: :empty_ruby } }
  ruby
}

// What a span has, in a form that doesn't depend on where text without ruby is divided.
pub spec type Content = byte(u8) | with_ruby(Span)

pub spec fn contents(span: Span) -> List<Content> {
  if span.ruby is none {
    span.text.bytes.map(byte => Content.byte(byte))
  } else {
    [:with_ruby(span)]
  }
}

// Other modules' claims find a unit's text by `start_of`, and this ties that text to its span.
pub proof fn text_is_its_span(passage: Passage, unit: Size) {
  spec (from, to) = (passage.start_of(unit), passage.start_of(unit + 1))

  require unit < passage.units.size

  claim is_notation_for(passage.text.bytes[from..to], passage.units[unit].span)
}

// A passage can be cut before any unit without taking a variant marker or ruby from its character.
pub proof fn cuts_are_safe(passage: Passage, first: Size, end: Size) {
  spec (from, to) = (passage.start_of(first), passage.start_of(end))

  require first < end <= passage.units.size

  claim from < to <= passage.text.size and stands_alone(passage.text.bytes[from..to])

  (text, next) = (passage.text.bytes, passage.start_of(first + 1))
  notation_stands_alone(text[from..next], passage.units[first].span, text[next..to])
}

// Whether some of a passage's text has neither a variant marker nor ruby that's left over from the
// text before it.
pub spec fn stands_alone(text: [u8]) -> Bool {
  begins_with_character(text) and utf8_chars(text)[0] != Int('《')
}

spec fn begins_with_character(text: [u8]) -> Bool {
  utf8_chars(text).size > 0 and not begins_with_marker(text)
}

// Whether the text from unit i to the next is the notation for its span.
spec fn is_read_exactly(text: [u8], units: [Unit], i: Int) -> Bool {
  unit = units.get(i) else return false
  end = if i + 1 < units.size { units[i + 1].start } else { text.size }
  unit.start < end <= text.size and is_notation_for(text[unit.start..end], unit.span)
}

// The notation at the top of this file, from the writer's side.
spec fn is_notation_for(source: [u8], span: Span) -> Bool {
  (bare, barred) = (written(span), "｜".bytes + written(span))
  if not is_span(span) { return false }
  if span.ruby is not none { return source == bare or source == barred }
  source == if span.text is "｜" | "《" { barred } else { bare }
}

spec fn written(span: Span) -> [u8] {
  if span.ruby is some(ruby) {
    span.text.bytes + "《".bytes + ruby.bytes + "》".bytes
  } else {
    span.text.bytes
  }
}

spec fn is_span(span: Span) -> Bool {
  if span.ruby is some(ruby) {
    is_plain(span.text) and is_plain(ruby)
  } else {
    is_sign_or_plain(span.text)
  }
}

spec fn is_sign_or_plain(text: [u8]) -> Bool {
  text == "｜".bytes or text == "《".bytes or text == "》".bytes or is_plain(text)
}

// Some text that has no notation, and has the character of each of its variant markers.
spec fn is_plain(text: [u8]) -> Bool {
  begins_with_character(text) and every code in utf8_chars(text) { not is_sign(code) }
}

spec fn is_sign(code: Int) -> Bool { code == Int('｜') or code == Int('《') or code == Int('》') }

spec fn divides_base(text: [u8], before: Unit, after: Unit) -> Bool {
  is_kanji_without_ruby(before.span)
    and after.span.ruby is not none
    and not appears_at(text, "｜", after.start)
}

spec fn is_kanji_without_ruby(span: Span) -> Bool {
  span.ruby is none and span.text.chars.remaining().first() is some(c) and characters.is_kanji(c)
}
