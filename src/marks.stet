// Puts the printer's mark in place of each character that no helper has.
import ./characters { is_selector, is_variant_marker }
import ./client_protocol { Reply, Typeset }
import ./needs { Need }
import ./passage { Span }

const mark = '〓'

// Returns the line with its marks, or none if it gets none. `reply` is for the line as it's
// written.
pub fn for_line(line: Str, reply: Reply) -> Text? {
  // A line only gets marks if it has a problem, and no helper was unavailable for it.
  claim if result is not none {
    reply is :set(typeset) and typeset.unsupported.size > 0 and typeset.unavailable.size == 0
  }

  // It's then read as the same text and ruby, with marks for just what its own reply calls missing.
  claim if result is some(written) {
    reply is :set(typeset)
      and read(line) is some(spans)
      and read(written) is some(marked)
      and marked.size == spans.size
      and every i, span in spans { is_marked(span, marked[i], missing_in(typeset)) }
  }

  :set(typeset) = reply else return none
  if typeset.unsupported.is_empty() or not typeset.unavailable.is_empty() { return none }

  missing = missing_in(typeset)
  spans = read(line) else panic("the daemon could read this line")
  marked = spans.map(span => mark_span(span, missing))
  if marked == spans { return none }

  // No line is sent that the daemon would read as anything else.
  written = passage.write(marked)
  if read(written) == marked { written } else { none }
}

fn missing_in(typeset: Typeset) -> Set<Text> {
  claim every label: Text {
    result.has(label) == any place in typeset.unsupported { place.missing.has(label) }
  }

  Set.of(typeset.unsupported.flat_map(place => place.missing))
}

fn read(line: Str) -> List<Span>? {
  parsed = passage.parse(line) catch _ { return none }
  parsed.spans(0, parsed.units.size)
}

fn mark_span(span: Span, missing: Set<Text>) -> Span {
  claim is_marked(span, result, missing)

  Span {
    text: mark_text(span.text, missing),
    ruby: span.ruby.map(ruby => mark_text(ruby, missing)),
  }
}

// `missing` has labels, as replies do.
fn mark_text(text: Str, missing: Set<Text>) -> Text {
  claim utf8_chars(result) == with_marks(text.char_list(), missing)

  chars = text.char_list()
  var marked = "", at: Size = 0
  while at < chars.size {
    invariant at <= chars.size
      and utf8_chars(marked) + with_marks(chars[at..], missing) == with_marks(chars, missing)

    base = chars[at]
    if chars.get(at + 1) is some(marker) and is_variant_marker(marker) {
      marked.add(
        if missing.has(Need.variant(base, marker).label()) { "{mark}" } else { "{base}{marker}" }
      )
      at += 2
    } else {
      marked.push_char(if missing.has(Need.character(base).label()) { mark } else { base })
      at += 1
    }
  }

  marked
}

spec fn is_marked(span: Span, marked: Span, missing: Set<Text>) -> Bool {
  utf8_chars(marked.text) == with_marks(span.text.char_list(), missing)
    and (marked.ruby is none) == (span.ruby is none)
    and utf8_chars(marked.ruby else "") == with_marks((span.ruby else "").char_list(), missing)
}

// The code points, with one U+3013 for each missing character, and for each missing variant.
spec fn with_marks(chars: [Char], missing: Set<Text>) -> List<Int> {
  decreases chars.size

  if chars.size == 0 { return [] }
  (need, size) = if chars.size > 1 and is_selector(Int(chars[1])) {
    (Need.variant(chars[0], chars[1]), 2)
  } else {
    (Need.character(chars[0]), 1)
  }

  own = if missing.has(need.label()) { [0x3013] } else { chars[..size].map(c => Int(c)) }
  own + with_marks(chars[size..], missing)
}

// No look-alikes: wherever a variant is, it's kept whole or is one mark, and is never left bare.
pub proof fn no_variant_is_parted(chars: [Char], at: Int, missing: Set<Text>) {
  spec (before, after) = (with_marks(chars[..at], missing), with_marks(chars[at + 2..], missing))

  require 0 <= at < chars.size - 1
  require not is_selector(Int(chars[at])) and is_selector(Int(chars[at + 1]))

  claim with_marks(chars, missing) == before + [Int(chars[at]), Int(chars[at + 1])] + after
    or with_marks(chars, missing) == before + [0x3013] + after

  decreases at

  if at > 0 { no_variant_is_parted(chars[1..], at - 1, missing) }
  if at > 1 { no_variant_is_parted(chars[2..], at - 2, missing) }
}
