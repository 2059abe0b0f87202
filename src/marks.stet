// Puts the printer's mark in place of each character that no helper has.
import ./characters { is_variant_marker }
import ./client_protocol { Reply }
import ./needs { Need }
import ./passage { Span }

const mark = '〓'

// Returns the line with its marks, or none if it gets none. `reply` is for the line as it's
// written.
pub fn for_line(line: Str, reply: Reply) -> Text? {
  :set(typeset) = reply else return none
  if typeset.unsupported.is_empty() or not typeset.unavailable.is_empty() { return none }

  missing = Set.of(typeset.unsupported.flat_map(place => place.missing))
  spans = read(line) else panic("the daemon could read this line")
  marked = spans.map(span => mark_span(span, missing))
  if marked == spans { return none }

  // No line is sent that the daemon would read as anything else.
  written = passage.write(marked)
  if read(written) == marked { written } else { none }
}

fn read(line: Str) -> List<Span>? {
  parsed = passage.parse(line) catch _ { return none }
  parsed.spans(0, parsed.units.size)
}

fn mark_span(span: Span, missing: Set<Text>) -> Span {
  Span {
    text: mark_text(span.text, missing),
    ruby: span.ruby.map(ruby => mark_text(ruby, missing)),
  }
}

// `missing` has labels, as replies do.
fn mark_text(text: Str, missing: Set<Text>) -> Text {
  chars = text.char_list()
  var marked = "", at: Size = 0
  while at < chars.size {
    base = chars[at]
    if chars.get(at + 1) is some(marker) and is_variant_marker(marker) {
      marked.add(
        if missing.has(Need.variant(base, marker).label()) { "{mark}" } else { "{base}{marker}" }
      )
      at += 2
    } else {
      marked.push_char(if missing.has(Need.character(base).label()) { mark } else { base })
      at += 1
    }
  }

  marked
}
