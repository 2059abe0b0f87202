// Why `parse` reads a passage exactly: the units so far are always a reading of the text so far.
part of passage

spec fn joined(clusters: [Str]) -> [u8] { clusters.flat_map(cluster => cluster.bytes) }
spec fn Reader.whole(self) -> [u8] { joined(@clusters) }
spec fn Reader.done(self) -> [u8] { joined(@clusters[..@next]) }

// Passage's claims, taken from the last unit back, since that's the end where `parse` works.
spec fn is_reading(text: [u8], units: [Unit]) -> Bool {
  decreases units.size

  last = units.last() else return text.size == 0
  last.start < text.size
    and is_notation_for(text[last.start..], last.span)
    and (units.size == 1 or not divides_base(text, units[units.size - 2], last))
    and is_reading(text[..last.start], units[..units.size - 1])
}

proof fn each_unit_is_read(text: [u8], units: [Unit], i: Int) {
  require is_reading(text, units) and 0 <= i < units.size
  claim is_read_exactly(text, units, i)
  claim i == 0 or not divides_base(text, units[i - 1], units[i])
  decreases units.size

  last = units.size - 1
  if i < last {
    each_unit_is_read(text[..units[last].start], units[..last], i)
  }
}

spec fn is_plain_from(text: [u8], units: [Unit], first: Int) -> Bool {
  start = units.get(first)?.start else return false
  start <= text.size
    and is_reading(text[..start], units[..first])
    and text[start..] == units[first..].map(unit => unit.span.text).join("")
    and is_utf8(text[start..])
    and is_plain(text[start..])
}

proof fn kanji_are_plain(text: [u8], units: [Unit], first: Int) {
  require is_reading(text, units) and 0 <= first < units.size
  require every i in first..units.size { is_kanji_without_ruby(units[i].span) }
  claim is_plain_from(text, units, first)
  decreases units.size

  last = units.size - 1
  (start, middle) = (units[first].start, units[last].start)
  prove is_plain(units[last].span.text) and text[middle..] == units[last].span.text.bytes
  if first < last {
    kanji_are_plain(text[..middle], units[..last], first)
    prove text[start..] == text[..middle][start..] + text[middle..]
    utf8_join(text[..middle][start..], text[middle..])
    utf8_chars_join(text[..middle][start..], text[middle..])
  }
}

proof fn notation_stands_alone(source: [u8], span: Span, rest: [u8]) {
  require is_notation_for(source, span)
  claim stands_alone(source + rest)
}

proof fn chars_are_codes(text: Str) {
  claim text.chars.remaining().map(c => Int(u32(c))) == utf8_chars(text)
}
