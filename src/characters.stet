// What vertical Japanese typesetting has to know about characters, and which of them stay together.
import unicode

// A variation selector, which picks one exact shape of the character before it.
pub fn is_variant_marker(c: Char) -> Bool {
  claim result == is_selector(Int(c))

  Int(c) is 0xFE00..=0xFE0F | 0xE0100..=0xE01EF | 0x180B..=0x180D | 0x180F
}

// Private-use characters count, since that's where publishers keep name characters that Unicode
// lacks. So do all of planes 2 and 3, which are set aside for kanji, including future ones.
pub fn is_kanji(c: Char) -> Bool {
  unicode.script(c) is :han
    or c is '〆' | 'ヶ'
    or Int(c) is 0x20000..=0x3FFFF
    or unicode.category(c) is :private_use
}

// Part of a word or a number in narrow, horizontal type.
pub fn is_western(c: Char) -> Bool {
  if Int(c) < 0x80 { return c is '!'..='~' }
  unicode.script(c) is :latin | :greek | :cyrillic and unicode.char_width(c) == 1
}

pub fn first_char(text: Str) -> Char {
  claim utf8_chars(text).first() == Int(result)

  for c in text.chars { return c }
  panic("the text isn't empty")
}

// Whether two neighbors are drawn as one thing, so that a change of font between them would show.
fn stay_together(before: Char, after: Char) -> Bool {
  if is_variant_marker(after) { return true }
  match before {
    '—' | '―' | '─' | '‥' | '…' => after == before
    '〳' | '〴' => after == '〵'
    else => is_western(before) and is_western(after)
  }
}

// Whether an apostrophe, a hyphen or a middle dot that isn't ASCII is inside a word, as in O’Brien.
fn is_inside_word(before: Char, mark: Char, rest: Str) -> Bool {
  mark is '‘' | '’' | 'ʹ'..='ʿ' | '‐' | '‑' | '\u{AD}' | '·'
    and is_western(before)
    and rest.chars.first() is some(after)
    and is_western(after)
}

// Divides text that has no ruby into its smallest safe parts. A cluster is a character with its
// variant marker and accents, a Western word or number, or a long dash, leader or repeat mark.
pub fn clusters(text: Str) -> List<Str> {
  claim result.flat_map(cluster => cluster.bytes) == text.bytes
  claim every cluster in result { cluster.size > 0 }

  // There's never a cut before a variant marker.
  claim every i in 1..result.size { not begins_with_marker(result[i]) }

  var found = List<Str>(), start = 0, at = 0, previous: Char? = none
  for grapheme in unicode.graphemes(text) {
    invariant 0 <= start <= at <= text.size and _rest.rest.bytes == text.bytes[at..]
    invariant (previous is none) == (at == 0) and (at == 0 or start < at)
    invariant found.flat_map(cluster => cluster.bytes) == text.bytes[..start]

    (current, end) = (first_char(grapheme), at + grapheme.size)
    if previous is some(before) and is_inside_word(before, current, text[end..]) {
      at = end
      continue
    }

    if previous is some(before) and not stay_together(before, current) {
      found.push(text[start..at])
      start = at
    }

    previous = current
    at = end
  }

  if start < text.size { found.push(text[start..]) }
  found
}

// Unicode's Variation_Selector property.
pub spec fn is_selector(code: Int) -> Bool {
  (0x180B <= code <= 0x180F and code != 0x180E)
    or 0xFE00 <= code <= 0xFE0F
    or 0xE0100 <= code <= 0xE01EF
}

pub spec fn begins_with_marker(text: [u8]) -> Bool {
  utf8_chars(text).first() is some(code) and is_selector(code)
}
