// Works out which characters and vertical layout features it takes to set a span.
part needs_proof

import unicode
import ./characters { begins_with_marker, first_char, is_selector, is_variant_marker }
import ./passage { Span }

pub type Feature =
  | ruby
  | vertical_forms  // punctuation, brackets, dashes and small kana that turn or shift
  | tate_chu_yoko   // two digits or marks, side by side in one square
  | sideways        // Western words and longer numbers, turned a quarter

// A character with a variant marker is a need of its own. The bare character doesn't meet it, since
// that would be a look-alike.
pub type Need = character(Char) | variant(base: Char, marker: Char) | feature(Feature)

pub fn Need.label(self) -> Text {
  match self {
    :character(c) => code_point(c)
    :variant(base, marker) => "{code_point(base)} {code_point(marker)}"
    :feature(feature) => feature.name
  }
}

fn code_point(c: Char) -> Text { "U+{Int(c).hex(4).upper_ascii()}" }

// Returns all that one helper must have to set the span. A need may be listed more than once.
pub fn of_span(span: Span) -> List<Need> {
  // Each character of the base and its ruby is needed, with its variant marker, and no other is.
  claim glyphs_needed(result)
    == glyphs_in(utf8_chars(span.text)) + glyphs_in(utf8_chars(span.ruby else ""))

  // So is the feature for its ruby, and the one that `layout_of` gives for each cluster.
  claim every feature: Feature {
    result.has(:feature(feature))
      == (is_laid_out_by(span.text, feature)
        or (span.ruby is some(ruby) and (feature is :ruby or is_laid_out_by(ruby, feature))))
  }

  var needs = List<Need>()
  add_needs(edit needs, span.text)
  if span.ruby is some(ruby) {
    add_needs(edit needs, ruby)
    needs.push(:feature(:ruby))
  }

  needs
}

fn add_needs(edit needs: List<Need>, text: Str) {
  claim glyphs_needed(needs) == glyphs_needed(old needs) + glyphs_in(utf8_chars(text))
  claim every feature: Feature {
    needs.has(:feature(feature))
      == ((old needs).has(:feature(feature)) or is_laid_out_by(text, feature))
  }

  clusters = characters.clusters(text)
  for at, cluster in clusters {
    spec done = clusters[..at].flat_map(part => part.bytes)

    invariant glyphs_needed(needs) == glyphs_needed(old needs) + glyphs_in(utf8_chars(done))

    prove clusters[..at + 1].flat_map(part => part.bytes) == done + cluster.bytes
    proof utf8_join(done, cluster)
    proof utf8_chars_join(done, cluster)
    proof glyphs_join(utf8_chars(done), utf8_chars(cluster))
    add_glyphs(edit needs, cluster)
    if layout_of(cluster) is some(feature) { needs.push(:feature(feature)) }
  }
}

fn add_glyphs(edit needs: List<Need>, cluster: Str) {
  claim glyphs_needed(needs) == glyphs_needed(old needs) + glyphs_in(utf8_chars(cluster))
  claim every feature: Feature {
    needs.has(:feature(feature)) == (old needs).has(:feature(feature))
  }

  var pending: Char? = none
  for c in cluster.chars {
    spec left = (if pending is some(base) { [Int(base)] } else { [] }) + utf8_chars(_rest)

    invariant glyphs_needed(needs) + glyphs_in(left)
      == glyphs_needed(old needs) + glyphs_in(utf8_chars(cluster))
    invariant if pending is some(base) { is_drawn(Int(base)) }

    if pending.take() is some(base) {
      if is_variant_marker(c) {
        needs.push(:variant(base, c))
        continue
      }

      needs.push(:character(base))
    }

    if c is not '\n' | '\r' | '\t' { pending = c }  // No font has to draw those.
  }

  if pending is some(bare) { needs.push(:character(bare)) }
}

// Returns the feature that a cluster takes in a vertical line, or none if it stands as it is.
pub fn layout_of(cluster: Str) -> Feature? {
  first = first_char(cluster)
  if has_vertical_form(first) { return :vertical_forms }
  if not characters.is_western(first) { return none }

  match cluster.char_list() {
    ['0'..='9' | 'A'..='Z' | 'a'..='z' | '!' | '?'] => none
    ['0'..='9', '0'..='9'] | ['!' | '?', '!' | '?'] => :tate_chu_yoko
    else => :sideways
  }
}

fn has_vertical_form(c: Char) -> Bool {
  match c {
    '\u{0}'..='\u{7F}' => false                                 // ASCII is Western text.
    '\u{FE10}'..='\u{FE19}' | '\u{FE30}'..='\u{FE48}' => false  // These are vertical already.
    '、' | '。' | '，' | '．' | '：' | '；' | '゛' | '゜' | '｡' | '､' => true
    'ー' | '─' | '‥' | '…' | '＜' | '＞' | '＝' | '＿' | '￣' | '｜' | '～' => true
    'ぁ' | 'ぃ' | 'ぅ' | 'ぇ' | 'ぉ' | 'っ' | 'ゃ' | 'ゅ' | 'ょ' | 'ゎ' | 'ゕ' | 'ゖ' => true
    'ァ' | 'ィ' | 'ゥ' | 'ェ' | 'ォ' | 'ッ' | 'ャ' | 'ュ' | 'ョ' | 'ヮ' | 'ヵ' | 'ヶ' => true
    '\u{1B132}' | '\u{1B150}'..='\u{1B152}' | '\u{1B155}' | '\u{1B164}'..='\u{1B167}' => true
    'ㇰ'..='ㇿ' | 'ｧ'..='ｰ' | '㋿'..='㍗' | '㍻'..='㍿' => true
    // Unicode's brackets, quotation marks and dashes.
    else => unicode.category(c).label is "Ps" | "Pe" | "Pi" | "Pf" | "Pd"
  }
}

// The code points of one thing to draw: a character, and any variant marker after it.
pub spec data Glyph { code: Int, marker: Int? = none }

pub spec fn glyphs_in(codes: [Int]) -> List<Glyph> {
  decreases codes.size

  if codes.size == 0 { return [] }
  if not is_drawn(codes[0]) { return glyphs_in(codes[1..]) }
  if codes.size > 1 and is_selector(codes[1]) {
    return [Glyph { code: codes[0], marker: codes[1] }] + glyphs_in(codes[2..])
  }

  [Glyph { code: codes[0] }] + glyphs_in(codes[1..])
}

pub spec fn is_drawn(code: Int) -> Bool { code != 0x09 and code != 0x0A and code != 0x0D }

pub spec fn glyphs_needed(needs: [Need]) -> List<Glyph> {
  needs.flat_map(need => match need {
    :character(c) => [Glyph { code: Int(c) }]
    :variant(base, marker) => [Glyph { code: Int(base), marker: Int(marker) }]
    :feature(_) => []
  })
}

spec fn is_laid_out_by(text: Str, feature: Feature) -> Bool {
  any cluster in characters.clusters(text) { layout_of(cluster) == feature }
}

// Whatever is around a character, its glyph has the very marker that follows it, or else none.
pub proof fn no_character_is_missed(codes: [Int], at: Int) {
  spec marker = if codes.get(at + 1) is some(next) and is_selector(next) {
    some(next)
  } else {
    none
  }

  require 0 <= at < codes.size and is_drawn(codes[at]) and not is_selector(codes[at])

  claim glyphs_in(codes).has(Glyph { code: codes[at], marker })

  decreases at

  if at > 0 { no_character_is_missed(codes[1..], at - 1) }
  if at > 1 { no_character_is_missed(codes[2..], at - 2) }
}
