// Works out which characters and vertical layout features it takes to set a span.
import ./characters { first_char, is_variant_marker }
import ./passage { Span }

pub type Feature =
  | ruby
  | vertical_forms  // punctuation, brackets, dashes and small kana that turn or shift
  | tate_chu_yoko   // two digits or marks, side by side in one square
  | sideways        // Western words and longer numbers, turned a quarter

// A character with a variant marker is a need of its own. The bare character doesn't meet it, since
// that would be a look-alike.
pub type Need = character(Char) | variant(base: Char, marker: Char) | feature(Feature)

pub fn Need.label(self) -> Text {
  match self {
    :character(c) => code_point(c)
    :variant(base, marker) => "{code_point(base)} {code_point(marker)}"
    :feature(feature) => feature.name
  }
}

fn code_point(c: Char) -> Text { "U+{Int(c).hex(4).upper_ascii()}" }

// Returns all that one helper must have to set the span. A need may be listed more than once.
pub fn of_span(span: Span) -> List<Need> {
  var needs = List<Need>()
  add_needs(edit needs, span.text)
  if span.ruby is some(ruby) {
    add_needs(edit needs, ruby)
    needs.push(:feature(:ruby))
  }

  needs
}

fn add_needs(edit needs: List<Need>, text: Str) {
  for cluster in characters.clusters(text) {
    add_glyphs(edit needs, cluster)
    if layout_of(cluster) is some(feature) { needs.push(:feature(feature)) }
  }
}

fn add_glyphs(edit needs: List<Need>, cluster: Str) {
  var pending: Char? = none
  for c in cluster.chars {
    if c is '\n' | '\r' | '\t' { continue }  // No font has to draw these.
    match pending.take() {
      some(base) if is_variant_marker(c) => needs.push(:variant(base, c))
      some(bare) => {
        needs.push(:character(bare))
        pending = c
      }
      none => pending = c
    }
  }

  if pending is some(bare) { needs.push(:character(bare)) }
}

// Returns the feature that a cluster takes in a vertical line, or none if it stands as it is.
pub fn layout_of(cluster: Str) -> Feature? {
  first = first_char(cluster)
  if has_vertical_form(first) { return :vertical_forms }
  if not characters.is_western(first) { return none }

  match cluster.char_list() {
    ['0'..='9' | 'A'..='Z' | 'a'..='z' | '!' | '?'] => none
    ['0'..='9', '0'..='9'] | ['!' | '?', '!' | '?'] => :tate_chu_yoko
    else => :sideways
  }
}

fn has_vertical_form(c: Char) -> Bool {
  match c {
    '、' | '。' | '，' | '．' | '：' | '；' | '゛' | '゜' => true
    '〈'..='』' | '【' | '】' | '〔'..='\u{301f}' | '（' | '）' | '［' | '］' | '\u{ff5b}'..='｠' =>
      true
    'ー' | '‐' | '–' | '—' | '―' | '─' | '‥' | '…' | '〰' | '゠' | '＝' | '＿' | '￣' => true
    'ぁ' | 'ぃ' | 'ぅ' | 'ぇ' | 'ぉ' | 'っ' | 'ゃ' | 'ゅ' | 'ょ' | 'ゎ' | 'ゕ' | 'ゖ' => true
    'ァ' | 'ィ' | 'ゥ' | 'ェ' | 'ォ' | 'ッ' | 'ャ' | 'ュ' | 'ョ' | 'ヮ' | 'ヵ' | 'ヶ' => true
    'ㇰ'..='ㇿ' | '㋿'..='㍗' | '㍻'..='㍿' => true
    else => false
  }
}
