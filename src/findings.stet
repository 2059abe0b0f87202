// The problems that the replies to a manuscript's lines add up to.
import ./client_protocol { Refusal, Reply, Typeset }
import ./manuscript { Line }
import ./order_list { OrderList }
import ./passage
import ./unsupported

// `text` is what couldn't be set, unless the whole line was refused.
pub data Problem { line: Int, column: Int, text: Text? = none, reason: Text }

pub fn Problem.describe(self) -> Text {
  what = if @text is some(text) { "{unsupported.cant_set(text)}: " } else { "" }
  "{@line}:{@column}: {what}{@reason}"
}

pub type Findings {
  pub readonly problems: List<Problem> = [],
  pub readonly unavailable: Map<Text, Text> = Map(),  // each helper's first reason
  missing: Set<Text> = Set(),
  refused_lines: Set<Int> = Set(),
}

pub fn Findings.new() -> Findings { Findings {} }

// Fails with a refusal that isn't the line's own fault.
pub fn Findings.add(edit self, line: Line, reply: Reply) {
  match reply {
    :set(typeset) | :check(typeset) => @add_typeset(line, typeset)
    :error(refusal) => @add_refusal(line, refusal)
    :status(_) => panic("a passage isn't answered with a status")
  }
}

fn Findings.add_typeset(edit self, line: Line, typeset: Typeset) {
  for name, reason in typeset.unavailable { _ = @unavailable.get_or_insert(name, reason) }

  var column = 1, counted: Size = 0
  for place in typeset.unsupported {
    column += line.text[counted..place.at].char_count()
    counted = place.at
    reason = place.reason(typeset.unavailable)
    @problems.push(Problem { line: line.number, column, text: place.text, reason })
    @missing.extend(place.missing)
  }
}

fn Findings.add_refusal(edit self, line: Line, refusal: Refusal) {
  at = match refusal.code {
    :bad_notation => refusal.at else fail refusal
    :too_long => 0
    :bad_request | :busy | :gave_up => fail refusal
  }

  column = line.text[..at].char_count() + 1
  @problems.push(Problem { line: line.number, column, reason: refusal.without_byte() })
  @refused_lines.add(line.number)
}

// Returns none if any helper was unavailable, since it may have what the others lack. A reply only
// names what's missing once for each place, so the lines are read again to count it.
pub fn Findings.order_list(self, lines: [Line]) -> List<Text>? {
  claim (result is none) == not @unavailable.is_empty()

  if not @unavailable.is_empty() { return none }
  if @missing.is_empty() { return [] }

  var list = OrderList.new(@missing)
  for line in lines {
    if @refused_lines.has(line.number) { continue }
    parsed = passage.parse(line.text) catch _ { panic("the daemon could read this line") }
    list.add_line(line.number, parsed)
  }

  list.entries()
}
