// What the replies to a manuscript's lines add up to.
import json
import ./client_protocol { Refusal, Reply, Typeset }
import ./manuscript { Line, LineList }
import ./order_list { OrderList }
import ./passage

// `text` is what couldn't be set, unless the whole line was refused.
pub data Problem { line: Int, column: Int, text: Text? = none, reason: Text }

pub fn Problem.describe(self) -> Text {
  what = if @text is some(text) { "can't set {json.quote(text)}: " } else { "" }
  "{@line}:{@column}: {what}{@reason}"
}

pub type Findings {
  pub readonly outputs: List<Text?> = [],  // one for each line so far
  pub readonly problems: List<Problem> = [],
  pub readonly unavailable: Map<Text, Text> = Map(),  // each helper's first reason
  lines_by_helper: Map<Text, LineList> = Map(),
  missing: Set<Text> = Set(),
  refused_lines: Set<Int> = Set(),
}

pub fn Findings.new() -> Findings { Findings {} }

// Takes the reply to the next line. Fails with a refusal that isn't the line's own fault.
pub fn Findings.add(edit self, line: Line, reply: Reply) {
  claim if succeeds { @outputs == old @outputs + [output_of(reply)] }

  match reply {
    :set(typeset) | :check(typeset) => @add_typeset(line, typeset)
    :error(refusal) => @add_refusal(line, refusal)
    :status(_) => panic("a passage isn't answered with a status")
  }
}

fn Findings.add_typeset(edit self, line: Line, typeset: Typeset) {
  for name, reason in typeset.unavailable { _ = @unavailable.get_or_insert(name, reason) }

  for piece in typeset.pieces {
    if piece.helper is some(name) {
      @lines_by_helper.get_or_insert(name, LineList.new()).add(line.number)
    }
  }

  var column = 1, counted: Size = 0
  for place in typeset.unsupported {
    column += line.text[counted..place.at].char_count()
    counted = place.at
    reason = place.reason(typeset.unavailable)
    @problems.push(Problem { line: line.number, column, text: place.text, reason })
    @missing.extend(place.missing)
  }

  @outputs.push(typeset.output)
}

fn Findings.add_refusal(edit self, line: Line, refusal: Refusal) {
  at = match refusal.code {
    :bad_notation => refusal.at else fail refusal
    :too_long => 0
    :bad_request | :busy | :gave_up => fail refusal
  }

  column = line.text[..at].char_count() + 1
  @problems.push(Problem { line: line.number, column, reason: refusal.without_byte() })
  @refused_lines.add(line.number)
  @outputs.push(none)
}

pub fn Findings.replace_output(edit self, number: Int, take output: Text?) {
  @outputs[number - 1] = output
}

pub fn Findings.lines_without_output(self) -> LineList {
  claim every number: Int {
    result.numbers.has(number) == (1 <= number <= @outputs.size and @outputs[number - 1] is none)
  }

  var lines = LineList.new()
  for at, output in @outputs {
    if output is none { lines.add(at + 1) }
  }

  lines
}

// Returns the lines' outputs, joined, if every line has one.
pub fn Findings.joined_output(self) -> Text? {
  claim (result is not none) == every output in @outputs { output is not none }
  claim if result is some(text) {
    text.bytes == @outputs.flat_map(output => (output else "").bytes)
  }

  var joined = ""
  for output in @outputs { joined.add(try output) }
  joined
}

// Returns none if any helper was unavailable, since it may have what the others lack. A reply only
// names what's missing once for each place, so the lines are read again to count it.
pub fn Findings.order_list(self, lines: [Line]) -> List<Text>? {
  claim (result is none) == not @unavailable.is_empty()

  if not @unavailable.is_empty() { return none }
  if @missing.is_empty() { return [] }

  var list = OrderList.new(@missing)
  for line in lines {
    if @refused_lines.has(line.number) { continue }
    parsed = passage.parse(line.text) catch _ { panic("the daemon could read this line") }
    list.add_line(line.number, parsed)
  }

  list.entries()
}

// Says which lines each helper after the first has a part in. `helpers` is in the operator's order.
pub fn Findings.where_to_proofread(self, helpers: [Text]) -> List<Text> {
  var entries = List<Text>()
  for at, name in helpers {
    if at > 0 and @lines_by_helper.get(name) is some(lines) {
      entries.push("{name}: {lines.describe()}")
    }
  }

  entries
}

pub spec fn output_of(reply: Reply) -> Text? {
  if reply is :set(typeset) | :check(typeset) { typeset.output } else { none }
}
