// The output for each line of a manuscript, as far as there is any.
import ./client_protocol { Reply }
import ./manuscript { LineList }

pub type Outputs { pub readonly by_line: List<Text?> }

pub fn Outputs.new(line_count: Size) -> Outputs {
  Outputs { by_line: List.filled(line_count, none) }
}

// Gives the line with this number its reply's output, in place of any that it had.
pub fn Outputs.put(edit self, number: Int, reply: Reply) {
  claim @by_line.size == old @by_line.size and every at, output in @by_line {
    output == if at == number - 1 { output_of(reply) } else { (old @by_line)[at] }
  }

  @by_line[number - 1] = if reply is :set(typeset) { typeset.output } else { none }
}

pub fn Outputs.unset_lines(self) -> LineList {
  claim every number: Int {
    result.numbers.has(number) == (1 <= number <= @by_line.size and @by_line[number - 1] is none)
  }

  var lines = LineList.new()
  for at, output in @by_line {
    if output is none { lines.add(at + 1) }
  }

  lines
}

// Returns the lines' outputs, joined, if every line has one.
pub fn Outputs.joined(self) -> Text? {
  claim (result is not none) == every output in @by_line { output is not none }
  claim if result is some(text) {
    text.bytes == @by_line.flat_map(output => (output else "").bytes)
  }

  var joined = ""
  for output in @by_line { joined.add(try output) }
  joined
}

pub spec fn output_of(reply: Reply) -> Text? {
  if reply is :set(typeset) { typeset.output } else { none }
}
