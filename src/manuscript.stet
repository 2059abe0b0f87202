// Divides a manuscript into lines, each of which is a passage of its own.

// Lines are numbered from 1, as a user counts them. `text` has the line feed, if there is one.
pub data Line { number: Int, text: Str }

pub data NotUtf8 { line: Int }

pub fn without_byte_order_mark(file: [u8]) -> [u8] { file.strip_prefix("\u{FEFF}") else file }

pub fn lines(manuscript: [u8]) -> List<Line> {
  // The lines rejoin to the manuscript, and are cut after each line feed and nowhere else.
  claim if succeeds {
    result.flat_map(line => line.text.bytes)
      == (manuscript.strip_prefix("\u{FEFF}") else manuscript)
  }

  claim if succeeds {
    every i, line in result {
      is_one_line(line.text) and (i == result.size - 1 or is_ended(line.text))
    }
  }

  claim if succeeds {
    every i, line in result { line.number == i + 1 }
  }

  text = without_byte_order_mark(manuscript)
  var found = List<Line>(), start: Size = 0
  while start < text.size {
    invariant start <= text.size and found.flat_map(line => line.text.bytes) == text[..start]

    end = if text[start..].find('\n') is some(at) { start + at + 1 } else { text.size }
    number = found.size + 1
    found.push(Line { number, text: text[start..end].utf8() else fail NotUtf8 { line: number } })
    start = end
  }

  found
}

// Lines have to be added in order.
pub type LineList { pub readonly numbers: List<Int> = [] }

pub fn LineList.new() -> LineList { LineList {} }

pub fn LineList.add(edit self, line: Int) {
  claim every number: Int {
    @numbers.has(number) == ((old @numbers).has(number) or number == line)
  }

  if @numbers.last() != line { @numbers.push(line) }
}

pub fn LineList.describe(self) -> Text {
  listed = @numbers.map(number => "{number}").join(", ")
  if @numbers.size == 1 { "line {listed}" } else { "lines {listed}" }
}

spec fn is_one_line(line: [u8]) -> Bool {
  line.size > 0 and every i in 0..line.size - 1 { line[i] != '\n' }
}

spec fn is_ended(line: [u8]) -> Bool { line.size > 0 and line[line.size - 1] == '\n' }
