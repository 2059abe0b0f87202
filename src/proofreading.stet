// Where to proofread: the lines that each helper after the first has a part in.
import ./client_protocol { Reply }
import ./manuscript { LineList }

pub type Proofreading { lines_by_helper: Map<Text, LineList> }

// `helpers` is in the operator's order.
pub fn Proofreading.new(helpers: [Text]) -> Proofreading {
  var lines_by_helper = Map<Text, LineList>()
  for at, name in helpers {
    if at > 0 { lines_by_helper[name] = LineList.new() }
  }

  Proofreading { lines_by_helper }
}

pub fn Proofreading.add(edit self, number: Int, reply: Reply) {
  :check(checked) = reply else return
  for piece in checked.pieces {
    name = piece.helper else continue
    if edit @lines_by_helper.get(name) is some(lines) { lines.add(number) }
  }
}

pub fn Proofreading.entries(self) -> List<Text> {
  var entries = List<Text>()
  for name, lines in @lines_by_helper {
    if not lines.numbers.is_empty() { entries.push("{name}: {lines.describe()}") }
  }

  entries
}
