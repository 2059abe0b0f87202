// Counts a manuscript's uses of the characters and variants that no helper has.
import json
import ./manuscript { LineList }
import ./needs { Need }
import ./passage { Passage }

pub data Tally { count: Int, lines: LineList }

// `missing` has labels, as replies do, and `tallies` is in order of first use.
pub type OrderList { missing: Set<Text>, tallies: Map<Need, Tally> = Map() }

pub fn OrderList.new(take missing: Set<Text>) -> OrderList { OrderList { missing } }

pub fn OrderList.add_line(edit self, line: Int, passage: Passage) {
  for unit in passage.units {
    for need in needs.of_span(unit.span) { @add(line, need) }
  }
}

fn OrderList.add(edit self, line: Int, need: Need) {
  if need is :feature(_) or not @missing.has(need.label()) { return }
  edit tally = @tallies.get_or_insert(need, Tally { count: 0, lines: LineList.new() })
  tally.count += 1
  tally.lines.add(line)
}

// The most frequent comes first. The sort is stable, so ties go by first use.
pub fn OrderList.entries(self) -> List<Text> {
  @tallies.entry_list()
    .sorted_by(entry => -entry.value.count)
    .map(entry => describe(entry.key, entry.value))
}

fn describe(need: Need, tally: Tally) -> Text {
  text = match need {
    :character(c) => "{c}"
    :variant(base, marker) => "{base}{marker}"
    :feature(_) => panic("a feature isn't counted")
  }

  "missing {json.quote(text)} {need.label()}: {tally.count}, on {tally.lines.describe()}"
}
