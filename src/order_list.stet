// Counts a manuscript's uses of the characters and variants that no helper has.
import json
import ./manuscript { LineList }
import ./needs { Need }
import ./passage { Passage, Unit }

pub data Tally { count: Int, lines: LineList }

// `missing` has labels, as replies do, and `tallies` is in order of first use.
pub type OrderList { missing: Set<Text>, tallies: Map<Need, Tally> = Map() }

pub fn OrderList.new(take missing: Set<Text>) -> OrderList { OrderList { missing } }

pub fn OrderList.add_line(edit self, line: Int, passage: Passage) {
  // Each use of a missing character or variant is counted once, and nothing else is.
  claim every need: Need {
    @count(need) == old @count(need) + if @is_wanted(need) { uses(passage.units, need) } else { 0 }
  }

  for at, unit in passage.units {
    invariant every need: Need {
      @count(need)
        == old @count(need) + if @is_wanted(need) { uses(passage.units[..at], need) } else { 0 }
    }

    @add_each(line, needs.of_span(unit.span))
  }
}

fn OrderList.add_each(edit self, line: Int, used: [Need]) {
  claim identical(@missing, old @missing)
  claim every need: Need {
    @count(need) == old @count(need) + if @is_wanted(need) { used.count_of(need) } else { 0 }
  }

  for need in used {
    if need is :feature(_) or not @missing.has(need.label()) { continue }
    edit tally = @tallies.get_or_insert(need, Tally { count: 0, lines: LineList.new() })
    tally.count += 1
    tally.lines.add(line)
  }
}

// The most frequent comes first. The sort is stable, so ties go by first use.
pub fn OrderList.entries(self) -> List<Text> {
  @tallies.entry_list()
    .sorted_by(entry => -entry.value.count)
    .map(entry => describe(entry.key, entry.value))
}

fn describe(need: Need, tally: Tally) -> Text {
  text = match need {
    :character(c) => "{c}"
    :variant(base, marker) => "{base}{marker}"
    :feature(_) => panic("a feature isn't counted")
  }

  "missing {json.quote(text)} {need.label()}: {tally.count}, on {tally.lines.describe()}"
}

spec fn OrderList.count(self, need: Need) -> Int { @tallies.get(need)?.count else 0 }

spec fn OrderList.is_wanted(self, need: Need) -> Bool {
  need is not :feature(_) and @missing.has(need.label())
}

spec fn uses(units: [Unit], need: Need) -> Int {
  units.flat_map(unit => needs.of_span(unit.span)).count_of(need)
}
