// Each word lists the helpers that can set one unit, and - stands for none of them.
fn routed(units: Str) -> Text {
  able = units.words().map(word => word.char_list().filter_map(c => Size.of(try c.to_digit(10))))
  choose(able).map(chosen => if chosen is some(helper) { "{helper}" } else { "-" }).join("")
}

test "one helper that can do it all beats a preferred one that can't" {
  expect routed("01 01 1 01") == "1111"
}

test "a tie goes to the preferred helper" {
  expect routed("012 012") == "00"
  expect routed("0 12 12") == "011"
}

test "after a change, the new helper carries on" { expect routed("0 1 01 01") == "0111" }

test "a unit that nobody can set causes no change of helper" {
  expect routed("01 - 1") == "1-1"
  expect routed("- 1 - 01 -") == "-1-1-"
}

expect routed("") == ""

// Tries every route.
fn fewest_changes(able: [List<Size>], previous: Size?) -> Int {
  helpers = able.first() else return 0
  changes = helpers.map(helper => {
    fewest_changes(able[1..], helper) + if previous is none or previous == helper { 0 } else { 1 }
  })

  changes.min() else fewest_changes(able[1..], previous)
}

test "no route has fewer changes" (units: List<[Bool; 3]>) {
  all: List<Size> = [0, 1, 2]
  able = units.first_items(8).map(can => all.filter(helper => can[helper]))
  var helpers = choose(able).filter_map(chosen => chosen)
  helpers.dedup()
  expect max(helpers.size - 1, 0) == fewest_changes(able, none)
}
