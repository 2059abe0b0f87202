// Why `choose` has the fewest changes: after any number of units, it has either had fewer turns
// than another route, or as many and a helper that will last at least as long.
part of routing

spec fn reach_of(able: [List<Size>], helper: Size, from: Int) -> Int {
  claim 0 <= result <= able.size and (from > able.size or from <= result)
  decreases able.size - from

  if from < 0 or from >= able.size { return able.size }
  if able[from].size == 0 or able[from].has(helper) {
    reach_of(able, helper, from + 1)
  } else {
    from
  }
}

spec fn is_farthest(able: [List<Size>], helper: Size, at: Int) -> Bool {
  0 <= at < able.size
    and able[at].has(helper)
    and every other in able[at] { reach_of(able, other, at) <= reach_of(able, helper, at) }
}

// Whether the first `count` units were routed by the rule that `choose` follows.
spec fn is_greedy(able: [List<Size>], route: [Size?], count: Int) -> Bool {
  if count <= 0 { return count == 0 }
  at = count - 1
  if at >= able.size or at >= route.size or not is_greedy(able, route, at) { return false }
  if able[at].size == 0 { return route[at] is none }
  if latest(route, at) is some(current) and able[at].has(current) { return route[at] == current }
  route[at] is some(helper) and is_farthest(able, helper, at)
}

proof fn stays_ahead(able: [List<Size>], route: [Size?], other: [Size?], count: Int) {
  require is_greedy(able, route, count) and is_route(able, other)
  claim turns(route, count) <= turns(other, count)
  claim (latest(route, count) is none) == (latest(other, count) is none)
  claim if latest(route, count) is some(ours) and latest(other, count) is some(theirs) {
    turns(route, count) < turns(other, count)
      or reach_of(able, theirs, count) <= reach_of(able, ours, count)
  }

  if count > 0 { stays_ahead(able, route, other, count - 1) }
}

proof fn stays_whole(able: [List<Size>], route: [Size?], helper: Size, count: Int) {
  require is_greedy(able, route, count) and count <= route.size
  require every helpers in able { helpers.has(helper) }
  claim every i in 0..count { route[i] is not none and route[i] == route[0] }
  claim count == 0 or (route[0] is some(first) and reach_of(able, first, count) == able.size)

  if count > 0 { stays_whole(able, route, helper, count - 1) }
}
