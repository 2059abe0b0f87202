// Chooses a helper for each unit of a passage, with the fewest changes of helper.
//
// Here a helper is just a number. `able[i]` lists the helpers that can set unit i, in order of
// preference, and a *route* has a helper for each unit, or none where nobody is able.
part routing_proof

// Stays with a helper for as long as it can, and then changes to the one that will last longest.
pub fn choose(able: [List<Size>]) -> List<Size?> {
  claim is_route(able, result)

  // If one helper can set every unit, one helper does.
  claim every helper: Size {
    if every helpers in able { helpers.has(helper) } {
      every chosen in result { chosen is not none and chosen == result[0] }
    }
  }

  // No other route has fewer changes.
  claim every other: List<Size?> {
    if is_route(able, other) { turns(result, able.size) <= turns(other, able.size) }
  }

  var route = List<Size?>(), current: Size? = none
  for at, helpers in able {
    invariant route.size == at and current == latest(route, at) and is_greedy(able, route, at)

    if helpers.is_empty() {
      route.push(none)
    } else {
      if not (current is some(helper) and helpers.has(helper)) { current = farthest(able, at) }
      route.push(current)
    }
  }

  prove every other: List<Size?> {
    if is_route(able, other) { turns(route, able.size) <= turns(other, able.size) }
  } by {
    stays_ahead(able, route, other, able.size)
  }

  prove every helper: Size {
    if every helpers in able { helpers.has(helper) } {
      every chosen in route { chosen is not none and chosen == route[0] }
    }
  } by {
    stays_whole(able, route, helper, able.size)
  }

  route
}

// Returns the helper that can go on longest from this unit, or the preferred one of several.
fn farthest(able: [List<Size>], at: Size) -> Size {
  require at < able.size and not able[at].is_empty()
  claim is_farthest(able, result, at)

  var best = able[at][0], best_reach: Size = 0
  for tried, helper in able[at] {
    invariant able[at].has(best) and best_reach <= reach_of(able, best, at)
    invariant every i in 0..tried { reach_of(able, able[at][i], at) <= best_reach }

    end = reach(able, helper, at)
    if end > best_reach { (best, best_reach) = (helper, end) }
  }

  best
}

// Returns the first unit from `from` on that would take a different helper, or else the end.
fn reach(able: [List<Size>], helper: Size, from: Size) -> Size {
  claim result == reach_of(able, helper, from)

  for at in from..able.size {
    if not able[at].is_empty() and not able[at].has(helper) { return at }
  }

  able.size
}

// Each unit goes to a helper that can set it, and is left out only if there's no such helper.
pub spec fn is_route(able: [List<Size>], route: [Size?]) -> Bool {
  route.size == able.size and every i in 0..able.size {
    if route[i] is some(helper) { able[i].has(helper) } else { able[i].size == 0 }
  }
}

// The last helper that the first `count` units have.
pub spec fn latest<Helper: Exact + Equal>(route: [Helper?], count: Int) -> Helper? {
  if count <= 0 or count > route.size { return none }
  if route[count - 1] is none { latest(route, count - 1) } else { route[count - 1] }
}

// How many times a helper takes over in the first `count` units. To carry on after a unit that's
// left out is not to take over.
pub spec fn turns<Helper: Exact + Equal>(route: [Helper?], count: Int) -> Int {
  if count <= 0 or count > route.size { return 0 }
  turns(route, count - 1) + if latest(route, count) == latest(route, count - 1) { 0 } else { 1 }
}
