// When routes are enough to believe a notice, and the search for such routes.
part proofs/search

import ./route { RelayId, Route, is_within }

// No relay is on two of the routes.
pub spec fn are_independent(routes: [Route]) -> Bool {
  every i in 0..routes.size {
    every j in 0..i {
      every relay in routes[i].relays { not routes[j].relays.has(relay) }
    }
  }
}

pub spec fn is_sufficient(routes: [Route], fault_limit: Int) -> Bool {
  (any route in routes { route.relays.size == 0 })
    or (routes.size > fault_limit and are_independent(routes))
}

pub spec fn are_among(some_routes: [Route], routes: [Route]) -> Bool {
  every route in some_routes {
    any each in routes { identical(each, route) }
  }
}

// One of the routes uses only these relays, so it's at least as good as a route that crosses them.
pub spec fn has_stand_in(routes: [Route], relays: [RelayId]) -> Bool {
  any route in routes { is_within(route.relays, relays) }
}

pub spec fn have_stand_ins(routes: [Route], others: [Route]) -> Bool {
  every other in others { has_stand_in(routes, other.relays) }
}

pub spec fn none_is_direct(routes: [Route]) -> Bool {
  every route in routes { route.relays.size > 0 }
}

// No choice of these routes, or of detours of them, has more than `most` that are independent.
pub spec fn offer_at_most(routes: [Route], most: Int) -> Bool {
  every others: List<Route> {
    if are_independent(others) and have_stand_ins(routes, others) { others.size <= most }
  }
}

pub spec fn are_too_few(routes: [Route], fault_limit: Int) -> Bool {
  none_is_direct(routes) and offer_at_most(routes, fault_limit)
}

// The same, counting only the choices that use `newest`.
pub spec fn are_too_few_with(newest: Route, routes: [Route], fault_limit: Int) -> Bool {
  newest.relays.size > 0 and every others: List<Route> {
    if are_independent(others) and have_stand_ins(routes, others) {
      others.size <= fault_limit
        or not any other in others { is_within(newest.relays, other.relays) }
    }
  }
}

pub spec fn crosses_any(route: Route, relays: [RelayId]) -> Bool {
  any relay in route.relays { relays.has(relay) }
}

// Why the scheme works: independent routes would need a faulty relay each, and there are too few.
pub proof fn one_route_is_healthy(routes: [Route], fault_limit: Int, faulty: [RelayId]) {
  require is_sufficient(routes, fault_limit), faulty.size <= fault_limit
  claim any route in routes { not crosses_any(route, faulty) }

  if every route in routes { crosses_any(route, faulty) } {
    pigeonhole(routes, route => first_faulty(route, faulty), faulty)
  }
}

spec fn first_faulty(route: Route, faulty: [RelayId]) -> RelayId {
  claim if crosses_any(route, faulty) { faulty.has(result) and route.relays.has(result) }

  route.relays.first_where(relay => faulty.has(relay)) else 0
}

// Looks for sufficient routes that include `newest`. Any others would have been found before it
// came.
pub fn completed_by(newest: Route, kept: [Route], fault_limit: Size) -> List<Route>? {
  claim if result is some(found) { is_sufficient(found, fault_limit) }
  claim if result is some(found) { are_among(found, kept + [newest]) }
  claim if newest.relays.size == 0 { result is not none }

  // It misses none.
  claim if result is none and none_is_direct(kept) { are_too_few_with(newest, kept, fault_limit) }

  if newest.is_direct() { return [newest] }
  extend(newest, kept, every_index(kept), fault_limit)
}

// Why it's enough to look only for routes that include the newest.
pub proof fn only_the_newest_can_complete(
  earlier: [Route],
  kept: [Route],
  newest: Route,
  fault_limit: Int,
) {
  require every route in kept {
    identical(route, newest) or any each in earlier { identical(each, route) }
  }

  claim if none_is_direct(earlier) and newest.relays.size > 0 { none_is_direct(kept) }
  claim if are_too_few(earlier, fault_limit) and are_too_few_with(newest, kept, fault_limit) {
    are_too_few(kept, fault_limit)
  }
}

// Returns as many independent routes as there are.
pub fn most_independent(routes: [Route]) -> List<Route> {
  claim are_independent(result) and are_among(result, routes)
  claim if none_is_direct(routes) { offer_at_most(routes, result.size) }

  var best = List<Route>()
  while choose(routes, every_index(routes), best.size + 1) is some(better) { best = better }
  best
}

fn every_index(routes: [Route]) -> List<Size> {
  claim result.size == routes.size
  claim every at in 0..routes.size { result[at] == at }

  List.filled_by(routes.size, index => Size(index))
}

// Chooses `count` independent routes from those at the indexes in `candidates`. It has to
// backtrack, since one short route can block two longer ones that are independent of each other.
//
// Failing that way would mean trying every combination, so it first looks for a quick reason why
// there can't be `count`: too few ends, or too few blockers. These shortcuts only end a search that
// would fail, so they never change which routes are chosen.
fn choose(routes: [Route], candidates: [Size], count: Size) -> List<Route>? {
  claim if result is some(found) { found.size == count and are_independent(found) }
  claim if result is some(found) {
    every route in found {
      any index in candidates { identical(routes.get(index), route) }
    }
  }

  claim if result is none { falls_short(routes, candidates, count) }

  if count == 0 { return [] }
  if Ends.all.any(which => have_too_few_ends(routes, candidates, count, which)) { return none }
  if have_too_few_blockers(routes, candidates, count) { return none }
  for at, index in candidates {
    invariant if falls_short(routes, candidates[at..], count) {
      falls_short(routes, candidates, count)
    }

    found = extend(routes[index], routes, candidates[at + 1..], count - 1)
    if found is not none { return found }
    proof first_is_no_help(routes, candidates[at..], count)
  }

  none
}

// Returns `first` and `more` of the candidates, all independent.
fn extend(first: Route, routes: [Route], candidates: [Size], more: Size) -> List<Route>? {
  claim if result is some(found) { found.size == more + 1 and are_independent(found) }
  claim if result is some(found) {
    every route in found {
      identical(route, first) or any index in candidates { identical(routes.get(index), route) }
    }
  }

  claim if result is none { falls_short_with(first, routes, candidates, more + 1) }

  compatible = candidates.filter(index => not first.shares_relay_with(routes[index]))
  proof only_compatible_routes_help(first, routes, candidates, compatible, more)
  var found = try choose(routes, compatible, more)
  found.push(first)
  found
}

// Which of a route's relays to count: the first, by which it leaves the source, the last, by which
// it reaches the siren, or both. Counting both helps where the same relays adjoin the source and
// the siren, since no blockers show that shortage.
type Ends = both | first | last

// Independent routes can't share an end, and there aren't enough of these to go around.
fn have_too_few_ends(routes: [Route], candidates: [Size], count: Size, which: Ends) -> Bool {
  require count > 0
  claim if result { falls_short(routes, candidates, count) }

  needed = if which == :both { 2 * count } else { count }
  var ends = List<RelayId>()
  for index in candidates {
    relays = routes[index].relays
    if relays.is_empty() { return false }
    (first, last) = (relays[0], relays[relays.size - 1])
    if which == :both and first == last { return false }  // This route needs only one.
    if which != :last { ends.push_unique(first) }
    if which != :first { ends.push_unique(last) }
    if ends.size >= needed { return false }
  }

  proof if which == :both { pairs_limit_choices(routes, candidates, ends, count) }
  proof if which != :both { blockers_limit_choices(routes, candidates, ends, count) }
  true
}

// Blockers are relays such that every candidate crosses one of them, so independent routes need one
// each. This looks for fewer than `count`, which a false notice always has in its liars. It picks
// greedily, and a miss only costs time.
fn have_too_few_blockers(routes: [Route], candidates: [Size], count: Size) -> Bool {
  require count > 0
  claim if result { falls_short(routes, candidates, count) }

  var open = copy candidates
  spec var blockers = List<RelayId>()
  for round in 1..count {
    invariant blockers.size < round
    invariant every index in candidates {
      open.has(index) or (index < routes.size and crosses_any(routes[index], blockers))
    }

    var crossings = Map<RelayId, Int>()
    for index in open {
      for relay in routes[index].relays { crossings.increment(relay) }
    }

    busiest = crossings.keys().max_by(relay => crossings[relay]) else break
    open.retain(index => not routes[index].relays.has(busiest))
    spec blockers = blockers + [busiest]
  }

  proof if open.is_empty() { blockers_limit_choices(routes, candidates, blockers, count) }
  open.is_empty()
}
