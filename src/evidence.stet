// When routes are enough to believe a notice, and the search for such routes.
import ./route { RelayId, Route }

// No relay is on two of the routes.
pub spec fn are_independent(routes: [Route]) -> Bool {
  every i in 0..routes.size {
    every j in 0..i {
      every relay in routes[i].relays { not routes[j].relays.has(relay) }
    }
  }
}

pub spec fn is_sufficient(routes: [Route], fault_limit: Int) -> Bool {
  (any route in routes { route.relays.size == 0 })
    or (routes.size > fault_limit and are_independent(routes))
}

pub spec fn are_among(some_routes: [Route], routes: [Route]) -> Bool {
  every route in some_routes {
    any each in routes { identical(each, route) }
  }
}

pub spec fn crosses_any(route: Route, relays: [RelayId]) -> Bool {
  any relay in route.relays { relays.has(relay) }
}

// Why the scheme works: independent routes would need a faulty relay each, and there are too few.
pub proof fn one_route_is_healthy(routes: [Route], fault_limit: Int, faulty: [RelayId]) {
  require is_sufficient(routes, fault_limit), faulty.size <= fault_limit
  claim any route in routes { not crosses_any(route, faulty) }

  if every route in routes { crosses_any(route, faulty) } {
    pigeonhole(routes, route => first_faulty(route, faulty), faulty)
  }
}

spec fn first_faulty(route: Route, faulty: [RelayId]) -> RelayId {
  claim if crosses_any(route, faulty) { faulty.has(result) and route.relays.has(result) }

  route.relays.first_where(relay => faulty.has(relay)) else 0
}

// Looks for sufficient routes that include `newest`. Any others would have been found before it
// came.
pub fn completed_by(newest: Route, kept: [Route], fault_limit: Size) -> List<Route>? {
  claim if result is some(found) { is_sufficient(found, fault_limit) }
  claim if result is some(found) { are_among(found, kept + [newest]) }
  claim if newest.is_direct() { result is not none }

  if newest.is_direct() { return [newest] }
  extend(newest, kept, every_index(kept), fault_limit)
}

// Returns as many independent routes as there are.
pub fn most_independent(routes: [Route]) -> List<Route> {
  claim are_independent(result) and are_among(result, routes)

  var best = List<Route>()
  while choose(routes, every_index(routes), best.size + 1) is some(better) { best = better }
  best
}

fn every_index(routes: [Route]) -> List<Size> { List.filled_by(routes.size, index => Size(index)) }

// Chooses `count` independent routes from those at the indexes in `candidates`. It has to
// backtrack, since one short route can block two longer ones that are independent of each other.
fn choose(routes: [Route], candidates: [Size], count: Size) -> List<Route>? {
  claim if result is some(found) { found.size == count and are_independent(found) }
  claim if result is some(found) {
    every route in found {
      any index in candidates { identical(routes.get(index), route) }
    }
  }

  if count == 0 { return [] }
  if have_bottleneck(routes, candidates, count - 1) { return none }
  for at, index in candidates {
    found = extend(routes[index], routes, candidates[at + 1..], count - 1)
    if found is not none { return found }
  }

  none
}

// Returns `first` and `more` of the candidates, all independent.
fn extend(first: Route, routes: [Route], candidates: [Size], more: Size) -> List<Route>? {
  claim if result is some(found) { found.size == more + 1 and are_independent(found) }
  claim if result is some(found) {
    every route in found {
      identical(route, first) or any index in candidates { identical(routes.get(index), route) }
    }
  }

  compatible = candidates.filter(index => not first.shares_relay_with(routes[index]))
  var found = try choose(routes, compatible, more)
  found.push(first)
  found
}

// Returns true if it finds `width` relays such that every candidate crosses one of them, in which
// case at most `width` are independent. False notices always have such a bottleneck, and finding
// it saves trying every combination of their routes. It picks greedily, and a miss only costs time.
fn have_bottleneck(routes: [Route], candidates: [Size], width: Size) -> Bool {
  var open = copy candidates
  for _ in 0..width {
    var crossings = Map<RelayId, Int>()
    for index in open {
      for relay in routes[index].relays { crossings.increment(relay) }
    }

    busiest = crossings.keys().max_by(relay => crossings[relay]) else break
    open.retain(index => not routes[index].relays.has(busiest))
  }

  open.is_empty()
}
