// Why the search for independent routes misses none.
part of evidence

// One of the candidates, other than a direct route, can stand in for `other`.
spec fn is_offered(routes: [Route], candidates: [Size], other: Route) -> Bool {
  any index in candidates {
    index < routes.size
      and routes[index].relays.size > 0
      and is_within(routes[index].relays, other.relays)
  }
}

spec fn is_choice(routes: [Route], candidates: [Size], others: [Route]) -> Bool {
  are_independent(others) and every other in others { is_offered(routes, candidates, other) }
}

// The candidates don't have `count` independent routes.
spec fn falls_short(routes: [Route], candidates: [Size], count: Int) -> Bool {
  every others: List<Route> {
    if is_choice(routes, candidates, others) { others.size < count }
  }
}

// Nor do they have `count` if one of those has to be `first`.
spec fn falls_short_with(first: Route, routes: [Route], candidates: [Size], count: Int) -> Bool {
  every others: List<Route> {
    every at, other in others {
      if are_independent(others)
          and is_within(first.relays, other.relays)
          and is_choice(routes, candidates, others.without(at)) {
        others.size < count
      }
    }
  }
}

proof fn only_compatible_routes_help(
  first: Route,
  routes: [Route],
  candidates: [Size],
  compatible: [Size],
  more: Int,
) {
  require every index in candidates {
    if index < routes.size and not crosses_any(first, routes[index].relays) {
      compatible.has(index)
    }
  }

  claim if falls_short(routes, compatible, more) {
    falls_short_with(first, routes, candidates, more + 1)
  }
}

// A choice either uses the first candidate or comes from the rest.
proof fn first_is_no_help(routes: [Route], candidates: [Size], count: Int) {
  require candidates.size > 0, candidates[0] < routes.size
  require falls_short_with(routes[candidates[0]], routes, candidates[1..], count)
  claim if falls_short(routes, candidates[1..], count) { falls_short(routes, candidates, count) }
}

// Independent routes would need a blocker each, just as false ones need a faulty relay each.
proof fn blockers_limit_choices(
  routes: [Route],
  candidates: [Size],
  blockers: [RelayId],
  count: Int,
) {
  require blockers.size < count
  require every index in candidates { index < routes.size and crosses_any(routes[index], blockers) }
  claim falls_short(routes, candidates, count)

  prove every others: List<Route> {
    if is_choice(routes, candidates, others) { others.size < count }
  } by {
    if others.size >= count { one_route_is_healthy(others, count - 1, blockers) }
  }
}

spec fn crosses_two(route: Route, relays: [RelayId]) -> Bool {
  any one in route.relays {
    any other in route.relays { one != other and relays.has(one) and relays.has(other) }
  }
}

// Independent routes would need two of the ends each.
proof fn pairs_limit_choices(routes: [Route], candidates: [Size], ends: [RelayId], count: Int) {
  require ends.size < 2 * count
  require every index in candidates { index < routes.size and crosses_two(routes[index], ends) }
  claim falls_short(routes, candidates, count)

  prove every others: List<Route> {
    if is_choice(routes, candidates, others) { others.size < count }
  } by {
    each_route_takes_two(others, ends)
  }
}

proof fn each_route_takes_two(routes: [Route], relays: [RelayId]) {
  require are_independent(routes), every route in routes { crosses_two(route, relays) }
  claim 2 * routes.size <= relays.size

  if routes.last() is some(last) {
    rest = relays.filter(relay => not last.relays.has(relay))
    each_route_takes_two(routes[..routes.size - 1], rest)
  }
}
