// Checks what the search for routes found, so that the proofs needn't trust that search.
import ./evidence { are_independent }
import ./network { is_healthy_route, is_next_hop }
import ./route { RelayId, Route }
import ./scenario { Scenario }

// At least `count` routes lead to the target that share no relay, and cross no faulty one.
pub spec fn has_routes(plan: Scenario, target: Int, count: Int) -> Bool {
  any routes: List<Route> { routes.size >= count and are_routes_to(plan, routes, target) }
}

pub spec fn are_routes_to(plan: Scenario, routes: [Route], target: Int) -> Bool {
  are_independent(routes) and every route in routes { is_healthy_route(plan, route.relays, target) }
}

pub fn confirms_routes(plan: Scenario, routes: [Route], target: RelayId) -> Bool {
  claim if result { are_routes_to(plan, routes, target) }

  for at, route in routes {
    invariant are_routes_to(plan, routes[..at], target)

    if not confirms_route(plan, route.relays, target) { return false }
    if routes[..at].any(earlier => route.shares_relay_with(earlier)) { return false }
  }

  true
}

fn confirms_route(plan: Scenario, relays: [RelayId], target: RelayId) -> Bool {
  claim if result { is_healthy_route(plan, relays, target) }

  var is_crossed = List.filled(plan.sites.size, false)
  for at, relay in relays {
    invariant is_crossed.size == plan.sites.size and relays[..at].all_distinct(each => each)
    invariant every earlier in relays[..at] {
      earlier < is_crossed.size
        and is_crossed[earlier]
        and earlier != target
        and not plan.faulty.has(earlier)
    }

    invariant every earlier in 0..at { is_next_hop(plan, relays[..earlier], relays[earlier]) }

    if is_crossed[relay] or relay == target or plan.faulty.has(relay) { return false }
    if not confirms_hop(plan, relays[..at], relay) { return false }
    is_crossed[relay] = true
  }

  target < plan.sites.size and confirms_hop(plan, relays, target)
}

fn confirms_hop(plan: Scenario, crossed: [RelayId], next: RelayId) -> Bool {
  claim result == is_next_hop(plan, crossed, next)

  last = crossed.last() else return plan.source_neighbors.has(next)
  plan.sites[last].neighbors.has(next)
}
