// Which routes a scenario's links offer. The claims about runs and about surveys both use these
// terms.
import ./evidence
import ./route { RelayId, Route }
import ./scenario { Scenario }

// The links lead from the source through these healthy relays to `target`, and visit none twice.
pub spec fn is_healthy_route(plan: Scenario, relays: [RelayId], target: Int) -> Bool {
  0 <= target < plan.sites.size
    and relays.all_distinct(relay => relay)
    and (every relay in relays {
      relay < plan.sites.size and relay != target and not plan.faulty.has(relay)
    })
    and (every at, relay in relays { is_next_hop(plan, relays[..at], relay) })
    and is_next_hop(plan, relays, target)
}

pub spec fn is_next_hop(plan: Scenario, crossed: [RelayId], next: Int) -> Bool {
  neighbors = if crossed.last() is some(last) {
    plan.sites.get(last)?.neighbors else []
  } else {
    plan.source_neighbors
  }

  any neighbor in neighbors { neighbor == next }
}

// The map gives `target` enough independent routes through healthy relays, of at most `hops` each.
pub spec fn has_healthy_routes(plan: Scenario, target: Int, hops: Int) -> Bool {
  any routes: List<Route> {
    evidence.is_sufficient(routes, plan.fault_limit) and every route in routes {
      route.relays.size < hops and is_healthy_route(plan, route.relays, target)
    }
  }
}

pub spec fn is_well_linked(plan: Scenario, target: Int) -> Bool {
  any hops: Size { has_healthy_routes(plan, target, hops) }
}

pub proof fn routes_make_well_linked(plan: Scenario, routes: List<Route>, target: Int) {
  require evidence.is_sufficient(routes, plan.fault_limit)
  require every route in routes { is_healthy_route(plan, route.relays, target) }
  claim is_well_linked(plan, target)

  prove every route in routes { route.relays.size <= plan.sites.size } by {
    pigeonhole_in_range(route.relays, relay => relay, 0, plan.sites.size)
  }

  prove has_healthy_routes(plan, target, plan.sites.size + 1)
}

// That can be met: where one fault is tolerated, two healthy relays beside the source are enough.
pub proof fn two_healthy_relays_are_enough(
  plan: Scenario,
  routes: List<Route>,
  one: RelayId,
  other: RelayId,
  target: RelayId,
) {
  require plan.fault_limit == 1, one != other, target < plan.sites.size
  require routes.size == 2, routes[0].relays == [one], routes[1].relays == [other]
  require every relay in [one, other] {
    relay < plan.sites.size
      and relay != target
      and not plan.faulty.has(relay)
      and plan.source_neighbors.has(relay)
      and plan.sites[relay].neighbors.has(target)
  }

  claim has_healthy_routes(plan, target, 2)
}
