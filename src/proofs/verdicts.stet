// Why a siren's routes decide what further failures can do to it.
part of survey

// Each further failure spoils at most one of the routes.
proof fn spare_routes_survive(plan: Scenario, id: RelayId, further: [RelayId], later: Scenario) {
  require adds_failures(plan, further, later)
  claim if has_routes(plan, id, plan.fault_limit + 1 + further.size) { is_well_linked(later, id) }

  prove every routes: List<Route> {
    if routes.size > plan.fault_limit + further.size and are_routes_to(plan, routes, id) {
      is_well_linked(later, id)
    }
  } by {
    routes_make_well_linked(later, avoiding(routes, further), id)
  }
}

spec fn avoiding(routes: List<Route>, lost: [RelayId]) -> List<Route> {
  claim result.size <= routes.size and are_among(result, routes)
  claim result.size >= routes.size - lost.size
  claim if are_independent(routes) {
    are_independent(result) and every route in result { not crosses_any(route, lost) }
  }

  relay = lost.last() else return routes
  rest = avoiding(routes, lost[..lost.size - 1])
  at = rest.find_where(route => route.relays.has(relay)) else return rest
  rest.without(at)
}

proof fn direct_link_survives(later: Scenario, id: RelayId) {
  require id < later.sites.size
  claim if later.source_neighbors.has(id) { is_well_linked(later, id) } by {
    routes_make_well_linked(later, [Route.direct()], id)
  }
}

// The routes that are left would need a relay each, from what's left of the bottleneck.
proof fn too_few_routes_survive(
  plan: Scenario,
  id: RelayId,
  bottleneck: [RelayId],
  further: [RelayId],
  later: Scenario,
) {
  require adds_failures(plan, further, later), blocks_every_route(plan, bottleneck, id)
  require further.all_distinct(relay => relay)

  spec lost = if is_within(further, bottleneck) { further.size } else { 0 }
  claim if bottleneck.size - lost <= plan.fault_limit { not is_well_linked(later, id) }

  left = all_but(bottleneck, further)
  prove every routes: List<Route> {
    if left.size <= plan.fault_limit and evidence.is_sufficient(routes, plan.fault_limit) {
      any route in routes { not is_healthy_route(later, route.relays, id) }
    }
  } by {
    evidence.one_route_is_healthy(routes, plan.fault_limit, left)
  }
}

spec fn all_but(relays: [RelayId], lost: [RelayId]) -> [RelayId] {
  claim result.size <= relays.size
  claim every relay in relays { lost.has(relay) or result.has(relay) }
  claim if is_within(lost, relays) and lost.all_distinct(relay => relay) {
    result.size == relays.size - lost.size
  }

  relay = lost.last() else return relays
  rest = all_but(relays, lost[..lost.size - 1])
  at = rest.find_where(each => each == relay) else return rest
  rest.without(at)
}
