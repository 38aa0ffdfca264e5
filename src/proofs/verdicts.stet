// Why a siren's routes decide what further failures can do to it.
part of survey

// Each further failure spoils at most one of the routes.
proof fn spare_routes_survive(plan: Scenario, id: RelayId, further: [RelayId], later: Scenario) {
  require adds_failures(plan, further, later)
  claim if has_routes(plan, id, plan.fault_limit + 1 + further.size) { is_well_linked(later, id) }

  prove every routes: List<Route> {
    if routes.size > plan.fault_limit + further.size and are_routes_to(plan, routes, id) {
      is_well_linked(later, id)
    }
  } by {
    routes_make_well_linked(later, avoiding(routes, further), id)
  }
}

spec fn avoiding(routes: List<Route>, lost: [RelayId]) -> List<Route> {
  claim result.size <= routes.size and are_among(result, routes)
  claim result.size >= routes.size - lost.size
  claim if are_independent(routes) {
    are_independent(result) and every route in result { not crosses_any(route, lost) }
  }

  relay = lost.last() else return routes
  rest = avoiding(routes, lost[..lost.size - 1])
  at = rest.find_where(route => route.relays.has(relay)) else return rest
  rest.without(at)
}

proof fn direct_link_survives(later: Scenario, id: RelayId) {
  require id < later.sites.size
  claim if later.source_neighbors.has(id) { is_well_linked(later, id) } by {
    routes_make_well_linked(later, [Route.direct()], id)
  }
}
