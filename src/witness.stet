// Checks what the search for routes found, so that the proofs needn't trust that search.
import ./evidence { are_independent, crosses_any }
import ./links { is_healthy_route, is_next_hop }
import ./route { RelayId, Route }
import ./scenario { Scenario }

// At least `count` routes lead to the target that share no relay, and cross no faulty one.
pub spec fn has_routes(plan: Scenario, target: Int, count: Int) -> Bool {
  any routes: List<Route> { routes.size >= count and are_routes_to(plan, routes, target) }
}

pub spec fn are_routes_to(plan: Scenario, routes: [Route], target: Int) -> Bool {
  are_independent(routes) and every route in routes { is_healthy_route(plan, route.relays, target) }
}

// The relays are a smallest set whose loss leaves the target no route, and it has exactly as many
// independent routes as there are of them.
pub spec fn is_bottleneck(plan: Scenario, relays: [RelayId], target: Int) -> Bool {
  blocks_every_route(plan, relays, target)
    and has_routes(plan, target, relays.size)
    and not has_routes(plan, target, relays.size + 1)
}

pub spec fn blocks_every_route(plan: Scenario, relays: [RelayId], target: Int) -> Bool {
  every route: Route {
    if is_healthy_route(plan, route.relays, target) { crosses_any(route, relays) }
  }
}

pub proof fn blockers_limit_routes(plan: Scenario, relays: [RelayId], target: Int) {
  require blocks_every_route(plan, relays, target)
  claim not has_routes(plan, target, relays.size + 1)

  prove every routes: List<Route> {
    if are_routes_to(plan, routes, target) { routes.size <= relays.size }
  } by {
    if routes.size > relays.size { evidence.one_route_is_healthy(routes, relays.size, relays) }
  }
}

pub fn confirms_routes(plan: Scenario, routes: [Route], target: RelayId) -> Bool {
  claim if result { are_routes_to(plan, routes, target) }

  for at, route in routes {
    if not confirms_route(plan, route.relays, target) { return false }
    if routes[..at].any(earlier => route.shares_relay_with(earlier)) { return false }
  }

  true
}

fn confirms_route(plan: Scenario, relays: [RelayId], target: RelayId) -> Bool {
  claim if result { is_healthy_route(plan, relays, target) }

  var is_crossed = List.filled(plan.sites.size, false)
  for at, relay in relays {
    invariant is_crossed.size == plan.sites.size and relays[..at].all_distinct(each => each)
    invariant every earlier in relays[..at] {
      earlier < is_crossed.size
        and is_crossed[earlier]
        and earlier != target
        and not plan.faulty.has(earlier)
    }

    if is_crossed[relay] or relay == target or plan.faulty.has(relay) { return false }
    if not confirms_hop(plan, relays[..at], relay) { return false }
    is_crossed[relay] = true
  }

  target < plan.sites.size and confirms_hop(plan, relays, target)
}

fn confirms_hop(plan: Scenario, crossed: [RelayId], next: RelayId) -> Bool {
  claim result == is_next_hop(plan, crossed, next)

  last = crossed.last() else return plan.source_neighbors.has(next)
  plan.sites[last].neighbors.has(next)
}

// Some relays, and for each siren whether it lies beyond them, as seen from the source.
pub data Cut { relays: List<RelayId>, is_beyond: List<Bool> }

// The target lies beyond the cut, and only the cut's relays and faulty ones have links to there.
pub fn Cut.separates(self, plan: Scenario, target: RelayId) -> Bool {
  @has_beyond(target)
    and (plan.source_neighbors.all(neighbor => not @has_beyond(neighbor)))
    and every id, site in plan.sites {
      @has_beyond(id)
        or (site.neighbors.all(neighbor => not @has_beyond(neighbor)))
        or @relays.has(id)
        or plan.faulty.has(id)
    }
}

fn Cut.has_beyond(self, id: RelayId) -> Bool { @is_beyond.get(id) == true }

pub proof fn cut_blocks_every_route(plan: Scenario, cut: Cut, target: RelayId) {
  require cut.separates(plan, target)
  claim blocks_every_route(plan, cut.relays, target)
  claim not has_routes(plan, target, cut.relays.size + 1)

  prove every route: Route {
    if is_healthy_route(plan, route.relays, target) { crosses_any(route, cut.relays) }
  } by {
    route_crosses_cut(plan, cut, route.relays, target)
  }

  blockers_limit_routes(plan, cut.relays, target)
}

// Walk back along the route to the last relay that isn't beyond the cut.
proof fn route_crosses_cut(plan: Scenario, cut: Cut, relays: [RelayId], target: RelayId) {
  require cut.separates(plan, target), is_healthy_route(plan, relays, target)
  claim any relay in relays { cut.relays.has(relay) }
  decreases relays.size

  if relays.last() is some(last) and cut.has_beyond(last) {
    route_crosses_cut(plan, cut, relays[..relays.size - 1], last)
  }
}

// `linked` is the same network with one more link, to `to` from `from`, or else from the source.
pub spec fn adds_link(plan: Scenario, from: RelayId?, to: RelayId, linked: Scenario) -> Bool {
  identical(linked.faulty, plan.faulty)
    and linked.sites.size == plan.sites.size
    and (every next: RelayId {
      linked.source_neighbors.has(next)
        == (plan.source_neighbors.has(next) or (from is none and next == to))
    })
    and every id, site in linked.sites {
      every next: RelayId {
        is_new = from is some(one) and ((id == one and next == to) or (id == to and next == one))
        site.neighbors.has(next) == (plan.sites[id].neighbors.has(next) or is_new)
      }
    }
}

pub spec fn joins(near: [RelayId], far: [RelayId], from: RelayId?, to: RelayId) -> Bool {
  one = from else return far.has(to)
  (near.has(one) and far.has(to)) or (near.has(to) and far.has(one))
}

// One new link gives the target no more routes, unless it joins the source or a near siren to a far
// one.
pub spec fn only_joining_helps(
  plan: Scenario,
  near: [RelayId],
  far: [RelayId],
  target: Int,
) -> Bool {
  every linked: Scenario {
    every from: RelayId? {
      every to: RelayId {
        if adds_link(plan, from, to, linked) and not joins(near, far, from, to) {
          not has_more_routes(linked, plan, target)
        }
      }
    }
  }
}

spec fn has_more_routes(linked: Scenario, plan: Scenario, target: Int) -> Bool {
  any count: Size {
    has_routes(linked, target, count) and not has_routes(plan, target, count)
  }
}

// Any other link leaves one of the two cuts standing.
pub proof fn link_has_to_pass_both_cuts(
  plan: Scenario,
  first: Cut,
  last: Cut,
  near: [RelayId],
  far: [RelayId],
  target: RelayId,
) {
  require first.separates(plan, target), last.separates(plan, target)
  require has_routes(plan, target, first.relays.size), last.relays.size == first.relays.size
  require every id in 0..plan.sites.size {
    near.has(id) or first.has_beyond(id) or first.relays.has(id) or plan.faulty.has(id)
  }

  require every id: RelayId {
    if last.has_beyond(id) { far.has(id) and not near.has(id) }
  }

  claim only_joining_helps(plan, near, far, target)

  prove every linked: Scenario {
    every from: RelayId? {
      every to: RelayId {
        if adds_link(plan, from, to, linked) and not joins(near, far, from, to) {
          not has_more_routes(linked, plan, target)
        }
      }
    }
  } by {
    if last.has_beyond(to) or (from is some(one) and last.has_beyond(one)) {
      cut_blocks_every_route(linked, first, target)
    } else {
      cut_blocks_every_route(linked, last, target)
    }
  }
}
