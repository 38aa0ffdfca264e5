// Why faulty relays within the limit can't fool a siren.
part of network

// The heart of the proof: every record of a false notice names a faulty relay. That relay may have
// written anything, but its neighbor added its name, and healthy relays take no name away.
spec fn is_traceable(plan: Scenario, notice: Notice, relays: [RelayId]) -> Bool {
  plan.is_issued(notice) or any relay in relays { plan.faulty.has(relay) }
}

spec fn lies_are_traceable(plan: Scenario, air: Air, sirens: [Siren]) -> Bool {
  air_is_traceable(plan, air) and every siren in sirens { holds_traceable_routes(plan, siren) }
}

spec fn air_is_traceable(plan: Scenario, air: Air) -> Bool {
  every each in air.in_flight() {
    is_traceable(plan, each.message.notice, recorded(each.sender, each.message))
  }
}

spec fn holds_traceable_routes(plan: Scenario, siren: Siren) -> Bool {
  every notice, routes in siren.heard {
    every route in routes { is_traceable(plan, notice, route.relays) }
  }
}

spec fn is_undeceived(plan: Scenario, siren: Siren) -> Bool {
  accepted_are_issued = every acceptance in siren.accepted { plan.is_issued(acceptance.notice) }
  siren.fault_limit == plan.fault_limit
    and holds_traceable_routes(plan, siren)
    and (accepted_are_issued or not plan.is_within_limit())
}

proof fn evidence_cannot_be_forged(plan: Scenario, notice: Notice, routes: [Route]) {
  require plan.is_within_limit(), evidence.is_sufficient(routes, plan.fault_limit)
  require every route in routes { is_traceable(plan, notice, route.relays) }
  claim plan.is_issued(notice)

  evidence.one_route_is_healthy(routes, plan.fault_limit, plan.faulty.keys())
}
