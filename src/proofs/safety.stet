// Why faulty relays within the limit can't fool a siren.
part of network

spec fn is_issued_by(plan: Scenario, time: Duration, notice: Notice) -> Bool {
  any issue in plan.issues { issue.notice == notice and issue.at <= time }
}

// The heart of the proof: every record of a notice that the source hasn't yet issued names a faulty
// relay. That relay may have written anything, but its neighbor added its name, and healthy relays
// take no name away.
spec fn is_traceable(plan: Scenario, time: Duration, notice: Notice, relays: [RelayId]) -> Bool {
  is_issued_by(plan, time, notice) or any relay in relays { plan.faulty.has(relay) }
}

spec fn lies_are_traceable(plan: Scenario, air: Air, sirens: [Siren]) -> Bool {
  air_is_traceable(plan, air)
    and every siren in sirens { holds_traceable_routes(plan, air.now, siren) }
}

spec fn air_is_traceable(plan: Scenario, air: Air) -> Bool {
  every each in air.in_flight() {
    is_traceable(plan, each.arrives, each.message.notice, recorded(each.sender, each.message))
  }
}

spec fn holds_traceable_routes(plan: Scenario, now: Duration, siren: Siren) -> Bool {
  every notice, routes in siren.heard {
    every route in routes { is_traceable(plan, now, notice, route.relays) }
  }
}

proof fn evidence_cannot_be_forged(plan: Scenario, now: Duration, siren: Siren) {
  require siren.fault_limit == plan.fault_limit, holds_traceable_routes(plan, now, siren)
  claim every acceptance in siren.accepted {
    if plan.faulty.size <= plan.fault_limit
        and evidence.are_among(acceptance.evidence, siren.routes_for(acceptance.notice)) {
      is_issued_by(plan, now, acceptance.notice)
    }
  } by {
    evidence.one_route_is_healthy(acceptance.evidence, plan.fault_limit, plan.faulty.keys())
  }
}
