// Runs a scenario: every siren follows its rules until no copy is left in the air.
import ./evidence
import ./fault { Outgoing }
import ./notice { Notice }
import ./radio { Air, Transmission }
import ./route { RelayId, Route }
import ./scenario { Scenario }
import ./siren { Message, Siren, recorded }

// Returns the sirens as they end up. The seed decides how long each copy takes to arrive.
pub fn run(plan: Scenario, seed: Int) -> List<Siren> {
  claim are_as_declared(plan, result)

  // While faulty relays stay within the limit, no siren accepts a notice that was never issued.
  claim if plan.faulty.size <= plan.fault_limit {
    every siren in result {
      every acceptance in siren.accepted {
        any issue in plan.issues { issue.notice == acceptance.notice }
      }
    }
  }

  var air = Air(seed)
  for issue in plan.issues {
    air.broadcast(issue.at, :source, plan.source_neighbors, Message {
      notice: issue.notice,
      crossed: [],
    })
  }

  for id, faults in plan.faulty {
    for forged in fault.forgeries(faults, plan.source_neighbors) {
      air.broadcast(forged.at, :relay(id), plan.sites[id].neighbors, forged.message)
    }
  }

  var sirens = List<Siren>()
  for id, site in plan.sites {
    invariant every siren in sirens { is_undeceived(plan, siren) }
    invariant sirens.size == id and every at, siren in sirens { is_as_declared(plan, at, siren) }

    sirens.push(Siren(id, site.area, plan.fault_limit, plan.sites.size))
  }

  // This ends because a siren passes a notice on at most once for each set of relays.
  while air.next() is some(arrival) {
    invariant are_as_declared(plan, sirens)
    invariant air_is_traceable(plan, air)
    invariant every siren in sirens { is_undeceived(plan, siren) }

    id = arrival.receiver
    onward = deliver(proof_only(plan), edit sirens[id], arrival) else continue
    var sent = Outgoing { at: arrival.arrives, message: onward }
    if plan.faulty.get(id) is some(faults) { sent = fault.distort(faults, sent) else continue }
    air.broadcast(sent.at, :relay(id), plan.sites[id].neighbors, sent.message)
  }

  sirens
}

// Each place has the siren that the scenario declared there, and there are no others.
pub spec fn are_as_declared(plan: Scenario, sirens: [Siren]) -> Bool {
  sirens.size == plan.sites.size and every id, siren in sirens { is_as_declared(plan, id, siren) }
}

pub spec fn is_as_declared(plan: Scenario, id: Int, siren: Siren) -> Bool {
  0 <= id < plan.sites.size
    and siren.id == id
    and siren.area == plan.sites[id].area
    and siren.fault_limit == plan.fault_limit
    and siren.relay_count == plan.sites.size
}

fn deliver(plan: ProofOnly<Scenario>, edit siren: Siren, arrival: Transmission) -> Message? {
  proved require is_undeceived(plan, siren)
  proved require is_traceable(
    plan,
    arrival.message.notice,
    recorded(arrival.sender, arrival.message),
  )
  claim is_undeceived(plan, siren)
  claim siren.id == old siren.id and siren.area == old siren.area
  claim siren.relay_count == old siren.relay_count
  claim if result is some(onward) { is_traceable(plan, onward.notice, onward.crossed) }

  onward = siren.hear(arrival.sender, arrival.message, arrival.arrives)
  prove every acceptance in siren.accepted {
    if plan.is_within_limit()
        and evidence.are_among(acceptance.evidence, siren.routes_for(acceptance.notice)) {
      plan.is_issued(acceptance.notice)
    }
  } by {
    evidence_cannot_be_forged(plan, acceptance.notice, acceptance.evidence)
  }

  onward
}

// The heart of the proof: every record of a false notice names a faulty relay. That relay may have
// written anything, but its neighbor added its name, and healthy relays take no name away.
spec fn is_traceable(plan: Scenario, notice: Notice, relays: [RelayId]) -> Bool {
  plan.is_issued(notice) or any relay in relays { plan.faulty.has(relay) }
}

spec fn air_is_traceable(plan: Scenario, air: Air) -> Bool {
  every each in air.in_flight() {
    is_traceable(plan, each.message.notice, recorded(each.sender, each.message))
  }
}

spec fn holds_traceable_routes(plan: Scenario, siren: Siren) -> Bool {
  every notice, routes in siren.heard {
    every route in routes { is_traceable(plan, notice, route.relays) }
  }
}

spec fn is_undeceived(plan: Scenario, siren: Siren) -> Bool {
  accepted_are_issued = every acceptance in siren.accepted { plan.is_issued(acceptance.notice) }
  siren.fault_limit == plan.fault_limit
    and holds_traceable_routes(plan, siren)
    and (accepted_are_issued or not plan.is_within_limit())
}

proof fn evidence_cannot_be_forged(plan: Scenario, notice: Notice, routes: [Route]) {
  require plan.is_within_limit(), evidence.is_sufficient(routes, plan.fault_limit)
  require every route in routes { is_traceable(plan, notice, route.relays) }
  claim plan.is_issued(notice)

  evidence.one_route_is_healthy(routes, plan.fault_limit, plan.faulty.keys())
}
