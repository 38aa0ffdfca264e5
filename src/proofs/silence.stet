// Why a siren without enough healthy routes accepts nothing, if the faulty relays send nothing.
part of network

// The heart of the proof: with nobody to lie, every record is of a real route by healthy relays.
spec fn records_are_true(plan: Scenario, air: Air, sirens: [Siren]) -> Bool {
  opaque
  air_is_true(plan, air) and every siren in sirens { holds_true_routes(plan, siren) }
}

// A copy that comes back to a siren that it has crossed is ignored, so its record doesn't matter.
spec fn is_true_record(plan: Scenario, record: [RelayId], receiver: RelayId) -> Bool {
  receiver >= plan.sites.size or record.has(receiver) or is_healthy_route(plan, record, receiver)
}

spec fn air_is_true(plan: Scenario, air: Air) -> Bool {
  every each in air.in_flight() {
    is_true_record(plan, recorded(each.sender, each.message), each.receiver)
  }
}

spec fn holds_true_routes(plan: Scenario, siren: Siren) -> Bool {
  (every _, routes in siren.heard {
    every route in routes { is_healthy_route(plan, route.relays, siren.id) }
  })
    and every acceptance in siren.accepted {
      every route in acceptance.evidence { is_healthy_route(plan, route.relays, siren.id) }
    }
}

proof fn healthy_relay_extends_route(plan: Scenario, relays: [RelayId], id: RelayId) {
  claim if is_healthy_route(plan, relays, id) and not plan.faulty.has(id) {
    every next in plan.sites[id].neighbors { is_true_record(plan, relays + [id], next) }
  }
}

proof fn true_evidence_needs_links(plan: Scenario, sirens: [Siren]) {
  require are_as_declared(plan, sirens)
  claim every id, siren in sirens {
    if holds_true_routes(plan, siren) and siren.accepted.size > 0 { is_well_linked(plan, id) }
  } by {
    routes_make_well_linked(plan, siren.accepted[0].evidence, id)
  }
}
