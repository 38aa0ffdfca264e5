// Why a siren with enough healthy routes accepts every notice, whatever the faulty relays do.
part of network

// The heart of the proof: once a relay on a healthy route has a notice by that route or a shortcut
// of it, the next one has it too, or a copy is on its way there.
spec fn notices_advance(plan: Scenario, air: Air, sirens: [Siren]) -> Bool {
  opaque
  every issue in plan.issues {
    every relays: List<RelayId> {
      every id in 0..sirens.size {
        if is_healthy_route(plan, relays, id) { advances(air, sirens, issue, relays, id) }
      }
    }
  }
}

spec fn advances(air: Air, sirens: [Siren], issue: Scheduled, relays: [RelayId], id: Int) -> Bool {
  not has_crossed(sirens, issue.notice, relays)
    or has_reached(sirens, issue.notice, relays, id)
    or (0 <= id < sirens.size
      and any each in air.in_flight() { brings(each, issue, relays, sirens[id]) })
}

spec fn has_reached(sirens: [Siren], notice: Notice, relays: [RelayId], id: Int) -> Bool {
  0 <= id < sirens.size and sirens[id].knows(notice, relays)
}

spec fn has_crossed(sirens: [Siren], notice: Notice, relays: [RelayId]) -> Bool {
  relays.size == 0
    or has_reached(sirens, notice, relays[..relays.size - 1], relays[relays.size - 1])
}

spec fn brings(each: Transmission, issue: Scheduled, relays: [RelayId], siren: Siren) -> Bool {
  each.receiver == siren.id
    and each.message.notice == issue.notice
    and is_in_time(each.arrives, issue, relays.size + 1)
    and is_within(recorded(each.sender, each.message), relays)
    and siren.is_plausible(recorded(each.sender, each.message))
}

// Walk back along the route to the last relay that has the notice. Its copy is in the air.
proof fn reached_or_due(
  plan: Scenario,
  air: Air,
  sirens: [Siren],
  issue: Scheduled,
  relays: List<RelayId>,
  id: Int,
) {
  require notices_advance(plan, air, sirens), sirens.size == plan.sites.size
  require plan.issues.has(issue), is_healthy_route(plan, relays, id)
  claim has_reached(sirens, issue.notice, relays, id) or has_copy_due(air, issue, relays.size + 1)
  decreases relays.size

  if relays.size > 0 {
    reached_or_due(plan, air, sirens, issue, relays[..relays.size - 1], relays[relays.size - 1])
  }
}

proof fn accepted_or_due(
  plan: Scenario,
  air: Air,
  sirens: [Siren],
  issue: Scheduled,
  id: Int,
  hops: Int,
) {
  require notices_advance(plan, air, sirens), are_as_declared(plan, sirens)
  require plan.issues.has(issue), 0 <= id < sirens.size, has_healthy_routes(plan, id, hops)
  claim sirens[id].has_accepted(issue.notice) or has_copy_due(air, issue, hops)

  prove every routes: List<Route> {
    if evidence.is_sufficient(routes, plan.fault_limit)
        and (every route in routes {
          route.relays.size < hops and is_healthy_route(plan, route.relays, id)
        })
        and not has_copy_due(air, issue, hops) {
      sirens[id].has_accepted(issue.notice)
    }
  } by {
    prove every route in routes { sirens[id].knows(issue.notice, route.relays) } by {
      reached_or_due(plan, air, sirens, issue, route.relays, id)
    }

    enough_routes_convince(sirens[id], issue.notice, routes)
  }
}

spec fn has_left_the_source(plan: Scenario, air: Air, issue: Scheduled) -> Bool {
  every neighbor in plan.source_neighbors {
    any each in air.in_flight() {
      each.receiver == neighbor
        and each.sender == :source
        and each.message.notice == issue.notice
        and is_in_time(each.arrives, issue, 1)
    }
  }
}

// The start of a run, when the source's copies are the only ones.
proof fn notices_set_out(plan: Scenario, air: Air, sirens: [Siren]) {
  require are_as_declared(plan, sirens)
  require every siren in sirens { siren.heard.is_empty() and siren.accepted.is_empty() }
  require every issue in plan.issues { has_left_the_source(plan, air, issue) }
  claim notices_advance(plan, air, sirens) and none_is_overdue(plan, air, sirens)

  prove every issue in plan.issues {
    every id in 0..sirens.size {
      every hops: Size {
        if has_healthy_routes(plan, id, hops) { has_copy_due(air, issue, hops) }
      }
    }
  } by {
    // Nothing has been accepted yet, so a copy must be due.
    accepted_or_due(plan, air, sirens, issue, id, hops)
  }
}

// What delivering `arrival` does, as far as this proof needs to know.
spec fn is_delivery(
  plan: Scenario,
  earlier_air: Air,
  earlier: [Siren],
  arrival: Transmission,
  air: Air,
  sirens: [Siren],
) -> Bool {
  id = arrival.receiver
  notice = arrival.message.notice
  record = recorded(arrival.sender, arrival.message)
  are_as_declared(plan, earlier)
    and are_as_declared(plan, sirens)
    and id < sirens.size
    and (every other in 0..sirens.size { other == id or identical(sirens[other], earlier[other]) })
    and (every each in earlier_air.in_flight() {
      air.now <= each.arrives and (each == arrival or air.in_flight().has(each))
    })
    and has_heard(earlier[id], notice, record, air.now, sirens[id])
    and (plan.faulty.has(id)
      or identical(sirens[id], earlier[id])
      or is_passed_on(plan, air, id, notice, record))
}

spec fn has_heard(
  earlier: Siren,
  notice: Notice,
  record: [RelayId],
  now: Duration,
  siren: Siren,
) -> Bool {
  (if siren.is_plausible(record) { siren.knows(notice, record) } else { identical(siren, earlier) })
    and (every each, routes in earlier.heard {
      every route in routes { siren.knows(each, route.relays) }
    })
    and (every each, routes in siren.heard {
      every route in routes {
        (each == notice and route.relays == record)
          or any kept in earlier.routes_for(each) { identical(kept, route) }
      }
    })
    and (every kept in earlier.accepted {
      any acceptance in siren.accepted { identical(acceptance, kept) }
    })
    and every acceptance in siren.accepted {
      acceptance.at == now or earlier.has_accepted(acceptance.notice)
    }
}

spec fn is_passed_on(
  plan: Scenario,
  air: Air,
  id: RelayId,
  notice: Notice,
  record: [RelayId],
) -> Bool {
  id < plan.sites.size and every neighbor in plan.sites[id].neighbors {
    any each in air.in_flight() {
      each.receiver == neighbor
        and each.sender == :relay(id)
        and each.message.notice == notice
        and each.message.crossed == record
        and each.arrives <= air.now + 1s
    }
  }
}

// One step of a run. For each healthy route, its last relay either had the notice already, or has
// just got it and passed it on, or still lacks it.
proof fn delivery_advances_notices(
  plan: Scenario,
  earlier_air: Air,
  earlier: [Siren],
  arrival: Transmission,
  air: Air,
  sirens: [Siren],
) {
  require is_delivery(plan, earlier_air, earlier, arrival, air, sirens)
  require notices_advance(plan, earlier_air, earlier), none_is_overdue(plan, earlier_air, earlier)
  claim notices_advance(plan, air, sirens) and none_is_overdue(plan, air, sirens)

  prove every issue in plan.issues {
    every relays: List<RelayId> {
      every id in 0..sirens.size {
        if is_healthy_route(plan, relays, id) { advances(air, sirens, issue, relays, id) }
      }
    }
  } by {
    if has_crossed(earlier, issue.notice, relays) {
      copy_stays_or_arrives(plan, earlier_air, earlier, arrival, air, sirens, issue, relays, id)
    } else if has_crossed(sirens, issue.notice, relays) {
      reached_or_due(
        plan,
        earlier_air,
        earlier,
        issue,
        relays[..relays.size - 1],
        relays[relays.size - 1],
      )
      news_is_passed_on(plan, earlier_air, earlier, arrival, air, sirens, issue, relays, id)
    }
  }

  prove every issue in plan.issues {
    every id, siren in sirens {
      every hops: Size {
        if has_healthy_routes(plan, id, hops) {
          siren.has_accepted(issue.notice) or has_copy_due(air, issue, hops)
        }
      }
    }
  } by {
    accepted_or_due(plan, air, sirens, issue, id, hops)
  }
}

proof fn copy_stays_or_arrives(
  plan: Scenario,
  earlier_air: Air,
  earlier: [Siren],
  arrival: Transmission,
  air: Air,
  sirens: [Siren],
  issue: Scheduled,
  relays: [RelayId],
  id: Int,
) {
  require is_delivery(plan, earlier_air, earlier, arrival, air, sirens)
  require has_crossed(earlier, issue.notice, relays),
    advances(earlier_air, earlier, issue, relays, id)
  claim advances(air, sirens, issue, relays, id)
}

// The next siren can't refuse the copy, since its record has only relays from before it on the
// route.
proof fn news_is_passed_on(
  plan: Scenario,
  earlier_air: Air,
  earlier: [Siren],
  arrival: Transmission,
  air: Air,
  sirens: [Siren],
  issue: Scheduled,
  relays: [RelayId],
  id: Int,
) {
  require is_delivery(plan, earlier_air, earlier, arrival, air, sirens)
  require is_healthy_route(plan, relays, id), has_copy_due(earlier_air, issue, relays.size)
  require not has_crossed(earlier, issue.notice, relays), has_crossed(sirens, issue.notice, relays)
  claim advances(air, sirens, issue, relays, id)

  record = recorded(arrival.sender, arrival.message)
  prove relays[relays.size - 1] == arrival.receiver and arrival.message.notice == issue.notice
  prove is_within(record, relays[..relays.size - 1])
    and sirens[arrival.receiver].is_plausible(record)
  prove is_passed_on(plan, air, arrival.receiver, issue.notice, record)
  prove is_within(record + [arrival.receiver], relays)
  prove sirens[id].is_plausible(record + [arrival.receiver])
}
