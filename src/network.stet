// Runs a scenario: every siren follows its rules until no copy is left in the air.
part proofs/delivery, proofs/safety, proofs/silence

import ./evidence
import ./fault { Outgoing }
import ./links { has_healthy_routes, is_healthy_route, is_well_linked, routes_make_well_linked }
import ./notice { Notice }
import ./radio { Air, Transmission }
import ./route { RelayId, Route, is_within }
import ./scenario { Scenario, Scheduled, numbers_agree_with_times }
import ./siren { Message, Siren, enough_routes_convince, recorded }

// Returns the sirens as they end up. The seed decides how long each copy takes to arrive.
pub fn run(plan: Scenario, seed: Int) -> List<Siren> {
  claim are_as_declared(plan, result)
  claim none_is_fooled(plan, result)
  claim every siren in result { siren.accepted_in_time_order() }

  // A siren with enough healthy routes accepts every notice, within a second for each hop.
  claim every issue in plan.issues {
    every id, siren in result {
      every hops: Size {
        if has_healthy_routes(plan, id, hops) { has_accepted_in_time(siren, issue, hops) }
      }
    }
  }

  // The harms, within the limit: a horn that sounds where nobody was warned, and a well-linked one
  // that ends silent during a fire or sounding after the all clear.
  claim if plan.faulty.size <= plan.fault_limit {
    every id, siren in result {
      if siren.is_left_sounding() {
        any issue in plan.issues {
          issue.notice.kind == :warning and issue.notice.area == plan.sites[id].area
        }
      }
    }
  }

  claim if plan.faulty.size <= plan.fault_limit {
    every id, siren in result {
      every hops: Size {
        if has_healthy_routes(plan, id, hops) {
          siren.is_left_sounding() == has_standing_warning(plan, plan.sites[id].area)
        }
      }
    }
  }

  claim if numbers_agree_with_times(plan.issues) { follow_the_order_of_issue(plan, result) }

  // If the faulty relays send nothing, only a siren with enough healthy routes accepts anything.
  claim if plan.faulty_send_nothing() {
    every id, siren in result { siren.accepted.is_empty() or is_well_linked(plan, id) }
  }

  var network = Network(plan, seed)
  for id, faults in plan.faulty {
    invariant if plan.faulty_send_nothing() { records_are_true(plan, network.air, network.sirens) }

    for forged in fault.forgeries(faults, plan.source_neighbors) {
      invariant if plan.faulty_send_nothing() {
        records_are_true(plan, network.air, network.sirens)
      }

      network.send_from_faulty(id, plan.sites[id].neighbors, forged)
    }
  }

  // This ends because a siren passes a notice on at most once for each set of relays.
  loop {
    invariant if plan.faulty_send_nothing() { records_are_true(plan, network.air, network.sirens) }

    match network.step() {
      :quiet => {
        proof true_evidence_needs_links(plan, network.sirens)
        return network.sirens
      }
      :delivered => {}
      :withheld(id, honest) => if fault.distort(plan.faulty[id], honest) is some(sent) {
        network.send_from_faulty(id, plan.sites[id].neighbors, sent)
      }
    }
  }
}

// A run in progress. The source and the healthy relays act by themselves, and the caller speaks for
// the faulty ones. The claims hold after any calls, so they cover whatever a faulty relay may do.
pub type Network { pub readonly plan: Scenario, air: Air, pub readonly sirens: List<Siren> }
  claim are_as_declared(@plan, @sirens)
  claim none_is_fooled(@plan, @sirens)
  claim none_is_overdue(@plan, @air, @sirens)
  claim lies_are_traceable(@plan, @air, @sirens)
  claim notices_advance(@plan, @air, @sirens)
  claim every siren in @sirens {
    siren.accepted_in_time_order()
      and every acceptance in siren.accepted { acceptance.at <= @air.now }
  }

// `withheld` has the copy that a faulty relay would now pass on, if it were healthy.
pub type Step = quiet | delivered | withheld(RelayId, Outgoing)

pub fn Network.new(plan: Scenario, seed: Int) -> Network {
  claim identical(result.plan, plan)
  claim records_are_true(plan, result.air, result.sirens)

  var air = Air(seed)
  for at, issue in plan.issues {
    invariant every earlier in plan.issues[..at] { has_left_the_source(plan, air, earlier) }

    air.broadcast(issue.at, :source, plan.source_neighbors, Message {
      notice: issue.notice,
      crossed: [],
    })
  }

  var sirens = List<Siren>()
  for id, site in plan.sites {
    invariant sirens.size == id and every at, siren in sirens { is_as_declared(plan, at, siren) }

    sirens.push(Siren(id, site.area, plan.fault_limit, plan.sites.size))
  }

  proof notices_set_out(plan, air, sirens)
  Network { plan, air, sirens }
}

// A faulty relay may send anything, at any time and to any siren. It only can't hide who it is.
pub fn Network.send_from_faulty(edit self, id: RelayId, receivers: [RelayId], sent: Outgoing) {
  require @plan.faulty.has(id)
  claim identical(@plan, old @plan)
  claim every receiver in receivers {
    any each in @air.in_flight() { each.receiver == receiver and each.message == sent.message }
  }

  @air.broadcast(sent.at, :relay(id), receivers, sent.message)
}

// Delivers the copy that arrives next. A healthy siren passes it on if its rules say so.
pub fn Network.step(edit self) -> Step {
  claim identical(@plan, old @plan)
  claim if result is :withheld(id, _) { @plan.faulty.has(id) }
  claim (result is :quiet) == (old @air.in_flight().size == 0)
  claim if result is :quiet { @air.in_flight().size == 0 }
  claim if records_are_true(@plan, old @air, old @sirens) { records_are_true(@plan, @air, @sirens) }

  spec earlier_air = @air
  spec earlier_sirens = @sirens
  arrival = @air.next() else return :quiet
  id = arrival.receiver

  // What it held was traceable, and so is this copy. These two steps keep the proof quick.
  prove every siren in @sirens { holds_traceable_routes(@plan, @air.now, siren) }
  prove is_traceable(
    @plan,
    @air.now,
    arrival.message.notice,
    recorded(arrival.sender, arrival.message),
  )
  reply = @sirens[id].hear(arrival.sender, arrival.message, @air.now)
  proof evidence_cannot_be_forged(@plan, @air.now, @sirens[id])

  // If the records were true so far, so are the one that it keeps and the one that it passes on.
  prove if records_are_true(@plan, earlier_air, earlier_sirens) {
    holds_true_routes(@plan, @sirens[id])
      and if reply is some(onward) { is_healthy_route(@plan, onward.crossed, id) }
  }

  proof healthy_relay_extends_route(@plan, recorded(arrival.sender, arrival.message), id)

  is_faulty = @plan.faulty.has(id)
  if reply is some(onward) and not is_faulty {
    @air.broadcast(@air.now, :relay(id), @plan.sites[id].neighbors, onward)
  }

  proof delivery_advances_notices(@plan, earlier_air, earlier_sirens, arrival, @air, @sirens)
  if reply is some(onward) and is_faulty {
    return :withheld(id, Outgoing { at: @air.now, message: onward })
  }

  :delivered
}

// Each place has the siren that the scenario declared there, and there are no others.
pub spec fn are_as_declared(plan: Scenario, sirens: [Siren]) -> Bool {
  sirens.size == plan.sites.size and every id, siren in sirens { is_as_declared(plan, id, siren) }
}

pub spec fn is_as_declared(plan: Scenario, id: Int, siren: Siren) -> Bool {
  0 <= id < plan.sites.size
    and siren.id == id
    and siren.area == plan.sites[id].area
    and siren.fault_limit == plan.fault_limit
    and siren.relay_count == plan.sites.size
}

// While faulty relays stay within the limit, no siren accepts a notice unless the source has
// already issued it.
pub spec fn none_is_fooled(plan: Scenario, sirens: [Siren]) -> Bool {
  plan.faulty.size > plan.fault_limit or every siren in sirens {
    every acceptance in siren.accepted {
      any issue in plan.issues {
        issue.notice == acceptance.notice and issue.at <= acceptance.at
      }
    }
  }
}

// While faulty relays stay within the limit, no siren puts an older notice before a newer one.
pub spec fn follow_the_order_of_issue(plan: Scenario, sirens: [Siren]) -> Bool {
  plan.faulty.size > plan.fault_limit or every siren in sirens {
    keeps_cancellations(plan, siren) and ignores_only_old_news(plan, siren)
  }
}

// Once it has accepted a cancellation for its area, no warning that was issued at an earlier time
// is accepted as current, or stays in force. For a warning that was accepted before the
// cancellation and is still waiting to sound, see `horn.no_wait_undoes_a_cancellation`.
spec fn keeps_cancellations(plan: Scenario, siren: Siren) -> Bool {
  every at, all_clear in siren.accepted {
    if all_clear.notice.kind == :cancellation and all_clear.notice.area == siren.area {
      (every later in at + 1..siren.accepted.size {
        if siren.accepted[later].is_current_warning() {
          not plan.is_issued_before(siren.accepted[later].notice, all_clear.notice)
        }
      })
        and if siren.in_force is some(latest) {
          not plan.is_issued_before(latest, all_clear.notice)
        }
    }
  }
}

// It ignores a notice as outdated only if it has accepted one for that area that was issued no
// earlier, and none that was issued earlier counts against it.
spec fn ignores_only_old_news(plan: Scenario, siren: Siren) -> Bool {
  every at, ignored in siren.accepted {
    if ignored.standing == :outdated {
      (any cause in siren.accepted[..at] {
        cause.notice.area == ignored.notice.area
          and not plan.is_issued_before(cause.notice, ignored.notice)
      })
        and every cause in siren.accepted[..at] {
          if cause.notice.supersedes(ignored.notice) {
            not plan.is_issued_before(cause.notice, ignored.notice)
          }
        }
    }
  }
}

// The source issues a warning for the area, and no cancellation with the same or a higher number.
pub spec fn has_standing_warning(plan: Scenario, area: Str) -> Bool {
  any warning in plan.issues {
    warning.notice.kind == :warning
      and warning.notice.area == area
      and not any other in plan.issues {
        other.notice.kind == :cancellation
          and other.notice.area == area
          and other.notice.number >= warning.notice.number
      }
  }
}

// A second for each hop, counted from the issue or the start of the run.
pub spec fn is_in_time(time: Duration, issue: Scheduled, hops: Int) -> Bool {
  time.micros() <= max(issue.at.micros(), 0) + hops * 1_000_000
}

pub spec fn has_accepted_in_time(siren: Siren, issue: Scheduled, hops: Int) -> Bool {
  any acceptance in siren.accepted {
    acceptance.notice == issue.notice and is_in_time(acceptance.at, issue, hops)
  }
}

// A siren with enough healthy routes accepts in time. Until it has, the run can neither go quiet
// nor pass that time, so a faulty relay gains nothing by never falling silent.
spec fn none_is_overdue(plan: Scenario, air: Air, sirens: [Siren]) -> Bool {
  every issue in plan.issues {
    every id, siren in sirens {
      every hops: Size {
        if has_healthy_routes(plan, id, hops) {
          if siren.has_accepted(issue.notice) {
            has_accepted_in_time(siren, issue, hops)
          } else {
            has_copy_due(air, issue, hops)
          }
        }
      }
    }
  }
}

spec fn has_copy_due(air: Air, issue: Scheduled, hops: Int) -> Bool {
  any each in air.in_flight() { is_in_time(each.arrives, issue, hops) }
}
