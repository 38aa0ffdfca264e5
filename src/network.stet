// Runs a scenario: every siren follows its rules until no copy is left in the air.
part proofs/safety

import ./evidence
import ./fault { Outgoing }
import ./notice { Notice }
import ./radio { Air, Transmission }
import ./route { RelayId, Route }
import ./scenario { Scenario }
import ./siren { Message, Siren, recorded }

// Returns the sirens as they end up. The seed decides how long each copy takes to arrive.
pub fn run(plan: Scenario, seed: Int) -> List<Siren> {
  claim are_as_declared(plan, result)
  claim none_is_fooled(plan, result)

  var network = Network(plan, seed)
  for id, faults in plan.faulty {
    for forged in fault.forgeries(faults, plan.source_neighbors) {
      network.send_from_faulty(id, plan.sites[id].neighbors, forged)
    }
  }

  // This ends because a siren passes a notice on at most once for each set of relays.
  loop {
    match network.step() {
      :quiet => return network.sirens
      :delivered => {}
      :withheld(id, honest) => if fault.distort(plan.faulty[id], honest) is some(sent) {
        network.send_from_faulty(id, plan.sites[id].neighbors, sent)
      }
    }
  }
}

// A run in progress. The source and the healthy relays act by themselves, and the caller speaks for
// the faulty ones. The claims hold after any calls, so they cover whatever a faulty relay may do.
pub type Network { pub readonly plan: Scenario, air: Air, pub readonly sirens: List<Siren> }
  claim are_as_declared(@plan, @sirens)
  claim none_is_fooled(@plan, @sirens)
  claim lies_are_traceable(@plan, @air, @sirens)

// `withheld` has the copy that a faulty relay would now pass on, if it were healthy.
pub type Step = quiet | delivered | withheld(RelayId, Outgoing)

pub fn Network.new(plan: Scenario, seed: Int) -> Network {
  claim identical(result.plan, plan)

  var air = Air(seed)
  for issue in plan.issues {
    air.broadcast(issue.at, :source, plan.source_neighbors, Message {
      notice: issue.notice,
      crossed: [],
    })
  }

  var sirens = List<Siren>()
  for id, site in plan.sites {
    invariant every siren in sirens { siren.heard.is_empty() and siren.accepted.is_empty() }
    invariant sirens.size == id and every at, siren in sirens { is_as_declared(plan, at, siren) }

    sirens.push(Siren(id, site.area, plan.fault_limit, plan.sites.size))
  }

  Network { plan, air, sirens }
}

// A faulty relay may send anything, at any time and to any siren. It only can't hide who it is.
pub fn Network.send_from_faulty(edit self, id: RelayId, receivers: [RelayId], sent: Outgoing) {
  require @plan.faulty.has(id)
  claim identical(@plan, old @plan)
  claim every receiver in receivers {
    any each in @air.in_flight() { each.receiver == receiver and each.message == sent.message }
  }

  @air.broadcast(sent.at, :relay(id), receivers, sent.message)
}

// Delivers the copy that arrives next. A healthy siren passes it on if its rules say so.
pub fn Network.step(edit self) -> Step {
  claim identical(@plan, old @plan)
  claim if result is :withheld(id, _) { @plan.faulty.has(id) }

  arrival = @air.next() else return :quiet
  id = arrival.receiver
  reply = @sirens[id].hear(arrival.sender, arrival.message, @air.now)
  proof evidence_cannot_be_forged(@plan, @air.now, @sirens[id])
  onward = reply else return :delivered
  if @plan.faulty.has(id) {
    return :withheld(id, Outgoing { at: @air.now, message: onward })
  }

  @air.broadcast(@air.now, :relay(id), @plan.sites[id].neighbors, onward)
  :delivered
}

// Each place has the siren that the scenario declared there, and there are no others.
pub spec fn are_as_declared(plan: Scenario, sirens: [Siren]) -> Bool {
  sirens.size == plan.sites.size and every id, siren in sirens { is_as_declared(plan, id, siren) }
}

pub spec fn is_as_declared(plan: Scenario, id: Int, siren: Siren) -> Bool {
  0 <= id < plan.sites.size
    and siren.id == id
    and siren.area == plan.sites[id].area
    and siren.fault_limit == plan.fault_limit
    and siren.relay_count == plan.sites.size
}

// While faulty relays stay within the limit, no siren accepts a notice unless the source has
// already issued it.
pub spec fn none_is_fooled(plan: Scenario, sirens: [Siren]) -> Bool {
  plan.faulty.size > plan.fault_limit or every siren in sirens {
    every acceptance in siren.accepted {
      any issue in plan.issues {
        issue.notice == acceptance.notice and issue.at <= acceptance.at
      }
    }
  }
}
