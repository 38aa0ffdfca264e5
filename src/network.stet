// Runs a scenario: every siren follows its rules until no copy is left in the air.
import ./fault { Outgoing }
import ./radio { Air }
import ./scenario { Scenario }
import ./siren { Message, Siren }

// Returns the sirens as they end up. The seed decides how long each copy takes to arrive.
pub fn run(plan: Scenario, seed: Int) -> List<Siren> {
  var air = Air(seed)
  for issue in plan.issues {
    air.broadcast(issue.at, :source, plan.source_neighbors, Message {
      notice: issue.notice,
      crossed: [],
    })
  }

  for id, faults in plan.faulty {
    for forged in fault.forgeries(faults, plan.source_neighbors) {
      air.broadcast(forged.at, :relay(id), plan.sites[id].neighbors, forged.message)
    }
  }

  var sirens = List<Siren>()
  for id, site in plan.sites {
    sirens.push(Siren(id, site.area, plan.fault_limit, plan.sites.size))
  }

  // This ends because a siren passes a notice on at most once for each set of relays.
  while air.next() is some(arrival) {
    id = arrival.receiver
    onward = sirens[id].hear(arrival.sender, arrival.message, arrival.arrives) else continue
    var sent = Outgoing { at: arrival.arrives, message: onward }
    if plan.faulty.get(id) is some(faults) { sent = fault.distort(faults, sent) else continue }
    air.broadcast(sent.at, :relay(id), plan.sites[id].neighbors, sent.message)
  }

  sirens
}
