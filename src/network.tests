import random
import ./samples { cancellation, warning }
import ./scenario { Scheduled, Site }
import ./scenario_file

// Up to nine sirens, from barely linked to fully linked, and one warning.
fn random_plan(edit rng: random.Rng) -> Scenario {
  var plan = Scenario {
    fault_limit: rng.below(4),
    issues: [Scheduled { at: 0s, notice: warning(1) }],
  }

  density = rng.float()
  for id in 0..rng.between(1, 9) {
    plan.sites.push(Site { name: "s{id}", area: "ridge" })
    if rng.chance(0.5) { plan.source_neighbors.push(id) }
    for other in 0..id {
      if not rng.chance(density) { continue }
      plan.sites[id].neighbors.push(other)
      plan.sites[other].neighbors.push(id)
    }
  }

  plan
}

// `removed` has a bit for each relay that can't be crossed.
fn is_reachable(plan: Scenario, target: Int, removed: Int) -> Bool {
  var reached = copy plan.source_neighbors, next = 0
  while next < reached.size {
    relay = reached[next]
    next += 1
    if ((removed >> relay) & 1) == 1 { continue }
    for neighbor in plan.sites[relay].neighbors { reached.push_unique(neighbor) }
  }

  reached.has(target)
}

// A model that looks at the map and at no routes. By Menger's theorem, there are more than n
// independent routes to a distant siren exactly when no n relays can cut it off.
fn has_enough_routes(plan: Scenario, target: Int) -> Bool {
  for cut in 0..1 << plan.sites.size {
    if u64(cut).count_ones() <= plan.fault_limit and not is_reachable(plan, target, cut) {
      return false
    }
  }

  true
}

test "exactly the sirens with enough independent routes sound" (seed: Int) {
  var rng = random.new(seed)
  plan = random_plan(edit rng)
  for id, siren in run(plan, seed) { expect siren.is_sounding() == has_enough_routes(plan, id) }
}

test "in a healthy network, evidence follows real links from the source" (seed: Int) {
  var rng = random.new(seed)
  plan = random_plan(edit rng)
  for id, siren in run(plan, seed) {
    acceptance = siren.acceptance_of(warning(1)) else continue
    for route in acceptance.evidence {
      stops = route.relays + [id]
      expect plan.source_neighbors.has(stops[0])
      for at in 1..stops.size { expect plan.sites[stops[at - 1]].neighbors.has(stops[at]) }
    }
  }
}

test "when a cancellation races its warning, either may win, and the siren ends silent" {
  var plan = scenario_file.parse("tolerate 1\narea ridge a b far\nlink source a b\nlink far a b")
  plan.issues = [
    Scheduled { at: 0s, notice: warning(1) },
    Scheduled { at: 1ms, notice: cancellation(1) },
  ]
  var overtaken = 0
  for seed in 0..50 {
    sirens = run(plan, seed)
    expect sirens.all(siren => siren.accepted.size == 2 and not siren.is_sounding())
    if sirens[2].accepted[1].effect == :superseded { overtaken += 1 }
  }

  expect 0 < overtaken < 50
}
