// Values that the tests of several modules use.
import random
import ./fault
import ./notice { Notice }
import ./route { RelayId, Route }
import ./scenario { Scenario, Scheduled, Site }

pub fn warning(number: Int) -> Notice {
  Notice { kind: :warning, area: "ridge", number, text: "Leave now" }
}

pub fn cancellation(number: Int) -> Notice {
  Notice { kind: :cancellation, area: "ridge", number, text: "All clear" }
}

// Generated routes draw on few relays, so that they often overlap.
pub type SmallId = Int where 0 <= it < 9
pub type FewRelays = List<SmallId> where 1 <= it.size <= 4

pub fn route_of(relays: FewRelays) -> Route { Route(relays.map(relay => Size(relay))) }

// The size of the largest subset in which no relay is on two routes, by trying every subset.
pub fn most_by_brute_force(routes: [FewRelays]) -> Int {
  var most = 0
  for subset in 0..1 << routes.size {
    var uses = [0; 9], size = 0
    for at, relays in routes {
      if ((subset >> at) & 1) == 0 { continue }
      size += 1
      for relay in Set.of(relays) { uses[relay] += 1 }
    }

    if uses.all(count => count <= 1) { most = max(most, size) }
  }

  most
}

pub fn siren_ids(plan: Scenario) -> List<RelayId> {
  List.filled_by(plan.sites.size, id => Size(id))
}

pub fn link_sirens(edit plan: Scenario, one: RelayId, other: RelayId) {
  plan.sites[one].neighbors.push_unique(other)
  plan.sites[other].neighbors.push_unique(one)
}

// Up to nine sirens, from barely linked to fully linked, and one warning.
pub fn random_healthy_mesh(edit rng: random.Rng) -> Scenario {
  var plan = Scenario {
    fault_limit: rng.below(4),
    issues: [Scheduled { at: 0s, notice: warning(1) }],
  }

  density = rng.float()
  for id in 0..rng.between(1, 9) {
    plan.sites.push(Site { name: "s{id}", area: "ridge" })
    if rng.chance(0.5) { plan.source_neighbors.push(id) }
    for other in 0..id {
      if rng.chance(density) { link_sirens(edit plan, id, other) }
    }
  }

  plan
}

// The lies are few, so that faulty relays often agree on one.
pub const any_fault: List<fault.Fault> = [
  :silent,
  :garbles_text("Stay home"),
  :garbles_area("valley"),
  :garbles_number(9),
  :garbles_kind(:cancellation),
  :garbles_kind(:warning),
  :hides_route,
  :holds_warnings(1m),
  :forges(0s, warning(9)),
  :forges(0s, cancellation(9)),
  :forges(0s, cancellation(1)),
  :forges(1m, warning(1)),
]

// Makes as many of a mesh's relays faulty as the limit allows, and sometimes cancels the warning.
pub fn random_attack_within_limit(edit rng: random.Rng) -> Scenario {
  var plan = random_healthy_mesh(edit rng)
  if rng.chance(0.5) {
    plan.issues.push(Scheduled { at: 2s, notice: cancellation(1) })
  }

  for id in rng.sample(siren_ids(plan), plan.fault_limit) {
    plan.faulty[id] = rng.sample(any_fault, rng.between(1, 4))
  }

  plan
}

// Most sirens get a delay. Some are shorter than a hop, and some outlast the radio traffic.
pub fn random_delays(edit rng: random.Rng, siren_count: Size) -> Map<Size, Duration> {
  var delays = Map<Size, Duration>()
  for id in 0..siren_count {
    if rng.chance(0.8) { delays[id] = [0s, 50ms, 1s, 2s, 1h][rng.below(5)] }
  }

  delays
}

// Up to ten sirens, few of which hear the source. The faulty ones may be over the limit.
pub fn random_road_with_faults(edit rng: random.Rng) -> Scenario {
  var plan = Scenario {
    fault_limit: rng.below(3),
    sites: List.filled_by(rng.between(4, 10), id => Site { name: "s{id}", area: "ridge" }),
    issues: [Scheduled { at: 0s, notice: warning(1) }],
  }

  // They stand along a road, and links are short, so that one bottleneck often lies behind another.
  var road = siren_ids(plan)
  rng.shuffle(edit road)
  range = rng.between(2, 5)
  for at, id in road {
    if at < range and rng.chance(0.8) { plan.source_neighbors.push(id) }
    if rng.chance(0.1) { plan.faulty[id] = rng.sample(any_fault, 2) }
    for other in road[max(at - range, 0)..at] {
      if rng.chance(0.6) { link_sirens(edit plan, id, other) }
    }
  }

  plan
}

// Whether there's a way through healthy relays, without those that have a bit in `removed`.
pub fn is_reachable(plan: Scenario, target: Int, removed: Int) -> Bool {
  var reached = copy plan.source_neighbors, next = 0
  while next < reached.size {
    relay = reached[next]
    next += 1
    if ((removed >> relay) & 1) == 1 or plan.faulty.has(relay) { continue }
    for neighbor in plan.sites[relay].neighbors { reached.push_unique(neighbor) }
  }

  reached.has(target)
}

// The smallest set of other healthy relays whose loss leaves a distant siren no route, and of
// several, the one that leaves the fewest sirens with any route. It tries every set.
pub fn bottleneck_by_brute_force(plan: Scenario, target: Int) -> List<Size> {
  everyone = siren_ids(plan)
  var best = copy everyone, fewest_left = 0
  for removed in 0..1 << everyone.size {
    if u64(removed).count_ones() > best.size or is_reachable(plan, target, removed) { continue }
    lost = everyone.filter(id => ((removed >> id) & 1) == 1)
    if lost.any(id => id == target or plan.faulty.has(id)) { continue }
    left = everyone.count(id => is_reachable(plan, id, removed))
    if lost.size < best.size or left < fewest_left { (best, fewest_left) = (lost, left) }
  }

  best
}
