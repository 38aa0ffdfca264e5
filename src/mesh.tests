import random
import ./samples { bottleneck_by_brute_force, link_sirens, random_road_with_faults, siren_ids }
import ./scenario_file

// The healthy sirens that aren't linked to the source.
fn distant_sirens(plan: Scenario) -> List<RelayId> {
  siren_ids(plan).filter(id => not plan.faulty.has(id) and not plan.source_neighbors.has(id))
}

test "a bottleneck is the one that's found by trying every set of relays" (seed: Int) {
  var rng = random.new(seed)
  plan = random_road_with_faults(edit rng)
  mesh = Mesh(plan)
  for id in distant_sirens(plan) {
    expect mesh.bottleneck(id) == bottleneck_by_brute_force(plan, id)
  }
}

test "the shortest route is given up if it blocks two others" {
  plan = scenario_file.parse("""
    tolerate 1
    area ridge a b c d e f far
    link source a b
    link a c d
    link e b c
    link f d
    link far c f
    """)
  expect Mesh(plan).bottleneck(6) == [0, 1]
}

// The routes that a distant siren has once `to` is linked to `from`, or else to the source.
fn routes_with_link(plan: Scenario, target: RelayId, from: RelayId?, to: RelayId) -> Int {
  if from is none and to == target { return bottleneck_by_brute_force(plan, target).size + 1 }

  var linked = copy plan
  if from is some(id) {
    link_sirens(edit linked, id, to)
  } else {
    linked.source_neighbors.push_unique(to)
  }

  bottleneck_by_brute_force(linked, target).size
}

test "one new link adds a route exactly when it joins the two sides" (seed: Int) {
  var rng = random.new(seed)
  plan = random_road_with_faults(edit rng)
  for target in rng.sample(distant_sirens(plan), 2) {
    Sides { near, far } = Mesh(plan).sides(target)
    routes = bottleneck_by_brute_force(plan, target).size
    for one in 0..plan.sites.size {
      expect (routes_with_link(plan, target, none, one) > routes) == far.has(one)
      for other in 0..one {
        joins_sides = (near.has(one) and far.has(other)) or (near.has(other) and far.has(one))
        expect (routes_with_link(plan, target, other, one) > routes) == joins_sides
      }
    }
  }
}
