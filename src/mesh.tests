import random
import ./samples { bottleneck_by_brute_force, random_district }
import ./scenario_file

// The healthy sirens that aren't linked to the source.
fn distant_sirens(plan: Scenario) -> List<RelayId> {
  everyone = List.filled_by(plan.sites.size, index => Size(index))
  everyone.filter(id => not plan.faulty.has(id) and not plan.source_neighbors.has(id))
}

test "a bottleneck is the one that's found by trying every set of relays" (seed: Int) {
  var rng = random.new(seed)
  plan = random_district(edit rng)
  mesh = Mesh(plan)
  for id in distant_sirens(plan) {
    expect mesh.bottleneck(id) == bottleneck_by_brute_force(plan, id)
  }
}

test "the shortest route is given up if it blocks two others" {
  plan = scenario_file.parse("""
    tolerate 1
    area ridge a b c d e f far
    link source a b
    link a c d
    link e b c
    link f d
    link far c f
    """)
  expect Mesh(plan).bottleneck(6) == [0, 1]
}
