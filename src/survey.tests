// These tests set a survey's verdicts beside what happens in a run.
import random
import ./samples { any_fault, random_healthy_mesh, random_road_with_faults, warning }

fn random_mesh_or_road(edit rng: random.Rng) -> Scenario {
  if each(false, true) { random_healthy_mesh(edit rng) } else { random_road_with_faults(edit rng) }
}

test "a direct or covered siren accepts the notice, whichever spare relays fail" (seed: Int) {
  var rng = random.new(seed)
  plan = random_mesh_or_road(edit rng)
  var later = copy plan
  for _ in 0..spare(plan) {
    later.faulty[rng.below(plan.sites.size)] = rng.sample(any_fault, 2)
  }

  sirens = network.run(later, seed)
  for id, verdict in judge_all(plan) {
    if verdict is :direct | :covered { expect sirens[id].acceptance_of(warning(1)) is not none }
  }
}

test "a weak siren accepts nothing once the relays that the survey names are silent" (seed: Int) {
  var rng = random.new(seed)
  plan = random_mesh_or_road(edit rng)
  for id, verdict in judge_all(plan) {
    further: List<RelayId> = match verdict {
      :cut_off(_) => []
      :at_risk(named) => rng.sample(named, named.size - plan.fault_limit)
      :faulty | :direct | :covered => continue
    }

    var later = copy plan
    for relay in plan.faulty.keys() + further { later.faulty[relay] = [:silent] }
    expect network.run(later, seed)[id].accepted.is_empty()
  }
}
