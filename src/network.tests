import random
import ./samples {
  cancellation, is_reachable, random_attack_within_limit, random_healthy_mesh, siren_ids, warning,
}
import ./scenario_file

// A model that looks at the map and at no routes. By Menger's theorem, there are more than n
// independent routes to a distant siren exactly when no n relays can cut it off.
fn has_enough_routes(plan: Scenario, target: Int) -> Bool {
  for cut in 0..1 << plan.sites.size {
    if u64(cut).count_ones() <= plan.fault_limit and not is_reachable(plan, target, cut) {
      return false
    }
  }

  true
}

test "exactly the sirens with enough independent routes sound" (seed: Int) {
  var rng = random.new(seed)
  plan = random_healthy_mesh(edit rng)
  for id, siren in run(plan, seed) {
    expect siren.is_left_sounding() == has_enough_routes(plan, id)
  }
}

test "in a healthy network, evidence follows real links from the source" (seed: Int) {
  var rng = random.new(seed)
  plan = random_healthy_mesh(edit rng)
  for id, siren in run(plan, seed) {
    acceptance = siren.acceptance_of(warning(1)) else continue
    for route in acceptance.evidence {
      stops = route.relays + [id]
      expect plan.source_neighbors.has(stops[0])
      for at in 1..stops.size { expect plan.sites[stops[at - 1]].neighbors.has(stops[at]) }
    }
  }
}

test "when a cancellation races its warning, either may win, and the siren ends silent" {
  var plan = scenario_file.parse("tolerate 1\narea ridge a b far\nlink source a b\nlink far a b")
  plan.issues = [
    Scheduled { at: 0s, notice: warning(1) },
    Scheduled { at: 1ms, notice: cancellation(1) },
  ]
  var overtaken = 0
  for seed in 0..50 {
    sirens = run(plan, seed)
    expect sirens.all(siren => siren.accepted.size == 2 and not siren.is_left_sounding())
    if sirens[2].accepted[1].standing == :outdated { overtaken += 1 }
  }

  expect 0 < overtaken < 50
}

const any_notice = [warning(1), cancellation(1), warning(9), cancellation(9)]

// Sends a true or a false notice under any record, even an absurd one, to any sirens at any time.
fn Network.send_anything(edit self, liar: RelayId, edit rng: random.Rng) {
  everyone = siren_ids(@plan)
  crossed = List.filled_by(rng.below(4), _ => Size(rng.below(everyone.size + 1)))
  @send_from_faulty(liar, rng.sample(everyone, rng.between(0, everyone.size)), Outgoing {
    at: Duration.from_ms(rng.between(-1000, 4000)),
    message: Message { notice: any_notice[rng.below(any_notice.size)], crossed },
  })
}

// Runs the plan with faulty relays that aren't held to the faults that a scenario can list.
fn run_with_free_liars(plan: Scenario, seed: Int) -> List<Siren> {
  var rng = random.new(seed), network = Network(plan, seed)
  for _ in 0..30 {
    for liar, _ in plan.faulty { network.send_anything(liar, edit rng) }
    _ = network.step()
  }

  while network.step() is not :quiet {}
  network.sirens
}

fn run_either_way(plan: Scenario, seed: Int) -> List<Siren> {
  if each(false, true) { run_with_free_liars(plan, seed) } else { run(plan, seed) }
}

test "under attack, no siren accepts a notice unless the source has already issued it" (seed: Int) {
  var rng = random.new(seed)
  plan = random_attack_within_limit(edit rng)
  for siren in run_either_way(plan, seed) {
    for acceptance in siren.accepted {
      expect plan.issues.any(
        issue => issue.notice == acceptance.notice and issue.at < acceptance.at
      )
    }
  }
}

test "under attack, a siren with enough healthy routes still follows the source" (seed: Int) {
  var rng = random.new(seed)
  plan = random_attack_within_limit(edit rng)
  is_cancelled = plan.issues.size == 2
  for id, siren in run_either_way(plan, seed) {
    if not has_enough_routes(plan, id) { continue }
    expect plan.issues.all(issue => siren.acceptance_of(issue.notice) is not none)
    expect siren.is_left_sounding() == not is_cancelled
  }
}

test "one liar more than the limit can fool a siren" {
  var plan = scenario_file.parse("tolerate 2\narea ridge a b c far\nlink far a b c")
  liars = each(2, 3)
  for id in 0..liars { plan.faulty[id] = [:forges(0s, warning(9))] }
  expect run(plan, 1)[3].is_left_sounding() == (liars == 3)
}

test "a liar that knows the warning in advance can't bring it forward" (seed: Int) {
  var plan = scenario_file.parse("tolerate 1\narea ridge a b far\nlink source a b\nlink far a b")
  plan.issues = [Scheduled { at: 1m, notice: warning(1) }]
  plan.faulty[0] = [:forges(0s, warning(1))]
  expect run(plan, seed)[2].accepted is [only] and only.at > 1m
}

test "all of a relay's faults reach each of its neighbors, and no siren that it isn't linked to" {
  var plan = scenario_file.parse("tolerate 1\narea ridge liar a b c apart\nlink liar source a b c")
  plan.issues = [Scheduled { at: 0s, notice: warning(1) }]
  plan.faulty[0] = [
    :garbles_text("Stay home"),
    :garbles_number(7),
    :forges(0s, warning(8)),
    :forges(0s, cancellation(9)),
  ]
  lies = Set.of([Notice { ..warning(7), text: "Stay home" }, warning(8), cancellation(9)])
  sirens = run(plan, 1)
  for id in 1..=3 { expect Set.of(sirens[id].heard.keys()) == lies }
  expect sirens[4].heard.is_empty()
}
