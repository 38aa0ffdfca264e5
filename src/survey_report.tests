import random
import ./samples { bottleneck_by_brute_force, random_road_with_faults }

fn listed(ids: [RelayId]) -> Text { ids.map(id => "s{id}").join(" ") }

// A slow model of the lines below the heading, with single spaces between their words.
fn expected_lines(plan: Scenario) -> List<Text> {
  limit = plan.fault_limit
  spare = if plan.faulty.size > limit { 0 } else { limit - plan.faulty.size }
  var lines: List<Text> = ["Further failures to survive: {spare}.", "", "Sirens"]
  var weak = List<(RelayId, Text)>()
  for id in 0..plan.sites.size {
    bottleneck = bottleneck_by_brute_force(plan, id)
    routes = bottleneck.size
    tally = "{routes} of {limit + 1 + spare} routes"
    verdict: Text = if plan.faulty.has(id) {
      "faulty"
    } else if plan.source_neighbors.has(id) {
      "direct"
    } else if routes <= limit {
      "CUT OFF {tally}"
    } else if routes < limit + 1 + spare {
      "AT RISK {tally}, cut off by any {routes - limit} of {listed(bottleneck)}"
    } else {
      "covered"
    }

    lines.push("s{id} ridge {verdict}")
    if verdict.contains(tally) and routes > 0 { weak.push((id, listed(bottleneck))) }
  }

  if not weak.is_empty() { lines.append(["", "Bottlenecks"]) }
  for size in reverse 1..=weak.size {
    for (id, relays) in weak {
      group = weak.filter(other => other.1 == relays).map(other => other.0)
      if group.size == size and group[0] == id { lines.push("{relays} > {listed(group)}") }
    }
  }

  lines
}

test "a survey has the verdicts and the groups that a slow model gives" (seed: Int) {
  var rng = random.new(seed)
  plan = random_road_with_faults(edit rng)
  output = describe(plan, survey.judge_all(plan))
  expect output.lines()[2..].map(line => line.words().list().join(" ")) == expected_lines(plan)
}
