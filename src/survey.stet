// Judges from the links alone how well each siren would stand further failures.
part proofs/verdicts

import ./evidence { are_among, are_independent, crosses_any }
import ./links { is_healthy_route, is_well_linked, routes_make_well_linked }
import ./mesh { Mesh, Sides }
import ./network
import ./route { RelayId, Route, is_within }
import ./scenario { Scenario }
import ./witness { are_routes_to, blocks_every_route, has_routes, is_bottleneck }

// A weak siren has as many routes as its bottleneck has relays.
pub type Verdict =
  | faulty
  | direct
  | cut_off(bottleneck: List<RelayId>)
  | at_risk(bottleneck: List<RelayId>)
  | covered

// How many more relays may fail within the limit.
pub fn spare(plan: Scenario) -> Int { max(plan.fault_limit - plan.faulty.size, 0) }

pub fn routes_wanted(plan: Scenario) -> Int { plan.fault_limit + 1 + spare(plan) }

// Returns a verdict for each siren, as they're declared.
pub fn judge_all(plan: Scenario) -> List<Verdict> {
  claim are_right(plan, result)

  links = Mesh(plan)
  List.filled_by(plan.sites.size, id => judge(plan, links, id))
}

fn judge(plan: Scenario, links: Mesh, id: RelayId) -> Verdict {
  proved require identical(links.plan, plan), id < plan.sites.size
  claim is_right(plan, id, result)

  if plan.faulty.has(id) { return :faulty }
  if plan.source_neighbors.has(id) { return :direct }

  bottleneck = links.bottleneck(id)
  if bottleneck.size <= plan.fault_limit { return :cut_off(bottleneck) }
  if bottleneck.size < routes_wanted(plan) { return :at_risk(bottleneck) }
  :covered
}

pub type Advice = faulty | direct | join(Sides)

// Says which new links would give a siren another route.
pub fn advise(plan: Scenario, id: RelayId) -> Advice {
  claim match result {
    :faulty => plan.faulty.has(id)
    :direct => plan.source_neighbors.has(id) and not plan.faulty.has(id)
    :join(sides) => witness.only_joining_helps(plan, sides.near, sides.far, id)
  }

  if plan.faulty.has(id) { return :faulty }
  if plan.source_neighbors.has(id) { return :direct }
  :join(Mesh(plan).sides(id))
}

pub spec fn are_right(plan: Scenario, verdicts: [Verdict]) -> Bool {
  verdicts.size == plan.sites.size and every id, verdict in verdicts { is_right(plan, id, verdict) }
}

spec fn is_right(plan: Scenario, id: RelayId, verdict: Verdict) -> Bool {
  limit = plan.fault_limit
  wanted = limit + 1 + max(limit - plan.faulty.size, 0)
  if plan.faulty.has(id) { return verdict is :faulty }
  if plan.source_neighbors.has(id) { return verdict is :direct }
  match verdict {
    :faulty | :direct => false
    :cut_off(relays) => relays.size <= limit and is_bottleneck(plan, relays, id)
    :at_risk(relays) => limit < relays.size < wanted and is_bottleneck(plan, relays, id)
    :covered => has_routes(plan, id, wanted)
  }
}

// `later` is the same network once the `further` relays have failed too. It may have any notices,
// and its faulty relays may have any faults.
pub spec fn adds_failures(plan: Scenario, further: [RelayId], later: Scenario) -> Bool {
  later.fault_limit == plan.fault_limit
    and identical(later.sites, plan.sites)
    and identical(later.source_neighbors, plan.source_neighbors)
    and every id: RelayId {
      later.faulty.has(id) == (plan.faulty.has(id) or further.has(id))
    }
}

// The harm of a verdict that's too kind: a siren that a planner relied on misses a notice.
pub proof fn strong_sirens_accept_everything(
  plan: Scenario,
  id: RelayId,
  further: List<RelayId>,
  later: Scenario,
  seed: Int,
) {
  require id < plan.sites.size, adds_failures(plan, further, later)
  require further.size == 0 or plan.faulty.size + further.size <= plan.fault_limit
  claim if judge_all(plan) returns verdicts and network.run(later, seed) returns sirens {
    if verdicts[id] is :direct | :covered {
      every issue in later.issues { sirens[id].has_accepted(issue.notice) }
    }
  }

  direct_link_survives(later, id)
  spare_routes_survive(plan, id, further, later)
}

// The harm of one that's too harsh: a siren is called weak, though it would have coped.
pub proof fn weak_sirens_accept_nothing(
  plan: Scenario,
  id: RelayId,
  further: List<RelayId>,
  later: Scenario,
  seed: Int,
) {
  require id < plan.sites.size, adds_failures(plan, further, later), later.faulty_send_nothing()
  require further.all_distinct(relay => relay)
  claim if judge_all(plan) returns verdicts and network.run(later, seed) returns sirens {
    match verdicts[id] {
      :cut_off(_) => sirens[id].accepted.is_empty()
      :at_risk(named) => if is_within(further, named)
          and further.size >= named.size - plan.fault_limit {
        sirens[id].accepted.is_empty()
      }
      :faulty | :direct | :covered => true
    }
  }

  if judge_all(plan) returns verdicts and verdicts[id] is :cut_off(relays) | :at_risk(relays) {
    too_few_routes_survive(plan, id, relays, further, later)
  }
}
