// Judges from the links alone how well each siren would stand further failures.
import ./mesh { Mesh, Sides }
import ./route { RelayId }
import ./scenario { Scenario }

// A weak siren has as many routes as its bottleneck has relays.
pub type Verdict =
  | faulty
  | direct
  | cut_off(bottleneck: List<RelayId>)
  | at_risk(bottleneck: List<RelayId>)
  | covered

// How many more relays may fail within the limit.
pub fn spare(plan: Scenario) -> Int { max(plan.fault_limit - plan.faulty.size, 0) }

pub fn routes_wanted(plan: Scenario) -> Int { plan.fault_limit + 1 + spare(plan) }

// Returns a verdict for each siren, as they're declared.
pub fn judge_all(plan: Scenario) -> List<Verdict> {
  links = Mesh(plan)
  List.filled_by(plan.sites.size, id => judge(plan, links, id))
}

fn judge(plan: Scenario, links: Mesh, id: RelayId) -> Verdict {
  if plan.faulty.has(id) { return :faulty }
  if plan.source_neighbors.has(id) { return :direct }

  bottleneck = links.bottleneck(id)
  if bottleneck.size <= plan.fault_limit { return :cut_off(bottleneck) }
  if bottleneck.size < routes_wanted(plan) { return :at_risk(bottleneck) }
  :covered
}

pub type Advice = faulty | direct | join(Sides)

// Says which new links would give a siren another route.
pub fn advise(plan: Scenario, id: RelayId) -> Advice {
  if plan.faulty.has(id) { return :faulty }
  if plan.source_neighbors.has(id) { return :direct }
  :join(Mesh(plan).sides(id))
}
