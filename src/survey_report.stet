// Puts a survey, or the advice for one siren, into words.
import ./layout { heading, section }
import ./route { RelayId }
import ./scenario { Scenario, source_name }
import ./survey { Advice, Verdict }

// Gives each siren's verdict, and then the relays that the weak ones depend on.
pub fn describe(plan: Scenario, verdicts: [Verdict]) -> Text {
  var rows = List<List<Text>>()
  for id, site in plan.sites {
    rows.push([site.name, site.area] + cells(plan, verdicts[id]))
  }

  var sections: List<Text> = [
    "{heading(plan)}Further failures to survive: {survey.spare(plan)}.\n",
    section("Sirens", rows),
  ]
  groups = bottleneck_rows(plan, verdicts)
  if not groups.is_empty() { sections.push(section("Bottlenecks", groups)) }
  sections.join("\n")
}

fn cells(plan: Scenario, verdict: Verdict) -> List<Text> {
  wanted = survey.routes_wanted(plan)
  match verdict {
    :faulty => ["faulty"]
    :direct => ["direct"]
    :cut_off(bottleneck) => ["CUT OFF", "{bottleneck.size} of {wanted} routes"]
    :at_risk(bottleneck) => {
      threat = "any {bottleneck.size - plan.fault_limit} of {names(plan, bottleneck)}"
      ["AT RISK", "{bottleneck.size} of {wanted} routes, cut off by {threat}"]
    }
    :covered => ["covered"]
  }
}

fn bottleneck_rows(plan: Scenario, verdicts: [Verdict]) -> List<List<Text>> {
  var behind = Map<List<RelayId>, List<RelayId>>()
  for id, verdict in verdicts {
    if verdict is :cut_off(bottleneck) | :at_risk(bottleneck) and not bottleneck.is_empty() {
      behind.get_or_insert(bottleneck, []).push(id)
    }
  }

  // The sort is stable, so groups of one size stay in the order of their first sirens.
  groups = behind.entry_list().sorted_by(group => -group.value.size)
  groups.map(group => ["{names(plan, group.key)} > {names(plan, group.value)}"])
}

pub fn describe_advice(plan: Scenario, id: RelayId, advice: Advice) -> Text {
  name = plan.sites[id].name
  match advice {
    :faulty => "{name} is faulty.\n"
    :direct => "{name} hears the source.\n"
    :join(sides) => {
      near = "{source_name} {names(plan, sides.near)}"
      "A new link gives {name} another route if it joins\n"
        + "  one of: {near.trim_end()}\n"
        + "  to one of: {names(plan, sides.far)}\n"
    }
  }
}

fn names(plan: Scenario, ids: [RelayId]) -> Text { ids.map(id => plan.sites[id].name).join(" ") }
