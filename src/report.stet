// Describes a finished run: what each siren did, and then the evidence for each notice.
import time
import ./evidence
import ./horn
import ./layout { heading, section }
import ./network { are_as_declared, is_as_declared }
import ./notice { Notice }
import ./route { Route }
import ./scenario { Scenario, source_name }
import ./siren { Acceptance, Siren }

pub fn describe(plan: Scenario, sirens: [Siren]) -> Text {
  proved require are_as_declared(plan, sirens)
  proved require every siren in sirens { siren.accepted_in_time_order() }

  var sections: List<Text> = [
    heading(plan),
    section("Sirens", sirens.map(siren => summary_row(plan, siren))),
  ]
  for issue in plan.issues.sorted_by(each => each.at) {
    origin = "Issued at {time.format_duration(issue.at)}"
    sections.push(notice_section(plan, sirens, origin, issue.notice))
  }

  for notice in false_notices(plan, sirens) {
    sections.push(notice_section(plan, sirens, "Never issued", notice))
  }

  sections.join("\n")
}

// The notices that reached a healthy siren, though the source never issued them.
fn false_notices(plan: Scenario, sirens: [Siren]) -> Set<Notice> {
  var notices = Set<Notice>()
  for siren in sirens {
    if plan.faulty.has(siren.id) { continue }
    for notice, _ in siren.heard {
      if not plan.is_issued(notice) { notices.add(notice) }
    }
  }

  notices
}

fn summary_row(plan: Scenario, siren: Siren) -> List<Text> {
  proved require is_as_declared(plan, siren.id, siren), siren.accepted_in_time_order()
  claim result.size >= 3
    and result[0] == plan.sites[siren.id].name
    and result[1] == plan.sites[siren.id].area
  claim (result[2] == "SOUNDING") == (siren.is_left_sounding() and not plan.faulty.has(siren.id))

  name = plan.sites[siren.id].name
  if plan.faulty.has(siren.id) { return [name, siren.area, "faulty"] }

  var events = horn.timeline(siren, plan.delay_of(siren.id))
    .map(event => event_text(plan, siren.accepted[event.cause], event))
  for issue in plan.issues {
    notice = issue.notice
    if notice.area == siren.area and siren.acceptance_of(notice) is none {
      events.push("lacked routes for {notice.label()}")
    }
  }

  state = if siren.is_left_sounding() { "SOUNDING" } else { "quiet" }
  [name, siren.area, state, events.join(", ")]
}

fn event_text(plan: Scenario, acceptance: Acceptance, event: horn.Event) -> Text {
  notice = acceptance.notice
  was_issued = plan.issues.any(issue => issue.notice == notice and issue.at <= acceptance.at)
  cause = if was_issued { notice.label() } else { "FALSE {notice.label()}" }
  at = time_text(event.micros)
  match event.deed {
    :sounded => "sounded {cause} at {at}"
    :obeyed => "obeyed {cause} at {at}"
    :ignored => "ignored outdated {cause} at {at}"
  }
}

// Writes a time as `time.format_duration` does, even if it's too large for a Duration.
fn time_text(micros: Int) -> Text {
  if Duration.checked_from_micros(micros) is some(length) { return time.format_duration(length) }

  hour = 1h.micros()
  past_one = time.format_duration(1h + (micros % hour) * 1us)
  "{micros / hour}h{past_one.trim_prefix("1h")}"
}

fn notice_section(plan: Scenario, sirens: [Siren], origin: Str, notice: Notice) -> Text {
  title = "{origin}: {notice.label()} for {notice.area}, \"{notice.text}\""
  var rows = List<List<Text>>()
  for siren in sirens {
    is_relevant = siren.heard.has(notice) or plan.is_issued(notice)
    if is_relevant and not plan.faulty.has(siren.id) {
      rows.append(evidence_rows(plan, siren, notice))
    }
  }

  section(title, rows)
}

// One row for each route, the first of which also has the siren and its verdict.
fn evidence_rows(plan: Scenario, siren: Siren, notice: Notice) -> List<List<Text>> {
  name = plan.sites[siren.id].name
  (verdict, routes) = verdict_on(siren, notice)
  lines = routes.map(route => route_text(plan, route, name)).sorted()
  if lines.is_empty() { return [[name, verdict]] }

  var rows: List<List<Text>> = [[name, verdict, lines[0]]]
  for line in lines[1..] { rows.push(["", "", line]) }
  rows
}

fn verdict_on(siren: Siren, notice: Notice) -> (Text, List<Route>) {
  claim if siren.has_accepted(notice) {
    any acceptance in siren.accepted {
      acceptance.notice == notice
        and result.0 == "accepted at {time.format_duration(acceptance.at)}"
        and identical(result.1, acceptance.evidence)
    }
  }

  // "Only 1 of 2 routes" is the most that it had, and the routes that are shown are such a set.
  claim if not siren.has_accepted(notice) {
    evidence.are_independent(result.1)
      and evidence.are_among(result.1, siren.routes_for(notice))
      and evidence.offer_at_most(siren.routes_for(notice), result.1.size)
      and result.1.size <= siren.fault_limit
      and if siren.heard.has(notice) {
        result.0 == "only {result.1.size} of {siren.fault_limit + 1} routes"
      } else {
        result.0 == "never heard it"
      }
  }

  if siren.acceptance_of(notice) is some(acceptance) {
    return ("accepted at {time.format_duration(acceptance.at)}", acceptance.evidence)
  }

  kept = siren.heard.get(notice) else return ("never heard it", [])
  best = evidence.most_independent(kept)
  ("only {best.size} of {siren.fault_limit + 1} routes", best)
}

fn route_text(plan: Scenario, route: Route, receiver: Str) -> Text {
  var text = "{source_name}"
  for relay in route.relays {
    text.add(" > {plan.sites[relay].name}")
    if plan.faulty.has(relay) { text.add(" (faulty)") }
  }

  "{text} > {receiver}"
}
