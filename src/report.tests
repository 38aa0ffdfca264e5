// These tests read the reports of random runs, as a user would, and set them beside the sirens.
import random
import ./samples {
  cancellation, random_attack_within_limit, random_delays, random_healthy_mesh, warning,
}
import ./scenario { Scheduled }
import ./scenario_file

// Puts some sirens in a second area, and sometimes lowers the limit so that the liars exceed it.
fn two_area_attack_maybe_over_limit(seed: Int) -> Scenario {
  var rng = random.new(seed), plan = random_attack_within_limit(edit rng)
  for edit site in plan.sites {
    if rng.chance(0.3) { site.area = "valley" }
  }

  if rng.chance(0.5) { plan.fault_limit = rng.below(plan.fault_limit + 1) }
  plan
}

// The lines below the title, with single spaces between their words.
fn lines_below(output: Str, title: Str) -> List<Text> {
  var rows = List<Text>(), is_inside = false
  for line in output.lines() {
    if not line.starts_with(" ") {
      is_inside = line == title
    } else if is_inside {
      rows.push(line.words().list().join(" "))
    }
  }

  rows
}

// Takes an event such as "sounded warning 1 at 2s" apart. "lacked routes" has no time, and gives
// none.
fn deed_and_time(event: Str) -> (Str, Duration)? {
  (deed, some(printed_time)) = event.cut_text(" at ") else return none
  (deed, time.parse_duration(printed_time) else panic("an event ends with its time"))
}

fn is_genuine(plan: Scenario, notice: Notice) -> Bool {
  plan.issues.any(issue => issue.notice == notice)
}

test "each siren's line says what it did about its own area's notices" (seed: Int) {
  plan = two_area_attack_maybe_over_limit(seed)
  sirens = network.run(plan, seed)
  output = describe(plan, sirens)
  expect output.contains("OVER THE LIMIT") == (plan.faulty.size > plan.fault_limit)

  rows = lines_below(output, "Sirens")
  expect rows.size == plan.sites.size
  for id, site in plan.sites {
    if plan.faulty.has(id) {
      expect rows[id] == "{site.name} {site.area} faulty"
      continue
    }

    own = sirens[id].accepted.filter(each => each.notice.area == site.area)
    var events = List<Text>()
    for at, Acceptance { notice, at: when, .. } in own {
      verb = if own[..at].any(earlier => earlier.notice.supersedes(notice)) {
        "ignored outdated"
      } else if notice.kind == :warning {
        "sounded"
      } else {
        "obeyed"
      }

      was_issued = plan.issues.any(issue => issue.notice == notice and issue.at <= when)
      mark = if was_issued { "" } else { "FALSE " }
      events.push("{verb} {mark}{notice.kind.name} {notice.number} at {time.format_duration(when)}")
    }

    for issue in plan.issues {
      notice = issue.notice
      if notice.area == site.area and not own.any(each => each.notice == notice) {
        events.push("lacked routes for {notice.kind.name} {notice.number}")
      }
    }

    state = if sirens[id].is_left_sounding() { "SOUNDING" } else { "quiet" }
    expect rows[id] == "{site.name} {site.area} {state} {events.join(", ")}".trim_end()
  }
}

fn expected_rows(plan: Scenario, id: Int, verdict: Str, routes: [Route]) -> List<Text> {
  name = plan.sites[id].name
  var rows = routes
    .map(route => {
      stops = route.relays.map(relay => {
        if plan.faulty.has(relay) { "s{relay} (faulty) > " } else { "s{relay} > " }
      })

      "source > {stops.join("")}{name}"
    })
    .sorted()
  rows[0] = "{name} {verdict} {rows[0]}"
  rows
}

test "every notice that was issued or heard has a section, with each healthy siren's routes" (
  seed: Int,
) {
  plan = two_area_attack_maybe_over_limit(seed)
  sirens = network.run(plan, seed)
  output = describe(plan, sirens)

  var notices = Set.of(plan.issues.map(issue => copy issue.notice))
  for id, siren in sirens {
    if not plan.faulty.has(id) { notices.extend(siren.heard.keys()) }
  }

  expect output.count("Issued at ") == plan.issues.size
  expect output.count("Never issued: ") == notices.size - plan.issues.size
  for notice in notices {
    var rows = List<Text>()
    for id, siren in sirens {
      if plan.faulty.has(id) { continue }
      if siren.accepted.first_where(each => each.notice == notice) is some(acceptance) {
        verdict = "accepted at {time.format_duration(acceptance.at)}"
        rows.append(expected_rows(plan, id, verdict, acceptance.evidence))
      } else if siren.heard.get(notice) is some(kept) {
        best = evidence.most_independent(kept)
        rows.append(
          expected_rows(plan, id, "only {best.size} of {plan.fault_limit + 1} routes", best)
        )
      } else if is_genuine(plan, notice) {
        rows.push("s{id} never heard it")
      }
    }

    origin = match plan.issues.first_where(issue => issue.notice == notice) {
      some(issue) => "Issued at {time.format_duration(issue.at)}"
      none => "Never issued"
    }

    title = "{origin}: {notice.kind.name} {notice.number} for {notice.area}, \"{notice.text}\""
    expect lines_below(output, title) == rows
  }
}

test "a siren that's silenced by a forgery is marked, though the source later says the same" {
  plan = scenario_file.parse("""
    tolerate 1
    area ridge a b far
    link source a b
    link far a b
    at 0s warning ridge 1 "Leave now"
    at 1h cancellation ridge 1 "All clear"
    faulty a forges at 5s cancellation ridge 1 "All clear"
    faulty b forges at 5s cancellation ridge 1 "All clear"
    """)
  rows = lines_below(describe(plan, network.run(plan, 1)), "Sirens")
  expect rows[2].contains("quiet sounded warning 1 at ")
  expect rows[2].contains(", obeyed FALSE cancellation 1 at 5.")
}

// Every liar forges what the source may also say, sooner or later, and no fault is tolerated.
fn echoing_attack(seed: Int) -> Scenario {
  var rng = random.new(seed)
  var plan = Scenario { ..random_healthy_mesh(edit rng), fault_limit: 0, issues: [] }
  for notice in [warning(1), cancellation(1), warning(2), cancellation(2)] {
    if rng.chance(0.7) {
      plan.issues.push(Scheduled { at: rng.below(5) * 1s, notice })
    }

    liar = Size(rng.below(plan.sites.size))
    plan.faulty.get_or_insert(liar, []).push(:forges(rng.below(5) * 1s, notice))
  }

  plan
}

test "a siren's line says FALSE for exactly what the source hadn't said by then" (seed: Int) {
  plan = echoing_attack(seed)
  for row in lines_below(describe(plan, network.run(plan, seed)), "Sirens") {
    for event in row.split(',') {
      (deed, when) = deed_and_time(event) else continue
      said = plan.issues.filter(issue => issue.at <= when).map(issue => copy issue.notice)
      expect deed.contains("FALSE")
        == not said.any(notice => deed.ends_with("{notice.kind.name} {notice.number}"))
    }
  }
}

test "the heading has the limit and the faulty relays, and notices come in the order of issue" {
  plan = scenario_file.parse("""
    tolerate 3
    area ridge a b
    faulty a silent
    faulty a hides route
    faulty b silent
    at 1m warning ridge 2 Second
    at 5s warning ridge 1 First
    """)
  output = describe(plan, network.run(plan, 1))
  expect output.lines().filter(line => not line.is_empty() and not line.starts_with(" ")) == [
    "Fault limit 3: a siren that can't hear the source needs 4 independent routes.",
    "Faulty relays: 2, which is within the limit.",
    "Sirens",
    "Issued at 5s: warning 1 for ridge, \"First\"",
    "Issued at 1m0s: warning 2 for ridge, \"Second\"",
  ]
}

// Notices come thick and fast, so that they overtake each other and often arrive during a wait.
fn busy_attack(seed: Int) -> Scenario {
  var rng = random.new(seed)
  var plan = Scenario { ..two_area_attack_maybe_over_limit(seed), issues: [] }
  var at = 0s
  for notice in [warning(1), cancellation(1), warning(2), cancellation(2), warning(3)] {
    at += rng.below(3) * 400ms
    if rng.chance(0.7) { plan.issues.push(Scheduled { at, notice }) }
  }

  plan
}

// A model that works on the words alone: it turns a prompt siren's line into a delayed one's.
fn delayed_row(row: Str, delay: Duration) -> Text {
  words = row.words().list()
  parts = words[3..].join(" ").split(',').map(part => copy part.trim())
  var timed = List<(Duration, Text, Int)>()
  for part in parts {
    (deed, when) = deed_and_time(part) else continue
    number = deed.words().last()?.to_int() else panic("a deed ends with its notice's number")
    timed.push((if deed.starts_with("sounded") { when + delay } else { when }, deed, number))
  }

  var events = List<Text>(), cancelled = -1, sounding: Int? = none
  for (when, deed, number) in timed.sorted_by(event => event.0) {
    var event = "{deed} at {time.format_duration(when)}"
    if deed.starts_with("sounded") {
      if number <= cancelled { continue }
      sounding = number
    } else if deed.contains("cancellation") {
      cancelled = max(cancelled, number)
      if sounding is some(going) and going <= number {
        event = event.replace("ignored outdated", "obeyed")
        sounding = none
      }
    }

    events.push(event)
  }

  events.append(parts.filter(part => part.starts_with("lacked")))
  "{words[..3].join(" ")} {events.join(", ")}".trim_end()
}

test "delays put off the soundings, and change nothing else in the report" (seed: Int) {
  plan = if each(false, true) { echoing_attack(seed) } else { busy_attack(seed) }
  var rng = random.new(seed)
  staggered = Scenario { ..plan, delays: random_delays(edit rng, plan.sites.size) }
  prompt = describe(plan, network.run(plan, seed))
  delayed = describe(staggered, network.run(staggered, seed))

  rows = lines_below(delayed, "Sirens")
  for id, row in lines_below(prompt, "Sirens") {
    expect rows[id]
      == if staggered.delays.get(id) is some(delay) and delay > 0s {
        delayed_row(row, delay)
      } else {
        row
      }
  }

  expect other_sections(delayed) == other_sections(prompt)
}

fn other_sections(output: Str) -> List<Str> {
  output.split_text("\n\n").filter(part => not part.starts_with("Sirens"))
}

test "a wait that ends past the largest time that can be written isn't cut short" {
  plan = scenario_file.parse("""
    tolerate 0
    area ridge dam
    link source dam
    delay dam 320255973h
    at 320255973h warning ridge 1 "Leave now"
    """)
  expect lines_below(describe(plan, network.run(plan, 1)), "Sirens")
    == ["dam ridge SOUNDING sounded warning 1 at 640511946h0m0.733s"]
}
