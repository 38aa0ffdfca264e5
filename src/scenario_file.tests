import random
import ./samples { cancellation, random_attack_within_limit, random_delays, warning }

const sample = """
  tolerate 1  # a comment
  area ridge ash birch

  area "Long Valley" creek
  link source ash
  link birch source ash creek
  link ash birch
  at 0s warning ridge 1 "Leave now"
  at 1m30s cancellation ridge 1 "All clear"
  """

// Why the text is refused, or none if it's read.
fn mistake_in(text: Str) -> Mistake? {
  _ = parse(text) catch mistake { return mistake }
  none
}

// The same for a line that's added to the sample, which has to be the line that's blamed.
fn problem_with(line: Str) -> Problem? {
  mistake = try mistake_in("{sample}\n{line}")
  expect mistake.line_number == 10
  mistake.problem
}

test "each kind of line is read, with either line ending" {
  text = each("{sample}", "\u{feff}" + sample.replace("\n", "\r\n"))
  expect parse(text) == Scenario {
    fault_limit: 1,
    sites: [
      Site { name: "ash", area: "ridge", neighbors: [1] },
      Site { name: "birch", area: "ridge", neighbors: [0, 2] },
      Site { name: "creek", area: "Long Valley", neighbors: [1] },
    ],
    source_neighbors: [0, 1],
    issues: [
      Scheduled { at: 0s, notice: warning(1) },
      Scheduled { at: 90s, notice: cancellation(1) },
    ],
  }
}

test "however its lines end, a scenario is read whole, or refused where two run together" (
  seed: Int,
) {
  var rng = random.new(seed), text = "", first_joined: Int? = none
  for index, line in sample.lines() {
    comment = ["", " ", " # a note", " # 'open", " # \\"][rng.below(5)]
    text.add(" {line}{comment}")
    if rng.chance(0.9) {
      text.add("\r".repeat(rng.below(3)) + "\n")
    } else {
      text.add("\r".repeat(rng.between(1, 3)))
      if index + 1 < sample.lines().size { first_joined = first_joined else (index + 1) }
    }
  }

  if first_joined is some(number) {
    expect mistake_in(text) == Mistake { line_number: number, problem: :stray_carriage_return }
  } else {
    expect parse(text) == parse(sample)
  }
}

test "a carriage return anywhere inside a line comes before any other mistake on it" {
  line = each("at 2m warning ridge 2 'Go now' ", "area coast \"open", "siren \u{1b}", " ")
  at = each(0..line.size)
  expect problem_with("{line[..at]}\r{line[at..]}\r\n") == :stray_carriage_return
}

test "a mistake is refused with its line" {
  expect problem_with("tolerate 2") == :limit_repeated
  expect problem_with("area coast ash") == :name_taken("ash")
  expect problem_with("area coast source") == :name_taken("source")
  expect problem_with("area coast " + each("''", "'a b'", "a>b")) is some(:bad_name(_))
  expect problem_with("area coast a\u{1b}[2J") == :unprintable
  expect problem_with("link ash elm") == :unknown_siren("elm")
  expect problem_with(each("link ash ash", "link source source")) == :linked_to_itself
  expect problem_with("at 0s warning rigde 2 Go") == :unknown_area("rigde")
  expect problem_with("at 0s warning ridge 1 Go") == :number_reused
  expect problem_with("at 0s warning ridge 2 \"Go") == :open_quote
  expect problem_with("at -1s warning ridge 2 Go") == :bad_time("-1s")
}

// Unicode's white space, less the characters that no word may have.
const spaces = " \u{a0}\u{1680}\u{2000}\u{2001}\u{2002}\u{2003}\u{2004}\u{2005}\u{2006}\u{2007}"
  + "\u{2008}\u{2009}\u{200a}\u{202f}\u{205f}\u{3000}"

test "an area is declared with no space at either end, though a liar's may have one" {
  space = each(spaces.char_list())
  expect problem_with("area 'north{space}ridge' elm") is none
  for area in ["{space}coast", "coast{space}", "ridge{space}", "{space}"] {
    // This comes before any mistake in the sirens' names.
    for names in ["elm", "ash", "source", "a>b"] {
      expect problem_with("area '{area}' {names}") == :padded_area
    }

    expect problem_with("area '{area}'") == :expected("area AREA SIREN...")
    expect problem_with("at 2m warning '{area}' 2 Go") == :unknown_area(area)
    expect problem_with("faulty ash garbles area '{area}'") is none
    expect problem_with("faulty ash forges at 0s warning '{area}' 2 '{area}'") is none
  }
}

test "white space that can't be printed is refused as a control character, in an area too" {
  space = each("\t\u{b}\u{c}\u{85}\u{2028}\u{2029}".char_list())
  expect problem_with("area 'ridge{space}' elm") == :unprintable
}

test "a number has to be whole and in range" {
  expect problem_with("at 0s warning ridge 0 Go") is none
  expect problem_with("at 2m warning ridge {Int.max_value()} Go") is none
  expect mistake_in("tolerate {Int.max_value()}")?.problem is some(:bad_number(_))

  word = each("-1", "1.5", "two", "9223372036854775808")
  expect problem_with("at 0s warning ridge {word} Go") == :bad_number(word)
  expect mistake_in("tolerate {word}")?.problem is some(:bad_number(_))
}

test "a line of the wrong shape is refused" {
  line = each(
    "siren elm",
    "tolerate",
    "area coast",
    "link ash",
    "at 0s alert ridge 2 Go",
    "at 0s warning ridge 2 Leave now",
  )
  expect problem_with(line) is some(:expected(_))
}

test "each kind of fault is read, and a relay with several counts once" {
  faults = """
    faulty ash garbles text "Stay home"
    faulty ash garbles area nowhere
    faulty ash garbles number 7
    faulty ash garbles kind cancellation
    faulty ash hides route
    faulty ash holds warnings 2m
    faulty creek silent
    faulty creek forges at 5s warning ridge 9 "Leave now"
    """
  plan = parse("{sample}\n{faults}")
  expect plan.faulty.size == 2
  expect plan.faulty[0] == [
    :garbles_text("Stay home"),
    :garbles_area("nowhere"),
    :garbles_number(7),
    :garbles_kind(:cancellation),
    :hides_route,
    :holds_warnings(2m),
  ]
  expect plan.faulty[2] == [:silent, :forges(5s, warning(9))]
}

fn scheduled_text(at: Duration, notice: Notice) -> Text {
  "at {at.ms()}ms {notice.kind.name} {notice.area} {notice.number} '{notice.text}'"
}

fn fault_text(fault: Fault) -> Text {
  match fault {
    :silent => "silent"
    :garbles_text(text) => "garbles text '{text}'"
    :garbles_area(area) => "garbles area {area}"
    :garbles_number(number) => "garbles number {number}"
    :garbles_kind(kind) => "garbles kind {kind.name}"
    :hides_route => "hides route"
    :holds_warnings(delay) => "holds warnings {delay.ms()}ms"
    :forges(at, notice) => "forges {scheduled_text(at, notice)}"
  }
}

// The proofs are about the Scenario, so they're only of use if it's the one that was written.
test "a scenario reads back as written, whichever end names a link, and however often" (seed: Int) {
  var rng = random.new(seed), plan = random_attack_within_limit(edit rng)
  var lines: List<Text> = ["tolerate {plan.fault_limit}"], links = List<(Text, Text)>()
  for id, edit site in plan.sites {
    if id > 0 and rng.chance(0.3) { site.area = "valley" }
    lines.push("area {site.area} {site.name}")
    if plan.source_neighbors.has(id) { links.push(("source", site.name)) }
    for other in site.neighbors.filter(neighbor => neighbor < id) {
      links.push((site.name, "s{other}"))
    }
  }

  for (one, other) in links {
    for _ in 0..rng.between(1, 2) {
      lines.push(if rng.chance(0.5) { "link {one} {other}" } else { "link {other} {one}" })
    }
  }

  for issue in plan.issues { lines.push(scheduled_text(issue.at, issue.notice)) }
  for id, faults in plan.faulty {
    for fault in faults { lines.push("faulty s{id} {fault_text(fault)}") }
  }

  plan.delays = random_delays(edit rng, plan.sites.size)
  for id, delay in plan.delays { lines.push("delay s{id} {delay.ms()}ms") }

  expect parse(lines.join("\n")) == plan
}

test "a number may be used again in another area, but not for the same kind in the same one" {
  expect problem_with("at 2m warning 'Long Valley' 1 Go") is none
  expect problem_with("at 2m cancellation ridge 1 Again") == :number_reused
}

// The first notice is on line 4.
fn text_with(issues: [Scheduled]) -> Text {
  lines = issues.map(issue => scheduled_text(issue.at, issue.notice))
  "tolerate 1\narea ridge ash\narea valley birch\n{lines.join("\n")}"
}

// Each area counts upward as time passes, with gaps and ties. The notices are then shuffled.
fn well_numbered_issues(edit rng: random.Rng) -> List<Scheduled> {
  var issues = List<Scheduled>()
  for area in ["ridge", "valley"] {
    var at = 0s
    for number in [0, 1, 2, 3, Int.max_value()] {
      for notice in [warning(number), cancellation(number)] {
        at += [0s, 1ms, 100_000h][rng.below(3)]
        if rng.chance(0.5) {
          issues.push(Scheduled { at, notice: Notice { ..notice, area } })
        }
      }
    }
  }

  rng.shuffle(edit issues)
  issues
}

test "notices whose numbers agree with their times are read in any order" (seed: Int) {
  var rng = random.new(seed)
  issues = well_numbered_issues(edit rng)
  expect parse(text_with(issues)).issues == issues
}

// A model of the message for a notice that's written below these others.
fn expected_refusal(above: [Scheduled], issue: Scheduled) -> Text? {
  if above.any(other => Notice { ..other.notice, text: issue.notice.text } == issue.notice) {
    return "the source already issues a notice of this kind, area and number"
  }

  for other in above {
    if other.notice.area != issue.notice.area or other.at == issue.at { continue }
    pair = [other, issue].sorted_by(one => one.at)
    (first, second) = (pair[0].notice, pair[1].notice)
    if second.number < first.number or (second.number == first.number and second.kind == :warning) {
      return "out of order: {second.kind.name} {second.number} for {second.area} "
        + "is issued after {first.kind.name} {first.number}"
    }
  }

  none
}

test "the first line that repeats or clashes with one above it is refused" (seed: Int) {
  var rng = random.new(seed), issues = List<Scheduled>()
  for _ in 0..rng.below(12) {
    notice = Notice {
      kind: Kind.all[rng.below(2)],
      area: if rng.chance(0.8) { "ridge" } else { "valley" },
      number: rng.below(5),
      text: "Text {rng.below(2)}",
    }

    issues.push(Scheduled { at: (notice.number + rng.below(4)) * 1ms, notice })
  }

  for index, issue in issues {
    message = expected_refusal(issues[..index], issue) else continue
    expect mistake_in(text_with(issues)) is some(mistake)
      and mistake.line_number == index + 4
      and mistake.problem.message() == message
    return
  }

  expect parse(text_with(issues)).issues == issues
}

test "a fault has to be a known one, of a known siren" {
  expect problem_with("faulty source silent") == :faulty_source
  expect problem_with("faulty elm silent") == :unknown_siren("elm")
  rest = each("", "ash", "ash melts", "ash garbles text", "ash holds warnings", "ash forges")
  expect problem_with("faulty {rest}") is some(:expected(_))
}

test "a line with several mistakes is refused for the one that's checked first" {
  expect problem_with("siren \u{1b} 'open") == :open_quote
  expect problem_with("siren \u{1b}") == :unprintable
  expect problem_with("tolerate 1 2") == :expected("tolerate COUNT")
  expect problem_with("area coast ash a>b") == :name_taken("ash")
  expect problem_with("link elm elm") == :linked_to_itself
  expect problem_with("at soon alert rigde two Go") == :bad_time("soon")
  expect problem_with("at 0s warning rigde two Go") == :bad_number("two")
  expect problem_with("faulty {each("source", "elm")} holds warnings soon") == :bad_time("soon")
}

test "a delay needs one declared siren and one time" {
  expect problem_with("delay elm 5s\narea ridge elm") == :unknown_siren("elm")
  for word in ["-1s", "30", "soon"] { expect problem_with("delay ash {word}") == :bad_time(word) }
  for rest in ["", "ash", "5s", "ash 1m 30s"] {
    expect problem_with("delay {rest}") == :expected("delay SIREN TIME")
  }
}

test "a siren has at most one delay, even if that's 0s" {
  lines = "delay ash {each("0s", "5s")}\ndelay ash {each("0s", "5s")}"
  expect mistake_in("{sample}\n{lines}")
    == Mistake { line_number: 11, problem: :delay_repeated("ash") }
}

test "the fault limit has no default" {
  expect mistake_in(each("", "area ridge ash"))
    == Mistake { line_number: none, problem: :limit_missing }
}

test "damaged text is read or refused, and never panics" (position: u16, new_byte: u8?) {
  var input = copy sample.bytes
  index = Int(position) % input.size
  if new_byte is some(byte) { input[index] = byte } else { input.truncate(index) }
  if mistake_in(input.utf8_lossy()) is some(mistake) {
    expect not mistake.problem.message().is_empty()
  }
}
