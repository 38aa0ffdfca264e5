// Reads a scenario from its text. README.md describes the format.
import shlex
import time
import unicode
import ./fault { Fault }
import ./notice { Kind, Notice }
import ./route { RelayId }
import ./scenario { Scenario, Scheduled, Site, numbers_agree_with_times, source_name }

pub type Problem =
  | stray_carriage_return
  | open_quote
  | unprintable
  | expected(Text)
  | padded_area
  | bad_name(Text)
  | bad_number(Text)
  | bad_time(Text)
  | name_taken(Text)
  | unknown_siren(Text)
  | unknown_area(Text)
  | linked_to_itself
  | faulty_source
  | number_reused
  | out_of_order(later: Notice, earlier: Notice)
  | delay_repeated(Text)
  | limit_repeated
  | limit_missing

pub fn Problem.message(self) -> Text {
  match self {
    :stray_carriage_return => "a carriage return is in the middle of the line"
    :open_quote => "a quote or an escape is left open"
    :unprintable => "a word has a control character in it"
    :expected(form) => "expected {form}"
    :padded_area => "an area's name can't begin or end with a space"
    :bad_name(word) => "'{word}' can't be a name, which is one word without '>'"
    :bad_number(word) => "'{word}' isn't a whole number, or is out of range"
    :bad_time(word) => "'{word}' isn't a time such as 0s, 250ms or 5m"
    :name_taken(name) => "the name '{name}' is taken"
    :unknown_siren(name) => "no siren named '{name}' is declared above"
    :unknown_area(name) => "no area named '{name}' is declared above"
    :linked_to_itself => "nothing can be linked to itself"
    :faulty_source => "the source is trusted, so it can't be faulty"
    :number_reused => "the source already issues a notice of this kind, area and number"
    :out_of_order(later, earlier) =>
      "out of order: {later.label()} for {later.area} is issued after {earlier.label()}"
    :delay_repeated(name) => "{name} already has a delay"
    :limit_repeated => "the fault limit is already stated"
    :limit_missing => "no fault limit is stated, so add a line such as 'tolerate 1'"
  }
}

pub data Mistake { line_number: Int?, problem: Problem }

// A scenario as far as it's been read. The limit may be stated on any line, so it may not have one
// yet.
type Draft {
  fault_limit: Size? = none,
  sites: List<Site> = [],
  source_neighbors: List<RelayId> = [],
  issues: List<Scheduled> = [],
  faulty: Map<RelayId, List<Fault>> = Map(),
  delays: Map<RelayId, Duration> = Map(),
}

// Only the first mistake is reported, so users see the order of the checks. Lines are read from the
// top. Within a line, its characters are checked first, then the shape of its statement, and then
// its words, in the order of the steps in the `read_` function for that statement.
pub fn parse(text: Str) -> Scenario {
  claim if succeeds { numbers_agree_with_times(result.issues) }

  // Sirens whose areas look alike, but for the spaces around them, are in the same area.
  claim if succeeds {
    every one in result.sites {
      every other in result.sites {
        if unicode.trim(one.area) == unicode.trim(other.area) { one.area == other.area }
      }
    }
  }

  var draft = Draft {}
  for index, line in text.trim_prefix("\u{feff}").lines() {
    invariant have_trimmed_areas(draft.sites)

    draft.read_statement(words_of(line)) catch problem {
      fail Mistake { line_number: index + 1, problem }
    }
  }

  Draft { fault_limit: stated_limit, sites, source_neighbors, issues, faulty, delays } = take draft
  fault_limit = stated_limit else fail Mistake { line_number: none, problem: :limit_missing }
  Scenario { fault_limit, sites, source_neighbors, issues, faulty, delays }
}

spec fn have_trimmed_areas(sites: [Site]) -> Bool {
  every site in sites { unicode.trim(site.area) == site.area }
}

fn words_of(line: Str) -> List<Text> {
  // An editor may show it as a line break, but shlex takes it for a blank or part of a comment.
  if line.trim_end_chars("\r").has('\r') { fail Problem.stray_carriage_return }

  words = shlex.split(line, skip_comments: true) else fail Problem.open_quote

  // Any word may be printed later, in the report or in a message.
  if words.any(word => word.chars.any(c => c.is_unsafe_to_print())) { fail Problem.unprintable }
  words
}

fn Draft.read_statement(edit self, words: [Text]) {
  claim if numbers_agree_with_times(old @issues) { numbers_agree_with_times(@issues) }
  claim if have_trimmed_areas(old @sites) { have_trimmed_areas(@sites) }

  keyword = words.first() else return
  match keyword {
    "tolerate" => @read_limit(words)
    "area" => @read_area(words)
    "link" => @read_links(words)
    "at" => @add_issue(read_scheduled(words))
    "faulty" => @read_faulty(words)
    "delay" => @read_delay(words)
    else =>
      fail Problem.expected("a line that begins with tolerate, area, link, at, faulty or delay")
  }
}

fn Draft.read_limit(edit self, words: [Text]) {
  [_, limit] = words else fail Problem.expected("tolerate COUNT")
  if @fault_limit is not none { fail Problem.limit_repeated }
  @fault_limit = Size.of(read_number(limit)) else fail Problem.bad_number(limit)
}

fn Draft.read_area(edit self, words: [Text]) {
  [_, area, _, ..] = words else fail Problem.expected("area AREA SIREN...")
  if unicode.trim(area) != area { fail Problem.padded_area }
  for name in words[2..] { @add_site(name, area) }
}

fn Draft.read_links(edit self, words: [Text]) {
  [_, from, _, ..] = words else fail Problem.expected("link NAME NEIGHBOR...")
  for to in words[2..] { @add_link(from, to) }
}

fn Draft.read_faulty(edit self, words: [Text]) {
  [_, name, ..] = words else fail Problem.expected("faulty SIREN FAULT")
  fault = read_fault(words[2..])
  if name == source_name { fail Problem.faulty_source }
  id = @find_siren(name)
  @faulty.get_or_insert(id, []).push(fault)
}

fn Draft.read_delay(edit self, words: [Text]) {
  [_, name, length] = words else fail Problem.expected("delay SIREN TIME")
  delay = read_time(length)
  id = @find_siren(name)
  if @delays.has(id) { fail Problem.delay_repeated(name) }
  @delays[id] = delay
}

fn Draft.add_site(edit self, name: Str, area: Str) {
  // The report writes a route as its names with '>' between them.
  if name.is_empty() or name.chars.any(c => c.is_space() or c == '>') {
    fail Problem.bad_name(name)
  }

  if name == source_name or @sites.any(site => site.name == name) { fail Problem.name_taken(name) }
  @sites.push(Site { name, area })
}

fn Draft.add_link(edit self, from: Str, to: Str) {
  if from == to { fail Problem.linked_to_itself }
  if from == source_name or to == source_name {
    neighbor = @find_siren(if from == source_name { to } else { from })
    @source_neighbors.push_unique(neighbor)
    return
  }

  (one, other) = (@find_siren(from), @find_siren(to))
  @sites[one].neighbors.push_unique(other)
  @sites[other].neighbors.push_unique(one)
}

fn Draft.add_issue(edit self, take issue: Scheduled) {
  claim if fails :out_of_order(_, _) { not numbers_agree_with_times(old @issues + [old issue]) }

  Notice { kind, area, number, .. } = issue.notice
  if not @sites.any(site => site.area == area) { fail Problem.unknown_area(area) }

  // Neither of two such notices would supersede the other, so sirens could end up disagreeing.
  for earlier in @issues {
    if earlier.notice.number == number
        and earlier.notice.kind == kind
        and earlier.notice.area == area {
      fail Problem.number_reused
    }
  }

  // This loop is separate, so that a repeat is refused as one even if it also clashes further up.
  for above in @issues {
    check_order(issue, above)
    check_order(above, issue)
  }

  @issues.push(issue)
}

// Sirens go by numbers alone, so a notice has to supersede those that its area was sent before.
fn check_order(one: Scheduled, other: Scheduled) {
  // This runs for every pair, and most can be let through without comparing their areas' names.
  if one.at <= other.at or one.notice.number > other.notice.number { return }
  if one.notice.area == other.notice.area and not one.notice.supersedes(other.notice) {
    fail Problem.out_of_order(one.notice, other.notice)
  }
}

fn Draft.find_siren(self, name: Str) -> RelayId {
  @sites.find_where(site => site.name == name) else fail Problem.unknown_siren(name)
}

fn read_fault(words: [Text]) -> Fault {
  match words {
    ["silent"] => :silent
    ["garbles", "text", text] => :garbles_text(text)
    ["garbles", "area", area] => :garbles_area(area)
    ["garbles", "number", number] => :garbles_number(read_number(number))
    ["garbles", "kind", kind] => :garbles_kind(read_kind(kind))
    ["garbles", ..] => fail Problem.expected("garbles text|area|number|kind VALUE")
    ["hides", "route"] => :hides_route
    ["holds", "warnings", delay] => :holds_warnings(read_time(delay))
    ["forges", ..] => {
      forgery = read_scheduled(words[1..])
      :forges(forgery.at, forgery.notice)
    }
    else => fail Problem.expected("silent, garbles, hides route, holds warnings TIME or forges")
  }
}

fn read_scheduled(words: [Text]) -> Scheduled {
  ["at", at, kind, area, number, text] =
    words else fail Problem.expected("at TIME warning|cancellation AREA NUMBER \"TEXT\"")

  Scheduled {
    at: read_time(at),
    notice: Notice { kind: read_kind(kind), area, number: read_number(number), text },
  }
}

fn read_kind(word: Str) -> Kind {
  Kind.from_name(word) else fail Problem.expected("warning or cancellation, not '{word}'")
}

fn read_number(word: Str) -> Int {
  if word.to_int() is some(number) and number >= 0 { return number }
  fail Problem.bad_number(word)
}

fn read_time(word: Str) -> Duration {
  if time.parse_duration(word) is some(length) and length >= 0s { return length }
  fail Problem.bad_time(word)
}
