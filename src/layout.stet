// The parts that a run's report and a survey have in common.
import unicode
import ./scenario { Scenario }

pub fn heading(plan: Scenario) -> Text {
  needed = (plan.fault_limit + 1).with_noun("independent route", "independent routes")
  standing = if plan.is_within_limit() {
    "within the limit"
  } else {
    "OVER THE LIMIT, so sirens may be fooled"
  }

  "Fault limit {plan.fault_limit}: a siren that can't hear the source needs {needed}.\n"
    + "Faulty relays: {plan.faulty.size}, which is {standing}.\n"
}

// Indents the rows below the title, and lines up their columns.
pub fn section(title: Str, rows: [List<Text>]) -> Text {
  var text = "{title}\n"
  for line in unicode.format_table(rows, []).lines() { text.add("  {line.trim_end()}\n") }
  text
}
