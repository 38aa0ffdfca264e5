// sirens [FILE] [--seed N] [--survey | --links-for NAME]
import cli
import io
import system
import ./network
import ./report
import ./scenario_file
import ./survey
import ./survey_report

// Simulates a network of warning sirens, and reports which of them sounded and on what evidence.
data Options {
  file: cli.File?,  // the scenario, which is otherwise read from standard input
  seed: Int = 1,  // decides the radio delays, so the same seed gives the same run
  survey: Bool,  // simulate nothing, and say which sirens are weak and which relays they depend on
  links_for: cli.AnyText?,  // simulate nothing, and say which new links give a siren another route
}

Options is cli.Cli { file as "FILE", links_for as "--links-for NAME" }

// In any scenario that the command runs, an older notice never wins over a newer one.
claim before report.describe(plan, sirens) { network.follow_the_order_of_issue(plan, sirens) }

// Every verdict that it prints is the one that the siren's routes call for.
claim before survey_report.describe(plan, verdicts) { survey.are_right(plan, verdicts) }

// Prints the message on standard error, and returns the code.
fn report_error(exit_code: u8, message: Str) -> u8 {
  io.report(exit_code, "sirens: {system.unquoted_line(message)}")
}

fn main() -> u8 {
  options = cli.read<Options>("sirens") catch e { return cli.report(e) }
  if options.survey and options.links_for is not none {
    return cli.report(cli.invalid("sirens", "--survey and --links-for can't be used together"))
  }

  input = io.reader_or_stdin(options.file?.path()).read_all() catch e {
    return report_error(2, "{e}")
  }

  text = input.utf8() else return report_error(1, "the scenario isn't UTF-8 text")
  plan = scenario_file.parse(text) catch mistake {
    place = if mistake.line_number is some(number) { "line {number}: " } else { "" }
    return report_error(1, "{place}{mistake.problem.message()}")
  }

  output = if options.survey {
    survey_report.describe(plan, survey.judge_all(plan))
  } else if options.links_for?.text() is some(name) {
    id = plan.sites.find_where(site => site.name == name)
      else return report_error(2, "no siren named '{name}'")

    survey_report.describe_advice(plan, id, survey.advise(plan, id))
  } else {
    report.describe(plan, network.run(plan, options.seed))
  }

  io.with_stdout(print => print(output)) catch e {
    return report_error(3, "the report is incomplete: {e}")
  }

  0
}
