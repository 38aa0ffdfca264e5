// These tests run the real main on a simulated machine. This file has the tests of the command
// line, and what's shared with those in command/, which has a file for each other subject.
import server/scenarios { CommandResult, run_command, write_file }

pub const healthy = """
  tolerate 1
  area ridge ash dam farm hut
  area valley birch
  link source ash birch
  link dam ash birch farm
  at 0s warning ridge 1 "Leave now"
  """

pub const hamlet = """
  tolerate 1
  area valley ash birch
  area ridge dam farm
  link source ash birch
  link dam ash birch farm
  """

pub const district: [u8] = embed "../examples/district.txt"

pub fn with_tool(scene: fn()) {
  scenarios.run(main, autostart: false, files: [("healthy", healthy)], scene)
}

// The command succeeds, and prints `output` and a newline, which a multi-line string leaves off.
pub fn expect_output(args: Str, input: Str, output: Str) {
  expect run_command(args, input: input) == CommandResult { stdout: "{output}\n" }
}

// A run, a survey and --links-for all refuse the scenario alike.
pub fn expect_refusal(input: Str, message: Str) {
  for args in ["", "--survey", "--links-for dam"] {
    expect run_command(args, input: input)
      == CommandResult { exit_code: 1, stderr: "sirens: {message}\n" }
  }
}

test "a seed repeats its run, and another seed gives another" with scenarios {
  with_tool(() => {
    first = run_command("healthy --seed 7")
    expect first.exit_code == 0 and run_command("healthy --seed 7") == first
    expect run_command("healthy --seed 8").stdout != first.stdout
  })
}

test "a mistake in the scenario exits with 1, and one on the command line with 2" with scenarios {
  with_tool(() => {
    expect_refusal("tolerate 1\nlink source elm", "line 2: no siren named 'elm' is declared above")
    expect_refusal("area ridge ash", "no fault limit is stated, so add a line such as 'tolerate 1'")

    write_file("binary", [u8(0xff)])
    expect run_command("binary")
      == CommandResult { exit_code: 1, stderr: "sirens: the scenario isn't UTF-8 text\n" }
    expect run_command("x")
      == CommandResult { exit_code: 2, stderr: "sirens: \"x\": no such file or folder\n" }
    expect run_command("healthy --seed many").exit_code == 2
  })
}

test "a reader that goes away ends the tool with 141" with scenarios {
  with_tool(() => {
    process = scenarios.start_command("healthy")
    process.close_output()
    expect process.wait_for_exit(1m) == 141
  })
}
