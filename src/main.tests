// These tests run the real main on a simulated machine.
import server/scenarios { CommandResult, run_command, write_file }

const healthy = """
  tolerate 1
  area ridge ash dam farm hut
  area valley birch
  link source ash birch
  link dam ash birch farm
  at 0s warning ridge 1 "Leave now"
  """

const healthy_report = """
  Fault limit 1: a siren that can't hear the source needs 2 independent routes.

  Sirens
    ash    ridge   SOUNDING  sounded at 733ms
    dam    ridge   SOUNDING  sounded at 1.185s
    farm   ridge   quiet     lacked routes for warning 1
    hut    ridge   quiet     lacked routes for warning 1
    birch  valley  quiet

  Issued at 0s: warning 1 for ridge, "Leave now"
    ash    accepted at 733ms   source > ash
    dam    accepted at 1.185s  source > ash > dam
                               source > birch > dam
    farm   only 1 of 2 routes  source > birch > dam > farm
    hut    never heard it
    birch  accepted at 568ms   source > birch
  """

fn with_tool(scene: fn()) {
  scenarios.run(main, autostart: false, files: [("healthy", healthy)], scene)
}

test "the report says who sounded, on what evidence, and who lacked routes" with scenarios {
  with_tool(() => {
    expect run_command("healthy") == CommandResult { stdout: "{healthy_report}\n" }
    expect run_command("", input: healthy) == CommandResult { stdout: "{healthy_report}\n" }
  })
}

test "a seed repeats its run, and another seed gives another" with scenarios {
  with_tool(() => {
    first = run_command("healthy --seed 7")
    expect first.exit_code == 0 and run_command("healthy --seed 7") == first
    expect run_command("healthy --seed 8").stdout != first.stdout
  })
}

test "a mistake in the scenario exits with 1, and one on the command line with 2" with scenarios {
  with_tool(() => {
    expect run_command("", input: "tolerate 1\nlink source elm") == CommandResult {
      exit_code: 1,
      stderr: "sirens: line 2: no siren named 'elm' is declared above\n",
    }

    write_file("binary", [u8(0xff)])
    expect run_command("binary")
      == CommandResult { exit_code: 1, stderr: "sirens: the scenario isn't UTF-8 text\n" }
    expect run_command("x")
      == CommandResult { exit_code: 2, stderr: "sirens: \"x\": no such file or folder\n" }
    expect run_command("healthy --seed many").exit_code == 2
  })
}

test "a reader that goes away ends the tool with 141" with scenarios {
  with_tool(() => {
    process = scenarios.start_command("healthy")
    process.close_output()
    expect process.wait_for_exit(1m) == 141
  })
}
