// These tests run the real main on a simulated machine.
import server/scenarios { CommandResult, run_command, write_file }

const healthy = """
  tolerate 1
  area ridge ash dam farm hut
  area valley birch
  link source ash birch
  link dam ash birch farm
  at 0s warning ridge 1 "Leave now"
  """

const healthy_report = """
  Fault limit 1: a siren that can't hear the source needs 2 independent routes.
  Faulty relays: 0, which is within the limit.

  Sirens
    ash    ridge   SOUNDING  sounded warning 1 at 733ms
    dam    ridge   SOUNDING  sounded warning 1 at 1.185s
    farm   ridge   quiet     lacked routes for warning 1
    hut    ridge   quiet     lacked routes for warning 1
    birch  valley  quiet

  Issued at 0s: warning 1 for ridge, "Leave now"
    ash    accepted at 733ms   source > ash
    dam    accepted at 1.185s  source > ash > dam
                               source > birch > dam
    farm   only 1 of 2 routes  source > birch > dam > farm
    hut    never heard it
    birch  accepted at 568ms   source > birch
  """

fn with_tool(scene: fn()) {
  scenarios.run(main, autostart: false, files: [("healthy", healthy)], scene)
}

// The command succeeds, and prints `output` and a newline, which a multi-line string leaves off.
fn expect_output(args: Str, input: Str, output: Str) {
  expect run_command(args, input: input) == CommandResult { stdout: "{output}\n" }
}

// A run, a survey and --links-for all refuse the scenario alike.
fn expect_refusal(input: Str, message: Str) {
  for args in ["", "--survey", "--links-for dam"] {
    expect run_command(args, input: input)
      == CommandResult { exit_code: 1, stderr: "sirens: {message}\n" }
  }
}

test "the report says who sounded, on what evidence, and who lacked routes" with scenarios {
  with_tool(() => {
    expect_output("healthy", "", healthy_report)
    expect_output("", healthy, healthy_report)
  })
}

const garbled: [u8] = embed "../examples/garbled.txt"
const garbled_report: [u8] = embed "../examples/garbled.report"
const late_warning: [u8] = embed "../examples/late-warning.txt"
const late_warning_report: [u8] = embed "../examples/late-warning.report"
const staggered: [u8] = embed "../examples/staggered.txt"
const staggered_report: [u8] = embed "../examples/staggered.report"
const too_many_faults: [u8] = embed "../examples/too-many-faults.txt"
const too_many_faults_report: [u8] = embed "../examples/too-many-faults.report"

test "each example gives the report that's kept beside it" with scenarios {
  (example, report) = each(
    (garbled, garbled_report),
    (late_warning, late_warning_report),
    (staggered, staggered_report),
    (too_many_faults, too_many_faults_report),
  )
  with_tool(() => {
    expect run_command("", input: example.utf8_lossy())
      == CommandResult { stdout: report.utf8_lossy() }
  })
}

test "a siren that can't confirm the cancellation keeps sounding, and says why" with scenarios {
  input = """
    {healthy}
    at 1m cancellation ridge 2 "All clear"
    faulty birch garbles number 1
    """
  with_tool(() => {
    output = run_command("", input: input).stdout
    expect output.lines().first_where(line => line.starts_with("  dam")) is some(row)
      and row.contains("SOUNDING")
      and row.ends_with("lacked routes for cancellation 2")
  })
}

test "a seed repeats its run, and another seed gives another" with scenarios {
  with_tool(() => {
    first = run_command("healthy --seed 7")
    expect first.exit_code == 0 and run_command("healthy --seed 7") == first
    expect run_command("healthy --seed 8").stdout != first.stdout
  })
}

test "a mistake in the scenario exits with 1, and one on the command line with 2" with scenarios {
  with_tool(() => {
    expect_refusal("tolerate 1\nlink source elm", "line 2: no siren named 'elm' is declared above")
    expect_refusal("area ridge ash", "no fault limit is stated, so add a line such as 'tolerate 1'")

    write_file("binary", [u8(0xff)])
    expect run_command("binary")
      == CommandResult { exit_code: 1, stderr: "sirens: the scenario isn't UTF-8 text\n" }
    expect run_command("x")
      == CommandResult { exit_code: 2, stderr: "sirens: \"x\": no such file or folder\n" }
    expect run_command("healthy --seed many").exit_code == 2
  })
}

test "a cancellation can't be numbered below an earlier warning" with scenarios {
  input = """
    tolerate 1
    area ridge ash birch dam
    link source ash birch
    link dam ash birch
    faulty birch holds warnings 5m
    at 0s warning ridge 5 "Leave now"
    at 1m cancellation ridge 1 "All clear"
    """
  message = "line 7: out of order: cancellation 1 for ridge is issued after warning 5"
  with_tool(() => expect_refusal(input, message))
}

test "a new warning can't have the number of an earlier cancellation" with scenarios {
  input = """
    tolerate 1
    area ridge ash
    link source ash
    at 0s warning ridge 1 "Leave now"
    at 1m cancellation ridge 2 "All clear"
    at 1h warning ridge 2 "New fire"
    """
  message = "line 6: out of order: warning 2 for ridge is issued after cancellation 2"
  with_tool(() => expect_refusal(input, message))
}

test "the notice that's issued later is named first, even if it's written first" with scenarios {
  input = """
    tolerate 1
    area ridge ash
    link source ash
    at 1m warning ridge 1 "Leave now"
    at 0s warning ridge 2 "Get ready"
    """
  message = "line 5: out of order: warning 1 for ridge is issued after warning 2"
  with_tool(() => expect_refusal(input, message))
}

test "a notice that clashes with several is set against the topmost" with scenarios {
  input = """
    tolerate 1
    area ridge ash
    link source ash
    at 0s warning ridge 3 Three
    at 0s warning ridge 4 Four
    at 0s warning ridge 1 One
    at 1ms cancellation ridge 2 "All clear"
    """
  message = "line 7: out of order: cancellation 2 for ridge is issued after warning 3"
  with_tool(() => expect_refusal(input, message))
}

test "a repeated notice is refused as a repeat, even if it clashes with one further up"
    with scenarios {
  input = """
    tolerate 1
    area ridge ash
    link source ash
    at 1m cancellation ridge 1 "All clear"
    at 0s warning ridge 1 "Leave now"
    at 1h warning ridge 1 "New fire"
    """
  message = "line 6: the source already issues a notice of this kind, area and number"
  with_tool(() => expect_refusal(input, message))
}

test "notices may be written in any order, skip numbers and be numbered by area" with scenarios {
  input = """
    tolerate 1
    area ridge ash
    area valley birch
    link source ash birch
    at 1h warning ridge 9 "New fire"
    at 1m cancellation ridge 5 "All clear"
    at 0s warning ridge 5 "Leave now"
    at 2h warning valley 1 "Leave now"
    """
  output = """
    Fault limit 1: a siren that can't hear the source needs 2 independent routes.
    Faulty relays: 0, which is within the limit.

    Sirens
      ash    ridge   SOUNDING  sounded warning 5 at 728ms, obeyed cancellation 5 at 1m0.617s, sounded warning 9 at 1h0m0.733s
      birch  valley  SOUNDING  sounded warning 1 at 2h0m0.443s

    Issued at 0s: warning 5 for ridge, "Leave now"
      ash    accepted at 728ms  source > ash
      birch  accepted at 229ms  source > birch

    Issued at 1m0s: cancellation 5 for ridge, "All clear"
      ash    accepted at 1m0.617s  source > ash
      birch  accepted at 1m0.452s  source > birch

    Issued at 1h0m0s: warning 9 for ridge, "New fire"
      ash    accepted at 1h0m0.733s  source > ash
      birch  accepted at 1h0m0.568s  source > birch

    Issued at 2h0m0s: warning 1 for valley, "Leave now"
      ash    accepted at 2h0m0.164s  source > ash
      birch  accepted at 2h0m0.443s  source > birch
    """
  with_tool(() => expect_output("", input, output))
}

test "notices that are issued at the same time are ordered by their numbers" with scenarios {
  input = """
    tolerate 1
    area ridge ash
    link source ash
    at 1m warning ridge 2 "New fire"
    at 60s cancellation ridge 1 "All clear"
    """
  output = """
    Fault limit 1: a siren that can't hear the source needs 2 independent routes.
    Faulty relays: 0, which is within the limit.

    Sirens
      ash  ridge  SOUNDING  obeyed cancellation 1 at 1m0.568s, sounded warning 2 at 1m0.733s

    Issued at 1m0s: warning 2 for ridge, "New fire"
      ash  accepted at 1m0.733s  source > ash

    Issued at 1m0s: cancellation 1 for ridge, "All clear"
      ash  accepted at 1m0.568s  source > ash
    """
  with_tool(() => expect_output("", input, output))
}

test "a forgery may have any number" with scenarios {
  input = """
    tolerate 1
    area ridge ash birch
    link source ash birch
    link ash birch
    at 0s warning ridge 5 "Leave now"
    faulty birch forges at 1m cancellation ridge 1 "All clear"
    """
  output = """
    Fault limit 1: a siren that can't hear the source needs 2 independent routes.
    Faulty relays: 1, which is within the limit.

    Sirens
      ash    ridge  SOUNDING  sounded warning 5 at 733ms
      birch  ridge  faulty

    Issued at 0s: warning 5 for ridge, "Leave now"
      ash  accepted at 733ms  source > ash

    Never issued: cancellation 1 for ridge, "All clear"
      ash  only 1 of 2 routes  source > birch (faulty) > ash
    """
  with_tool(() => expect_output("", input, output))
}

test "a reader that goes away ends the tool with 141" with scenarios {
  with_tool(() => {
    process = scenarios.start_command("healthy")
    process.close_output()
    expect process.wait_for_exit(1m) == 141
  })
}

const district: [u8] = embed "../examples/district.txt"
const district_survey: [u8] = embed "../examples/district.survey"

test "a survey finds the weak sirens, whatever the notices and the seed" with scenarios {
  with_tool(() => {
    expected = CommandResult { stdout: district_survey.utf8_lossy() }
    write_file("district", district)
    expect run_command("--survey district") == expected

    with_notice = "{district.utf8_lossy()}at 0s warning ridge 1 Leave"
    expect run_command("--survey --seed 7", input: with_notice) == expected
  })
}

test "a survey names the bottleneck that cuts off the most, as declared" with scenarios {
  input = """
    tolerate 1
    area ridge hut farm elm dam creek birch ash
    link source ash birch
    link ash dam creek
    link birch elm
    link elm dam
    link creek farm
    link hut dam farm
    at 0s warning ridge 1 "Leave now"
    """
  output = """
    Fault limit 1: a siren that can't hear the source needs 2 independent routes.
    Faulty relays: 0, which is within the limit.
    Further failures to survive: 1.

    Sirens
      hut    ridge  AT RISK  2 of 3 routes, cut off by any 1 of birch ash
      farm   ridge  AT RISK  2 of 3 routes, cut off by any 1 of birch ash
      elm    ridge  AT RISK  2 of 3 routes, cut off by any 1 of birch ash
      dam    ridge  AT RISK  2 of 3 routes, cut off by any 1 of birch ash
      creek  ridge  AT RISK  2 of 3 routes, cut off by any 1 of birch ash
      birch  ridge  direct
      ash    ridge  direct

    Bottlenecks
      birch ash > hut farm elm dam creek
    """
  with_tool(() => expect_output("--survey", input, output))
}

// Each siren on the ridge hears some of the five in the valley, which all hear the source.
const five_relays = """
  tolerate 2
  area valley ash birch creek dam elm
  area ridge farm gully hut inn
  link source ash birch creek dam elm
  link farm ash birch creek dam elm
  link gully ash birch creek dam
  link hut ash birch elm
  link inn ash birch creek
  """

test "groups of one size come in the order of their first sirens" with scenarios {
  output = """
    Fault limit 2: a siren that can't hear the source needs 3 independent routes.
    Faulty relays: 0, which is within the limit.
    Further failures to survive: 2.

    Sirens
      ash    valley  direct
      birch  valley  direct
      creek  valley  direct
      dam    valley  direct
      elm    valley  direct
      farm   ridge   covered
      gully  ridge   AT RISK  4 of 5 routes, cut off by any 2 of ash birch creek dam
      hut    ridge   AT RISK  3 of 5 routes, cut off by any 1 of ash birch elm
      inn    ridge   AT RISK  3 of 5 routes, cut off by any 1 of ash birch creek

    Bottlenecks
      ash birch creek dam > gully
      ash birch elm > hut
      ash birch creek > inn
    """
  with_tool(() => expect_output("--survey", five_relays, output))
}

test "a faulty relay carries no route, and uses up one spare failure" with scenarios {
  input = """
    {five_relays}
    faulty elm holds warnings 5m
    faulty elm hides route
    """
  output = """
    Fault limit 2: a siren that can't hear the source needs 3 independent routes.
    Faulty relays: 1, which is within the limit.
    Further failures to survive: 1.

    Sirens
      ash    valley  direct
      birch  valley  direct
      creek  valley  direct
      dam    valley  direct
      elm    valley  faulty
      farm   ridge   covered
      gully  ridge   covered
      hut    ridge   CUT OFF  2 of 4 routes
      inn    ridge   AT RISK  3 of 4 routes, cut off by any 1 of ash birch creek

    Bottlenecks
      ash birch > hut
      ash birch creek > inn
    """
  with_tool(() => expect_output("--survey", input, output))
}

test "over the limit there's no spare, and with no route no bottleneck" with scenarios {
  input = """
    tolerate 0
    area ridge ash birch creek dam
    link source ash birch
    link creek ash
    link dam birch
    faulty birch hides route
    """
  output = """
    Fault limit 0: a siren that can't hear the source needs 1 independent route.
    Faulty relays: 1, which is OVER THE LIMIT, so sirens may be fooled.
    Further failures to survive: 0.

    Sirens
      ash    ridge  direct
      birch  ridge  faulty
      creek  ridge  covered
      dam    ridge  CUT OFF  0 of 1 routes
    """
  with_tool(() => expect_output("--survey", input, output))
}

test "a survey takes the largest limit" with scenarios {
  input = """
    tolerate 72057594037927936
    area ridge ash
    """
  output = """
    Fault limit 72057594037927936: a siren that can't hear the source needs 72,057,594,037,927,937 independent routes.
    Faulty relays: 0, which is within the limit.
    Further failures to survive: 72057594037927936.

    Sirens
      ash  ridge  CUT OFF  0 of 144115188075855873 routes
    """
  with_tool(() => expect_output("--survey", input, output))
}

test "a survey and --links-for refuse the scenarios that a run does" with scenarios {
  input = each("area ridge ash", "link source elm", "{healthy}\nat 1m warning ridge 0 Leave")
  with_tool(() => {
    refusal = run_command("", input: input)
    expect refusal.exit_code == 1 and run_command("--survey", input: input) == refusal
    expect run_command("--links-for elm", input: input) == refusal
  })
}

const town = """
  tolerate 1
  area valley ash birch creek dam elm
  area ridge farm gully hut inn
  link source ash birch creek
  link ash dam
  link birch elm
  link farm dam elm gully
  link hut gully inn
  link inn creek
  faulty inn silent
  """

fn advice(name: Str, near: Str, far: Str) -> Text {
  "A new link gives {name} another route if it joins\n  one of: {near}\n  to one of: {far}"
}

test "--links-for gives every choice, even for a covered or an unlinked siren" with scenarios {
  with_tool(() => {
    write_file("town", town)
    write_file("district", district)
    expect_output("--links-for farm town", "", advice("farm", "source creek", "farm gully hut"))
    expect_output("--links-for dam district", "", advice("dam", "source", "dam gully hut"))

    others = "source ash birch creek dam farm gully hut"
    expect_output("--links-for inn district", "", advice("inn", others, "inn"))
  })
}

test "--links-for only says so of a faulty or a direct siren" with scenarios {
  with_tool(() => {
    expect_output("--links-for ash", district.utf8_lossy(), "ash hears the source.")
    expect_output("--links-for inn", town, "inn is faulty.")
    expect_output("--links-for ash", "{town}\nfaulty ash hides route", "ash is faulty.")
  })
}

test "--links-for takes any name that a siren can have" with scenarios {
  name = each("-north", "Mühle")
  input = "tolerate 0\narea ridge {name}"
  with_tool(() => expect_output("--links-for {name}", input, advice(name, "source", name)))
}

test "a name that isn't a siren's exits with 2, and so do both options together" with scenarios {
  with_tool(() => {
    for name in ["source", "ridge", "Farm"] {
      expect run_command("--links-for {name}", input: district.utf8_lossy())
        == CommandResult { exit_code: 2, stderr: "sirens: no siren named '{name}'\n" }
    }

    expect run_command("healthy --survey --links-for dam") == CommandResult {
      exit_code: 2,
      stderr: "sirens: --survey and --links-for can't be used together (see --help)\n",
    }
  })
}

const hamlet = """
  tolerate 1
  area valley ash birch
  area ridge dam farm
  link source ash birch
  link dam ash birch farm
  """

test "a wrong delay is refused, and the message for an unknown line offers delay" with scenarios {
  with_tool(() => {
    expect_refusal(
      "{hamlet}\ndelay dam 30s\ndelay farm 30s\ndelay dam 30s",
      "line 8: dam already has a delay",
    )
    expect_refusal("{hamlet}\ndelay source 5s", "line 6: no siren named 'source' is declared above")
    expect_refusal("{hamlet}\ndelay dam farm 30s", "line 6: expected delay SIREN TIME")
    expect_refusal(
      "{hamlet}\nwait dam 30s",
      "line 6: expected a line that begins with tolerate, area, link, at, faulty or delay",
    )
  })
}

test "a survey and --links-for answer as they would without delays" with scenarios {
  input = "{hamlet}\ndelay ash 10s\ndelay dam 30s"
  output = """
    Fault limit 1: a siren that can't hear the source needs 2 independent routes.
    Faulty relays: 0, which is within the limit.
    Further failures to survive: 1.

    Sirens
      ash    valley  direct
      birch  valley  direct
      dam    ridge   AT RISK  2 of 3 routes, cut off by any 1 of ash birch
      farm   ridge   CUT OFF  1 of 3 routes

    Bottlenecks
      ash birch > dam
      dam > farm
    """
  with_tool(() => {
    expect_output("--survey", input, output)
    prompt = run_command("--links-for farm", input: hamlet)
    expect prompt.exit_code == 0 and run_command("--links-for farm", input: input) == prompt
  })
}

test "a siren sounds its delay after it accepts a warning" with scenarios {
  input = """
    tolerate 1
    area ridge ash birch dam farm
    delay ash 10s
    link source ash birch
    link dam ash birch farm
    at 0s warning ridge 1 "Leave now"
    delay birch 0s
    delay dam 30s
    delay farm 1m
    """
  output = """
    Fault limit 1: a siren that can't hear the source needs 2 independent routes.
    Faulty relays: 0, which is within the limit.

    Sirens
      ash    ridge  SOUNDING  sounded warning 1 at 10.733s
      birch  ridge  SOUNDING  sounded warning 1 at 568ms
      dam    ridge  SOUNDING  sounded warning 1 at 31.185s
      farm   ridge  quiet     lacked routes for warning 1

    Issued at 0s: warning 1 for ridge, "Leave now"
      ash    accepted at 733ms   source > ash
      birch  accepted at 568ms   source > birch
      dam    accepted at 1.185s  source > ash > dam
                                 source > birch > dam
      farm   only 1 of 2 routes  source > birch > dam > farm
    """
  with_tool(() => expect_output("", input, output))
}

test "neither relaying nor a cancellation waits" with scenarios {
  input = """
    {hamlet}
    delay dam 30s
    delay ash 1h
    at 0s warning ridge 1 "Leave now"
    at 2h cancellation ridge 1 "All clear"
    """
  output = """
    Fault limit 1: a siren that can't hear the source needs 2 independent routes.
    Faulty relays: 0, which is within the limit.

    Sirens
      ash    valley  quiet
      birch  valley  quiet
      dam    ridge   quiet  sounded warning 1 at 31.617s, obeyed cancellation 1 at 2h0m1.588s
      farm   ridge   quiet  lacked routes for warning 1, lacked routes for cancellation 1

    Issued at 0s: warning 1 for ridge, "Leave now"
      ash    accepted at 731ms   source > ash
      birch  accepted at 351ms   source > birch
      dam    accepted at 1.617s  source > ash > dam
                                 source > birch > dam
      farm   only 1 of 2 routes  source > birch > dam > farm

    Issued at 2h0m0s: cancellation 1 for ridge, "All clear"
      ash    accepted at 2h0m0.856s  source > ash
      birch  accepted at 2h0m0.983s  source > birch
      dam    accepted at 2h0m1.588s  source > ash > dam
                                     source > birch > dam
      farm   only 1 of 2 routes      source > ash > dam > farm
    """
  with_tool(() => expect_output("--seed 7", input, output))
}

test "each warning waits in full, even if the horn is already going" with scenarios {
  input = """
    tolerate 0
    area ridge dam
    link source dam
    delay dam 45s
    at 0s warning ridge 1 "Watch and act"
    at 20s warning ridge 2 "Leave now"
    at 5m warning ridge 3 "Take shelter"
    """
  output = """
    Fault limit 0: a siren that can't hear the source needs 1 independent route.
    Faulty relays: 0, which is within the limit.

    Sirens
      dam  ridge  SOUNDING  sounded warning 1 at 45.733s, sounded warning 2 at 1m5.568s, sounded warning 3 at 5m45.617s

    Issued at 0s: warning 1 for ridge, "Watch and act"
      dam  accepted at 733ms  source > dam

    Issued at 20s: warning 2 for ridge, "Leave now"
      dam  accepted at 20.568s  source > dam

    Issued at 5m0s: warning 3 for ridge, "Take shelter"
      dam  accepted at 5m0.617s  source > dam
    """
  with_tool(() => expect_output("", input, output))
}

test "events come in the order of their times, and a faulty siren's delay is unused"
    with scenarios {
  input = """
    {hamlet}
    delay dam 2m
    delay birch 5s
    faulty birch holds warnings 1s
    at 0s warning ridge 1 "Watch and act"
    at 0s warning ridge 2 "Leave now"
    """
  output = """
    Fault limit 1: a siren that can't hear the source needs 2 independent routes.
    Faulty relays: 1, which is within the limit.

    Sirens
      ash    valley  quiet
      birch  valley  faulty
      dam    ridge   SOUNDING  ignored outdated warning 1 at 2.301s, sounded warning 2 at 2m1.496s
      farm   ridge   quiet     lacked routes for warning 1, lacked routes for warning 2

    Issued at 0s: warning 1 for ridge, "Watch and act"
      ash   accepted at 791ms   source > ash
      dam   accepted at 2.301s  source > ash > dam
                                source > birch (faulty) > dam
      farm  only 1 of 2 routes  source > ash > dam > farm

    Issued at 0s: warning 2 for ridge, "Leave now"
      ash   accepted at 891ms   source > ash
      dam   accepted at 1.496s  source > ash > dam
                                source > birch (faulty) > dam
      farm  only 1 of 2 routes  source > ash > dam > farm
    """
  with_tool(() => expect_output("--seed 6", input, output))
}

test "a cancellation stops the horn at once, though a newer warning is waiting" with scenarios {
  input = """
    tolerate 0
    area ridge dam
    link source dam
    delay dam 30s
    at 0s warning ridge 1 "Leave now"
    at 1m warning ridge 2 "Shelter"
    at 1m cancellation ridge 1 "All clear"
    """
  output = """
    Fault limit 0: a siren that can't hear the source needs 1 independent route.
    Faulty relays: 0, which is within the limit.

    Sirens
      dam  ridge  SOUNDING  sounded warning 1 at 30.733s, obeyed cancellation 1 at 1m0.617s, sounded warning 2 at 1m30.568s

    Issued at 0s: warning 1 for ridge, "Leave now"
      dam  accepted at 733ms  source > dam

    Issued at 1m0s: warning 2 for ridge, "Shelter"
      dam  accepted at 1m0.568s  source > dam

    Issued at 1m0s: cancellation 1 for ridge, "All clear"
      dam  accepted at 1m0.617s  source > dam
    """
  with_tool(() => expect_output("", input, output))
}

test "an outdated cancellation is ignored wherever it stops no horn" with scenarios {
  input = """
    tolerate 0
    area ridge ash birch creek dam
    link source ash birch creek dam
    at 0s warning ridge 1 "Leave now"
    at 1m warning ridge 3 "Shelter"
    at 1m cancellation ridge 2 "All clear"
    delay birch 1ms
    delay creek 30s
    delay dam 5m
    """
  output = """
    Fault limit 0: a siren that can't hear the source needs 1 independent route.
    Faulty relays: 0, which is within the limit.

    Sirens
      ash    ridge  SOUNDING  sounded warning 1 at 994ms, sounded warning 3 at 1m0.101s, ignored outdated cancellation 2 at 1m0.622s
      birch  ridge  SOUNDING  sounded warning 1 at 216ms, sounded warning 3 at 1m0.4s, ignored outdated cancellation 2 at 1m0.484s
      creek  ridge  SOUNDING  sounded warning 1 at 30.171s, obeyed cancellation 2 at 1m0.946s, sounded warning 3 at 1m30.204s
      dam    ridge  SOUNDING  ignored outdated cancellation 2 at 1m0.621s, sounded warning 3 at 6m0.577s

    Issued at 0s: warning 1 for ridge, "Leave now"
      ash    accepted at 994ms  source > ash
      birch  accepted at 215ms  source > birch
      creek  accepted at 171ms  source > creek
      dam    accepted at 207ms  source > dam

    Issued at 1m0s: warning 3 for ridge, "Shelter"
      ash    accepted at 1m0.101s  source > ash
      birch  accepted at 1m0.399s  source > birch
      creek  accepted at 1m0.204s  source > creek
      dam    accepted at 1m0.577s  source > dam

    Issued at 1m0s: cancellation 2 for ridge, "All clear"
      ash    accepted at 1m0.622s  source > ash
      birch  accepted at 1m0.484s  source > birch
      creek  accepted at 1m0.946s  source > creek
      dam    accepted at 1m0.621s  source > dam
    """
  with_tool(() => expect_output("--seed 22", input, output))
}

test "a horn is stopped only once, and on a tie the wait ends first" with scenarios {
  input = """
    tolerate 0
    area ridge ash birch creek dam
    link source ash birch creek dam
    at 0s warning ridge 1 "Leave now"
    at 1m warning ridge 3 "Shelter"
    at 1m cancellation ridge 1 "All clear"
    at 1m cancellation ridge 2 "All clear"
    delay ash 289ms
    delay birch 374ms
    delay creek 30s
    delay dam 60156ms
    """
  output = """
    Fault limit 0: a siren that can't hear the source needs 1 independent route.
    Faulty relays: 0, which is within the limit.

    Sirens
      ash    ridge  SOUNDING  sounded warning 1 at 990ms, sounded warning 3 at 1m0.396s, ignored outdated cancellation 2 at 1m0.396s, ignored outdated cancellation 1 at 1m0.416s
      birch  ridge  SOUNDING  sounded warning 1 at 660ms, obeyed cancellation 2 at 1m0.523s, sounded warning 3 at 1m0.524s, ignored outdated cancellation 1 at 1m0.909s
      creek  ridge  SOUNDING  sounded warning 1 at 30.422s, obeyed cancellation 2 at 1m0.548s, ignored outdated cancellation 1 at 1m0.931s, sounded warning 3 at 1m30.537s
      dam    ridge  SOUNDING  sounded warning 1 at 1m0.36s, obeyed cancellation 2 at 1m0.36s, ignored outdated cancellation 1 at 1m0.654s, sounded warning 3 at 2m0.308s

    Issued at 0s: warning 1 for ridge, "Leave now"
      ash    accepted at 701ms  source > ash
      birch  accepted at 286ms  source > birch
      creek  accepted at 422ms  source > creek
      dam    accepted at 204ms  source > dam

    Issued at 1m0s: warning 3 for ridge, "Shelter"
      ash    accepted at 1m0.107s  source > ash
      birch  accepted at 1m0.15s   source > birch
      creek  accepted at 1m0.537s  source > creek
      dam    accepted at 1m0.152s  source > dam

    Issued at 1m0s: cancellation 1 for ridge, "All clear"
      ash    accepted at 1m0.416s  source > ash
      birch  accepted at 1m0.909s  source > birch
      creek  accepted at 1m0.931s  source > creek
      dam    accepted at 1m0.654s  source > dam

    Issued at 1m0s: cancellation 2 for ridge, "All clear"
      ash    accepted at 1m0.396s  source > ash
      birch  accepted at 1m0.523s  source > birch
      creek  accepted at 1m0.548s  source > creek
      dam    accepted at 1m0.36s   source > dam
    """
  with_tool(() => expect_output("--seed 166", input, output))
}

test "a lone carriage return can't hide a warning in a comment" with scenarios {
  input = """
    tolerate 0
    area ridge dam
    link source dam
    # The fire\rat 0s warning ridge 1 "Leave now"
    """
  message = "line 4: a carriage return is in the middle of the line"
  with_tool(() => expect_refusal("{input}\n", message))
}

test "a lone carriage return can't run two lines together" with scenarios {
  input = "tolerate 0\r\narea ridge dam\rarea valley farm\r\nlink source dam farm\r\n"
  message = "line 2: a carriage return is in the middle of the line"
  with_tool(() => expect_refusal(input, message))
}

test "an unseen space can't put a siren in an area of its own" with scenarios {
  area = each("ridge\u{a0}", "\"ridge \"")
  input = """
    tolerate 0
    area ridge dam
    link source dam
    area {area} farm
    link source farm
    at 0s warning ridge 1 "Leave now"
    """
  message = "line 4: an area's name can't begin or end with a space"
  with_tool(() => expect_refusal("{input}\n", message))
}

test "lines may end in carriage returns, and texts and garbled areas in spaces" with scenarios {
  input = """
    tolerate 1\r
    # The fire\r
    area "north ridge" dam farm\r\r
    link source dam farm\r
    link dam farm\r
    faulty farm garbles area "north ridge "\r
    at 0s warning "north ridge" 1 " Leave now "\r
    """
  output = """
    Fault limit 1: a siren that can't hear the source needs 2 independent routes.
    Faulty relays: 1, which is within the limit.

    Sirens
      dam   north ridge  SOUNDING  sounded warning 1 at 733ms
      farm  north ridge  faulty

    Issued at 0s: warning 1 for north ridge, " Leave now "
      dam  accepted at 733ms  source > dam

    Never issued: warning 1 for north ridge , " Leave now "
      dam  only 1 of 2 routes  source > farm (faulty) > dam
    """
  with_tool(() => expect_output("", input, output))
}
