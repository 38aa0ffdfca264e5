// What the command reports of a run without delays.
import server/scenarios { CommandResult, run_command }
import ../main { expect_output, healthy, with_tool }

const garbled: [u8] = embed "../../examples/garbled.txt"
const garbled_report: [u8] = embed "../../examples/garbled.report"
const late_warning: [u8] = embed "../../examples/late-warning.txt"
const late_warning_report: [u8] = embed "../../examples/late-warning.report"
const staggered: [u8] = embed "../../examples/staggered.txt"
const staggered_report: [u8] = embed "../../examples/staggered.report"
const too_many_faults: [u8] = embed "../../examples/too-many-faults.txt"
const too_many_faults_report: [u8] = embed "../../examples/too-many-faults.report"

const healthy_report = """
  Fault limit 1: a siren that can't hear the source needs 2 independent routes.
  Faulty relays: 0, which is within the limit.

  Sirens
    ash    ridge   SOUNDING  sounded warning 1 at 733ms
    dam    ridge   SOUNDING  sounded warning 1 at 1.185s
    farm   ridge   quiet     lacked routes for warning 1
    hut    ridge   quiet     lacked routes for warning 1
    birch  valley  quiet

  Issued at 0s: warning 1 for ridge, "Leave now"
    ash    accepted at 733ms   source > ash
    dam    accepted at 1.185s  source > ash > dam
                               source > birch > dam
    farm   only 1 of 2 routes  source > birch > dam > farm
    hut    never heard it
    birch  accepted at 568ms   source > birch
  """

test "the report says who sounded, on what evidence, and who lacked routes" with scenarios {
  with_tool(() => {
    expect_output("healthy", "", healthy_report)
    expect_output("", healthy, healthy_report)
  })
}

test "each example gives the report that's kept beside it" with scenarios {
  (example, report) = each(
    (garbled, garbled_report),
    (late_warning, late_warning_report),
    (staggered, staggered_report),
    (too_many_faults, too_many_faults_report),
  )
  with_tool(() => {
    expect run_command("", input: example.utf8_lossy())
      == CommandResult { stdout: report.utf8_lossy() }
  })
}

test "a siren that can't confirm the cancellation keeps sounding, and says why" with scenarios {
  input = """
    {healthy}
    at 1m cancellation ridge 2 "All clear"
    faulty birch garbles number 1
    """
  with_tool(() => {
    output = run_command("", input: input).stdout
    expect output.lines().first_where(line => line.starts_with("  dam")) is some(row)
      and row.contains("SOUNDING")
      and row.ends_with("lacked routes for cancellation 2")
  })
}

test "notices may be written in any order, skip numbers and be numbered by area" with scenarios {
  input = """
    tolerate 1
    area ridge ash
    area valley birch
    link source ash birch
    at 1h warning ridge 9 "New fire"
    at 1m cancellation ridge 5 "All clear"
    at 0s warning ridge 5 "Leave now"
    at 2h warning valley 1 "Leave now"
    """
  output = """
    Fault limit 1: a siren that can't hear the source needs 2 independent routes.
    Faulty relays: 0, which is within the limit.

    Sirens
      ash    ridge   SOUNDING  sounded warning 5 at 728ms, obeyed cancellation 5 at 1m0.617s, sounded warning 9 at 1h0m0.733s
      birch  valley  SOUNDING  sounded warning 1 at 2h0m0.443s

    Issued at 0s: warning 5 for ridge, "Leave now"
      ash    accepted at 728ms  source > ash
      birch  accepted at 229ms  source > birch

    Issued at 1m0s: cancellation 5 for ridge, "All clear"
      ash    accepted at 1m0.617s  source > ash
      birch  accepted at 1m0.452s  source > birch

    Issued at 1h0m0s: warning 9 for ridge, "New fire"
      ash    accepted at 1h0m0.733s  source > ash
      birch  accepted at 1h0m0.568s  source > birch

    Issued at 2h0m0s: warning 1 for valley, "Leave now"
      ash    accepted at 2h0m0.164s  source > ash
      birch  accepted at 2h0m0.443s  source > birch
    """
  with_tool(() => expect_output("", input, output))
}

test "notices that are issued at the same time are ordered by their numbers" with scenarios {
  input = """
    tolerate 1
    area ridge ash
    link source ash
    at 1m warning ridge 2 "New fire"
    at 60s cancellation ridge 1 "All clear"
    """
  output = """
    Fault limit 1: a siren that can't hear the source needs 2 independent routes.
    Faulty relays: 0, which is within the limit.

    Sirens
      ash  ridge  SOUNDING  obeyed cancellation 1 at 1m0.568s, sounded warning 2 at 1m0.733s

    Issued at 1m0s: warning 2 for ridge, "New fire"
      ash  accepted at 1m0.733s  source > ash

    Issued at 1m0s: cancellation 1 for ridge, "All clear"
      ash  accepted at 1m0.568s  source > ash
    """
  with_tool(() => expect_output("", input, output))
}

test "a new warning with a cancellation's time and number is cancelled by it" with scenarios {
  input = """
    tolerate 0
    area ridge dam
    link source dam
    at 0s warning ridge 1 "Leave now"
    at 1h cancellation ridge 2 "All clear"
    at 1h warning ridge 2 "New fire"
    """
  output = """
    Fault limit 0: a siren that can't hear the source needs 1 independent route.
    Faulty relays: 0, which is within the limit.

    Sirens
      dam  ridge  quiet  sounded warning 1 at 733ms, obeyed cancellation 2 at 1h0m0.568s, ignored outdated warning 2 at 1h0m0.617s

    Issued at 0s: warning 1 for ridge, "Leave now"
      dam  accepted at 733ms  source > dam

    Issued at 1h0m0s: cancellation 2 for ridge, "All clear"
      dam  accepted at 1h0m0.568s  source > dam

    Issued at 1h0m0s: warning 2 for ridge, "New fire"
      dam  accepted at 1h0m0.617s  source > dam
    """
  with_tool(() => expect_output("", input, output))
}

test "a silent relay still sends its forgeries" with scenarios {
  input = """
    tolerate 1
    area ridge ash birch dam
    link source ash birch
    link birch dam
    at 0s warning ridge 1 "Leave now"
    faulty birch silent
    faulty birch forges at 5s warning ridge 9 "Run"
    """
  output = """
    Fault limit 1: a siren that can't hear the source needs 2 independent routes.
    Faulty relays: 1, which is within the limit.

    Sirens
      ash    ridge  SOUNDING  sounded warning 1 at 733ms
      birch  ridge  faulty
      dam    ridge  quiet     lacked routes for warning 1

    Issued at 0s: warning 1 for ridge, "Leave now"
      ash  accepted at 733ms  source > ash
      dam  never heard it

    Never issued: warning 9 for ridge, "Run"
      dam  only 1 of 2 routes  source > birch (faulty) > dam
    """
  with_tool(() => expect_output("", input, output))
}

test "a forgery may have any number" with scenarios {
  input = """
    tolerate 1
    area ridge ash birch
    link source ash birch
    link ash birch
    at 0s warning ridge 5 "Leave now"
    faulty birch forges at 1m cancellation ridge 1 "All clear"
    """
  output = """
    Fault limit 1: a siren that can't hear the source needs 2 independent routes.
    Faulty relays: 1, which is within the limit.

    Sirens
      ash    ridge  SOUNDING  sounded warning 5 at 733ms
      birch  ridge  faulty

    Issued at 0s: warning 5 for ridge, "Leave now"
      ash  accepted at 733ms  source > ash

    Never issued: cancellation 1 for ridge, "All clear"
      ash  only 1 of 2 routes  source > birch (faulty) > ash
    """
  with_tool(() => expect_output("", input, output))
}

test "lines may end in carriage returns, and texts and garbled areas in spaces" with scenarios {
  input = """
    tolerate 1\r
    # The fire\r
    area "north ridge" dam farm\r\r
    link source dam farm\r
    link dam farm\r
    faulty farm garbles area "north ridge "\r
    at 0s warning "north ridge" 1 " Leave now "\r
    """
  output = """
    Fault limit 1: a siren that can't hear the source needs 2 independent routes.
    Faulty relays: 1, which is within the limit.

    Sirens
      dam   north ridge  SOUNDING  sounded warning 1 at 733ms
      farm  north ridge  faulty

    Issued at 0s: warning 1 for north ridge, " Leave now "
      dam  accepted at 733ms  source > dam

    Never issued: warning 1 for north ridge , " Leave now "
      dam  only 1 of 2 routes  source > farm (faulty) > dam
    """
  with_tool(() => expect_output("", input, output))
}

test "a comment runs to the line feed, past Unicode's other line breaks" with scenarios {
  input = """
    area ridge dam
    link source dam
    at 0s warning ridge 1 "Leave now"
    # A note\u{2028}at 1m cancellation ridge 1 "All clear"
    tolerate 0
    """
  output = """
    Fault limit 0: a siren that can't hear the source needs 1 independent route.
    Faulty relays: 0, which is within the limit.

    Sirens
      dam  ridge  SOUNDING  sounded warning 1 at 733ms

    Issued at 0s: warning 1 for ridge, "Leave now"
      dam  accepted at 733ms  source > dam
    """
  with_tool(() => expect_output("", input, output))
}
