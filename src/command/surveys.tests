// What the command prints for --survey.
import server/scenarios { CommandResult, run_command, write_file }
import ../main { district, expect_output, with_tool }

const district_survey: [u8] = embed "../../examples/district.survey"

// Each siren on the ridge hears some of the five in the valley, which all hear the source.
const five_relays = """
  tolerate 2
  area valley ash birch creek dam elm
  area ridge farm gully hut inn
  link source ash birch creek dam elm
  link farm ash birch creek dam elm
  link gully ash birch creek dam
  link hut ash birch elm
  link inn ash birch creek
  """

test "a survey finds the weak sirens, whatever the notices and the seed" with scenarios {
  with_tool(() => {
    expected = CommandResult { stdout: district_survey.utf8_lossy() }
    write_file("district", district)
    expect run_command("--survey district") == expected

    with_notice = "{district.utf8_lossy()}at 0s warning ridge 1 Leave"
    expect run_command("--survey --seed 7", input: with_notice) == expected
  })
}

test "a survey names the bottleneck that cuts off the most, as declared" with scenarios {
  input = """
    tolerate 1
    area ridge hut farm elm dam creek birch ash
    link source ash birch
    link ash dam creek
    link birch elm
    link elm dam
    link creek farm
    link hut dam farm
    at 0s warning ridge 1 "Leave now"
    """
  output = """
    Fault limit 1: a siren that can't hear the source needs 2 independent routes.
    Faulty relays: 0, which is within the limit.
    Further failures to survive: 1.

    Sirens
      hut    ridge  AT RISK  2 of 3 routes, cut off by any 1 of birch ash
      farm   ridge  AT RISK  2 of 3 routes, cut off by any 1 of birch ash
      elm    ridge  AT RISK  2 of 3 routes, cut off by any 1 of birch ash
      dam    ridge  AT RISK  2 of 3 routes, cut off by any 1 of birch ash
      creek  ridge  AT RISK  2 of 3 routes, cut off by any 1 of birch ash
      birch  ridge  direct
      ash    ridge  direct

    Bottlenecks
      birch ash > hut farm elm dam creek
    """
  with_tool(() => expect_output("--survey", input, output))
}

test "groups of one size come in the order of their first sirens" with scenarios {
  output = """
    Fault limit 2: a siren that can't hear the source needs 3 independent routes.
    Faulty relays: 0, which is within the limit.
    Further failures to survive: 2.

    Sirens
      ash    valley  direct
      birch  valley  direct
      creek  valley  direct
      dam    valley  direct
      elm    valley  direct
      farm   ridge   covered
      gully  ridge   AT RISK  4 of 5 routes, cut off by any 2 of ash birch creek dam
      hut    ridge   AT RISK  3 of 5 routes, cut off by any 1 of ash birch elm
      inn    ridge   AT RISK  3 of 5 routes, cut off by any 1 of ash birch creek

    Bottlenecks
      ash birch creek dam > gully
      ash birch elm > hut
      ash birch creek > inn
    """
  with_tool(() => expect_output("--survey", five_relays, output))
}

test "a faulty relay carries no route, and uses up one spare failure" with scenarios {
  input = """
    {five_relays}
    faulty elm holds warnings 5m
    faulty elm hides route
    """
  output = """
    Fault limit 2: a siren that can't hear the source needs 3 independent routes.
    Faulty relays: 1, which is within the limit.
    Further failures to survive: 1.

    Sirens
      ash    valley  direct
      birch  valley  direct
      creek  valley  direct
      dam    valley  direct
      elm    valley  faulty
      farm   ridge   covered
      gully  ridge   covered
      hut    ridge   CUT OFF  2 of 4 routes
      inn    ridge   AT RISK  3 of 4 routes, cut off by any 1 of ash birch creek

    Bottlenecks
      ash birch > hut
      ash birch creek > inn
    """
  with_tool(() => expect_output("--survey", input, output))
}

test "a faulty relay with no links uses up the spare too, so dam is covered" with scenarios {
  input = """
    tolerate 1
    area ridge ash birch dam hut
    link source ash birch
    link dam ash birch
    faulty hut silent
    """
  output = """
    Fault limit 1: a siren that can't hear the source needs 2 independent routes.
    Faulty relays: 1, which is within the limit.
    Further failures to survive: 0.

    Sirens
      ash    ridge  direct
      birch  ridge  direct
      dam    ridge  covered
      hut    ridge  faulty
    """
  with_tool(() => expect_output("--survey", input, output))
}

test "over the limit there's no spare, and with no route no bottleneck" with scenarios {
  input = """
    tolerate 0
    area ridge ash birch creek dam
    link source ash birch
    link creek ash
    link dam birch
    faulty birch hides route
    """
  output = """
    Fault limit 0: a siren that can't hear the source needs 1 independent route.
    Faulty relays: 1, which is OVER THE LIMIT, so sirens may be fooled.
    Further failures to survive: 0.

    Sirens
      ash    ridge  direct
      birch  ridge  faulty
      creek  ridge  covered
      dam    ridge  CUT OFF  0 of 1 routes
    """
  with_tool(() => expect_output("--survey", input, output))
}

test "a survey takes the largest limit" with scenarios {
  input = """
    tolerate 72057594037927936
    area ridge ash
    """
  output = """
    Fault limit 72057594037927936: a siren that can't hear the source needs 72,057,594,037,927,937 independent routes.
    Faulty relays: 0, which is within the limit.
    Further failures to survive: 72057594037927936.

    Sirens
      ash  ridge  CUT OFF  0 of 144115188075855873 routes
    """
  with_tool(() => expect_output("--survey", input, output))
}
