// What the command reports of sirens that wait before they sound.
import server/scenarios { run_command }
import ../main { expect_output, hamlet, with_tool }

test "a siren sounds its delay after it accepts a warning" with scenarios {
  input = """
    tolerate 1
    area ridge ash birch dam farm
    delay ash 10s
    link source ash birch
    link dam ash birch farm
    at 0s warning ridge 1 "Leave now"
    delay birch 0s
    delay dam 30s
    delay farm 1m
    """
  output = """
    Fault limit 1: a siren that can't hear the source needs 2 independent routes.
    Faulty relays: 0, which is within the limit.

    Sirens
      ash    ridge  SOUNDING  sounded warning 1 at 10.733s
      birch  ridge  SOUNDING  sounded warning 1 at 568ms
      dam    ridge  SOUNDING  sounded warning 1 at 31.185s
      farm   ridge  quiet     lacked routes for warning 1

    Issued at 0s: warning 1 for ridge, "Leave now"
      ash    accepted at 733ms   source > ash
      birch  accepted at 568ms   source > birch
      dam    accepted at 1.185s  source > ash > dam
                                 source > birch > dam
      farm   only 1 of 2 routes  source > birch > dam > farm
    """
  with_tool(() => expect_output("", input, output))
}

test "neither relaying nor a cancellation waits" with scenarios {
  input = """
    {hamlet}
    delay dam 30s
    delay ash 1h
    at 0s warning ridge 1 "Leave now"
    at 2h cancellation ridge 1 "All clear"
    """
  output = """
    Fault limit 1: a siren that can't hear the source needs 2 independent routes.
    Faulty relays: 0, which is within the limit.

    Sirens
      ash    valley  quiet
      birch  valley  quiet
      dam    ridge   quiet  sounded warning 1 at 31.617s, obeyed cancellation 1 at 2h0m1.588s
      farm   ridge   quiet  lacked routes for warning 1, lacked routes for cancellation 1

    Issued at 0s: warning 1 for ridge, "Leave now"
      ash    accepted at 731ms   source > ash
      birch  accepted at 351ms   source > birch
      dam    accepted at 1.617s  source > ash > dam
                                 source > birch > dam
      farm   only 1 of 2 routes  source > birch > dam > farm

    Issued at 2h0m0s: cancellation 1 for ridge, "All clear"
      ash    accepted at 2h0m0.856s  source > ash
      birch  accepted at 2h0m0.983s  source > birch
      dam    accepted at 2h0m1.588s  source > ash > dam
                                     source > birch > dam
      farm   only 1 of 2 routes      source > ash > dam > farm
    """
  with_tool(() => expect_output("--seed 7", input, output))
}

test "each warning waits in full, even if the horn is already going" with scenarios {
  input = """
    tolerate 0
    area ridge dam
    link source dam
    delay dam 45s
    at 0s warning ridge 1 "Watch and act"
    at 20s warning ridge 2 "Leave now"
    at 5m warning ridge 3 "Take shelter"
    """
  output = """
    Fault limit 0: a siren that can't hear the source needs 1 independent route.
    Faulty relays: 0, which is within the limit.

    Sirens
      dam  ridge  SOUNDING  sounded warning 1 at 45.733s, sounded warning 2 at 1m5.568s, sounded warning 3 at 5m45.617s

    Issued at 0s: warning 1 for ridge, "Watch and act"
      dam  accepted at 733ms  source > dam

    Issued at 20s: warning 2 for ridge, "Leave now"
      dam  accepted at 20.568s  source > dam

    Issued at 5m0s: warning 3 for ridge, "Take shelter"
      dam  accepted at 5m0.617s  source > dam
    """
  with_tool(() => expect_output("", input, output))
}

test "events come in the order of their times, and a faulty siren's delay is unused"
    with scenarios {
  input = """
    {hamlet}
    delay dam 2m
    delay birch 5s
    faulty birch holds warnings 1s
    at 0s warning ridge 1 "Watch and act"
    at 0s warning ridge 2 "Leave now"
    """
  output = """
    Fault limit 1: a siren that can't hear the source needs 2 independent routes.
    Faulty relays: 1, which is within the limit.

    Sirens
      ash    valley  quiet
      birch  valley  faulty
      dam    ridge   SOUNDING  ignored outdated warning 1 at 2.301s, sounded warning 2 at 2m1.496s
      farm   ridge   quiet     lacked routes for warning 1, lacked routes for warning 2

    Issued at 0s: warning 1 for ridge, "Watch and act"
      ash   accepted at 791ms   source > ash
      dam   accepted at 2.301s  source > ash > dam
                                source > birch (faulty) > dam
      farm  only 1 of 2 routes  source > ash > dam > farm

    Issued at 0s: warning 2 for ridge, "Leave now"
      ash   accepted at 891ms   source > ash
      dam   accepted at 1.496s  source > ash > dam
                                source > birch (faulty) > dam
      farm  only 1 of 2 routes  source > ash > dam > farm
    """
  with_tool(() => expect_output("--seed 6", input, output))
}

test "a cancellation stops the horn at once, though a newer warning is waiting" with scenarios {
  input = """
    tolerate 0
    area ridge dam
    link source dam
    delay dam 30s
    at 0s warning ridge 1 "Leave now"
    at 1m warning ridge 2 "Shelter"
    at 1m cancellation ridge 1 "All clear"
    """
  output = """
    Fault limit 0: a siren that can't hear the source needs 1 independent route.
    Faulty relays: 0, which is within the limit.

    Sirens
      dam  ridge  SOUNDING  sounded warning 1 at 30.733s, obeyed cancellation 1 at 1m0.617s, sounded warning 2 at 1m30.568s

    Issued at 0s: warning 1 for ridge, "Leave now"
      dam  accepted at 733ms  source > dam

    Issued at 1m0s: warning 2 for ridge, "Shelter"
      dam  accepted at 1m0.568s  source > dam

    Issued at 1m0s: cancellation 1 for ridge, "All clear"
      dam  accepted at 1m0.617s  source > dam
    """
  with_tool(() => expect_output("", input, output))
}

test "an outdated cancellation is ignored wherever it stops no horn" with scenarios {
  input = """
    tolerate 0
    area ridge ash birch creek dam
    link source ash birch creek dam
    at 0s warning ridge 1 "Leave now"
    at 1m warning ridge 3 "Shelter"
    at 1m cancellation ridge 2 "All clear"
    delay birch 1ms
    delay creek 30s
    delay dam 5m
    """
  output = """
    Fault limit 0: a siren that can't hear the source needs 1 independent route.
    Faulty relays: 0, which is within the limit.

    Sirens
      ash    ridge  SOUNDING  sounded warning 1 at 994ms, sounded warning 3 at 1m0.101s, ignored outdated cancellation 2 at 1m0.622s
      birch  ridge  SOUNDING  sounded warning 1 at 216ms, sounded warning 3 at 1m0.4s, ignored outdated cancellation 2 at 1m0.484s
      creek  ridge  SOUNDING  sounded warning 1 at 30.171s, obeyed cancellation 2 at 1m0.946s, sounded warning 3 at 1m30.204s
      dam    ridge  SOUNDING  ignored outdated cancellation 2 at 1m0.621s, sounded warning 3 at 6m0.577s

    Issued at 0s: warning 1 for ridge, "Leave now"
      ash    accepted at 994ms  source > ash
      birch  accepted at 215ms  source > birch
      creek  accepted at 171ms  source > creek
      dam    accepted at 207ms  source > dam

    Issued at 1m0s: warning 3 for ridge, "Shelter"
      ash    accepted at 1m0.101s  source > ash
      birch  accepted at 1m0.399s  source > birch
      creek  accepted at 1m0.204s  source > creek
      dam    accepted at 1m0.577s  source > dam

    Issued at 1m0s: cancellation 2 for ridge, "All clear"
      ash    accepted at 1m0.622s  source > ash
      birch  accepted at 1m0.484s  source > birch
      creek  accepted at 1m0.946s  source > creek
      dam    accepted at 1m0.621s  source > dam
    """
  with_tool(() => expect_output("--seed 22", input, output))
}

test "a horn is stopped only once, and on a tie the wait ends first" with scenarios {
  input = """
    tolerate 0
    area ridge ash birch creek dam
    link source ash birch creek dam
    at 0s warning ridge 1 "Leave now"
    at 1m warning ridge 3 "Shelter"
    at 1m cancellation ridge 1 "All clear"
    at 1m cancellation ridge 2 "All clear"
    delay ash 289ms
    delay birch 374ms
    delay creek 30s
    delay dam 60156ms
    """
  output = """
    Fault limit 0: a siren that can't hear the source needs 1 independent route.
    Faulty relays: 0, which is within the limit.

    Sirens
      ash    ridge  SOUNDING  sounded warning 1 at 990ms, sounded warning 3 at 1m0.396s, ignored outdated cancellation 2 at 1m0.396s, ignored outdated cancellation 1 at 1m0.416s
      birch  ridge  SOUNDING  sounded warning 1 at 660ms, obeyed cancellation 2 at 1m0.523s, sounded warning 3 at 1m0.524s, ignored outdated cancellation 1 at 1m0.909s
      creek  ridge  SOUNDING  sounded warning 1 at 30.422s, obeyed cancellation 2 at 1m0.548s, ignored outdated cancellation 1 at 1m0.931s, sounded warning 3 at 1m30.537s
      dam    ridge  SOUNDING  sounded warning 1 at 1m0.36s, obeyed cancellation 2 at 1m0.36s, ignored outdated cancellation 1 at 1m0.654s, sounded warning 3 at 2m0.308s

    Issued at 0s: warning 1 for ridge, "Leave now"
      ash    accepted at 701ms  source > ash
      birch  accepted at 286ms  source > birch
      creek  accepted at 422ms  source > creek
      dam    accepted at 204ms  source > dam

    Issued at 1m0s: warning 3 for ridge, "Shelter"
      ash    accepted at 1m0.107s  source > ash
      birch  accepted at 1m0.15s   source > birch
      creek  accepted at 1m0.537s  source > creek
      dam    accepted at 1m0.152s  source > dam

    Issued at 1m0s: cancellation 1 for ridge, "All clear"
      ash    accepted at 1m0.416s  source > ash
      birch  accepted at 1m0.909s  source > birch
      creek  accepted at 1m0.931s  source > creek
      dam    accepted at 1m0.654s  source > dam

    Issued at 1m0s: cancellation 2 for ridge, "All clear"
      ash    accepted at 1m0.396s  source > ash
      birch  accepted at 1m0.523s  source > birch
      creek  accepted at 1m0.548s  source > creek
      dam    accepted at 1m0.36s   source > dam
    """
  with_tool(() => expect_output("--seed 166", input, output))
}

test "a siren that can't confirm a cancellation may start after it" with scenarios {
  input = """
    tolerate 1
    area valley ash birch
    area ridge dam
    link source ash birch
    link dam ash birch
    delay dam 5m
    faulty birch garbles kind warning
    at 0s warning ridge 1 "Leave now"
    at 1m cancellation ridge 1 "All clear"
    """
  output = """
    Fault limit 1: a siren that can't hear the source needs 2 independent routes.
    Faulty relays: 1, which is within the limit.

    Sirens
      ash    valley  quiet
      birch  valley  faulty
      dam    ridge   SOUNDING  sounded warning 1 at 5m1.296s, lacked routes for cancellation 1

    Issued at 0s: warning 1 for ridge, "Leave now"
      ash  accepted at 733ms   source > ash
      dam  accepted at 1.296s  source > ash > dam
                               source > birch (faulty) > dam

    Issued at 1m0s: cancellation 1 for ridge, "All clear"
      ash  accepted at 1m0.617s  source > ash
      dam  only 1 of 2 routes    source > ash > dam

    Never issued: warning 1 for ridge, "All clear"
      ash  only 1 of 2 routes  source > birch (faulty) > dam > ash
      dam  only 1 of 2 routes  source > birch (faulty) > dam
    """
  with_tool(() => expect_output("", input, output))
}

test "over the limit, a forgery can stop a horn while a newer warning waits" with scenarios {
  input = """
    tolerate 0
    area valley ash
    area ridge dam
    link source ash dam
    link ash dam
    delay dam 30s
    at 0s warning ridge 1 "Leave now"
    at 1m warning ridge 2 "Shelter"
    at 1h cancellation ridge 2 "All clear"
    faulty ash forges at 70s cancellation ridge 1 "All clear"
    """
  output = """
    Fault limit 0: a siren that can't hear the source needs 1 independent route.
    Faulty relays: 1, which is OVER THE LIMIT, so sirens may be fooled.

    Sirens
      ash  valley  faulty
      dam  ridge   quiet   sounded warning 1 at 30.568s, obeyed FALSE cancellation 1 at 1m10.881s, sounded warning 2 at 1m30.452s, obeyed cancellation 2 at 1h0m0.229s

    Issued at 0s: warning 1 for ridge, "Leave now"
      dam  accepted at 568ms  source > dam

    Issued at 1m0s: warning 2 for ridge, "Shelter"
      dam  accepted at 1m0.452s  source > dam

    Issued at 1h0m0s: cancellation 2 for ridge, "All clear"
      dam  accepted at 1h0m0.229s  source > dam

    Never issued: cancellation 1 for ridge, "All clear"
      dam  accepted at 1m10.881s  source > ash (faulty) > dam
    """
  with_tool(() => expect_output("", input, output))
}

test "a survey and --links-for answer as they would without delays" with scenarios {
  input = "{hamlet}\ndelay ash 10s\ndelay dam 30s"
  output = """
    Fault limit 1: a siren that can't hear the source needs 2 independent routes.
    Faulty relays: 0, which is within the limit.
    Further failures to survive: 1.

    Sirens
      ash    valley  direct
      birch  valley  direct
      dam    ridge   AT RISK  2 of 3 routes, cut off by any 1 of ash birch
      farm   ridge   CUT OFF  1 of 3 routes

    Bottlenecks
      ash birch > dam
      dam > farm
    """
  with_tool(() => {
    expect_output("--survey", input, output)
    prompt = run_command("--links-for farm", input: hamlet)
    expect prompt.exit_code == 0 and run_command("--links-for farm", input: input) == prompt
  })
}
