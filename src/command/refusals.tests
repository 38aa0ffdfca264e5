// The scenarios that the command refuses, and what it says of each.
import server/scenarios { run_command }
import ../main { expect_refusal, hamlet, healthy, with_tool }

test "a survey and --links-for refuse the scenarios that a run does" with scenarios {
  input = each("area ridge ash", "link source elm", "{healthy}\nat 1m warning ridge 0 Leave")
  with_tool(() => {
    refusal = run_command("", input: input)
    expect refusal.exit_code == 1 and run_command("--survey", input: input) == refusal
    expect run_command("--links-for elm", input: input) == refusal
  })
}

test "a lone carriage return can't hide a warning in a comment" with scenarios {
  input = """
    tolerate 0
    area ridge dam
    link source dam
    # The fire\rat 0s warning ridge 1 "Leave now"
    """
  message = "line 4: a carriage return is in the middle of the line"
  with_tool(() => expect_refusal("{input}\n", message))
}

test "a lone carriage return can't run two lines together" with scenarios {
  input = "tolerate 0\r\narea ridge dam\rarea valley farm\r\nlink source dam farm\r\n"
  message = "line 2: a carriage return is in the middle of the line"
  with_tool(() => expect_refusal(input, message))
}

test "an unseen space can't put a siren in an area of its own" with scenarios {
  area = each("ridge\u{a0}", "\"ridge \"")
  input = """
    tolerate 0
    area ridge dam
    link source dam
    area {area} farm
    link source farm
    at 0s warning ridge 1 "Leave now"
    """
  message = "line 4: an area's name can't begin or end with a space"
  with_tool(() => expect_refusal("{input}\n", message))
}

test "a wrong delay is refused, and the message for an unknown line offers delay" with scenarios {
  with_tool(() => {
    expect_refusal(
      "{hamlet}\ndelay dam 30s\ndelay farm 30s\ndelay dam 30s",
      "line 8: dam already has a delay",
    )
    expect_refusal("{hamlet}\ndelay source 5s", "line 6: no siren named 'source' is declared above")
    expect_refusal("{hamlet}\ndelay dam farm 30s", "line 6: expected delay SIREN TIME")
    expect_refusal(
      "{hamlet}\nwait dam 30s",
      "line 6: expected a line that begins with tolerate, area, link, at, faulty or delay",
    )
  })
}

test "a delay's bad time is reported before its unknown name" with scenarios {
  input = "tolerate 0\narea ridge dam\ndelay elm soon\n"
  with_tool(() => expect_refusal(input, "line 3: 'soon' isn't a time such as 0s, 250ms or 5m"))
}

test "a second limit is refused as a repeat, even if it isn't a number" with scenarios {
  input = "tolerate 0\narea ridge dam\ntolerate many\n"
  with_tool(() => expect_refusal(input, "line 3: the fault limit is already stated"))
}

test "a cancellation can't be numbered below an earlier warning" with scenarios {
  input = """
    tolerate 1
    area ridge ash birch dam
    link source ash birch
    link dam ash birch
    faulty birch holds warnings 5m
    at 0s warning ridge 5 "Leave now"
    at 1m cancellation ridge 1 "All clear"
    """
  message = "line 7: out of order: cancellation 1 for ridge is issued after warning 5"
  with_tool(() => expect_refusal(input, message))
}

test "a new warning can't have the number of an earlier cancellation" with scenarios {
  input = """
    tolerate 1
    area ridge ash
    link source ash
    at 0s warning ridge 1 "Leave now"
    at 1m cancellation ridge 2 "All clear"
    at 1h warning ridge 2 "New fire"
    """
  message = "line 6: out of order: warning 2 for ridge is issued after cancellation 2"
  with_tool(() => expect_refusal(input, message))
}

test "the notice that's issued later is named first, even if it's written first" with scenarios {
  input = """
    tolerate 1
    area ridge ash
    link source ash
    at 1m warning ridge 1 "Leave now"
    at 0s warning ridge 2 "Get ready"
    """
  message = "line 5: out of order: warning 1 for ridge is issued after warning 2"
  with_tool(() => expect_refusal(input, message))
}

test "a notice that clashes with several is set against the topmost" with scenarios {
  input = """
    tolerate 1
    area ridge ash
    link source ash
    at 0s warning ridge 3 Three
    at 0s warning ridge 4 Four
    at 0s warning ridge 1 One
    at 1ms cancellation ridge 2 "All clear"
    """
  message = "line 7: out of order: cancellation 2 for ridge is issued after warning 3"
  with_tool(() => expect_refusal(input, message))
}

test "a repeated notice is refused as a repeat, even if it clashes with one further up"
    with scenarios {
  input = """
    tolerate 1
    area ridge ash
    link source ash
    at 1m cancellation ridge 1 "All clear"
    at 0s warning ridge 1 "Leave now"
    at 1h warning ridge 1 "New fire"
    """
  message = "line 6: the source already issues a notice of this kind, area and number"
  with_tool(() => expect_refusal(input, message))
}
