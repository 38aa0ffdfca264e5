// What the command prints for --links-for.
import server/scenarios { CommandResult, run_command, write_file }
import ../main { district, expect_output, with_tool }

const town = """
  tolerate 1
  area valley ash birch creek dam elm
  area ridge farm gully hut inn
  link source ash birch creek
  link ash dam
  link birch elm
  link farm dam elm gully
  link hut gully inn
  link inn creek
  faulty inn silent
  """

fn advice(name: Str, near: Str, far: Str) -> Text {
  "A new link gives {name} another route if it joins\n  one of: {near}\n  to one of: {far}"
}

test "--links-for gives every choice, even for a covered or an unlinked siren" with scenarios {
  with_tool(() => {
    write_file("town", town)
    write_file("district", district)
    expect_output("--links-for farm town", "", advice("farm", "source creek", "farm gully hut"))
    expect_output("--links-for dam district", "", advice("dam", "source", "dam gully hut"))

    others = "source ash birch creek dam farm gully hut"
    expect_output("--links-for inn district", "", advice("inn", others, "inn"))
  })
}

test "--links-for only says so of a faulty or a direct siren" with scenarios {
  with_tool(() => {
    expect_output("--links-for ash", district.utf8_lossy(), "ash hears the source.")
    expect_output("--links-for inn", town, "inn is faulty.")
    expect_output("--links-for ash", "{town}\nfaulty ash hides route", "ash is faulty.")
  })
}

test "--links-for takes any name that a siren can have" with scenarios {
  name = each("-north", "Mühle")
  input = "tolerate 0\narea ridge {name}"
  with_tool(() => expect_output("--links-for {name}", input, advice(name, "source", name)))
}

test "a name that isn't a siren's exits with 2, and so do both options together" with scenarios {
  with_tool(() => {
    for name in ["source", "ridge", "Farm"] {
      expect run_command("--links-for {name}", input: district.utf8_lossy())
        == CommandResult { exit_code: 2, stderr: "sirens: no siren named '{name}'\n" }
    }

    expect run_command("healthy --survey --links-for dam") == CommandResult {
      exit_code: 2,
      stderr: "sirens: --survey and --links-for can't be used together (see --help)\n",
    }
  })
}
