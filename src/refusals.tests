// What the command does with a bad scenario or command line.
import server/scenarios { CommandResult, read_file, run_command, write_file }
import ./main { flood, has_final_tables, sun, thirst, with_members, with_sensors, with_tool }

test "bad input is refused before any results are touched" with scenarios {
  with_tool(() => {
    expect run_command("flood.json out").exit_code == 0
    write_file("bad.json", flood.replace("1.5,", "0.5,"))
    expect run_command("bad.json out") == CommandResult {
      exit_code: 2,
      stderr: "richards: invalid scenario: layers[0].soil.n: must be above 1\n",
    }

    expect run_command("nothing.json out") == CommandResult {
      exit_code: 2,
      stderr: "richards: \"nothing.json\": no such file or folder\n",
    }

    expect run_command("flood.json").exit_code == 2
    expect has_final_tables()
  })
}

test "transpiration is refused without roots that fit in the column" with scenarios {
  (roots, message) = each(
    ("", "roots: is needed, since transpiration has a period"),
    (`, "roots": {"depth_cm": 2.5}`, "roots.depth_cm: can't be more than the column's depth"),
  )
  with_tool(() => {
    write_file("bad.json", with_members(flood, thirst + roots))
    expect run_command("bad.json out")
      == CommandResult { exit_code: 2, stderr: "richards: invalid scenario: {message}\n" }
  })
}

test "a rate that would overflow the totals is refused by name" with scenarios {
  (scenario, field) = each(
    (flood.replace(`"cm_per_h": 3`, `"cm_per_h": 1e308`), "rain"),
    (with_members(flood, sun.replace("0.25", "1000001")), "evaporation"),
  )
  with_tool(() => {
    write_file("bad.json", scenario)
    expect run_command("bad.json out") == CommandResult {
      exit_code: 2,
      stderr: "richards: invalid scenario: {field}[0].cm_per_h: can't be above 1,000,000\n",
    }
  })
}

test "exactly a million cm/h of all three is allowed" with scenarios {
  losses = (sun + ", " + thirst).replace("0.25", "1e6").replace("0.125", "1e6")
  scenario = with_members(flood, losses + `, "roots": {"depth_cm": 2}`)
  with_tool(() => {
    write_file("most.json", scenario.replace(`"cm_per_h": 3`, `"cm_per_h": 1000000`))
    result = run_command("most.json out")
    expect result.exit_code == 0 and result.stdout.lines()[1] == "rain            2500000 cm"
  })
}

test "a bad sensor is refused by name, before anything is written" with scenarios {
  depths = each("[1, 2.5]", "[-1, 1]", "[2, 1]", "[1, 1]")
  with_tool(() => {
    write_file("bad.json", with_sensors(flood, depths))
    result = run_command("bad.json out")
    expect result.exit_code == 2 and result.stdout == ""
    expect result.stderr.starts_with("richards: invalid scenario: sensors_cm[")
    expect read_file("out/summary.txt") is none
  })
}
