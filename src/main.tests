// These tests run the real main on a simulated machine.
import file_details
import io
import json
import sim
import server/scenarios { CommandResult, check_concurrent, read_file, run_command }
import server/scenarios { main_host, read_file_bytes, set_disk_fault, write_file }
import ./column { Layers }
import ./textures { Texture }

// A saturated column under a flood, whose answers are plain: it passes 1 cm/h, and sheds the rest.
const flood: Str = embed "../test/data/flood.json"

const sun = `"evaporation": [{"from_h": 0, "to_h": 2, "cm_per_h": 0.25}]`
const thirst = `"transpiration": [{"from_h": 0, "to_h": 2, "cm_per_h": 0.125}]`

// Adds fields to a scenario.
fn with_members(scenario: Str, members: Str) -> Text {
  scenario.replace(`"bottom"`, members + `, "bottom"`)
}

fn with_sensors(scenario: Str, depths: Str = "[0, 1.23456789012, 2]") -> Text {
  with_members(scenario, `"sensors_cm": ` + depths)
}

// The flood's rain stops after an hour, so that the column drains for the rest of the run.
fn with_short_rain(scenario: Str) -> Text { scenario.replace(`"to_h": 9`, `"to_h": 1`) }

fn drifting() -> Text {
  loose = `"picard": {"head_cm": 1000, "water_content": 1, "conductivity": 1000}`
  with_short_rain(flood).replace(`"picard": {}`, loose)
}

// Once the rain stops, two iterations aren't enough.
fn unsettled() -> Text {
  with_short_rain(flood)
    .replace(`"picard": {}`, `"picard": {"max_iterations": 2}`)
    .replace(`"first_s"`, `"min_s": 400, "first_s"`)
}

fn with_tool(scene: fn()) {
  scenarios.run(main, autostart: false, files: [("flood.json", flood)], () => {
    write_file("drifting.json", drifting())
    write_file("unsettled.json", unsettled())
    write_file("sensed.json", with_sensors(flood))
    scene()
  })
}

fn times_in(path: Str) -> List<Text> {
  text = read_file(path) else panic("the table should be there")
  text.lines()[1..].map(line => copy line.cut(',').0)
}

fn has_final_tables() -> Bool {
  ["flows", "profiles", "sensors"].any(table => read_file("out/{table}.csv") is not none)
}

test "a complete run writes its flows, its profiles and a summary" with scenarios {
  with_tool(() => {
    summary = """
      COMPLETE: simulated 2.5 h.
      rain            7.5 cm
      infiltration    2.5 cm
      runoff          5 cm
      drainage        2.5 cm
      storage change  0 cm
      mismatch        0 cm
      steps           5 kept, 0 discarded

      """
    expect run_command("flood.json out") == CommandResult { stdout: summary }
    expect read_file("out/summary.txt") == summary
    expect read_file("out/flows.csv") == """
      time_h,rain_cm,infiltration_cm,runoff_cm,drainage_cm,storage_cm,mismatch_cm
      0,0,0,0,0,0.8,0
      1,3,1,2,1,0.8,0
      2,6,2,4,2,0.8,0
      2.5,7.5,2.5,5,2.5,0.8,0

      """
    cells = [
      "0.00390625,1,0,0.4,0.0078125",
      "0.01171875,1,0,0.4,0.0078125",
      "0.01953125,1,0,0.4,0.0078125",
      "0.02734375,1,0,0.4,0.0078125",
      "0.0390625,1,0,0.4,0.015625",
      "0.0546875,1,0,0.4,0.015625",
      "0.078125,1,0,0.4,0.03125",
      "0.109375,1,0,0.4,0.03125",
      "0.15625,1,0,0.4,0.0625",
      "0.21875,1,0,0.4,0.0625",
      "0.3125,1,0,0.4,0.125",
      "0.4375,1,0,0.4,0.125",
      "0.625,1,0,0.4,0.25",
      "0.875,1,0,0.4,0.25",
      "1.25,1,0,0.4,0.5",
      "1.625,1,0,0.4,0.25",
      "1.8125,1,0,0.4,0.125",
      "1.9375,1,0,0.4,0.125",
    ]
    rows = ["0", "1.5", "2.5"].flat_map(time => cells.map(cell => "{time},{cell}\n"))
    expect read_file("out/profiles.csv")
      == "time_h,depth_cm,layer,head_cm,water_content,thickness_cm\n" + rows.join("")
    expect read_file("out/flows.INCOMPLETE.csv") is none
  })
}

test "a period of either loss adds both to the flows and the summary" with scenarios {
  (scenario, last_row, evaporated) = each(
    (with_members(flood, sun), "2.5,7.5,3,4.5,2.5,0.8,0,0.5,0.5,0,0", "0.5"),
    (
      with_members(flood, thirst + `, "roots": {"depth_cm": 2}`),
      "2.5,7.5,2.5,5,2.5,0.8,0,0,0,0.25,0",
      "0",
    ),
  )
  with_tool(() => {
    write_file("drying.json", scenario)
    result = run_command("drying.json out")
    expect result.exit_code == 0 and read_file("out/summary.txt") == result.stdout
    expect result.stdout.lines()[4..8] == [
      "drainage        2.5 cm",
      "evaporation     {evaporated} cm",
      "transpiration   0 cm",
      "storage change  0 cm",
    ]

    flows = read_file("out/flows.csv") else panic("the table should be there")
    expect flows.lines()[0]
      == "time_h,rain_cm,infiltration_cm,runoff_cm,drainage_cm,storage_cm,mismatch_cm,"
        + "potential_evaporation_cm,evaporation_cm,potential_transpiration_cm,transpiration_cm"
    expect flows.lines()[4] == last_row
  })
}

test "with no period of either loss, the results are as they were without them" with scenarios {
  with_tool(() => {
    unused = `"evaporation": [], "transpiration": [], "dry_surface_head_cm": -1e-9,`
      + `"roots": {"depth_cm": 2, "stress_heads_cm": [0, -1, -2, -3]}`
    write_file("plain.json", with_short_rain(flood))
    write_file("unused.json", with_members(with_short_rain(flood), unused))
    expect run_command("plain.json plain").exit_code == 0
    expect run_command("unused.json out").exit_code == 0
    for name in ["flows.csv", "profiles.csv", "summary.txt"] {
      expect read_file("out/{name}") == read_file("plain/{name}")
    }
  })
}

test "transpiration is refused without roots that fit in the column" with scenarios {
  (roots, message) = each(
    ("", "roots: is needed, since transpiration has a period"),
    (`, "roots": {"depth_cm": 2.5}`, "roots.depth_cm: can't be more than the column's depth"),
  )
  with_tool(() => {
    write_file("bad.json", with_members(flood, thirst + roots))
    expect run_command("bad.json out")
      == CommandResult { exit_code: 2, stderr: "richards: invalid scenario: {message}\n" }
  })
}

test "a rate that would overflow the totals is refused by name" with scenarios {
  (scenario, field) = each(
    (flood.replace(`"cm_per_h": 3`, `"cm_per_h": 1e308`), "rain"),
    (with_members(flood, sun.replace("0.25", "1000001")), "evaporation"),
  )
  with_tool(() => {
    write_file("bad.json", scenario)
    expect run_command("bad.json out") == CommandResult {
      exit_code: 2,
      stderr: "richards: invalid scenario: {field}[0].cm_per_h: can't be above 1,000,000\n",
    }
  })
}

test "exactly a million cm/h of all three is allowed" with scenarios {
  losses = (sun + ", " + thirst).replace("0.25", "1e6").replace("0.125", "1e6")
  scenario = with_members(flood, losses + `, "roots": {"depth_cm": 2}`)
  with_tool(() => {
    write_file("most.json", scenario.replace(`"cm_per_h": 3`, `"cm_per_h": 1000000`))
    result = run_command("most.json out")
    expect result.exit_code == 0 and result.stdout.lines()[1] == "rain            2500000 cm"
  })
}

test "each time in the flows has a row for each sensor, from the top down" with scenarios {
  with_tool(() => {
    expect run_command("sensed.json out").exit_code == 0
    rows = ["0", "1", "2", "2.5"].flat_map(time => {
      ["0", "1.23456789", "2"].map(depth => "{time},{depth},1,0,0.4\n")
    })

    expect read_file("out/sensors.csv")
      == "time_h,depth_cm,layer,head_cm,water_content\n" + rows.join("")
    expect read_file("out/sensors.INCOMPLETE.csv") is none
  })
}

// The rows of sensors.csv, with the head rounded to `places` and the water content to four.
fn readings(layers: Layers, members: Str, places: Int) -> List<Text> {
  rest = `"balance_tolerance_cm": 0.001, ` + members
  write_file("case.json", "\{\"layers\": {json.encode(layers)}, {rest}}")
  expect run_command("case.json out").exit_code == 0
  text = read_file("out/sensors.csv") else panic("the table should be there")
  text.lines()[1..].map(line => {
    [time, depth, layer, head, content] = line.split(',').list() else panic("it has five columns")
    "{time},{depth},{layer},{rounded(head, places)},{rounded(content, 4)}"
  })
}

fn rounded(field: Str, places: Int) -> Text {
  (field.to_float() else panic("it should be a number")).to_fixed(places)
}

test "sensors in soil at rest read its height over the water table" with scenarios {
  layers = [Texture.loam, Texture.sand].map(texture => texture.layer(30.0, :water_table(60.0)))
  members = `"rain": [], "bottom": {"head_cm": 0}, "duration_h": 5, "flows_every_h": 2,`
    + `"profiles_every_h": 5, "sensors_cm": [0, 10, 30, 45.2, 60]`
  rows = [
    "0,1,-59.998,0.2861",
    "10,1,-50.000,0.3025",
    "30,2,-29.969,0.0772",
    "45.2,2,-14.800,0.1439",
    "60,2,-0.031,0.4300",
  ]
  with_tool(() => {
    expect readings(layers, members, 3)
      == [0, 2, 4, 5].flat_map(time => rows.map(row => "{time},{row}"))
  })
}

test "sensors at the tops of thin layers read those layers" with scenarios {
  layers = [
    Texture.silt.layer(0.1, :water_content(0.3)),
    Texture.loam.layer(0.2, :water_content(0.25)),
    Texture.sandy_loam.layer(10.0, :water_content(0.15)),
  ]
  members = `"rain": [], "bottom": "free_drainage", "duration_h": 1, "flows_every_h": 0.1,`
    + `"profiles_every_h": 1, "sensors_cm": [0.05, 0.1, 0.3]`
  with_tool(() => {
    rows = readings(layers, members, 2)
    expect rows.size == 33
    expect rows[..3]
      == ["0,0.05,1,-193.97,0.3000", "0,0.1,2,-90.86,0.2500", "0,0.3,3,-62.59,0.1500"]
  })
}

test "sensors follow a storm, and the drying after it" with scenarios {
  layers = [
    Texture.sandy_loam.layer(15.0, :head(-100.0)),
    Texture.clay_loam.layer(35.0, :head(-100.0)),
  ]
  members = """
    "rain": [\{"from_h": 1, "to_h": 3, "cm_per_h": 2}], "bottom": "free_drainage",
    "evaporation": [\{"from_h": 0, "to_h": 48, "cm_per_h": 0.02}],
    "transpiration": [\{"from_h": 0, "to_h": 48, "cm_per_h": 0.02}], "roots": \{"depth_cm": 30},
    "duration_h": 48, "flows_every_h": 0.25, "profiles_every_h": 12, "sensors_cm": [5, 20]
    """
  with_tool(() => {
    rows = readings(layers, members, 2)
    expect rows.size == 386
    expect rows[96..98] == ["12,5,1,-19.83,0.2669", "12,20,2,-14.01,0.3981"]
  })
}

test "a bad sensor is refused by name, before anything is written" with scenarios {
  depths = each("[1, 2.5]", "[-1, 1]", "[2, 1]", "[1, 1]")
  with_tool(() => {
    write_file("bad.json", with_sensors(flood, depths))
    result = run_command("bad.json out")
    expect result.exit_code == 2 and result.stdout == ""
    expect result.stderr.starts_with("richards: invalid scenario: sensors_cm[")
    expect read_file("out/summary.txt") is none
  })
}

test "sensors change nothing else, however the run ends" with scenarios {
  drying = with_members(with_short_rain(flood), sun + ", " + thirst + `, "roots": {"depth_cm": 1}`)
  (scenario, ending) = each(
    (with_members(flood, sun), "csv"),
    (drying, "csv"),
    (drifting(), "INCOMPLETE.csv"),
    (unsettled(), "INCOMPLETE.csv"),
  )
  with_tool(() => {
    write_file("plain.json", scenario)
    write_file("sensed.json", with_sensors(scenario))
    expect run_command("sensed.json out") == run_command("plain.json plain")
    for name in ["flows.{ending}", "profiles.{ending}", "summary.txt"] {
      expect read_file("out/{name}") is some(text) and text == read_file("plain/{name}")
    }

    expect times_in("out/sensors.{ending}")
      == times_in("out/flows.{ending}").flat_map(time => List.filled(3, copy time))
    expect (read_file("out/sensors.csv") is not none) == (ending == "csv")
  })
}

test "a run without sensors has no table of them, even from an earlier run" with scenarios {
  earlier = with_sensors(each(copy flood, drifting()))
  scenario = each(copy flood, with_sensors(flood, "[]"), drifting())
  with_tool(() => {
    write_file("earlier.json", earlier)
    write_file("plain.json", scenario)
    expect run_command("earlier.json out").exit_code <= 1
    expect run_command("plain.json out").exit_code <= 1
    expect read_file("out/sensors.csv") is none and read_file("out/sensors.INCOMPLETE.csv") is none
  })
}

test "a drifting run stops, and nothing in the folder looks complete" with scenarios {
  with_tool(() => {
    expect run_command("flood.json out").exit_code == 0
    result = run_command("drifting.json out")
    expect result.exit_code == 1 and result.stdout == ""
    expect result.stderr.lines()[0]
      == "INCOMPLETE: stopped at 1.5 h of 2.5 h, because the water balance drifted."
    expect read_file("out/summary.txt") == result.stderr
    expect not has_final_tables()
    expect times_in("out/flows.INCOMPLETE.csv") == ["0", "1", "1.5"]
  })
}

test "a run whose steps get too small keeps what it had, up to the last good step" with scenarios {
  with_tool(() => {
    result = run_command("unsettled.json out")
    expect result.exit_code == 1 and result.stdout == ""
    expect result.stderr.lines()[0]
      == "INCOMPLETE: stopped at 1 h of 2.5 h, because the timestep got too small."
    expect result.stderr.contains("2 kept, 3 discarded")
    expect not has_final_tables()
    expect times_in("out/flows.INCOMPLETE.csv") == ["0", "1"]
    expect times_in("out/profiles.INCOMPLETE.csv")
      == List<Text>.filled(18, "0") + List<Text>.filled(18, "1")

    expect run_command("flood.json out").exit_code == 0
    expect read_file("out/profiles.INCOMPLETE.csv") is none
  })
}

test "bad input is refused before any results are touched" with scenarios {
  with_tool(() => {
    expect run_command("flood.json out").exit_code == 0
    write_file("bad.json", flood.replace("1.5,", "0.5,"))
    expect run_command("bad.json out") == CommandResult {
      exit_code: 2,
      stderr: "richards: invalid scenario: layers[0].soil.n: must be above 1\n",
    }

    expect run_command("nothing.json out") == CommandResult {
      exit_code: 2,
      stderr: "richards: \"nothing.json\": no such file or folder\n",
    }

    expect run_command("flood.json").exit_code == 2
    expect has_final_tables()
  })
}

test "the scenario file is never replaced" with scenarios {
  (name, scenario, exit_code) = each(
    ("summary.txt", copy flood, 2),
    ("flows.csv", copy flood, 2),
    ("profiles.INCOMPLETE.csv", copy flood, 2),
    ("sensors.INCOMPLETE.csv", copy flood, 2),
    ("sensors.csv", copy flood, 0),
    ("sensors.csv", with_sensors(flood), 3),
  )
  with_tool(() => {
    write_file(name, scenario)
    expect run_command("{name} .").exit_code == exit_code
    expect read_file(name) == scenario
  })
}

test "a folder that can't be made is reported" with scenarios {
  with_tool(() => {
    expect run_command("flood.json drifting.json").exit_code == 3
  })
}

test "a full disk is reported, and leaves nothing that looks complete" with scenarios {
  with_tool(() => {
    set_disk_fault(:full)
    result = run_command("flood.json out")
    expect result.exit_code == 3 and result.stdout == ""
    expect result.stderr.starts_with("richards: couldn't write the results: ")
    expect not has_final_tables()
  })
}

test "a full disk doesn't leave an earlier run's results to pass for this one's" with scenarios {
  with_tool(() => {
    expect run_command("flood.json out").exit_code == 0
    set_disk_fault(:full)
    expect run_command("drifting.json out").exit_code == 3
    expect not has_final_tables()
    expect read_file("out/summary.txt") is none
  })
}

test "however little room there is, all that's left in the folder is this run's" with scenarios {
  earlier = each(flood, drifting()).replace(`"thickness_cm": 2`, `"thickness_cm": 3`)
  scenario = each("flood.json", "drifting.json")
  room = each(0, 30, 100, 400, 10_000)
  with_tool(() => {
    _ = run_command("{scenario} whole")
    write_file("earlier.json", earlier)
    expect run_command("earlier.json out").exit_code <= 1
    main_host().edit_disk(disk => { disk.free_bytes = room })
    _ = run_command("{scenario} out")

    if read_file("out/summary.txt") is some(summary) {
      expect summary == report.unfinished or summary == read_file("whole/summary.txt")
    }

    for table in ["flows", "profiles"] {
      final = read_file("whole/{table}.csv")
      rows = final else read_file("whole/{table}.INCOMPLETE.csv") else panic("it has either name")
      if read_file("out/{table}.csv") is some(left) { expect left == final }
      if read_file("out/{table}.INCOMPLETE.csv") is some(left) { expect rows.starts_with(left) }
    }
  })
}

test "whatever fails, only whole results look complete" with scenarios {
  with_tool(() => {
    expect run_command("flood.json whole").exit_code == 0
    expect run_command("flood.json out").exit_code == 0
    scenario = each("flood.json", "drifting.json")
    simulate(() => { _ = run_command("{scenario} out") })

    is_complete = (read_file("out/summary.txt") else "").starts_with("COMPLETE")
    for name in ["flows.csv", "profiles.csv"] {
      table = read_file("out/{name}")
      expect table == read_file("whole/{name}") or (table is none and not is_complete)
    }
  })
}

test "whatever fails, a complete run's sensors are whole, and its own" with scenarios {
  with_tool(() => {
    write_file("other.json", with_sensors(flood, "[1]"))
    expect run_command("sensed.json whole").exit_code == 0
    expect run_command("other.json out").exit_code == 0
    earlier = read_file("out/sensors.csv")
    var exit_code = 0
    simulate(() => { exit_code = run_command("sensed.json out").exit_code })

    table = read_file("out/sensors.csv")
    is_complete = (read_file("out/summary.txt") else "").starts_with("COMPLETE")
    expect table == read_file("whole/sensors.csv")
      or (exit_code != 0 and (table == earlier or (table is none and not is_complete)))
  })
}

test "two runs into one folder never mix their results" with scenarios {
  first = each("flood.json", "sensed.json")
  with_tool(() => check_concurrent("{first} out", "drifting.json out", busy: ["another run"]))
}

// Each file in a folder, with its text.
fn files_in(folder: Str) -> List<(Text, Text?)> {
  names = main_host().run_function(() => {
    io.list_names("./{folder}") catch io.Error { reason: :missing, .. } { [] }
  })

  names.map(name => (name, read_file("{folder}/{name}")))
}

// Runs a command, and lets someone else act before its `operation`th file operation. Returns its
// exit code, or none if it had ended by then.
fn interrupted(command: Str, operation: Int, act: concurrent fn()) -> Int? {
  (result, acted) =
    sim.pause_at_file_operation(operation, 1m, () => run_command(command), _ => act())
  expect operation < most_operations or acted is none  // So none is left out.
  acted.map(_ => result.exit_code)
}

const most_operations = 150

test "whenever its folder's name passes to another run, a run leaves that one's results alone"
    with scenarios {
  is_link = each(false, true)
  operation = each(1..=most_operations)
  with_tool(() => {
    expect run_command("sensed.json whole").exit_code == 0
    main_host().run_function(() => {
      io.make_folders("first")
      if is_link { file_details.make_symlink("first", "out") } else { io.rename("first", "out") }
    })

    write_file("other.json", with_sensors(drifting(), "[1]"))
    expect run_command("other.json second").exit_code == 1
    others = files_in("second")
    exit_code = interrupted("sensed.json out", operation, () => main_host().run_function(() => {
      if is_link { io.remove("out") } else { io.rename("out", "first") }
      if is_link { file_details.make_symlink("second", "out") } else { io.rename("second", "out") }
    })) else return

    // A run that hasn't yet opened its folder takes the new one.
    (left, whole) = (files_in("first"), files_in("whole"))
    found = files_in(if is_link { "second" } else { "out" })
    expect exit_code == 0
    expect (left, found) == (whole, others) or (left, found) == ([], whole)
  })
}

// An editor saves a file this way.
test "a run isn't complete if a copy takes the place of a table that it's writing" with scenarios {
  draft = "{each("flows", "profiles", "sensors")}.INCOMPLETE.csv"
  operation = each(1..=most_operations)
  with_tool(() => {
    exit_code = interrupted("sensed.json out", operation, () => {
      if read_file("out/{draft}") is some(rows) and not rows.contains("\n2.5,") {
        main_host().run_function(() => io.rename("out/{draft}", "backup"))
        write_file("out/{draft}", rows)
      }
    })

    if read_file("backup") is not none {
      expect exit_code == 3 and read_file("out/summary.txt") == report.unfinished
      expect not has_final_tables()
    }
  })
}

const probe_log = "logged,probe,water_content\n2026-06-01 00:00,A,0.231\n"

test "a run without sensors leaves a probe log, and goes on" with scenarios {
  with_tool(() => {
    write_file("out/sensors.csv", probe_log)
    expect run_command("flood.json out").exit_code == 0
    expect read_file("out/sensors.csv") == probe_log
  })
}

test "a run with sensors names a probe log that's in its way, and changes nothing" with scenarios {
  with_tool(() => {
    expect run_command("flood.json out").exit_code == 0
    write_file("out/sensors.csv", probe_log)
    before = files_in("out")
    expect run_command("sensed.json out") == CommandResult {
      exit_code: 3,
      stderr: "richards: couldn't write the results: "
        + "\"out/sensors.csv\" isn't a run's table, so move it or choose another folder\n",
    }

    expect files_in("out") == before
  })
}

const header = "time_h,depth_cm,layer,head_cm,water_content"

// A log may start with any part of the header, or all of it.
type HeaderBytes = Int where 0 <= it <= header.size

test "a sensors.csv is removed or replaced only if its first line is the header" (
  shared: HeaderBytes,
  rest: List<u8>,
) with scenarios {
  contents = concat([header.first_bytes(each(shared, header.size)), each("", "\n"), rest])
  (scenario, usual_code) = each(("flood.json", 0), ("drifting.json", 1), ("sensed.json", 0))
  with_tool(() => {
    write_file("out/sensors.csv", contents)
    exit_code = run_command("{scenario} out").exit_code
    if contents.cut('\n').0 == header.bytes {
      expect exit_code == usual_code and run_command("{scenario} whole").exit_code == usual_code
      expect files_in("out") == files_in("whole")
    } else {
      expect exit_code == if scenario == "sensed.json" { 3 } else { usual_code }
      expect read_file_bytes("out/sensors.csv") == contents
    }
  })
}

test "a log that's nearly a table survives, whatever fails" with scenarios {
  log = each("", header + ",battery_v\n", header + "\r\n", "\n" + header + "\n")
  scenario = each("flood.json", "sensed.json")
  with_tool(() => {
    write_file("out/sensors.csv", log)
    simulate(() => { _ = run_command("{scenario} out") })
    expect read_file("out/sensors.csv") == log
  })
}

test "a log that's started at any moment of a run survives it" with scenarios {
  scenario = each("flood.json", "sensed.json")
  operation = each(1..=most_operations)
  with_tool(() => {
    exit_code = interrupted("{scenario} out", operation, () => {
      if read_file("out/sensors.csv") is none {
        write_file("out/sensors.csv", probe_log)
        write_file("was_started", "")
      }
    })

    if read_file("was_started") is none { return }
    expect read_file("out/sensors.csv") == probe_log
    expect exit_code == if scenario == "sensed.json" { 3 } else { 0 }
    expect (read_file("out/flows.csv") is not none) == (exit_code == 0)
  })
}

test "a link to a log is left as it is" with scenarios {
  (scenario, exit_code) = each(("flood.json", 0), ("sensed.json", 3))
  target = each("../probes.csv", "probes.csv", "unplugged.csv")
  with_tool(() => {
    write_file("probes.csv", probe_log)
    write_file("out/probes.csv", probe_log)
    main_host().run_function(() => {
      file_details.make_symlink(system.any_path(target), "out/sensors.csv")
    })

    expect run_command("{scenario} out").exit_code == exit_code
    expect main_host().run_function(() => io.Folder.open_to_read("out").stat("sensors.csv")?.kind)
      == :link
    expect read_file("probes.csv") == probe_log and read_file("out/probes.csv") == probe_log
  })
}
