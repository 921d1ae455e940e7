// These tests run the real main on a simulated machine, through each way that a run can end. Its
// other tests, such as those in refusals.tests and results.tests, share the helpers at the top.
import sim
import server/scenarios { CommandResult, main_host, read_file, run_command, write_file }

// A saturated column under a flood, whose answers are plain: it passes 1 cm/h, and sheds the rest.
pub const flood: Str = embed "../test/data/flood.json"

pub const sun = `"evaporation": [{"from_h": 0, "to_h": 2, "cm_per_h": 0.25}]`
pub const thirst = `"transpiration": [{"from_h": 0, "to_h": 2, "cm_per_h": 0.125}]`

// Adds fields to a scenario.
pub fn with_members(scenario: Str, members: Str) -> Text {
  scenario.replace(`"bottom"`, members + `, "bottom"`)
}

pub fn with_sensors(scenario: Str, depths: Str = "[0, 1.23456789012, 2]") -> Text {
  with_members(scenario, `"sensors_cm": ` + depths)
}

// The flood's rain stops after an hour, so that the column drains for the rest of the run.
pub fn with_short_rain(scenario: Str) -> Text { scenario.replace(`"to_h": 9`, `"to_h": 1`) }

pub fn drifting() -> Text {
  loose = `"picard": {"head_cm": 1000, "water_content": 1, "conductivity": 1000}`
  with_short_rain(flood).replace(`"picard": {}`, loose)
}

// Once the rain stops, two iterations aren't enough.
pub fn unsettled() -> Text {
  with_short_rain(flood)
    .replace(`"picard": {}`, `"picard": {"max_iterations": 2}`)
    .replace(`"first_s"`, `"min_s": 400, "first_s"`)
}

pub fn with_tool(scene: fn()) {
  scenarios.run(main, autostart: false, files: [("flood.json", flood)], () => {
    write_file("drifting.json", drifting())
    write_file("unsettled.json", unsettled())
    write_file("sensed.json", with_sensors(flood))
    scene()
  })
}

pub fn times_in(path: Str) -> List<Text> {
  text = read_file(path) else panic("the table should be there")
  text.lines()[1..].map(line => copy line.cut(',').0)
}

pub fn has_final_tables() -> Bool {
  ["flows", "profiles", "sensors"].any(table => read_file("out/{table}.csv") is not none)
}

// Each file in a folder, with its text.
pub fn files_in(folder: Str) -> List<(Text, Text?)> {
  names = main_host().run_function(() => {
    io.list_names("./{folder}") catch io.Error { reason: :missing, .. } { [] }
  })

  names.map(name => (name, read_file("{folder}/{name}")))
}

pub const most_operations = 150

// Runs a command, and lets someone else act before its `operation`th file operation. Returns its
// exit code, or none if it had ended by then.
pub fn interrupted(command: Str, operation: Int, act: concurrent fn()) -> Int? {
  (result, acted) =
    sim.pause_at_file_operation(operation, 1m, () => run_command(command), _ => act())
  expect operation < most_operations or acted is none  // So none is left out.
  acted.map(_ => result.exit_code)
}

test "a complete run writes its flows, its profiles and a summary" with scenarios {
  with_tool(() => {
    summary = """
      COMPLETE: simulated 2.5 h.
      rain            7.5 cm
      infiltration    2.5 cm
      runoff          5 cm
      drainage        2.5 cm
      storage change  0 cm
      mismatch        0 cm
      steps           5 kept, 0 discarded

      """
    expect run_command("flood.json out") == CommandResult { stdout: summary }
    expect read_file("out/summary.txt") == summary
    expect read_file("out/flows.csv") == """
      time_h,rain_cm,infiltration_cm,runoff_cm,drainage_cm,storage_cm,mismatch_cm
      0,0,0,0,0,0.8,0
      1,3,1,2,1,0.8,0
      2,6,2,4,2,0.8,0
      2.5,7.5,2.5,5,2.5,0.8,0

      """
    cells = [
      "0.00390625,1,0,0.4,0.0078125",
      "0.01171875,1,0,0.4,0.0078125",
      "0.01953125,1,0,0.4,0.0078125",
      "0.02734375,1,0,0.4,0.0078125",
      "0.0390625,1,0,0.4,0.015625",
      "0.0546875,1,0,0.4,0.015625",
      "0.078125,1,0,0.4,0.03125",
      "0.109375,1,0,0.4,0.03125",
      "0.15625,1,0,0.4,0.0625",
      "0.21875,1,0,0.4,0.0625",
      "0.3125,1,0,0.4,0.125",
      "0.4375,1,0,0.4,0.125",
      "0.625,1,0,0.4,0.25",
      "0.875,1,0,0.4,0.25",
      "1.25,1,0,0.4,0.5",
      "1.625,1,0,0.4,0.25",
      "1.8125,1,0,0.4,0.125",
      "1.9375,1,0,0.4,0.125",
    ]
    rows = ["0", "1.5", "2.5"].flat_map(time => cells.map(cell => "{time},{cell}\n"))
    expect read_file("out/profiles.csv")
      == "time_h,depth_cm,layer,head_cm,water_content,thickness_cm\n" + rows.join("")
    expect read_file("out/flows.INCOMPLETE.csv") is none
  })
}

test "a period of either loss adds both to the flows and the summary" with scenarios {
  (scenario, last_row, evaporated) = each(
    (with_members(flood, sun), "2.5,7.5,3,4.5,2.5,0.8,0,0.5,0.5,0,0", "0.5"),
    (
      with_members(flood, thirst + `, "roots": {"depth_cm": 2}`),
      "2.5,7.5,2.5,5,2.5,0.8,0,0,0,0.25,0",
      "0",
    ),
  )
  with_tool(() => {
    write_file("drying.json", scenario)
    result = run_command("drying.json out")
    expect result.exit_code == 0 and read_file("out/summary.txt") == result.stdout
    expect result.stdout.lines()[4..8] == [
      "drainage        2.5 cm",
      "evaporation     {evaporated} cm",
      "transpiration   0 cm",
      "storage change  0 cm",
    ]

    flows = read_file("out/flows.csv") else panic("the table should be there")
    expect flows.lines()[0]
      == "time_h,rain_cm,infiltration_cm,runoff_cm,drainage_cm,storage_cm,mismatch_cm,"
        + "potential_evaporation_cm,evaporation_cm,potential_transpiration_cm,transpiration_cm"
    expect flows.lines()[4] == last_row
  })
}

test "with no period of either loss, the results are as they were without them" with scenarios {
  with_tool(() => {
    unused = `"evaporation": [], "transpiration": [], "dry_surface_head_cm": -1e-9,`
      + `"roots": {"depth_cm": 2, "stress_heads_cm": [0, -1, -2, -3]}`
    write_file("plain.json", with_short_rain(flood))
    write_file("unused.json", with_members(with_short_rain(flood), unused))
    expect run_command("plain.json plain").exit_code == 0
    expect run_command("unused.json out").exit_code == 0
    for name in ["flows.csv", "profiles.csv", "summary.txt"] {
      expect read_file("out/{name}") == read_file("plain/{name}")
    }
  })
}

test "a drifting run stops, and nothing in the folder looks complete" with scenarios {
  with_tool(() => {
    expect run_command("flood.json out").exit_code == 0
    result = run_command("drifting.json out")
    expect result.exit_code == 1 and result.stdout == ""
    expect result.stderr.lines()[0]
      == "INCOMPLETE: stopped at 1.5 h of 2.5 h, because the water balance drifted."
    expect read_file("out/summary.txt") == result.stderr
    expect not has_final_tables()
    expect times_in("out/flows.INCOMPLETE.csv") == ["0", "1", "1.5"]
  })
}

test "a run whose steps get too small keeps what it had, up to the last good step" with scenarios {
  with_tool(() => {
    result = run_command("unsettled.json out")
    expect result.exit_code == 1 and result.stdout == ""
    expect result.stderr.lines()[0]
      == "INCOMPLETE: stopped at 1 h of 2.5 h, because the timestep got too small."
    expect result.stderr.contains("2 kept, 3 discarded")
    expect not has_final_tables()
    expect times_in("out/flows.INCOMPLETE.csv") == ["0", "1"]
    expect times_in("out/profiles.INCOMPLETE.csv")
      == List<Text>.filled(18, "0") + List<Text>.filled(18, "1")

    expect run_command("flood.json out").exit_code == 0
    expect read_file("out/profiles.INCOMPLETE.csv") is none
  })
}
