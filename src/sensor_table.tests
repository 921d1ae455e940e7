// What the command writes to sensors.csv.
import json
import server/scenarios { read_file, run_command, write_file }
import ./column { Layers }
import ./main { drifting, flood, sun, thirst, times_in, unsettled, with_members, with_sensors }
import ./main { with_short_rain, with_tool }
import ./textures { Texture }

test "each time in the flows has a row for each sensor, from the top down" with scenarios {
  with_tool(() => {
    expect run_command("sensed.json out").exit_code == 0
    rows = ["0", "1", "2", "2.5"].flat_map(time => {
      ["0", "1.23456789", "2"].map(depth => "{time},{depth},1,0,0.4\n")
    })

    expect read_file("out/sensors.csv")
      == "time_h,depth_cm,layer,head_cm,water_content\n" + rows.join("")
    expect read_file("out/sensors.INCOMPLETE.csv") is none
  })
}

test "sensors change nothing else, however the run ends" with scenarios {
  drying = with_members(with_short_rain(flood), sun + ", " + thirst + `, "roots": {"depth_cm": 1}`)
  (scenario, ending) = each(
    (with_members(flood, sun), "csv"),
    (drying, "csv"),
    (drifting(), "INCOMPLETE.csv"),
    (unsettled(), "INCOMPLETE.csv"),
  )
  with_tool(() => {
    write_file("plain.json", scenario)
    write_file("sensed.json", with_sensors(scenario))
    expect run_command("sensed.json out") == run_command("plain.json plain")
    for name in ["flows.{ending}", "profiles.{ending}", "summary.txt"] {
      expect read_file("out/{name}") is some(text) and text == read_file("plain/{name}")
    }

    expect times_in("out/sensors.{ending}")
      == times_in("out/flows.{ending}").flat_map(time => List.filled(3, copy time))
    expect (read_file("out/sensors.csv") is not none) == (ending == "csv")
  })
}

// The rows of sensors.csv, with the head rounded to `places` and the water content to four.
fn readings(layers: Layers, members: Str, places: Int) -> List<Text> {
  rest = `"balance_tolerance_cm": 0.001, ` + members
  write_file("case.json", "\{\"layers\": {json.encode(layers)}, {rest}}")
  expect run_command("case.json out").exit_code == 0
  text = read_file("out/sensors.csv") else panic("the table should be there")
  text.lines()[1..].map(line => {
    [time, depth, layer, head, content] = line.split(',').list() else panic("it has five columns")
    "{time},{depth},{layer},{rounded(head, places)},{rounded(content, 4)}"
  })
}

fn rounded(field: Str, places: Int) -> Text {
  (field.to_float() else panic("it should be a number")).to_fixed(places)
}

test "sensors in soil at rest read its height over the water table" with scenarios {
  layers = [Texture.loam, Texture.sand].map(texture => texture.layer(30.0, :water_table(60.0)))
  members = `"rain": [], "bottom": {"head_cm": 0}, "duration_h": 5, "flows_every_h": 2,`
    + `"profiles_every_h": 5, "sensors_cm": [0, 10, 30, 45.2, 60]`
  rows = [
    "0,1,-59.998,0.2861",
    "10,1,-50.000,0.3025",
    "30,2,-29.969,0.0772",
    "45.2,2,-14.800,0.1439",
    "60,2,-0.031,0.4300",
  ]
  with_tool(() => {
    expect readings(layers, members, 3)
      == [0, 2, 4, 5].flat_map(time => rows.map(row => "{time},{row}"))
  })
}

test "sensors at the tops of thin layers read those layers" with scenarios {
  layers = [
    Texture.silt.layer(0.1, :water_content(0.3)),
    Texture.loam.layer(0.2, :water_content(0.25)),
    Texture.sandy_loam.layer(10.0, :water_content(0.15)),
  ]
  members = `"rain": [], "bottom": "free_drainage", "duration_h": 1, "flows_every_h": 0.1,`
    + `"profiles_every_h": 1, "sensors_cm": [0.05, 0.1, 0.3]`
  with_tool(() => {
    rows = readings(layers, members, 2)
    expect rows.size == 33
    expect rows[..3]
      == ["0,0.05,1,-193.97,0.3000", "0,0.1,2,-90.86,0.2500", "0,0.3,3,-62.59,0.1500"]
  })
}

test "sensors follow a storm, and the drying after it" with scenarios {
  layers = [
    Texture.sandy_loam.layer(15.0, :head(-100.0)),
    Texture.clay_loam.layer(35.0, :head(-100.0)),
  ]
  members = """
    "rain": [\{"from_h": 1, "to_h": 3, "cm_per_h": 2}], "bottom": "free_drainage",
    "evaporation": [\{"from_h": 0, "to_h": 48, "cm_per_h": 0.02}],
    "transpiration": [\{"from_h": 0, "to_h": 48, "cm_per_h": 0.02}], "roots": \{"depth_cm": 30},
    "duration_h": 48, "flows_every_h": 0.25, "profiles_every_h": 12, "sensors_cm": [5, 20]
    """
  with_tool(() => {
    rows = readings(layers, members, 2)
    expect rows.size == 386
    expect rows[96..98] == ["12,5,1,-19.83,0.2669", "12,20,2,-14.01,0.3981"]
  })
}
