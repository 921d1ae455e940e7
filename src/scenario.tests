import ./setups { hour, minute, second }
import ./textures { Texture }

const example: Str = embed "../examples/storm.json"

fn parse_with(from: Str, to: Str) -> Scenario {
  expect example.contains(from)
  parse(example.replace(from, to))
}

fn parse_adding(member: Str) -> Scenario { parse_with(`"bottom"`, member + `, "bottom"`) }

test "the example is read, with defaults for what it leaves out" {
  Scenario { setup, flows_every, profiles_every, sensors } = parse(example)
  layers = [
    Texture.sandy_loam.layer(15.0, :water_content(0.15)),
    Texture.clay_loam.layer(25.0, :head(-100.0)),
  ]
  expect setup.column == Column(layers, 0.5)
  expect setup.rainfall.periods == [
    Period { from: 0, to: 2 * hour, rate: 1.0 },
    Period { from: 2 * hour, to: 4 * hour, rate: 3.0 },
  ]
  expect setup.bottom == :free_drainage and setup.duration == 12 * hour
  expect setup.steps == pace.Limits { min: 100, first: second, max: minute }
  expect setup.convergence == Convergence {} and setup.balance_tolerance == 0.001
  expect flows_every == 15 * minute and profiles_every == 2 * hour
  expect sensors == []
}

test "each optional setting is read" {
  setup = parse_adding(
    `"cell_cm": 5, "timestep": {"min_s": 2, "first_s": 3, "max_s": 4},`
      + `"picard": {"head_cm": 5, "water_content": 6, "conductivity": 7, "max_iterations": 8}`
  ).setup
  expect setup.column.cells.size == 8 + 2 * 6 + 4
  expect setup.steps == pace.Limits { min: 2 * second, first: 3 * second, max: 4 * second }
  expect setup.convergence
    == Convergence { head: 5.0, water_content: 6.0, conductivity: 7.0, max_iterations: 8 }

  expect parse_with(`"n": 1.89`, `"n": 1.89, "l": -1`).setup.column.cells[0].soil.l == -1.0
  expect parse_with(`"water_content": 0.15`, `"water_table_cm": 9`).setup.column.moisture[0].head
    == -8.998046875
}

test "the first step defaults to one within the limits" {
  expect parse_adding(`"timestep": {"min_s": 5}`).setup.steps.first == 5 * second
  expect parse_adding(`"timestep": {"max_s": 0.5}`).setup.steps.first == second / 2
}

test "each kind of bottom is read" {
  (text, bottom) = each(
    (`"no_flow"`, Bottom.no_flow),
    (`"seepage_face"`, Bottom.seepage_face),
    (`{"head_cm": 40}`, Bottom.head(40.0)),
  )
  expect parse_with(`"free_drainage"`, text).setup.bottom == bottom
}

fn refusal(from: Str, to: Str) -> Text {
  _ = parse_with(from, to) catch e { return e.message }
  "accepted"
}

test "an impossible soil is refused" {
  expect refusal(`"n": 1.89`, `"n": 1`) == "layers[0].soil.n: must be above 1"
  expect refusal(`"theta_r": 0.065`, `"theta_r": 0.41`)
    == "layers[0].soil: theta_r must be below theta_s"
  expect refusal(`"theta_s": 0.41`, `"theta_s": 41`)
    == "layers[0].soil.theta_s: must be from 0 to 1"
  expect refusal(`"n": 1.89`, `"n": 2, "l": -4`)
    == "layers[0].soil: l must be above -2n/(n-1), or drier soil would conduct better"
  expect refusal(`4.42`, `0`) == "layers[0].soil.ks_cm_per_h: must be above 0"
  expect refusal(`4.42`, `1e999`) == "layers[0].soil.ks_cm_per_h: is out of range"
  expect refusal(`4.42`, `"Infinity"`) == "layers[0].soil.ks_cm_per_h: must be a finite number"
  expect refusal(`0.15`, `0.065`)
    == "layers[0].initial.water_content: must be above theta_r by enough to have a finite suction, and at most theta_s"
  expect refusal(`-100`, `100`)
    == "layers[1].initial.head_cm: can't be above 0, since suction is a negative head"
}

test "impossible weather or drainage is refused" {
  expect refusal(`"cm_per_h": 3`, `"cm_per_h": -3`) == "rain[1].cm_per_h: can't be negative"
  expect refusal(`"from_h": 2`, `"from_h": 1.9`)
    == "rain[1]: starts before the period above it ends"
  expect refusal(`"from_h": 2`, `"from_h": 4`) == "rain[1]: must start before it ends"
  expect refusal(`"from_h": 2`, `"from_h": 1e30`) == "rain[1]: must start before it ends"
  expect refusal(`"free_drainage"`, `"free"`)
    == "bottom: must be free_drainage, no_flow, seepage_face or head_cm"
  expect refusal(`"free_drainage"`, `{"head_cm": 41}`)
    == "bottom.head_cm: would put the water table above the surface"
}

test "a mistake in the settings is refused" {
  expect refusal(`"duration_h": 12`, `"duration_h": 1e10`)
    == "duration_h: must be from a microsecond to a billion hours"
  expect refusal(`"flows_every_h": 0.25`, `"flows_every_h": 1e-12`)
    == "flows_every_h: must be from a microsecond to a billion hours"
  expect refusal(`"duration_h": 12,`, "") == "duration_h: is needed"
  expect refusal(`"duration_h": 12,`, `"duration_h": 12`)
    == "must be JSON, but has a syntax error at line 20, column 3"
  expect refusal(`"bottom"`, `"cell_mm": 1, "bottom"`)
    == "cell_mm: line 18: cell_mm isn't allowed here. Did you mean cell_cm?"
  expect refusal(`"bottom"`, `"cell_cm": 1e-9, "bottom"`)
    == "cell_cm: would make more than a million cells"
  expect refusal(`"bottom"`, `"timestep": {"min_s": 61}, "bottom"`)
    == "timestep: min_s is above max_s"
  expect refusal(`"bottom"`, `"timestep": {"first_s": 61}, "bottom"`)
    == "timestep.first_s: must be from min_s to max_s"
  expect refusal(`"bottom"`, `"picard": {"max_iterations": 1}, "bottom"`)
    == "picard.max_iterations: must be at least 2"
}

fn refusal_of(member: Str) -> Text { refusal(`"bottom"`, member + `, "bottom"`) }

const noon = `{"from_h": 1, "to_h": 3, "cm_per_h": 0.05}`

test "evaporation is read, and may overlap the rain" {
  plain = parse(example).setup
  expect plain.evaporation.periods == [] and plain.dry_head == -100_000.0

  setup = parse_adding("\"evaporation\": [{noon}], \"dry_surface_head_cm\": -5").setup
  expect setup.evaporation.periods == [Period { from: hour, to: 3 * hour, rate: 0.05 }]
  expect setup.dry_head == -5.0
}

test "potential rates follow the rain's rules" {
  field = each("evaporation", "transpiration")
  (periods, message) = each(
    ("[{noon}, {noon}]", "[1]: starts before the period above it ends"),
    ("[{noon.replace("3", "1")}]", "[0]: must start before it ends"),
    ("[{noon.replace("3", "1e10")}]", "[0].to_h: must be from a microsecond to a billion hours"),
    ("[{noon.replace("0.05", "-1")}]", "[0].cm_per_h: can't be negative"),
    ("[{noon.replace("0.05", "1000000.001")}]", "[0].cm_per_h: can't be above 1,000,000"),
  )
  expect refusal_of("\"{field}\": {periods}") == field + message
}

test "a dry head has to be a suction" {
  expect refusal_of(`"dry_surface_head_cm": ` + each("0", "-0.0", "1000"))
    == "dry_surface_head_cm: must be below 0"
}

test "roots are read, with defaults for what they leave out" {
  setup = parse_adding("\"transpiration\": [{noon}], " + `"roots": {"depth_cm": 40}`).setup
  expect setup.transpiration.periods == [Period { from: hour, to: 3 * hour, rate: 0.05 }]
  expect setup.roots
    == Roots { depth: 40.0, shape: :uniform, stress_heads: [-10.0, -25.0, -400.0, -8000.0] }

  given = `"roots": {"depth_cm": 3, "shape": "tapered", "stress_heads_cm": [0, -1, -2, -3]}`
  expect parse_adding(given).setup.roots
    == Roots { depth: 3.0, shape: :tapered, stress_heads: [0.0, -1.0, -2.0, -3.0] }
}

test "roots only get finer cells if they may take some water" {
  (rate, is_finer) = each(("0.05", true), ("0", false))
  members = "\"transpiration\": [{noon.replace("0.05", rate)}], " + `"roots": {"depth_cm": 9}`
  expect (parse_adding(members).setup.column != parse(example).setup.column) == is_finer
}

test "only a period of transpiration needs roots" {
  expect refusal_of(`"transpiration": []`) == "accepted"
  expect refusal_of("\"transpiration\": [{noon}]")
    == "roots: is needed, since transpiration has a period"
}

test "roots may reach the bottom, however the layers' sum is rounded" {
  thin = example
    .replace(`"thickness_cm": 15`, `"thickness_cm": 0.1`)
    .replace(`"thickness_cm": 25`, `"thickness_cm": 0.7`)
    .replace(`"bottom"`, `"roots": {"depth_cm": 0.8}, "bottom"`)
  expect parse(thin).setup.roots?.depth == 0.8
}

fn refusal_of_roots(members: Str) -> Text { refusal_of(`"roots": {` + members + "}") }

test "impossible roots are refused" {
  expect refusal_of_roots("") == "roots.depth_cm: is needed"
  expect refusal_of_roots(`"depth_cm": 0`) == "roots.depth_cm: must be above 0"
  expect refusal_of_roots(`"depth_cm": 40.001`)
    == "roots.depth_cm: can't be more than the column's depth"
  expect refusal_of_roots(`"depth_cm": 9, "shape": "round"`)
    == "roots.shape: must be uniform or tapered"
  expect refusal_of_roots(`"depth_cm": 9, "width_cm": 1`).starts_with("roots.width_cm: ")
}

test "stress heads have to fall from 0 or below" {
  heads = each("[1, -2, -3, -4]", "[-1, -1, -3, -4]", "[-1, -2, -2, -4]", "[-1, -2, -4, -3]")
  expect refusal_of_roots(`"depth_cm": 9, "stress_heads_cm": ` + heads)
    == "roots.stress_heads_cm: must be four strictly falling heads, none above 0"
}

test "there have to be four stress heads" {
  (heads, place) = each(("[]", ""), ("[-1, -2, -3]", ""), ("[-1, -2, -3, -4, -5]", "[4]"))
  expect refusal_of_roots(`"depth_cm": 9, "stress_heads_cm": ` + heads)
    == "roots.stress_heads_cm{place}: has the wrong number of items"
}

test "sensors are read, from the surface to the bottom, and leave the setup alone" {
  plan = parse_adding(`"sensors_cm": [0, 14.9, 15, 40]`)
  expect plan.sensors.map(it => (it.depth, it.layer)) == [(0.0, 1), (14.9, 1), (15.0, 2), (40.0, 2)]
  expect plan.setup == parse(example).setup
  expect parse_adding(`"sensors_cm": []`) == parse(example)
}

test "a sensor may be at the bottom, however the layers' sum is rounded" {
  thin = example
    .replace(`"thickness_cm": 15`, `"thickness_cm": 0.1`)
    .replace(`"thickness_cm": 25`, `"thickness_cm": 0.7`)
    .replace(`"bottom"`, `"sensors_cm": [0.8], "bottom"`)
  expect parse(thin).sensors == [Sensor { depth: 0.8, layer: 2 }]
}

test "sensors have to be strictly deeper, and inside the column" {
  (depths, message) = each(
    ("[5, 40.000000001]", "[1]: can't be more than the column's depth"),
    ("[-1, 5]", "[0]: can't be negative"),
    ("[10, 5]", "[1]: must be deeper than the one before it"),
    ("[1, 5, 5]", "[2]: must be deeper than the one before it"),
    ("[-0.0, 0]", "[1]: must be deeper than the one before it"),
    ("[50, 5]", "[1]: must be deeper than the one before it"),
  )
  expect refusal_of(`"sensors_cm": ` + depths) == "sensors_cm" + message
}

test "sensors have to be a list of numbers" {
  given = each("5", "null", "\{}", "[null]", "[[5]]", `["5"]`, `["NaN"]`, "[1e999]")
  expect refusal_of(`"sensors_cm": ` + given).starts_with("sensors_cm")
}
