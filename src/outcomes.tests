// One scenario through each of the command's exit codes, with all that's printed and left behind.
import server/scenarios { CommandResult, read_file, run_command, write_file }
import ./main { files_in, with_members, with_tool }

// It passes 2 cm/h, and sheds the rest.
const saturated: Str = embed "../test/data/saturated.json"

const summary = """
  COMPLETE: simulated 4 h.
  rain            20 cm
  infiltration    8 cm
  runoff          12 cm
  drainage        8 cm
  storage change  0 cm
  mismatch        0 cm
  steps           4 kept, 0 discarded

  """

fn run_from(path: Str, scenario: Str) -> CommandResult {
  write_file(path, scenario)
  run_command("{path} out")
}

test "a mistyped field leaves a complete run's results as they were" with scenarios {
  with_tool(() => {
    expect run_from("scenario.json", saturated) == CommandResult { stdout: summary }
    before = files_in("out")
    result = run_from("scenario.json", with_members(saturated, `"cell_mm": 5`))
    expect result.exit_code == 2 and result.stdout == "" and result.stderr.contains("cell_mm")
    expect files_in("out") == before
  })
}

test "evaporation after the end still adds the lines for both losses" with scenarios {
  late = `"evaporation": [{"from_h": 10, "to_h": 20, "cm_per_h": 0.05}]`
  stdout = summary.replace("storage", "evaporation     0 cm\ntranspiration   0 cm\nstorage")
  with_tool(() => {
    expect run_from("scenario.json", with_members(saturated, late)) == CommandResult { stdout }
  })
}

test "the heaviest rain's totals are rounded to six digits" with scenarios {
  heaviest = saturated.replace(`"cm_per_h": 5`, `"cm_per_h": 1000000`)
  stdout = summary.replace("20 cm", "4000000 cm").replace("12 cm", "3999990 cm")
  with_tool(() => {
    expect run_from("scenario.json", heaviest) == CommandResult { stdout }
  })
}

test "a run that stops at its start leaves only INCOMPLETE tables, and says why" with scenarios {
  dry = with_members(saturated, `"picard": {"max_iterations": 2}`)
    .replace(`"head_cm": 0`, `"head_cm": -1000`)
    .replace(`"first_s"`, `"min_s": 1000, "first_s"`)
  with_tool(() => {
    result = run_from("scenario.json", dry)
    expect result.exit_code == 1 and result.stdout == ""
    expect result.stderr.lines()[0]
      == "INCOMPLETE: stopped at 0 h of 4 h, because the timestep got too small."
    expect result.stderr.contains("0 kept, 2 discarded")
    expect read_file("out/summary.txt") == result.stderr
    expect files_in("out").map(file => file.0)
      == ["flows.INCOMPLETE.csv", "profiles.INCOMPLETE.csv", "summary.txt"]
  })
}

test "a scenario in the folder is refused as summary.txt, and left as sensors.csv" with scenarios {
  refusal = "richards: the results would replace the scenario file\n"
  (path, result) = each(
    ("out/summary.txt", CommandResult { exit_code: 2, stderr: refusal }),
    ("out/sensors.csv", CommandResult { stdout: summary }),
  )
  with_tool(() => {
    expect run_from(path, saturated) == result
    expect read_file(path) == saturated
  })
}

test "a file that has the folder's name is reported, and left as it is" with scenarios {
  with_tool(() => {
    write_file("out", "not a folder\n")
    result = run_from("scenario.json", saturated)
    expect result.exit_code == 3 and result.stdout == ""
    expect result.stderr.starts_with("richards: couldn't write the results: ")
    expect read_file("out") == "not a folder\n"
  })
}
