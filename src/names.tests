// The command leaves the user's own files alone: the scenario, and any probe log.
import file_details
import system
import server/scenarios { CommandResult, main_host, read_file, read_file_bytes, run_command }
import server/scenarios { write_file }
import ./main { files_in, flood, interrupted, most_operations, with_sensors, with_tool }

test "the scenario file is never replaced" with scenarios {
  (name, scenario, exit_code) = each(
    ("summary.txt", copy flood, 2),
    ("flows.csv", copy flood, 2),
    ("profiles.INCOMPLETE.csv", copy flood, 2),
    ("sensors.INCOMPLETE.csv", copy flood, 2),
    ("sensors.csv", copy flood, 0),
    ("sensors.csv", with_sensors(flood), 3),
  )
  with_tool(() => {
    write_file(name, scenario)
    expect run_command("{name} .").exit_code == exit_code
    expect read_file(name) == scenario
  })
}

const probe_log = "logged,probe,water_content\n2026-06-01 00:00,A,0.231\n"

test "a run without sensors leaves a probe log, and goes on" with scenarios {
  with_tool(() => {
    write_file("out/sensors.csv", probe_log)
    expect run_command("flood.json out").exit_code == 0
    expect read_file("out/sensors.csv") == probe_log
  })
}

test "a run with sensors names a probe log that's in its way, and changes nothing" with scenarios {
  with_tool(() => {
    expect run_command("flood.json out").exit_code == 0
    write_file("out/sensors.csv", probe_log)
    before = files_in("out")
    expect run_command("sensed.json out") == CommandResult {
      exit_code: 3,
      stderr: "richards: couldn't write the results: "
        + "\"out/sensors.csv\" isn't a run's table, so move it or choose another folder\n",
    }

    expect files_in("out") == before
  })
}

const header = "time_h,depth_cm,layer,head_cm,water_content"

// A log may start with any part of the header, or all of it.
type HeaderBytes = Int where 0 <= it <= header.size

test "a sensors.csv is removed or replaced only if its first line is the header" (
  shared: HeaderBytes,
  rest: List<u8>,
) with scenarios {
  contents = concat([header.first_bytes(each(shared, header.size)), each("", "\n"), rest])
  (scenario, usual_code) = each(("flood.json", 0), ("drifting.json", 1), ("sensed.json", 0))
  with_tool(() => {
    write_file("out/sensors.csv", contents)
    exit_code = run_command("{scenario} out").exit_code
    if contents.cut('\n').0 == header.bytes {
      expect exit_code == usual_code and run_command("{scenario} whole").exit_code == usual_code
      expect files_in("out") == files_in("whole")
    } else {
      expect exit_code == if scenario == "sensed.json" { 3 } else { usual_code }
      expect read_file_bytes("out/sensors.csv") == contents
    }
  })
}

test "a log that's nearly a table survives, whatever fails" with scenarios {
  log = each("", header + ",battery_v\n", header + "\r\n", "\n" + header + "\n")
  scenario = each("flood.json", "sensed.json")
  with_tool(() => {
    write_file("out/sensors.csv", log)
    simulate(() => { _ = run_command("{scenario} out") })
    expect read_file("out/sensors.csv") == log
  })
}

test "a log that's started at any moment of a run survives it" with scenarios {
  scenario = each("flood.json", "sensed.json")
  operation = each(1..=most_operations)
  with_tool(() => {
    exit_code = interrupted("{scenario} out", operation, () => {
      if read_file("out/sensors.csv") is none {
        write_file("out/sensors.csv", probe_log)
        write_file("was_started", "")
      }
    })

    if read_file("was_started") is none { return }
    expect read_file("out/sensors.csv") == probe_log
    expect exit_code == if scenario == "sensed.json" { 3 } else { 0 }
    expect (read_file("out/flows.csv") is not none) == (exit_code == 0)
  })
}

test "a link to a log is left as it is" with scenarios {
  (scenario, exit_code) = each(("flood.json", 0), ("sensed.json", 3))
  target = each("../probes.csv", "probes.csv", "unplugged.csv")
  with_tool(() => {
    write_file("probes.csv", probe_log)
    write_file("out/probes.csv", probe_log)
    main_host().run_function(() => {
      file_details.make_symlink(system.any_path(target), "out/sensors.csv")
    })

    expect run_command("{scenario} out").exit_code == exit_code
    expect main_host().run_function(() => io.Folder.open_to_read("out").stat("sensors.csv")?.kind)
      == :link
    expect read_file("probes.csv") == probe_log and read_file("out/probes.csv") == probe_log
  })
}
