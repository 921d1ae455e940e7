// What the command leaves in its folder, whatever the disk, another run or the user does meanwhile.
import file_details
import server/scenarios { check_concurrent, main_host, read_file, run_command, set_disk_fault }
import server/scenarios { write_file }
import ./main { drifting, files_in, flood, has_final_tables, interrupted, most_operations }
import ./main { with_sensors, with_tool }

test "a run without sensors has no table of them, even from an earlier run" with scenarios {
  earlier = with_sensors(each(copy flood, drifting()))
  scenario = each(copy flood, with_sensors(flood, "[]"), drifting())
  with_tool(() => {
    write_file("earlier.json", earlier)
    write_file("plain.json", scenario)
    expect run_command("earlier.json out").exit_code <= 1
    expect run_command("plain.json out").exit_code <= 1
    expect read_file("out/sensors.csv") is none and read_file("out/sensors.INCOMPLETE.csv") is none
  })
}

test "a folder that can't be made is reported" with scenarios {
  with_tool(() => {
    expect run_command("flood.json drifting.json").exit_code == 3
  })
}

test "a full disk is reported, and leaves nothing that looks complete" with scenarios {
  with_tool(() => {
    set_disk_fault(:full)
    result = run_command("flood.json out")
    expect result.exit_code == 3 and result.stdout == ""
    expect result.stderr.starts_with("richards: couldn't write the results: ")
    expect not has_final_tables()
  })
}

test "a full disk doesn't leave an earlier run's results to pass for this one's" with scenarios {
  with_tool(() => {
    expect run_command("flood.json out").exit_code == 0
    set_disk_fault(:full)
    expect run_command("drifting.json out").exit_code == 3
    expect not has_final_tables()
    expect read_file("out/summary.txt") is none
  })
}

test "however little room there is, all that's left in the folder is this run's" with scenarios {
  earlier = each(flood, drifting()).replace(`"thickness_cm": 2`, `"thickness_cm": 3`)
  scenario = each("flood.json", "drifting.json")
  room = each(0, 30, 100, 400, 10_000)
  with_tool(() => {
    _ = run_command("{scenario} whole")
    write_file("earlier.json", earlier)
    expect run_command("earlier.json out").exit_code <= 1
    main_host().edit_disk(disk => { disk.free_bytes = room })
    _ = run_command("{scenario} out")

    if read_file("out/summary.txt") is some(summary) {
      expect summary == report.unfinished or summary == read_file("whole/summary.txt")
    }

    for table in ["flows", "profiles"] {
      final = read_file("whole/{table}.csv")
      rows = final else read_file("whole/{table}.INCOMPLETE.csv") else panic("it has either name")
      if read_file("out/{table}.csv") is some(left) { expect left == final }
      if read_file("out/{table}.INCOMPLETE.csv") is some(left) { expect rows.starts_with(left) }
    }
  })
}

test "whatever fails, only whole results look complete" with scenarios {
  with_tool(() => {
    expect run_command("flood.json whole").exit_code == 0
    expect run_command("flood.json out").exit_code == 0
    scenario = each("flood.json", "drifting.json")
    simulate(() => { _ = run_command("{scenario} out") })

    is_complete = (read_file("out/summary.txt") else "").starts_with("COMPLETE")
    for name in ["flows.csv", "profiles.csv"] {
      table = read_file("out/{name}")
      expect table == read_file("whole/{name}") or (table is none and not is_complete)
    }
  })
}

test "whatever fails, a complete run's sensors are whole, and its own" with scenarios {
  with_tool(() => {
    write_file("other.json", with_sensors(flood, "[1]"))
    expect run_command("sensed.json whole").exit_code == 0
    expect run_command("other.json out").exit_code == 0
    earlier = read_file("out/sensors.csv")
    var exit_code = 0
    simulate(() => { exit_code = run_command("sensed.json out").exit_code })

    table = read_file("out/sensors.csv")
    is_complete = (read_file("out/summary.txt") else "").starts_with("COMPLETE")
    expect table == read_file("whole/sensors.csv")
      or (exit_code != 0 and (table == earlier or (table is none and not is_complete)))
  })
}

test "two runs into one folder never mix their results" with scenarios {
  first = each("flood.json", "sensed.json")
  with_tool(() => check_concurrent("{first} out", "drifting.json out", busy: ["another run"]))
}

test "whenever its folder's name passes to another run, a run leaves that one's results alone"
    with scenarios {
  is_link = each(false, true)
  operation = each(1..=most_operations)
  with_tool(() => {
    expect run_command("sensed.json whole").exit_code == 0
    main_host().run_function(() => {
      io.make_folders("first")
      if is_link { file_details.make_symlink("first", "out") } else { io.rename("first", "out") }
    })

    write_file("other.json", with_sensors(drifting(), "[1]"))
    expect run_command("other.json second").exit_code == 1
    others = files_in("second")
    exit_code = interrupted("sensed.json out", operation, () => main_host().run_function(() => {
      if is_link { io.remove("out") } else { io.rename("out", "first") }
      if is_link { file_details.make_symlink("second", "out") } else { io.rename("second", "out") }
    })) else return

    // A run that hasn't yet opened its folder takes the new one.
    (left, whole) = (files_in("first"), files_in("whole"))
    found = files_in(if is_link { "second" } else { "out" })
    expect exit_code == 0
    expect (left, found) == (whole, others) or (left, found) == ([], whole)
  })
}

// An editor saves a file this way.
test "a run isn't complete if a copy takes the place of a table that it's writing" with scenarios {
  draft = "{each("flows", "profiles", "sensors")}.INCOMPLETE.csv"
  operation = each(1..=most_operations)
  with_tool(() => {
    exit_code = interrupted("sensed.json out", operation, () => {
      if read_file("out/{draft}") is some(rows) and not rows.contains("\n2.5,") {
        main_host().run_function(() => io.rename("out/{draft}", "backup"))
        write_file("out/{draft}", rows)
      }
    })

    if read_file("backup") is not none {
      expect exit_code == 3 and read_file("out/summary.txt") == report.unfinished
      expect not has_final_tables()
    }
  })
}
