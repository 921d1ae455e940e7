// The folder of results. A table only gets its proper name once the run is complete, so that one
// which is cut short in any way, even by a kill, is marked wherever it's copied to.
import io
import ./report
import ./sensors { Sensor }
import ./simulation { Simulation, State, Tally }
import ./ticks { Time }

const summary_name = "summary.txt"

pub table Table | final_name: Str | draft_name: Str {
  flows         | "flows.csv"     | "flows.INCOMPLETE.csv"
  profiles      | "profiles.csv"  | "profiles.INCOMPLETE.csv"
  sensors       | "sensors.csv"   | "sensors.INCOMPLETE.csv"
}

type Draft { file: io.File, last_time: Time? = none }

pub type Results {
  folder: io.Folder,          // held open, so that it's the same one wherever it's moved to
  drafts: Map<Table, Draft>,  // the tables that this run writes
  with_losses: Bool,
  sensors: List<Sensor>,
  lock: io.Lock,
}

// One of the user's own files has the name that a table needs.
pub data InTheWay { path: Text }

type Owner = nobody | earlier_run | user

// Whose sensors.csv is in the folder. It's a likely name for a probe's log, so only a plain file
// whose first line is the table's header counts as a run's.
fn owner_of_sensors(folder: io.Folder) -> Owner {
  found = folder.stat(Table.sensors.final_name) else return :nobody
  if found.kind is not :file { return :user }

  header = report.sensors_header
  start = folder.open(Table.sensors.final_name).read_exact(0, min(found.size, header.size))
  if start?.cut('\n').0 == header.trim_end().bytes { :earlier_run } else { :user }
}

// Whether a run that writes to `folder` would replace this file. One named sensors.csv is safe,
// since no scenario starts with that table's header.
pub fn would_replace(folder: Path, file: Path) -> Bool {
  io.is_same_file(file, "{folder}/{summary_name}") or Table.all.any(table => {
    (table is not :sensors and io.is_same_file(file, "{folder}/{table.final_name}"))
      or io.is_same_file(file, "{folder}/{table.draft_name}")
  })
}

// Fails with :busy if another run is writing there. An earlier run's results are withdrawn first,
// starting with its summary, so that they can't be taken for this one's. Nothing is written until
// they're gone, since a write fails on a full disk.
pub fn Results.start(path: Path, with_losses: Bool, take sensors: List<Sensor>) -> Results {
  claim before io.Folder.remove(_, name) {
    last owner_of_sensors returned owner
      and (owner is not :user or (old sensors).is_empty())
      and (owner is :earlier_run or name != "sensors.csv")
  }

  folder = io.Folder.open_or_create(path)
  lock = folder.lock(0s)
  owner = owner_of_sensors(folder)
  if owner is :user and not sensors.is_empty() {
    fail InTheWay { path: folder.name_of(Table.sensors.final_name) }
  }

  folder.remove(summary_name)
  for table in Table.all {
    if table is not :sensors or owner is :earlier_run { folder.remove(table.final_name) }
    folder.remove(table.draft_name)
  }

  folder.save(summary_name, report.unfinished)
  var drafts = Map<Table, Draft>()
  drafts[:flows] = start_draft(folder, :flows, report.flows_header(with_losses))
  drafts[:profiles] = start_draft(folder, :profiles, report.profiles_header)
  if not sensors.is_empty() {
    drafts[:sensors] = start_draft(folder, :sensors, report.sensors_header)
  }

  Results { folder, drafts, with_losses, sensors, lock }
}

fn start_draft(folder: io.Folder, table: Table, header: Str) -> Draft {
  file = folder.create_new(table.draft_name, none)
  file.add(header)
  Draft { file }
}

// Each time is written only once, since a run may stop just where it has already reported. This
// does nothing for a table that the run doesn't write.
pub fn Results.add(edit self, table: Table, state: State) {
  edit draft = @drafts.get(table) else return
  if draft.last_time == state.time { return }
  draft.file.add(match table {
    :flows => report.flows_row(state, @with_losses)
    :profiles => report.profile_rows(state)
    :sensors => report.sensor_rows(state, @sensors)
  })

  draft.last_time = state.time
}

pub fn Results.finish(self, run: Simulation, tally: Tally) {
  claim if run.status is not :complete { io.Folder.rename_new never called }
  claim before io.Folder.save(_, _, text) { text == report.summary(run, tally).bytes }

  for table, draft in @drafts {
    draft.file.sync()

    // An editor may have set the file aside, and saved part of it under its name.
    is_in_place = @folder.open(table.draft_name).stat().is_same_file(draft.file.stat())
    if not is_in_place { fail draft.file.error(:changed) }
  }

  if run.status is :complete {
    // A log may have been started since the run was. The sensors go first, so that no table then
    // gets its proper name.
    for table in reverse Table.all {
      if not @drafts.has(table) { continue }
      @folder.rename_new(
        table.draft_name, table.final_name,
      ) catch io.Error { reason: :exists, .. } {
        fail InTheWay { path: @folder.name_of(table.final_name) }
      }
    }
  }

  // This comes last, so that a summary never says more than the tables hold.
  @folder.save(summary_name, report.summary(run, tally))
}
