// The folder of results. A table only gets its proper name once the run is complete, so that one
// which is cut short in any way, even by a kill, is marked wherever it's copied to.
import io
import ./names { InTheWay, Table }
import ./report { Layout }
import ./simulation { Simulation, State, Tally }
import ./ticks { Time }

type Draft { file: io.File, last_time: Time? = none }

pub type Results {
  folder: io.Folder,          // held open, so that it's the same one wherever it's moved to
  drafts: Map<Table, Draft>,  // the tables that this run writes
  layout: Layout,
  lock: io.Lock,
}

// Fails with :busy if another run is writing there, and with InTheWay if a probe log is.
pub fn Results.start(path: Path, take layout: Layout) -> Results {
  claim before io.Folder.remove(_, name) {
    last names.owner_of_sensors returned owner
      and (owner is not :user or (old layout).sensors.is_empty())
      and (owner is :earlier_run or name != "sensors.csv")
  }

  folder = io.Folder.open_or_create(path)
  lock = folder.lock(0s)
  tables = tables_of(layout)
  withdraw(folder, names.to_remove(folder, tables))
  drafts = start_drafts(folder, tables, layout)
  Results { folder, drafts, layout, lock }
}

fn tables_of(layout: Layout) -> List<Table> {
  if layout.sensors.is_empty() { [:flows, :profiles] } else { [:flows, :profiles, :sensors] }
}

// Removes an earlier run's results, so that they can't be taken for this one's, and marks the
// folder as unfinished. Nothing is written until they're gone, since a write fails on a full disk.
fn withdraw(folder: io.Folder, earlier: [Str]) {
  for name in earlier { folder.remove(name) }
  folder.save(names.summary, report.unfinished)
}

fn start_drafts(folder: io.Folder, tables: [Table], layout: Layout) -> Map<Table, Draft> {
  var drafts = Map<Table, Draft>()
  for table in tables {
    file = folder.create_new(table.draft_name, none)
    file.add(match table {
      :flows => layout.flows_header()
      :profiles => report.profiles_header
      :sensors => report.sensors_header
    })

    drafts[table] = Draft { file }
  }

  drafts
}

// Each time is written only once, since a run may stop just where it has already reported. This
// does nothing for a table that the run doesn't write.
pub fn Results.add(edit self, table: Table, state: State) {
  edit draft = @drafts.get(table) else return
  if draft.last_time == state.time { return }
  draft.file.add(match table {
    :flows => @layout.flows_row(state)
    :profiles => report.profile_rows(state)
    :sensors => @layout.sensor_rows(state)
  })

  draft.last_time = state.time
}

// Returns the summary that it saved.
pub fn Results.finish(self, run: Simulation, tally: Tally) -> Text {
  claim if run.status is not :complete { io.Folder.rename_new never called }
  claim before io.Folder.save(_, _, text) { text == @layout.summary(run, tally).bytes }
  claim if succeeds { result == @layout.summary(run, tally) }

  for table, draft in @drafts {
    draft.file.sync()

    // An editor may have set the file aside, and saved part of it under its name.
    is_in_place = @folder.open(table.draft_name).stat().is_same_file(draft.file.stat())
    if not is_in_place { fail draft.file.error(:changed) }
  }

  if run.status is :complete {
    for table in names.naming_order {
      if not @drafts.has(table) { continue }
      @folder.rename_new(
        table.draft_name, table.final_name,
      ) catch io.Error { reason: :exists, .. } {
        fail InTheWay { path: @folder.name_of(table.final_name) }
      }
    }
  }

  // This comes last, so that a summary never says more than the tables hold.
  summary = @layout.summary(run, tally)
  @folder.save(names.summary, summary)
  summary
}
