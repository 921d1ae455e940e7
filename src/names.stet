// The names of a run's files, and which files of those names it may replace. That's any but a probe
// log. sensors.csv is a likely name for one, so that file may be the user's own.
import io
import ./report

pub const summary = "summary.txt"

pub table Table | final_name: Str | draft_name: Str {
  flows         | "flows.csv"     | "flows.INCOMPLETE.csv"
  profiles      | "profiles.csv"  | "profiles.INCOMPLETE.csv"
  sensors       | "sensors.csv"   | "sensors.INCOMPLETE.csv"
}

const log_name = Table.sensors.final_name

// The order in which the tables get their final names. A log may have been started since the run
// was. The sensors go first, so that no table then gets its final name.
pub const naming_order: [Table; 3] = [:sensors, :profiles, :flows]

expect Table.all.all(table => naming_order.has(table))

// One of the user's own files has the name that a table needs.
pub data InTheWay { path: Text }

pub type Owner = nobody | earlier_run | user

// Whose sensors.csv is in the folder. Only a plain file whose first line is the table's header
// counts as a run's.
pub fn owner_of_sensors(folder: io.Folder) -> Owner {
  found = folder.stat(log_name) else return :nobody
  if found.kind is not :file { return :user }

  header = report.sensors_header
  start = folder.open(log_name).read_exact(0, min(found.size, header.size))
  if start?.cut('\n').0 == header.trim_end().bytes { :earlier_run } else { :user }
}

// Every name that a run removes as it starts, if this is the owner of sensors.csv. The summary is
// first, so that it never vouches for tables that are gone.
fn removed_names(owner: Owner) -> List<Str> {
  claim owner is :earlier_run or not result.has("sensors.csv")

  var names: List<Str> = [summary]
  for table in Table.all { names.extend([table.final_name, table.draft_name]) }
  names.filter(name => name != log_name or owner is :earlier_run)
}

// What a run has to remove from the folder before it writes these tables. Fails with InTheWay if a
// probe log has the name that one of them needs.
pub fn to_remove(folder: io.Folder, tables: [Table]) -> List<Str> {
  owner = owner_of_sensors(folder)
  if owner is :user and tables.has(:sensors) { fail InTheWay { path: folder.name_of(log_name) } }
  removed_names(owner)
}

// Whether a run that writes to `folder` would replace its scenario file. No scenario starts with a
// table's header, so one that's named sensors.csv is the user's.
pub fn would_replace(folder: Path, scenario: Path) -> Bool {
  removed_names(:user).any(name => io.is_same_file(scenario, "{folder}/{name}"))
}
