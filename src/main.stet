// richards SCENARIO FOLDER
import cli
import io
import system
import ./names
import ./report { Layout }
import ./results { Results }
import ./scenario { Scenario }
import ./simulation { Simulation, Tally }
import ./ticks { Span, Time }

// A table only gets its proper name by a rename, and only `finish` makes one.
claim never uses io.Folder.rename_new except [Results.finish]

claim never uses files except [
  io.read,
  names.would_replace,
  Results.start,
  Results.add,
  Results.finish,
]

// Simulates rain soaking through a column of layered soil.
data Options {
  scenario: cli.File,  // a JSON file that describes the soil, the weather and the tolerances
  folder: cli.File,    // where to write flows.csv, profiles.csv, summary.txt and any sensors.csv
}

Options is cli.Cli { scenario as "SCENARIO", folder as "FOLDER" }

table Exit      | code: u8 {
  complete      | 0
  stopped_early | 1
  bad_input     | 2
  cannot_write  | 3
}

data Failure { exit: Exit, message: Text }

fn read_scenario(options: Options) -> Scenario {
  source = io.read(options.scenario.path()) catch e {
    fail Failure { exit: :bad_input, message: "{e}" }
  }

  scenario.parse(source) catch e {
    fail Failure { exit: :bad_input, message: "invalid scenario: {e.message}" }
  }
}

fn next_multiple(time: Time, interval: Span) -> Int { (time / interval + 1) * interval }

// The tables get the start, each multiple of their interval, and the last time that was reached.
// The sensors share the flows' interval, since a pause of their own would change the timesteps.
// Returns the run as it ended, and its summary.
fn simulate_into(folder: Path, take plan: Scenario) -> (Simulation, Text) {
  claim if succeeds {
    result.0.status is not :running and last Results.finish(run: result.0) returned _
  }

  // The path may come to lead to another run's folder. So it's opened once, and nothing is changed
  // by way of a path.
  claim io.Folder.open_or_create.calls.size <= 1
  claim never uses files except [
    files.read,
    io.Folder.open_or_create,
    io.Folder.lock,
    io.Folder.remove,
    io.Folder.save,
    io.Folder.create_new,
    io.Folder.rename_new,
    io.File.add,
    io.File.sync,
  ]

  Scenario { setup, flows_every, profiles_every, sensors } = take plan
  var output = Results.start(folder, Layout(setup, sensors))
  var run = Simulation(setup), tally = Tally {}
  loop {
    time = run.state.time
    is_over = run.status is not :running
    if is_over or time % flows_every == 0 {
      output.add(:flows, run.state)
      output.add(:sensors, run.state)
    }

    if is_over or time % profiles_every == 0 { output.add(:profiles, run.state) }
    if is_over { break }

    next_report = min(next_multiple(time, flows_every), next_multiple(time, profiles_every))
    run.run_until(min(next_report, run.setup.duration), edit tally)
  }

  summary = output.finish(run, tally)
  (run, summary)
}

fn execute(options: Options) -> Exit {
  // What's simulated is the scenario that was read.
  claim before Simulation.new(setup) {
    last scenario.parse returned given and identical(setup, given.setup)
  }

  // The exit code says whether it was complete.
  claim if succeeds {
    last simulate_into returned (ended, _)
      and result.code == if ended.status is :complete { 0 } else { 1 }
  }

  plan = read_scenario(options)
  folder = options.folder.path()
  (run, summary) = {
    if names.would_replace(folder, options.scenario.path()) {
      fail Failure { exit: :bad_input, message: "the results would replace the scenario file" }
    }

    simulate_into(folder, plan)
  } catch e {
    why: Text = match e {
      Failure(failure) => fail failure
      names.InTheWay(file) =>
        "\"{file.path}\" isn't a run's table, so move it or choose another folder"
      io.Error { reason: :busy, .. } => "another run is using that folder"
      io.Error(error) => "{error}"
    }

    fail Failure { exit: :cannot_write, message: "couldn't write the results: {why}" }
  }

  if run.status is :complete {
    Console.print(summary.trim_end())
    return :complete
  }

  io.print_error(summary.trim_end())
  :stopped_early
}

fn main() -> u8 {
  options = cli.read<Options>("richards") catch e { return cli.report(e) }
  exit = execute(options) catch failure {
    return io.report(failure.exit.code, "richards: {system.unquoted_line(failure.message)}")
  }

  exit.code
}
