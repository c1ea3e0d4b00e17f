// The command: reads the plant's files, and writes a record for each spool.
import cli
import io
import system
import ./assembly
import ./flow_log
import ./history { History }
import ./line
import ./mistake { Mistake }
import ./readings { Collector }
import ./report
import ./warnings
import ./windings

// Turns a fiber plant's sensor history into a record for each spool.
data Options {
  line: cli.File,            // the stages and the sensors, as JSON
  flows: cli.File,           // CSV with the columns time,outlet,kg_per_hour
  windings: cli.File,        // CSV with the columns spool,outlet,start,end
  readings: List<cli.File>,  // CSV with the columns time,sensor,value
  out: cli.File?,            // write here, and not to standard output
  text: Bool,                // write tables for a person, and not JSON
}

Options is cli.Cli {}

table Trouble  | exit_code: u8 {
  bad_input    | 1
  cannot_start | 2
  lost_output  | 3
}

data Failure { trouble: Trouble, message: Text }

fn warn(message: Str) {
  Log.line("spooltrace: warning: {system.unquoted_line(message)}")
}

fn warn_about(file: cli.File, mistake: Mistake) { warn(mistake.in_file(file.text())) }

// Opens a file for `read`, and names the file in whatever goes wrong.
fn read_file<T: Owned>(
  file: cli.File,
  read: fn(take io.Reader) -> T fails Mistake | io.Error,
) -> T {
  read(io.reader(file.path())) catch e {
    fail match e {
      Mistake(mistake) => Failure { trouble: :bad_input, message: mistake.in_file(file.text()) }
      io.Error(error) => Failure { trouble: :cannot_start, message: "{error}" }
    }
  }
}

fn read_history(options: Options) -> History {
  layout = read_file(options.line, (take reader) => line.parse(reader.read_all()))
  flow = read_file(options.flows, (take reader) => {
    flow_log.read(layout, () => reader.next(), mistake => warn_about(options.flows, mistake))
  })

  wound = read_file(options.windings, (take reader) => {
    windings.read(
      layout,
      flow,
      () => reader.next(),
      mistake => warn_about(options.windings, mistake),
    )
  })

  var collector = Collector(layout)
  for file in options.readings {
    read_file(file, (take reader) => {
      collector.read(() => reader.next(), mistake => warn_about(file, mistake))
    })
  }

  logged = collector.finish(layout) catch e {
    fail Failure { trouble: :bad_input, message: e.message }
  }

  History(layout, flow, wound, logged)
}

fn refuse_overwriting(options: Options) {
  out = options.out else return
  for input in [options.line, options.flows, options.windings] + options.readings {
    is_input = io.is_same_file(out.path(), input.path()) catch e {
      fail Failure { trouble: :cannot_start, message: "{e}" }
    }

    if is_input {
      fail Failure { trouble: :cannot_start, message: "--out is one of the inputs" }
    }
  }
}

fn run(options: Options) {
  refuse_overwriting(options)
  history = read_history(options)
  for warning in warnings.about(history) { warn(warning) }

  io.save_or_print(options.out?.path(), add => {
    assembly.each_record(
      history,
      record => add(if options.text { report.text(record) } else { record.json_line() }),
    )
  }) catch e {
    fail Failure { trouble: :lost_output, message: "can't write the records: {e}" }
  }
}

fn main() -> u8 {
  // Otherwise the last --windings would win, and an earlier file's spools would count as waste.
  options = cli.read<Options>("spooltrace", reject_repeats: true) catch e { return cli.report(e) }
  run(options) catch e {
    return io.report(e.trouble.exit_code, "spooltrace: {system.unquoted_line(e.message)}")
  }

  0
}
