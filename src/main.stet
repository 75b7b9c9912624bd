// lathe PART TOOLS [--svg FILE | --path TOOL [--every N]]
//
// This is the only module that touches files.
import cli
import io
import system
import ./drawing
import ./input { Job }
import ./path_csv
import ./path_warnings
import ./report
import ./stations { Spacing }
import ./survey { Survey }
import ./tools { Tool }

// Finds what each lathe tool can remove from a turned part, and which grooves none can reach.
data Options {
  part: cli.File,     // the profile, the stock and the chuck, as JSON in whole microns
  tools: cli.File,    // the outlines of the cutters and their holders, likewise
  svg: cli.File?,     // also draw the result in this file
  path: Text?,        // print one tool's deepest safe positions as CSV, in place of the report
  spacing: Spacing?,  // with --path, move in or out only every N microns along the bar
}
  where svg is none or path is none, "--svg and --path can't be used together",
    spacing is none or path is not none, "--every needs --path"

Options is cli.Cli {
  part as "PART", tools as "TOOLS", path as "--path TOOL", spacing as "--every N"
}

// Each holds the message for the user.
type Failure = bad_input(Text) | write_failed(Text)

fn load<T: Owned>(file: cli.File, parse: fn([u8]) -> T fails input.Invalid) -> T {
  source = io.reader(file.path()).read_all() catch e { fail Failure.bad_input(e.unquoted()) }
  parse(source) catch e { fail Failure.bad_input("{file.text()}: {e.message}") }
}

fn print(text: Str) {
  io.with_stdout(add => add(text)) catch e {
    fail Failure.write_failed("the output is incomplete: {e.text()}")
  }
}

fn save(file: cli.File, text: Str) {
  io.save_or_print(file.path(), add => add(text)) catch e {
    fail Failure.write_failed(e.unquoted())
  }
}

fn refuse_input(output: cli.File, options: Options) {
  for source in [options.part, options.tools] {
    is_same = io.is_same_file(output.path(), source.path()) catch e {
      fail Failure.write_failed(e.unquoted())
    }

    if is_same {
      fail Failure.bad_input("{output.text()}: is an input, so it won't be overwritten")
    }
  }
}

fn print_path(job: Job, rack: [Tool], name: Str, options: Options) {
  index = rack.find_where(each => each.name == name)
    else fail Failure.bad_input("{options.tools.text()}: has no tool named {name}")
  checked = path_warnings.checked_path(job, rack, index, options.spacing else 1)

  // The warnings go first, since a reader that stops early ends the program.
  for warning in checked.warnings { io.print_error("lathe: warning: {warning.message()}") }
  print(path_csv.text(checked.first_z, checked.path))
}

fn print_report(take job: Job, rack: [Tool], options: Options) {
  if options.svg is some(file) { refuse_input(file, options) }

  survey = Survey(job.work, rack, job.tolerance)
  if options.svg is some(file) { save(file, drawing.svg(survey)) }
  print(report.text(survey))
}

fn run(options: Options) {
  job = load(options.part, source => input.read_job(source))
  rack = load(options.tools, source => input.read_tools(source))
  match options.path {
    some(name) => print_path(job, rack, name, options)
    none => print_report(job, rack, options)
  }
}

fn report_error(exit_code: u8, message: Str) -> u8 {
  io.report(exit_code, "lathe: {system.unquoted_line(message)}")
}

fn main() -> u8 {
  options = cli.read<Options>("lathe") catch e { return cli.report(e) }
  run(options) catch failure {
    return match failure {
      :bad_input(message) => report_error(2, message)
      :write_failed(message) => report_error(3, message)
    }
  }

  0
}
