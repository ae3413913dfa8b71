// The command line. This reads the files, passes them through the layers, and reports the outcome.
import cli
import io
import policy { RegisterSet, SetName }
import replay { Event }
import system
import parsing/fields { InvalidLine }
import parsing/log_file
import parsing/policy_file

// Releases a disk secret only if the machine booted the expected components.
type Command =
  | policy(log: cli.File, PolicyOptions)  // print a policy set that accepts a trusted log

data PolicyOptions {
  name: SetName = "trusted",  // what reports call the set
}

Command is cli.Cli
PolicyOptions is cli.Cli { name as "--name NAME" }

// The ways that a run can fail. Each one holds the message for the user.
type Failure = bad_input(Text) | write_failed(Text)

fn invalid_line(path: Path, invalid: InvalidLine) -> Failure {
  :bad_input("{path.display()}: line {invalid.line_number}: {invalid.problem.message}")
}

fn read_file(path: Path) -> List<u8> {
  io.reader(path).read_all() catch e { fail Failure.bad_input(e.unquoted()) }
}

fn read_log(path: Path) -> List<Event> {
  log_file.parse(read_file(path)) catch InvalidLine(invalid) { fail invalid_line(path, invalid) }
}

fn print_policy(log: Path, name: SetName) {
  events = read_log(log)
  if events.is_empty() {
    fail Failure.bad_input(
      "{log.display()}: no events, so its policy would accept an unmeasured boot"
    )
  }

  set = RegisterSet.exactly(name, replay.registers_after(events))
  io.write_stdout(policy_file.format(set)) catch e {
    fail Failure.write_failed("couldn't write the policy: {e.unquoted()}")
  }
}

fn run(command: Command) {
  match command {
    :policy(log, options) => print_policy(log.path(), options.name)
  }
}

fn report_error(exit_code: u8, message: Str) -> u8 {
  io.report(exit_code, "bootgate: {system.unquoted_line(message)}")
}

fn main() -> u8 {
  command = cli.read<Command>("bootgate") catch e { return cli.report(e) }
  run(command) catch failure {
    return match failure {
      :bad_input(message) => report_error(2, message)
      :write_failed(message) => report_error(3, message)
    }
  }

  0
}
