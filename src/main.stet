// The command line. This reads the files, passes them through the layers, and reports the outcome.
must wipe memory
must not panic

part terms

import cli
import io
import policy { RegisterSet, SetName, Unchecked }
import printf
import release { has_read, has_read_failed }
import replay { Event, Register, Registers }
import system
import ./commands/failure { Failure }
import ./commands/inputs {
  gives_only_reason, has_compared, has_read_log, has_read_policy, has_read_updates, is_log_error,
  is_policy_error, is_updates_error, read_log, read_policy, read_updates, secret_error,
}
import ./commands/policy_command { PolicyOptions, print_policy }
import ./report

// The claims on `release_secret` cover every read and write of the secret.
claim never uses release.load except [release_secret]
claim never uses release.deliver except [release_secret]
claim never uses files except [release_secret, print_policy]

// Releases a disk secret only if the machine booted the expected components.
type Command =
  | release(ReleaseOptions)  // write the secret to a pipe if the boot matches the policy
  | policy(log: cli.File, PolicyOptions)  // print policy sets that accept a trusted log

data ReleaseOptions {
  log: cli.File,        // this boot's event log
  policy: cli.File,     // the acceptable sets of register values
  reference: cli.File,  // a known-good log, which is read only to explain a refusal
  secret: cli.File,     // the stored disk secret
  updates: cli.File?,   // updates to the reference, which are read only to explain a refusal
}

Command is cli.Cli
ReleaseOptions is cli.Cli

fn load_secret(path: Path) -> release.Secret {
  release.load(path) catch e {
    fail match e {
      io.Error(error) => secret_error(error.reason)
      release.EmptySecret(_) => Failure.bad_input("--secret: the secret is empty")
    }
  }
}

// A reference that can't be read is noted, so that the rest of the report still appears.
fn explain_departure(log: [Event], options: ReleaseOptions) -> List<Text> {
  claim succeeds and compares_with_reference(result, log, options)

  reference = read_log(
    options.reference.path(),
    options.secret.path(),
  ) catch Failure.bad_input(message) {
    return ["the reference can't be compared: {printf.replace_control_chars(message)}"]
  }

  report.departure(log, reference) + explain_updates(log, reference, options)
}

// Updates that can't be read are noted too.
fn explain_updates(log: [Event], reference: [Event], options: ReleaseOptions) -> List<Text> {
  claim succeeds and compares_with_updates(result, log, reference, options)

  file = options.updates else return []
  updates = read_updates(
    file.path(),
    reference,
    options.secret.path(),
  ) catch Failure.bad_input(message) {
    return ["the updates can't be used: {printf.replace_control_chars(message)}"]
  }

  report.departure_with_updates(log, reference, updates)
}

// With no port for messages here, all that can be reported is the failure.
fn release_secret(options: ReleaseOptions) uses files.read, Stdout.write_unbuffered {
  // The secret isn't written, or even read, until the boot has matched.
  claim before release.load(path) {
    path == options.secret.path()
      and has_read_boot(options, is_match: true)
      and release.load never called
  }

  claim before release.deliver(_, _) { has_read_boot(options, is_match: true) }

  // A boot that matches gets the secret, unless a file or the output is at fault.
  claim if fails Failure.refused(_) { has_read_boot(options, is_match: false) }
  claim if fails Failure.bad_input(message) {
    is_input_error(options, message) or release.load failed _
  }

  claim if fails Failure.write_failed(_) { release.deliver failed _ }

  // A refusal is about the boot that was judged, and the reference and updates that were named.
  claim if fails Failure.refused(lines) { is_report_of_boot(lines, options) }

  // Each input is read once, since a pipe is empty the second time. The reference and the updates
  // can't stop a boot that matches, since they aren't read then.
  claim before inputs.read_file(path, _) {
    match inputs.read_file.calls.size {
      0 => path == options.log.path()
      1 => path == options.policy.path()
      2 => path == options.reference.path() and policy.approve returned none
      3 => options.updates is some(file) and path == file.path() and policy.approve returned none
      else => false
    }
  }

  // The output is the bytes of the secret's file, once, and nothing else.
  claim before io.write_stdout(bytes) { has_read(options.secret.path(), bytes) }
  claim io.write_stdout.calls.size <= 1
  claim if succeeds { release.deliver returned _ and io.write_stdout returned _ }
  claim never uses Stdout except [release.deliver]
  claim never uses Console except [release.deliver]

  // The failure doesn't depend on the secret, whose file is read only by `load`.
  claim if fails failure { release.load never called or words_release_error(failure) }

  claim never uses files except [inputs.read_file, release.load, release.deliver]

  // Until the boot has matched, only open files that were found not to be the secret's are read.
  claim before io.File.read_all(file) {
    has_compared(file, options.secret.path(), is_secret: false) or policy.approve returned some(_)
  }

  claim never uses files except [io.open, io.stat, io.File.stat, io.File.read_all, release.load]

  log = read_log(options.log.path(), options.secret.path())
  sets = read_policy(options.policy.path(), options.secret.path())
  registers = replay.registers_after(log)

  // Approving the registers is the same as matching the log. Without this, the proofs are slow.
  prove replays_to(log, registers)
  prove (any set in sets { policy.matches(set, registers) }) == replays_to_a_set(log, sets)

  approval = policy.approve(sets, registers) else fail Failure.refused(
    report.differing_registers(sets, registers) + explain_departure(log, options)
  )

  secret = load_secret(options.secret.path())
  release.deliver(secret, approval) catch e {
    fail match e {
      release.MissingOutput(_) =>
        Failure.write_failed("/dev/stdout is missing, so standard output can't be checked")
      release.NotAPipe(_) =>
        Failure.write_failed("standard output has to be a pipe to the unlocker")
      release.SharedPipe(_) => Failure.write_failed(
        "standard output and standard error are the same pipe, so the secret wasn't released"
      )
      io.Error(error) => Failure.write_failed("couldn't write the secret: {error.unquoted()}")
    }
  }
}

fn run(command: Command) {
  claim before release_secret(options) { identical(command, :release(options)) }
  claim before print_policy(path, given) {
    command is :policy(log, options) and path == log.path() and identical(given, options)
  }

  claim release_secret.calls.size + print_policy.calls.size <= 1
  claim if succeeds { release_secret returned _ or print_policy returned _ }
  claim if fails failure { release_secret failed failure or print_policy failed failure }

  // Anything else that it printed would become a part of the key, or of the policy.
  claim never uses Stdout except [release_secret, print_policy]

  match command {
    :release(options) => release_secret(options)
    :policy(log, options) => print_policy(log.path(), options)
  }
}

fn report_error(exit_code: u8, message: Str) -> u8 {
  claim io.report(exit_code, "bootgate: {system.unquoted_line(message)}") called

  io.report(exit_code, "bootgate: {system.unquoted_line(message)}")
}

fn report_refusal(lines: [Text]) -> u8 {
  io.print_error("bootgate: the boot matches no policy set, so the secret wasn't released")
  io.print_error(lines.join("\n"))
  1
}

fn main() -> u8 {
  // It runs the command that was given, once, and prints nothing besides but help or the failure.
  claim before run(command) {
    run never called and any cli.read<Command>(_) returned given { identical(given, command) }
  }

  claim run called or cli.read<Command> failed _
  claim never uses Stdout except [cli.read, cli.report, run]
  claim never uses Log except [cli.read, cli.report, report_error, report_refusal]
  claim before report_refusal(lines) {
    any run(_) failed failure { failure is :refused(given) and given == lines }
  }

  claim before report_error(_, message) {
    any run(_) failed failure {
      failure is :bad_input(given) | :write_failed(given) and given == message
    }
  }

  claim run called or cli.report returned result
  claim every run(_) returned _ { result == 0 }
  claim after run(_) failed failure {
    match failure {
      :refused(lines) => result == 1 and io.print_error(lines.join("\n")) called
      :bad_input(_) => result == 2 and report_error called
      :write_failed(_) => result == 3 and report_error called
    }
  }

  command = cli.read<Command>("bootgate") catch e { return cli.report(e) }
  run(command) catch failure {
    return match failure {
      :refused(lines) => report_refusal(lines)
      :bad_input(message) => report_error(2, message)
      :write_failed(message) => report_error(3, message)
    }
  }

  0
}
