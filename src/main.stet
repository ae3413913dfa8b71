// The command line. This runs one of the commands, and turns its outcome into an exit code.
must wipe memory
must not panic

import cli
import io
import release
import system
import ./commands/policy_command { PolicyOptions, print_policy }
import ./commands/release_command { ReleaseOptions, release_secret }

// The secret is only read and written by `write_secret`, when `release_secret` allows it.
claim never uses release.load except [release_command.write_secret]
claim never uses release.deliver except [release_command.write_secret]
claim never uses release_command.write_secret except [release_secret]
claim never uses files except [release_secret, print_policy]

// Releases a disk secret only if the machine booted the expected components.
type Command =
  | release(ReleaseOptions)  // write the secret to a pipe if the boot matches the policy
  | policy(log: cli.File, PolicyOptions)  // print policy sets that accept a trusted log

Command is cli.Cli

fn run(command: Command) {
  claim before release_secret(options) { identical(command, :release(options)) }
  claim before print_policy(path, given) {
    command is :policy(log, options) and path == log.path() and identical(given, options)
  }

  claim release_secret.calls.size + print_policy.calls.size <= 1
  claim if succeeds { release_secret returned _ or print_policy returned _ }
  claim if fails failure { release_secret failed failure or print_policy failed failure }

  // Anything else that it printed would become a part of the key, or of the policy.
  claim never uses Stdout except [release_secret, print_policy]

  match command {
    :release(options) => release_secret(options)
    :policy(log, options) => print_policy(log.path(), options)
  }
}

fn report_error(exit_code: u8, message: Str) -> u8 {
  claim io.report(exit_code, "bootgate: {system.unquoted_line(message)}") called

  io.report(exit_code, "bootgate: {system.unquoted_line(message)}")
}

fn report_refusal(lines: [Text]) -> u8 {
  io.print_error("bootgate: the boot matches no policy set, so the secret wasn't released")
  io.print_error(lines.join("\n"))
  1
}

fn main() -> u8 {
  // It runs the command that was given, once, and prints nothing besides but help or the failure.
  claim before run(command) {
    run never called and any cli.read<Command>(_) returned given { identical(given, command) }
  }

  claim run called or cli.read<Command> failed _
  claim never uses Stdout except [cli.read, cli.report, run]
  claim never uses Log except [cli.read, cli.report, report_error, report_refusal]
  claim before report_refusal(lines) {
    any run(_) failed failure { failure is :refused(given) and given == lines }
  }

  claim before report_error(_, message) {
    any run(_) failed failure {
      failure is :bad_input(given) | :write_failed(given) and given == message
    }
  }

  claim run called or cli.report returned result
  claim every run(_) returned _ { result == 0 }
  claim after run(_) failed failure {
    match failure {
      :refused(lines) => result == 1 and io.print_error(lines.join("\n")) called
      :bad_input(_) => result == 2 and report_error called
      :write_failed(_) => result == 3 and report_error called
    }
  }

  command = cli.read<Command>("bootgate") catch e { return cli.report(e) }
  run(command) catch failure {
    return match failure {
      :refused(lines) => report_refusal(lines)
      :bad_input(message) => report_error(2, message)
      :write_failed(message) => report_error(3, message)
    }
  }

  0
}
