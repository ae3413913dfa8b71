// `bootgate release`, which writes the secret if the boot matches, and otherwise explains why not.
import cli
import io
import policy { Approval, RegisterSet }
import printf
import release { has_read }
import replay { Event, Register, Registers }
import /src/report
import ./failure { Failure }
import ./inputs {
  gives_only_reason, has_compared, has_read_log, has_read_policy, has_read_updates, is_log_error,
  is_policy_error, is_updates_error, read_log, read_policy, read_updates, secret_error,
}

pub data ReleaseOptions {
  log: cli.File,        // this boot's event log
  policy: cli.File,     // the acceptable sets of register values
  reference: cli.File,  // a known-good log, which is read only to explain a refusal
  secret: cli.File,     // the stored disk secret
  updates: cli.File?,   // updates to the reference, which are read only to explain a refusal
}

pub ReleaseOptions is cli.Cli

// Whether the lines say how far the named updates explain this log, or why they can't be used. If
// none are named, there are no lines.
spec fn compares_with_updates(
  lines: [Text],
  log: [Event],
  reference: [Event],
  options: ReleaseOptions,
) -> Bool {
  match options.updates {
    none => lines.size == 0
    some(file) => (any read_updates(_, _, _) returned updates {
      has_read_updates(file.path(), reference, updates)
        and report.shows_closest(lines, log, reference, updates)
    })
      or any read_updates(_, _, _) failed failure {
        failure is :bad_input(message)
          and is_updates_error(file.path(), reference, options.secret.path(), message)
          and lines == ["the updates can't be used: {printf.replace_control_chars(message)}"]
      }
  }
}

// Updates that can't be read are noted, so that the rest of the report still appears.
fn explain_updates(log: [Event], reference: [Event], options: ReleaseOptions) -> List<Text> {
  claim succeeds and compares_with_updates(result, log, reference, options)

  file = options.updates else return []
  updates = read_updates(
    file.path(),
    reference,
    options.secret.path(),
  ) catch Failure.bad_input(message) {
    return ["the updates can't be used: {printf.replace_control_chars(message)}"]
  }

  report.departure_with_updates(log, reference, updates)
}

// Whether the lines say where this log departs from the reference, and end with those of
// `explain_updates`, whose own claim says what they are. Or else they just say why the reference
// can't be compared.
spec fn compares_with_reference(lines: [Text], log: [Event], options: ReleaseOptions) -> Bool {
  path = options.reference.path()
  (any read_log(_, _) returned reference {
    has_read_log(path, reference) and any report.departure(_, _) returned usual {
      any explain_updates(booted, known, given) returned added {
        identical((booted, known, given), (log, reference, options))
          and report.shows_departure(usual, log, reference)
          and lines == usual + added
      }
    }
  })
    or any read_log(_, _) failed failure {
      failure is :bad_input(message)
        and is_log_error(path, options.secret.path(), message)
        and lines == ["the reference can't be compared: {printf.replace_control_chars(message)}"]
    }
}

// A reference that can't be read is noted too.
fn explain_departure(log: [Event], options: ReleaseOptions) -> List<Text> {
  claim succeeds and compares_with_reference(result, log, options)

  reference = read_log(
    options.reference.path(),
    options.secret.path(),
  ) catch Failure.bad_input(message) {
    return ["the reference can't be compared: {printf.replace_control_chars(message)}"]
  }

  report.departure(log, reference) + explain_updates(log, reference, options)
}

spec fn replays_to(log: [Event], registers: Registers) -> Bool {
  every register: Register { registers[register][..] == replay.value_after(log, register) }
}

// Whether the log replays to every value that one of the sets gives.
spec fn replays_to_a_set(log: [Event], sets: [RegisterSet]) -> Bool {
  any set in sets {
    every register: Register {
      if set.expected[register] is some(value) { value[..] == replay.value_after(log, register) }
    }
  }
}

// Whether the named log and policy have been read, and were found to match, or not to.
spec fn has_read_boot(options: ReleaseOptions, is_match: Bool) -> Bool {
  any read_log(_, _) returned log {
    any read_policy(_, _) returned sets {
      has_read_log(options.log.path(), log)
        and has_read_policy(options.policy.path(), sets)
        and replays_to_a_set(log, sets) == is_match
    }
  }
}

// Whether something is really wrong with the log's file or the policy's.
spec fn is_input_error(options: ReleaseOptions, message: Str) -> Bool {
  is_log_error(options.log.path(), options.secret.path(), message)
    or is_policy_error(options.policy.path(), options.secret.path(), message)
}

// Whether the lines list the registers of the named log that differ from each set of the named
// policy, and then compare that same log with the reference. The claim on `explain_departure` says
// what that comparison is.
spec fn is_report_of_boot(lines: [Text], options: ReleaseOptions) -> Bool {
  any replay.registers_after(log) returned registers {
    any read_policy(_, _) returned sets {
      any explain_departure(booted, given) returned compared {
        has_read_log(options.log.path(), log)
          and has_read_policy(options.policy.path(), sets)
          and replays_to(log, registers)
          and booted == log
          and identical(given, options)
          and lines == report.policy_lines(sets, registers) + compared
      }
    }
  }
}

// Whether it's this file's turn to be read. The reference and the updates only follow a refusal, so
// they can't stop a boot that matches.
spec fn is_next_input(path: Path, options: ReleaseOptions) -> Bool {
  match inputs.read_file.calls.size {
    0 => path == options.log.path()
    1 => path == options.policy.path()
    2 => path == options.reference.path() and policy.approve returned none
    3 => options.updates is some(file) and path == file.path() and policy.approve returned none
    else => false
  }
}

// Reads the log and the policy, and fails with the report if they don't match.
fn approve_boot(options: ReleaseOptions) -> Approval {
  // A boot is approved exactly when it matches, unless one of those files is at fault. A refusal is
  // about the boot that was judged, and the reference and updates that were named.
  claim if succeeds { has_read_boot(options, is_match: true) }
  claim if fails failure {
    match failure {
      :refused(lines) =>
        has_read_boot(options, is_match: false) and is_report_of_boot(lines, options)
      :bad_input(message) => is_input_error(options, message)
      :write_failed(_) => false
    }
  }

  // Each input is read once, since a pipe is empty the second time. The list makes every read go
  // through `read_file`, where this rule sees it.
  claim before inputs.read_file(path, _) { is_next_input(path, options) }
  claim never uses files except [inputs.read_file]

  // Only open files that were found not to be the secret's are read. The first list lets off all
  // that `read_file` calls, so it takes a second one to make `read_all` the only way to read.
  claim before io.File.read_all(file) {
    has_compared(file, options.secret.path(), is_secret: false)
  }

  claim never uses files except [io.open, io.stat, io.File.stat, io.File.read_all]

  log = read_log(options.log.path(), options.secret.path())
  sets = read_policy(options.policy.path(), options.secret.path())
  registers = replay.registers_after(log)

  // Approving the registers is the same as matching the log. Without this, the proofs are slow.
  prove replays_to(log, registers)
  prove (any set in sets { policy.matches(set, registers) }) == replays_to_a_set(log, sets)

  policy.approve(sets, registers) else fail Failure.refused(
    report.differing_registers(sets, registers) + explain_departure(log, options)
  )
}

// Whether this only puts into words how `load` or `deliver` failed, and adds nothing of the secret
// or of its file's name.
spec fn words_release_error(failure: Failure) -> Bool {
  match failure {
    :refused(_) => false
    :bad_input(message) => (release.load failed release.EmptySecret(_)
        and message == "--secret: the secret is empty")
      or any release.load(_) failed cause {
        cause is io.Error(error) and gives_only_reason(message, error.reason)
      }
    :write_failed(message) => (release.deliver failed release.MissingOutput(_)
        and message == "/dev/stdout is missing, so standard output can't be checked")
      or (release.deliver failed release.NotAPipe(_)
        and message == "standard output has to be a pipe to the unlocker")
      or (release.deliver failed release.SharedPipe(_)
        and message
          == "standard output and standard error are the same pipe, so the secret wasn't released")
      or any release.deliver(_, _) failed cause {
        cause is io.Error(error) and message == "couldn't write the secret: {error.unquoted()}"
      }
  }
}

fn load_secret(path: Path) -> release.Secret {
  release.load(path) catch e {
    fail match e {
      io.Error(error) => secret_error(error.reason)
      release.EmptySecret(_) => Failure.bad_input("--secret: the secret is empty")
    }
  }
}

fn write_secret(path: Path, approval: Approval) {
  // The secret's file is read once, and no other file is.
  claim before release.load(loaded) { loaded == path and release.load never called }
  claim never uses files except [release.load, release.deliver]

  // The output is that file's bytes, once, and nothing else.
  claim before io.write_stdout(bytes) { has_read(path, bytes) }
  claim io.write_stdout.calls.size <= 1
  claim if succeeds { release.deliver returned _ and io.write_stdout returned _ }
  claim never uses Stdout except [release.deliver]
  claim never uses Console except [release.deliver]

  // Only that file or the output can make this fail, and the failure doesn't depend on the secret.
  claim if fails failure { words_release_error(failure) }

  secret = load_secret(path)
  release.deliver(secret, approval) catch e {
    fail match e {
      release.MissingOutput(_) =>
        Failure.write_failed("/dev/stdout is missing, so standard output can't be checked")
      release.NotAPipe(_) =>
        Failure.write_failed("standard output has to be a pipe to the unlocker")
      release.SharedPipe(_) => Failure.write_failed(
        "standard output and standard error are the same pipe, so the secret wasn't released"
      )
      io.Error(error) => Failure.write_failed("couldn't write the secret: {error.unquoted()}")
    }
  }
}

// With no port for messages here, all that can be reported is the failure.
pub fn release_secret(options: ReleaseOptions) uses files.read, Stdout.write_unbuffered {
  // The secret isn't written, or even read, until the boot has matched.
  claim before write_secret(path, _) {
    path == options.secret.path()
      and approve_boot returned _
      and has_read_boot(options, is_match: true)
      and write_secret never called
  }

  // It only takes these two steps, once each, so their claims are about the whole release.
  claim before approve_boot(given) { identical(given, options) and approve_boot never called }
  claim if succeeds { write_secret returned _ }
  claim if fails failure { approve_boot failed failure or write_secret failed failure }
  claim never uses files except [approve_boot, write_secret]
  claim never uses Stdout except [write_secret]
  claim never uses Console except [write_secret]

  approval = approve_boot(options)
  write_secret(options.secret.path(), approval)
}
