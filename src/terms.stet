// The terms in which main's claims are stated. Each leads back to the bytes that a file held.
part of main

spec fn replays_to(log: [Event], registers: Registers) -> Bool {
  every register: Register { registers[register][..] == replay.value_after(log, register) }
}

// Whether the log replays to every value that one of the sets gives.
spec fn replays_to_a_set(log: [Event], sets: [RegisterSet]) -> Bool {
  any set in sets {
    every register: Register {
      if set.expected[register] is some(value) { value[..] == replay.value_after(log, register) }
    }
  }
}

// Whether the named log and policy have been read, and were found to match, or not to.
spec fn has_read_boot(options: ReleaseOptions, is_match: Bool) -> Bool {
  any read_log(_, _) returned log {
    any read_policy(_, _) returned sets {
      has_read_log(options.log.path(), log)
        and has_read_policy(options.policy.path(), sets)
        and replays_to_a_set(log, sets) == is_match
    }
  }
}

// Whether something is really wrong with the log's file or the policy's.
spec fn is_input_error(options: ReleaseOptions, message: Str) -> Bool {
  is_log_error(options.log.path(), options.secret.path(), message)
    or is_policy_error(options.policy.path(), options.secret.path(), message)
}

// Whether the lines say how far the named updates explain this log, or why they can't be used. If
// none are named, there are no lines.
spec fn compares_with_updates(
  lines: [Text],
  log: [Event],
  reference: [Event],
  options: ReleaseOptions,
) -> Bool {
  match options.updates {
    none => lines.size == 0
    some(file) => (any read_updates(_, _, _) returned updates {
      has_read_updates(file.path(), reference, updates)
        and report.shows_closest(lines, log, reference, updates)
    })
      or any read_updates(_, _, _) failed failure {
        failure is :bad_input(message)
          and is_updates_error(file.path(), reference, options.secret.path(), message)
          and lines == ["the updates can't be used: {printf.replace_control_chars(message)}"]
      }
  }
}

// Whether the lines say where this log departs from the reference, and end with those of
// `explain_updates`, whose own claim says what they are. Or else they just say why the reference
// can't be compared.
spec fn compares_with_reference(lines: [Text], log: [Event], options: ReleaseOptions) -> Bool {
  path = options.reference.path()
  (any read_log(_, _) returned reference {
    has_read_log(path, reference) and any report.departure(_, _) returned usual {
      any explain_updates(booted, known, given) returned added {
        identical((booted, known, given), (log, reference, options))
          and report.shows_departure(usual, log, reference)
          and lines == usual + added
      }
    }
  })
    or any read_log(_, _) failed failure {
      failure is :bad_input(message)
        and is_log_error(path, options.secret.path(), message)
        and lines == ["the reference can't be compared: {printf.replace_control_chars(message)}"]
    }
}

// Whether the lines list the registers of the named log that differ from each set of the named
// policy, and then compare that same log with the reference. The claim on `explain_departure` says
// what that comparison is.
spec fn is_report_of_boot(lines: [Text], options: ReleaseOptions) -> Bool {
  any replay.registers_after(log) returned registers {
    any read_policy(_, _) returned sets {
      any explain_departure(booted, given) returned compared {
        has_read_log(options.log.path(), log)
          and has_read_policy(options.policy.path(), sets)
          and replays_to(log, registers)
          and booted == log
          and identical(given, options)
          and lines == report.policy_lines(sets, registers) + compared
      }
    }
  }
}

// Whether this only puts into words how `load` or `deliver` failed, and adds nothing of the secret
// or of its file's name.
spec fn words_release_error(failure: Failure) -> Bool {
  match failure {
    :refused(_) => false
    :bad_input(message) => (release.load failed release.EmptySecret(_)
        and message == "--secret: the secret is empty")
      or any release.load(_) failed cause {
        cause is io.Error(error) and gives_only_reason(message, error.reason)
      }
    :write_failed(message) => (release.deliver failed release.MissingOutput(_)
        and message == "/dev/stdout is missing, so standard output can't be checked")
      or (release.deliver failed release.NotAPipe(_)
        and message == "standard output has to be a pipe to the unlocker")
      or (release.deliver failed release.SharedPipe(_)
        and message
          == "standard output and standard error are the same pipe, so the secret wasn't released")
      or any release.deliver(_, _) failed cause {
        cause is io.Error(error) and message == "couldn't write the secret: {error.unquoted()}"
      }
  }
}
