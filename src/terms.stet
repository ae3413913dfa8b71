// The terms in which main's claims are stated. Each leads back to the bytes that a file held.
part of main

// Whether the file has been read, and is a log of just these events.
spec fn has_read_log(path: Path, events: [Event]) -> Bool {
  any read_file(_, _) returned text { has_read(path, text) and log_file.is_log_of(text, events) }
}

// Whether the file has been read, and is a policy of just these sets.
spec fn has_read_policy(path: Path, sets: [RegisterSet]) -> Bool {
  any read_file(_, _) returned text {
    has_read(path, text) and policy_file.is_policy(text) and policy_file.are_sets_of(text, sets)
  }
}

// Whether the file has been read, and has just these updates to the trusted log.
spec fn has_read_updates(path: Path, trusted_log: [Event], updates: Updates) -> Bool {
  any read_file(_, _) returned text {
    has_read(path, text) and updates_file.are_updates_of(text, trusted_log, updates)
  }
}

spec fn replays_to(log: [Event], registers: Registers) -> Bool {
  every register: Register { registers[register][..] == replay.value_after(log, register) }
}

// Whether the log replays to every value that one of the sets gives.
spec fn replays_to_a_set(log: [Event], sets: [RegisterSet]) -> Bool {
  any set in sets {
    every register: Register {
      if set.expected[register] is some(value) { value[..] == replay.value_after(log, register) }
    }
  }
}

// Whether the named log and policy have been read, and were found to match, or not to.
spec fn has_read_boot(options: ReleaseOptions, is_match: Bool) -> Bool {
  any read_log(_, _) returned log {
    any read_policy(_, _) returned sets {
      has_read_log(options.log.path(), log)
        and has_read_policy(options.policy.path(), sets)
        and replays_to_a_set(log, sets) == is_match
    }
  }
}

// Whether this open file was found to be the secret's, or not to be. Its name can't show that,
// since a name may lead somewhere else by the time that it's opened.
spec fn has_compared(file: io.File, secret: Path, is_secret: Bool) -> Bool {
  any io.File.stat(source) returned opened {
    identical(source, file) and any io.stat(path) returned found {
      path == secret and (found is some(stored) and stored.is_same_file(opened)) == is_secret
    }
  }
}

// Whether the message has just the option's name and the system's reason. It can't depend on what
// was given as `--secret`, which may be the secret itself.
spec fn gives_only_reason(message: Str, reason: system.FsError) -> Bool {
  message == io.Error { path: "--secret", reason }.unquoted()
}

// Whether the input was found to be the secret's file, or the system couldn't tell, and the message
// says which.
spec fn may_be_secret(input: Path, secret: Path, message: Str) -> Bool {
  any io.open(opened) returned file {
    is_secret = has_compared(file, secret, is_secret: true)
      and message == "{input.display()}: this is the secret's file"
    is_unknown = (any io.stat(path) failed error {
      path == secret and gives_only_reason(message, error.reason)
    })
      or any io.File.stat(source) failed error {
        identical(source, file) and message == error.unquoted()
      }

    opened == input and (is_secret or is_unknown)
  }
}

// Whether the system couldn't read the file, or it may be the secret's, and the message says why.
spec fn is_read_error(path: Path, secret: Path?, message: Str) -> Bool {
  (any io.open(_) failed error { has_read_failed(path, error) and message == error.unquoted() })
    or (any io.File.read_all(_) failed error {
      has_read_failed(path, error) and message == error.unquoted()
    })
    or (secret is some(secret_path) and may_be_secret(path, secret_path, message))
}

spec fn names_line(message: Str, path: Path, invalid: InvalidLine) -> Bool {
  message == "{path.display()}: line {invalid.line_number}: {invalid.problem.message}"
}

// Whether the log couldn't be read, or the message gives the number of its first bad line.
spec fn is_log_error(path: Path, secret: Path?, message: Str) -> Bool {
  is_read_error(path, secret, message) or any log_file.parse(text) failed invalid {
    has_read(path, text)
      and log_file.is_first_bad_line(text, invalid.line_number)
      and names_line(message, path, invalid)
  }
}

// Whether the policy couldn't be read, or isn't valid and the message quotes none of it.
spec fn is_policy_error(path: Path, secret: Path, message: Str) -> Bool {
  is_read_error(path, secret, message) or any read_file(_, _) returned text {
    has_read(path, text)
      and not policy_file.is_policy(text)
      and (message == "{path.display()}: no policy sets"
        or any invalid: InvalidLine { names_line(message, path, invalid) })
  }
}

// Whether the updates couldn't be read, or the message gives the number of their first bad line.
spec fn is_updates_error(path: Path, trusted_log: [Event], secret: Path?, message: Str) -> Bool {
  is_read_error(path, secret, message) or any updates_file.parse(text, _) failed invalid {
    has_read(path, text)
      and updates_file.is_first_bad_line(text, trusted_log, invalid.line_number)
      and names_line(message, path, invalid)
  }
}

spec fn lists_all_measured(options: PolicyOptions, trusted_log: [Event]) -> Bool {
  options.any_list is some(list)
    and every event in trusted_log { register_list.lists(list, event.register) }
}

// Whether the log is valid and has an event, `--any` lists every register that it extends, and the
// message names that option.
spec fn has_bad_list(log_path: Path, options: PolicyOptions, message: Str) -> Bool {
  message.starts_with("--any ") and any read_log(_, _) returned trusted_log {
    has_read_log(log_path, trusted_log)
      and trusted_log.size > 0
      and lists_all_measured(options, trusted_log)
  }
}

// Whether the log and `--any` are fine, and something is really wrong with the updates.
spec fn has_bad_updates(log_path: Path, options: PolicyOptions, message: Str) -> Bool {
  options.updates is some(file) and any read_log(_, _) returned trusted_log {
    has_read_log(log_path, trusted_log)
      and trusted_log.size > 0
      and not lists_all_measured(options, trusted_log)
      and is_updates_error(file.path(), trusted_log, none, message)
  }
}

// Whether something is really wrong with the log's file or the policy's.
spec fn is_input_error(options: ReleaseOptions, message: Str) -> Bool {
  is_log_error(options.log.path(), options.secret.path(), message)
    or is_policy_error(options.policy.path(), options.secret.path(), message)
}

// Whether the lines say how far the named updates explain this log, or why they can't be used. If
// none are named, there are no lines.
spec fn compares_with_updates(
  lines: [Text],
  log: [Event],
  reference: [Event],
  options: ReleaseOptions,
) -> Bool {
  match options.updates {
    none => lines.size == 0
    some(file) => (any read_updates(_, _, _) returned updates {
      has_read_updates(file.path(), reference, updates)
        and report.shows_closest(lines, log, reference, updates)
    })
      or any read_updates(_, _, _) failed failure {
        failure is :bad_input(message)
          and is_updates_error(file.path(), reference, options.secret.path(), message)
          and lines == ["the updates can't be used: {printf.replace_control_chars(message)}"]
      }
  }
}

// Whether the lines say where this log departs from the reference, and end with those of
// `explain_updates`, whose own claim says what they are. Or else they just say why the reference
// can't be compared.
spec fn compares_with_reference(lines: [Text], log: [Event], options: ReleaseOptions) -> Bool {
  path = options.reference.path()
  (any read_log(_, _) returned reference {
    has_read_log(path, reference) and any report.departure(_, _) returned usual {
      any explain_updates(booted, known, given) returned added {
        identical((booted, known, given), (log, reference, options))
          and report.shows_departure(usual, log, reference)
          and lines == usual + added
      }
    }
  })
    or any read_log(_, _) failed failure {
      failure is :bad_input(message)
        and is_log_error(path, options.secret.path(), message)
        and lines == ["the reference can't be compared: {printf.replace_control_chars(message)}"]
    }
}

// Whether the lines list the registers of the named log that differ from each set of the named
// policy, and then compare that same log with the reference. The claim on `explain_departure` says
// what that comparison is.
spec fn is_report_of_boot(lines: [Text], options: ReleaseOptions) -> Bool {
  any replay.registers_after(log) returned registers {
    any read_policy(_, _) returned sets {
      any explain_departure(booted, given) returned compared {
        has_read_log(options.log.path(), log)
          and has_read_policy(options.policy.path(), sets)
          and replays_to(log, registers)
          and booted == log
          and identical(given, options)
          and lines == report.policy_lines(sets, registers) + compared
      }
    }
  }
}

// Whether this only puts into words how `load` or `deliver` failed, and adds nothing of the secret
// or of its file's name.
spec fn words_release_error(failure: Failure) -> Bool {
  match failure {
    :refused(_) => false
    :bad_input(message) => (release.load failed release.EmptySecret(_)
        and message == "--secret: the secret is empty")
      or any release.load(_) failed cause {
        cause is io.Error(error) and gives_only_reason(message, error.reason)
      }
    :write_failed(message) => (release.deliver failed release.MissingOutput(_)
        and message == "/dev/stdout is missing, so standard output can't be checked")
      or (release.deliver failed release.NotAPipe(_)
        and message == "standard output has to be a pipe to the unlocker")
      or (release.deliver failed release.SharedPipe(_)
        and message
          == "standard output and standard error are the same pipe, so the secret wasn't released")
      or any release.deliver(_, _) failed cause {
        cause is io.Error(error) and message == "couldn't write the secret: {error.unquoted()}"
      }
  }
}

// Whether just the registers that `--any` lists are unchecked. Without it, none is.
spec fn are_as_listed(unchecked: Unchecked, options: PolicyOptions) -> Bool {
  every register: Register {
    unchecked[register] == (options.any_list is some(list) and register_list.lists(list, register))
  }
}

// Whether the text is a policy for the trusted log under the named file's updates, or else under
// none, which checks every register that isn't listed.
spec fn is_policy_for(text: [u8], trusted_log: [Event], options: PolicyOptions) -> Bool {
  any allowed: AllowedBoots {
    allowed.trusted_log == trusted_log
      and are_as_listed(allowed.unchecked, options)
      and accepts_only(text, options.name, allowed)
      and adds_only(text, allowed)
      and match options.updates {
        none => allowed.updates.size == 0
        some(file) => has_read_updates(file.path(), trusted_log, allowed.updates)
      }
  }
}
