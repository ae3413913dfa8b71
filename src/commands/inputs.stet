// Reads the log, the policy and the updates, and never the secret's file in place of one. Each term
// of the claims leads back to the bytes that a file held.
import io
import policy { RegisterSet }
import release { has_read, has_read_failed }
import replay { Event }
import system
import parsing/fields { InvalidLine }
import parsing/log_file
import parsing/policy_file
import parsing/updates_file
import policy/update { Updates }
import ./failure { Failure }

// Whether the message has just the option's name and the system's reason. It can't depend on what
// was given as `--secret`, which may be the secret itself.
pub spec fn gives_only_reason(message: Str, reason: system.FsError) -> Bool {
  message == io.Error { path: "--secret", reason }.unquoted()
}

// This names the option and not the file, since by a slip its value may be the secret itself.
pub fn secret_error(reason: system.FsError) -> Failure {
  :bad_input(io.Error { path: "--secret", reason }.unquoted())
}

// Whether this open file was found to be the secret's, or not to be. Its name can't show that,
// since a name may lead somewhere else by the time that it's opened.
pub spec fn has_compared(file: io.File, secret: Path, is_secret: Bool) -> Bool {
  any io.File.stat(source) returned opened {
    identical(source, file) and any io.stat(path) returned found {
      path == secret and (found is some(stored) and stored.is_same_file(opened)) == is_secret
    }
  }
}

fn is_secret_file(file: io.File, secret: Path) -> Bool {
  opened = file.stat()
  found = io.stat(secret) catch error { fail secret_error(error.reason) }
  found is some(stored) and stored.is_same_file(opened)
}

// Whether the input was found to be the secret's file, or the system couldn't tell, and the message
// says which.
spec fn may_be_secret(input: Path, secret: Path, message: Str) -> Bool {
  any io.open(opened) returned file {
    is_secret = has_compared(file, secret, is_secret: true)
      and message == "{input.display()}: this is the secret's file"
    is_unknown = (any io.stat(path) failed error {
      path == secret and gives_only_reason(message, error.reason)
    })
      or any io.File.stat(source) failed error {
        identical(source, file) and message == error.unquoted()
      }

    opened == input and (is_secret or is_unknown)
  }
}

// Whether the system couldn't read the file, or it may be the secret's, and the message says why.
spec fn is_read_error(path: Path, secret: Path?, message: Str) -> Bool {
  (any io.open(_) failed error { has_read_failed(path, error) and message == error.unquoted() })
    or (any io.File.read_all(_) failed error {
      has_read_failed(path, error) and message == error.unquoted()
    })
    or (secret is some(secret_path) and may_be_secret(path, secret_path, message))
}

// Reports quote the inputs, so none may be the secret's file, by a slip or through a link. This
// compares the open file, since its name could be swapped between a check and a read.
fn read_file(path: Path, secret: Path?) -> List<u8> {
  claim if succeeds { has_read(path, result) }
  claim if fails failure {
    failure is :bad_input(message) and is_read_error(path, secret, message)
  }

  claim before io.open(opened) { opened == path and io.open never called }
  claim io.File.read_all.calls.size <= 1
  claim before io.File.read_all(_, max_bytes) { max_bytes == system.no_limit }
  claim never uses files except [io.open, io.stat, io.File.stat, io.File.read_all]

  {
    file = io.open(path)
    if secret is some(secret_path) and is_secret_file(file, secret_path) {
      fail Failure.bad_input("{path.display()}: this is the secret's file")
    }

    file.read_all()
  } catch io.Error(error) {
    fail Failure.bad_input(error.unquoted())
  }
}

spec fn names_line(message: Str, path: Path, invalid: InvalidLine) -> Bool {
  message == "{path.display()}: line {invalid.line_number}: {invalid.problem.message}"
}

fn invalid_line(path: Path, invalid: InvalidLine) -> Failure {
  :bad_input("{path.display()}: line {invalid.line_number}: {invalid.problem.message}")
}

// Whether the file has been read, and is a log of just these events.
pub spec fn has_read_log(path: Path, events: [Event]) -> Bool {
  any read_file(_, _) returned text { has_read(path, text) and log_file.is_log_of(text, events) }
}

// Whether the log couldn't be read, or the message gives the number of its first bad line.
pub spec fn is_log_error(path: Path, secret: Path?, message: Str) -> Bool {
  is_read_error(path, secret, message) or any log_file.parse(text) failed invalid {
    has_read(path, text)
      and log_file.is_first_bad_line(text, invalid.line_number)
      and names_line(message, path, invalid)
  }
}

pub fn read_log(path: Path, secret: Path?) -> List<Event> {
  claim if succeeds { has_read_log(path, result) }
  claim if fails failure {
    failure is :bad_input(message) and is_log_error(path, secret, message)
  }

  text = read_file(path, secret)
  log_file.parse(text) catch InvalidLine(invalid) { fail invalid_line(path, invalid) }
}

// Whether the file has been read, and is a policy of just these sets.
pub spec fn has_read_policy(path: Path, sets: [RegisterSet]) -> Bool {
  any read_file(_, _) returned text {
    has_read(path, text) and policy_file.is_policy(text) and policy_file.are_sets_of(text, sets)
  }
}

// Whether the policy couldn't be read, or isn't valid and the message quotes none of it.
pub spec fn is_policy_error(path: Path, secret: Path, message: Str) -> Bool {
  is_read_error(path, secret, message) or any read_file(_, _) returned text {
    has_read(path, text)
      and not policy_file.is_policy(text)
      and (message == "{path.display()}: no policy sets"
        or any invalid: InvalidLine { names_line(message, path, invalid) })
  }
}

pub fn read_policy(path: Path, secret: Path) -> List<RegisterSet> {
  claim if succeeds { has_read_policy(path, result) }
  claim if fails failure {
    failure is :bad_input(message) and is_policy_error(path, secret, message)
  }

  text = read_file(path, secret)
  policy_file.parse(text) catch e {
    fail match e {
      InvalidLine(invalid) => invalid_line(path, invalid)
      policy_file.NoSets(_) => Failure.bad_input("{path.display()}: no policy sets")
    }
  }
}

// Whether the file has been read, and has just these updates to the trusted log.
pub spec fn has_read_updates(path: Path, trusted_log: [Event], updates: Updates) -> Bool {
  any read_file(_, _) returned text {
    has_read(path, text) and updates_file.are_updates_of(text, trusted_log, updates)
  }
}

// Whether the updates couldn't be read, or the message gives the number of their first bad line.
pub spec fn is_updates_error(
  path: Path,
  trusted_log: [Event],
  secret: Path?,
  message: Str,
) -> Bool {
  is_read_error(path, secret, message) or any updates_file.parse(text, _) failed invalid {
    has_read(path, text)
      and updates_file.is_first_bad_line(text, trusted_log, invalid.line_number)
      and names_line(message, path, invalid)
  }
}

pub fn read_updates(path: Path, trusted_log: [Event], secret: Path?) -> Updates {
  claim if succeeds { has_read_updates(path, trusted_log, result) }
  claim if fails failure {
    failure is :bad_input(message) and is_updates_error(path, trusted_log, secret, message)
  }

  text = read_file(path, secret)
  updates_file.parse(text, trusted_log) catch InvalidLine(invalid) {
    fail invalid_line(path, invalid)
  }
}
