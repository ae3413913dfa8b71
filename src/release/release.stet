// Reads the stored secret, and writes it to the unlocker. No other module can look inside it.
pub module

import io
import policy { Approval }
import system

const output_path: Path = "/dev/stdout"
const errors_path: Path = "/dev/stderr"

pub sealed Hidden

pub type Secret = Hidden<List<u8>>

pub data EmptySecret {}
pub data MissingOutput {}
pub data NotAPipe {}
pub data SharedPipe {}

// Whether the file was read from its start to its end, and these were its bytes.
pub spec fn has_read(path: Path, contents: [u8]) -> Bool {
  any io.open(opened) returned file {
    opened == path and any io.File.read_all(source) returned bytes {
      identical(source, file) and bytes == contents
    }
  }
}

// Whether the system gave this error for opening the file, or for reading it.
pub spec fn has_read_failed(path: Path, error: io.Error) -> Bool {
  (any io.open(opened) failed cause { opened == path and cause == error })
    or any io.open(opened) returned file {
      opened == path
        and any io.File.read_all(source) failed cause { identical(source, file) and cause == error }
    }
}

pub fn load(path: Path) -> Secret fails io.Error | EmptySecret {
  // A failure tells nothing about the secret, unless it's that there is none.
  claim if fails io.Error(error) { has_read_failed(path, error) }
  claim if fails EmptySecret(_) { has_read(path, []) }
  claim if succeeds { not has_read(path, []) }

  // The file is read once, since it may be a pipe, and no secret is too large.
  claim before io.open(opened) { opened == path and io.open never called }
  claim io.File.read_all.calls.size <= 1
  claim before io.File.read_all(_, max_bytes) { max_bytes == system.no_limit }
  claim never uses files except [io.open, io.File.read_all]

  bytes = io.open(path).read_all()

  // To the unlocker, an empty secret would look just like a refusal.
  if bytes.is_empty() { fail EmptySecret {} }

  Hidden(bytes)
}

// The system gives `invalid` for links that form a loop, and so lead nowhere.
fn find_output() -> io.Stat? {
  io.stat(output_path) catch io.Error { reason: :invalid, .. } { none }
}

// A standard error that can't be looked up doesn't stop a release.
fn carries_reports(output: io.Stat) -> Bool {
  errors = io.stat(errors_path) catch _ { return false }
  errors is some(stat) and stat.is_same_file(output)
}

// Whether standard output's name has been found to be missing, or to lead nowhere.
spec fn has_found_no_output() -> Bool {
  (any io.stat(path) returned found { path == output_path and found is none })
    or any io.stat(path) failed error { path == output_path and error.reason is :invalid }
}

// Whether standard output has been found, and is something other than a pipe.
spec fn has_found_other_output() -> Bool {
  any io.stat(path) returned found {
    path == output_path and found is some(output) and output.kind is not :pipe
  }
}

// Whether standard error has been found to be this file, or not to be. One that can't be looked up
// counts as another file.
spec fn has_checked_errors(file: io.Stat, is_same: Bool) -> Bool {
  (any io.stat(path) returned found {
    path == errors_path and (found is some(stat) and stat.is_same_file(file)) == is_same
  }) or (not is_same and any io.stat(path) failed _ { path == errors_path })
}

// Whether standard output has been found to be a pipe that carries the reports too, or one that
// doesn't.
spec fn has_found_pipe(is_shared: Bool) -> Bool {
  any io.stat(path) returned found {
    path == output_path
      and found is some(output)
      and output.kind is :pipe
      and has_checked_errors(output, is_same: is_shared)
  }
}

pub fn deliver(secret: Secret, _approval: Approval)
    fails io.Error | MissingOutput | NotAPipe | SharedPipe {
  claim before io.write_stdout(_) { has_found_pipe(is_shared: false) }

  // Only the streams can make this fail, so a failure tells nothing about the secret.
  claim (fails MissingOutput(_)) == has_found_no_output()
  claim if fails NotAPipe(_) { has_found_other_output() }
  claim if fails SharedPipe(_) { has_found_pipe(is_shared: true) }
  claim if fails io.Error(error) {
    (any io.stat(path) failed cause { path == output_path and cause == error })
      or any io.write_stdout(_) failed cause { cause == error }
  }

  claim if succeeds { io.write_stdout returned _ }
  claim io.write_stdout.calls.size <= 1
  claim never uses Stdout except [io.write_stdout]
  claim never uses files except [io.stat]

  output = find_output() else fail MissingOutput {}

  // A terminal would show the secret, and a file or a service manager's socket would keep it.
  if output.kind is not :pipe { fail NotAPipe {} }
  if carries_reports(output) { fail SharedPipe {} }

  io.write_stdout(reveal secret)
}
