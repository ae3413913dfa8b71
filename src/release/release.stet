// Reads the stored secret, and writes it to the unlocker. No other module can look inside it.
pub module

import io
import policy { Approval }

pub sealed Hidden

pub type Secret = Hidden<List<u8>>

pub data EmptySecret {}
pub data NotAPipe {}

// Whether the file was read from its start to its end, and these were its bytes.
pub spec fn has_read(path: Path, contents: [u8]) -> Bool {
  any io.reader(opened) returned reader {
    opened == path and any io.Reader.read_all(source) returned bytes {
      identical(source, reader) and bytes == contents
    }
  }
}

pub fn load(path: Path) -> Secret fails io.Error | EmptySecret {
  bytes = io.reader(path).read_all()

  // To the unlocker, an empty secret would look just like a refusal.
  if bytes.is_empty() { fail EmptySecret {} }

  Hidden(bytes)
}

// A terminal would show the secret, and a file or a service manager's socket would keep it.
fn is_output_a_pipe() -> Bool fails io.Error {
  io.stat("/dev/stdout") is some(stat) and stat.kind is :pipe
}

pub fn deliver(secret: Secret, _approval: Approval) fails io.Error | NotAPipe {
  claim before io.write_stdout(_) {
    any io.stat(_) returned some(stat) { stat.kind is :pipe }
  }

  claim if succeeds { io.write_stdout returned _ }
  claim io.write_stdout.calls.size <= 1
  claim never uses Stdout except [io.write_stdout]

  if not is_output_a_pipe() { fail NotAPipe {} }

  io.write_stdout(reveal secret)
}
