// The secret goes only to a pipe of its own.
import file_details
import io
import server/scenarios { CommandResult, main_host, run_command, start_command, write_file }
import ./harness { plain_release, released, with_machine }
import ./machine { boot_log }

fn write_failed(message: Str) -> CommandResult {
  CommandResult { exit_code: 3, stderr: "bootgate: {message}\n" }
}

// What a stream's name in /dev can be, besides the other stream's pipe.
pub type Stream = pipe | file | missing | broken_link | link_loop

pub fn set_stream(path: Path, stream: Stream) {
  main_host().run_function(() => {
    io.remove(path)
    match stream {
      :pipe => file_details.make_pipe(path, 0x180)
      :file => io.save(path, "")
      :missing => {}
      :broken_link => file_details.make_symlink("/proc/self/fd/1", path)
      :link_loop => file_details.make_symlink(path, path)
    }
  })
}

pub fn share_the_pipe() {
  main_host().run_function(() => file_details.make_symlink("stdout", "/dev/stderr"))
}

test "an output that isn't a pipe gets no secret" with scenarios {
  with_machine(() => {
    set_stream("/dev/stdout", :file)
    expect run_command(plain_release)
      == write_failed("standard output has to be a pipe to the unlocker")
  })
}

test "an output that can't be checked gets no secret, and isn't blamed" with scenarios {
  output: Stream = each(:missing, :broken_link, :link_loop)
  with_machine(() => {
    set_stream("/dev/stdout", output)
    expect run_command(plain_release)
      == write_failed("/dev/stdout is missing, so standard output can't be checked")
  })
}

test "an unlocker that has gone is an error" with scenarios {
  with_machine(() => {
    process = start_command(plain_release)
    process.close_output()
    expect process.wait_for_exit(1m) == 3
    expect process.stderr().starts_with("bootgate: couldn't write the secret: ")
  })
}

test "the secret isn't written to the pipe that carries the reports" with scenarios {
  with_machine(() => {
    share_the_pipe()
    expect run_command(plain_release) == write_failed(
      "standard output and standard error are the same pipe, so the secret wasn't released"
    )
  })
}

test "no other standard error stops a release" with scenarios {
  errors = each(Stream.all)
  with_machine(() => {
    set_stream("/dev/stderr", errors)
    expect run_command(plain_release) == released()
  })
}

test "a refusal is the same on a pipe that's shared, or can't be checked" with scenarios {
  with_machine(() => {
    write_file("boot.log", boot_log(firmware: "v2"))
    usual = run_command(plain_release)
    share_the_pipe()
    expect usual.exit_code == 1 and run_command(plain_release) == usual
    set_stream("/dev/stdout", :missing)
    expect run_command(plain_release) == usual
  })
}
