// Runs the real main on a simulation of the sample machine, and words the ways that a run can end.
import file_details
import io
import server/scenarios { CommandResult, main_host, write_file }
import /src/main
import ./machine { good_log, set_for }

pub const disk_secret = "correct horse battery staple\n"
pub const plain_release = "release --log boot.log --policy policy --reference good.log --secret key"

// The machine starts with a good boot, and with a pipe for standard output.
pub fn with_machine(scene: fn()) {
  scenarios.run(main.main, autostart: false, () => {
    write_file("good.log", good_log)
    write_file("boot.log", good_log)
    write_file("policy", set_for("current", good_log))
    write_file("key", disk_secret)
    main_host().run_function(() => {
      io.make_folders("/dev")
      file_details.make_pipe("/dev/stdout", 0x180)
    })

    scene()
  })
}

// Each set follows one empty line.
pub fn printed(sets: [Text]) -> CommandResult {
  CommandResult { stdout: sets.map(set => "\n{set}").join("") }
}

pub fn released() -> CommandResult { CommandResult { stdout: disk_secret } }

pub fn bad_input(message: Str) -> CommandResult {
  CommandResult { exit_code: 2, stderr: "bootgate: {message}\n" }
}
