// Runs the real main on a simulation of the sample machine, and words the ways that a run can end.
import file_details
import io
import server/scenarios { CommandResult, HostProcess, main_host, run_command, write_file }
import /src/main
import ./machine { good_log, set_for }

pub const disk_secret = "correct horse battery staple\n"
pub const plain_release = "release --log boot.log --policy policy --reference good.log --secret key"
pub const release_with_updates: Text = "{plain_release} --updates updates.txt"
pub const policy_with_updates = "policy good.log --updates updates.txt"

// The machine starts with a good boot, and with a pipe for standard output.
pub fn with_machine(scene: fn()) {
  scenarios.run(main.main, autostart: false, () => {
    write_file("good.log", good_log)
    write_file("boot.log", good_log)
    write_file("policy", set_for("current", good_log))
    write_file("key", disk_secret)
    main_host().run_function(() => {
      io.make_folders("/dev")
      file_details.make_pipe("/dev/stdout", 0x180)
    })

    scene()
  })
}

// Each set follows one empty line.
pub fn printed(sets: [Text]) -> CommandResult {
  CommandResult { stdout: sets.map(set => "\n{set}").join("") }
}

pub fn released() -> CommandResult { CommandResult { stdout: disk_secret } }

pub fn bad_input(message: Str) -> CommandResult {
  CommandResult { exit_code: 2, stderr: "bootgate: {message}\n" }
}

pub fn refused(lines: [Text]) -> CommandResult {
  heading = "bootgate: the boot matches no policy set, so the secret wasn't released"
  CommandResult { exit_code: 1, stderr: "{heading}\n{lines.join("\n")}\n" }
}

// Expects this boot to get the secret, or else to be refused with nothing on standard output.
pub fn expect_unlock(log: Str, is_allowed: Bool) {
  write_file("boot.log", log)
  outcome = run_command(plain_release)
  if is_allowed {
    expect outcome == released()
  } else {
    expect outcome.exit_code == 1 and outcome.stdout == ""
  }
}

// A run whose output needn't be text.
pub data Outcome { exit_code: Int?, stdout: List<u8>, stderr: Text }

pub fn outcome_of(process: HostProcess) -> Outcome {
  exit_code = process.wait_for_exit(1m)
  Outcome { exit_code, stdout: process.stdout_bytes(), stderr: process.stderr() }
}

// Keys come in a few sizes, which generated ones seldom have.
pub const key_sizes = [1, 16, 20, 24, 32, 48, 64, 128, 256, 512, 4096]

pub fn with_updates(updates: Str, scene: fn()) {
  with_machine(() => {
    write_file("updates.txt", updates)
    scene()
  })
}

// The lines that the updates add to this boot's refusal, which is otherwise the same as without.
pub fn added_lines(log: Str) -> List<Text> {
  write_file("boot.log", log)
  usual = run_command(plain_release)
  outcome = run_command(release_with_updates)
  expect usual.exit_code == 1 and outcome.exit_code == 1 and outcome.stdout == ""
  added = outcome.stderr.strip_prefix(usual.stderr) else panic("the usual report comes first")
  added.lines().map(line => "{line}")
}
