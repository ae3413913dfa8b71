// These tests run the real main on a simulated machine.
import server/scenarios { CommandResult, run_command, start_command, write_file }

const zeros: Text = "00".repeat(32)
const ones: Text = "11".repeat(32)
const twos: Text = "22".repeat(32)

// A register after `ones`, and after `ones` and then `twos`, according to Python's hashlib.
const after_ones = "8878b15a7d6a3a4f464e8f9f42591dbc0cf4bedea0ec309003d2b2ee53655ef8"
const after_both = "78830000e1197790a7e1884139a65721210d642ad112e6c9899a05cb214027a5"

const good_log: Text = "rom 0 {ones}\nloader 4 {ones}\nkernel 4 {twos}\n"

// A set's text, in which the registers that aren't given are zeros.
fn set_text(name: Str, values: [(Int, Str)]) -> Text {
  var lines = List.filled_by(16, register => "{register} {zeros}\n")
  for (register, value) in values { lines[register] = "{register} {value}\n" }
  "set {name}\n" + lines.join("")
}

fn good_set(name: Str) -> Text { set_text(name, [(0, after_ones), (4, after_both)]) }

fn with_tool(scene: fn()) {
  scenarios.run(main, autostart: false, files: [("good.log", good_log)], scene)
}

fn bad_input(message: Str) -> CommandResult {
  CommandResult { exit_code: 2, stderr: "bootgate: {message}\n" }
}

test "a policy is computed from a trusted log" with scenarios {
  with_tool(() => {
    expect run_command("policy good.log") == CommandResult { stdout: good_set("trusted") }
    expect run_command("policy good.log --name v2") == CommandResult { stdout: good_set("v2") }
  })
}

test "no policy comes from a log that's missing, empty or invalid" with scenarios {
  with_tool(() => {
    expect run_command("policy x.log") == bad_input("x.log: no such file or folder")

    write_file("x.log", "\n")
    expect run_command("policy x.log")
      == bad_input("x.log: no events, so its policy would accept an unmeasured boot")

    write_file("x.log", "{good_log}initrd 16 {ones}\n")
    expect run_command("policy x.log")
      == bad_input("x.log: line 4: the register isn't a number from 0 to 15")
  })
}

test "a policy that can't be written is an error" with scenarios {
  with_tool(() => {
    process = start_command("policy good.log")
    process.close_output()
    expect process.wait_for_exit(1m) == 3
  })
}
