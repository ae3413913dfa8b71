// The one sample machine, and what SPEC.md says that a log's registers hold. Nothing here calls the
// program's own code.
import codec
import sha256

// A component's digest is the hash of its name.
pub fn digest(component: Str) -> Text { codec.hex(sha256.sha256(component)) }

pub fn event(stage: Str, register: Int, component: Str) -> Text {
  "{stage} {register} {digest(component)}\n"
}

// The machine's log, with any of its components changed.
pub fn boot_log(
  firmware: Str = "v1",
  count: Str = "41",
  kernel: Str = "linux6",
  initrd: Str = "initrd6",
  settings: Str = "quiet",
) -> Text {
  event("firmware", 0, firmware)
    + event("counter", 1, count)
    + event("loader", 4, "loader")
    + event("kernel", 4, kernel)
    + event("initrd", 9, initrd)
    + event("settings", 15, settings)
}

pub const good_log: Text = boot_log()

// A boot that differs from the good one in every register that they extend.
pub const old_log: Text = boot_log("v0", "7", "linux5", "initrd5", "debug")

pub const zeros: Text = "00".repeat(32)

// The sixteen registers after a valid log, in hex.
pub fn values_after(log: Str) -> List<Text> {
  var values = List.filled(16, zeros)
  for line in log.lines() {
    [_, number, measured] = line.words().list() else continue
    register = number.to_int() else panic("the log is valid")
    bytes = codec.from_hex(values[register] + measured) else panic("both are hex")
    values[register] = codec.hex(sha256.sha256(bytes))
  }

  values
}

// The text of the set that accepts this log.
pub fn set_for(name: Str, log: Str, unchecked: [Int] = []) -> Text {
  var text = "set {name}\n"
  for register, value in values_after(log) {
    text.add("{register} {if unchecked.has(register) { "any" } else { value }}\n")
  }

  text
}

// A line of an updates file.
pub fn change(name: Str, from: Str, to: Str) -> Text { "{name} {digest(from)} {digest(to)}\n" }

pub const fw2: Text = change("fw2", "v1", "v2")

pub const linux7: Text =
  change("linux7", "linux6", "linux7") + change("linux7", "initrd6", "initrd7")

// Three updates, of which two are rivals whose lines are mixed, and the sets that they give.
pub const january: Text = "# January\n{fw2}"
  + change("linux7", "linux6", "linux7")
  + change("linux8", "linux6", "linux8")
  + change("linux7", "initrd6", "initrd7")
  + change("linux8", "initrd6", "initrd8").trim_end()

pub const january_sets: List<Text> = [
  set_for("trusted", good_log),
  set_for("trusted+fw2", boot_log(firmware: "v2")),
  set_for("trusted+linux7", boot_log(kernel: "linux7", initrd: "initrd7")),
  set_for("trusted+fw2+linux7", boot_log(firmware: "v2", kernel: "linux7", initrd: "initrd7")),
  set_for("trusted+linux8", boot_log(kernel: "linux8", initrd: "initrd8")),
  set_for("trusted+fw2+linux8", boot_log(firmware: "v2", kernel: "linux8", initrd: "initrd8")),
]

// What a report says of a register whose value after the log isn't the trusted log's.
pub fn differs(register: Int, trusted_log: Str, log: Str) -> List<Text> {
  [
    "  register {register} differs",
    "    expected {values_after(trusted_log)[register]}",
    "    actual   {values_after(log)[register]}",
  ]
}

test "the good boot's registers are those that Python's hashlib gives" {
  var expected = List.filled(16, zeros)
  expected[0] = "835f6572f0d4a90ded871ca872d2b8ddd77865aa1f6b41003722ef611d5da05c"
  expected[1] = "f5e9b5adc1ce0627aae093be95f82eda7d51d9c7dff9ef4e3c9fb48af98c0fd7"
  expected[4] = "b014095b659d61b9947eff58ea2e8943206eb8fd36be2a6efa18e657416603b7"
  expected[9] = "6437369da27fa6ee46f79150a89c1e6b520a50ee5bd8d36c989108c7dfe45a77"
  expected[15] = "49a10009cbe7dd647d343d2e5862901e2a9b41ea8dd841262126888cfc397051"
  expect values_after(good_log) == expected
}
