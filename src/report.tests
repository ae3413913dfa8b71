const zeros: Text = "00".repeat(32)
const ones: Text = "11".repeat(32)

fn event(line_number: Int, stage: Str, register: replay.Register) -> Event {
  Event { line_number, stage, register, digest: [0x11; 32] }
}

test "each set lists the registers that differ from it" {
  var boot: Registers = [[0; 32]; 16]
  boot[2] = [0x11; 32]
  var next = copy boot
  next[15] = [0x11; 32]
  sets = [
    RegisterSet.for_boot("blank", [[0; 32]; 16], policy.all_checked),
    RegisterSet.for_boot("next", next, policy.all_checked),
  ]
  expect differing_registers(sets, boot) == [
    "set blank:",
    "  register 2 differs",
    "    expected {zeros}",
    "    actual   {ones}",
    "set next:",
    "  register 15 differs",
    "    expected {ones}",
    "    actual   {zeros}",
  ]
}

test "a departure shows the event from both logs" {
  rom = event(1, "rom", 0)
  expect departure([rom, event(5, "shell", 9)], [rom, event(2, "kernel", 4)]) == [
    "the log first departs from the reference at event 2:",
    "  log        line 5: shell 9 {ones}",
    "  reference  line 2: kernel 4 {ones}",
  ]
  expect departure([], [rom])[1] == "  log        has no more events"
  expect departure([rom], [])[2] == "  reference  has no more events"
  expect departure([rom], [rom])
    == ["the log has the same events as the reference, which the policy doesn't accept"]
}

test "a stage's name can't control the console" {
  expect describe(event(1, "\u{1b}[8mrom", 0)) == "line 1: \u{fffd}[8mrom 0 {ones}"
}
