import codec

fn event(register: Register, byte: u8) -> Event {
  Event { line_number: 1, stage: "stage", register, digest: [byte; 32] }
}

// For any layer's tests: a log of these registers, with digests that repeat these bytes.
pub fn log_of(measurements: [(Register, u8)]) -> List<Event> {
  measurements.map(((register, byte)) => event(register, byte))
}

test "registers start as zeros" { expect registers_after([]) == [[0; 32]; 16] }

// The expected values come from Python's hashlib.
test "an event hashes the old value followed by the digest" {
  expect codec.hex(registers_after([event(0, 0x11)])[0])
    == "8878b15a7d6a3a4f464e8f9f42591dbc0cf4bedea0ec309003d2b2ee53655ef8"
  expect codec.hex(registers_after([event(15, 0x11), event(15, 0x22)])[15])
    == "78830000e1197790a7e1884139a65721210d642ad112e6c9899a05cb214027a5"
}

test "an event changes the register that it names, and no other" (
  events: List<Event>,
  next: Event,
) {
  before = registers_after(events)
  after = registers_after(events + [next])
  for register in 0..16 {
    expect (after[register] != before[register]) == (register == next.register)
  }
}

test "order matters within a register, but not between registers" {
  expect registers_after([event(3, 1), event(3, 2)]) != registers_after([event(3, 2), event(3, 1)])
  expect registers_after([event(3, 1), event(4, 2)]) == registers_after([event(4, 2), event(3, 1)])
}
