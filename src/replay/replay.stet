// Boot events, and the registers that they extend.
pub module

import sha256

pub const register_count = 16

pub type Register = Int where 0 <= it < register_count

// A SHA-256 digest, which is also what a register holds.
pub type Digest = [u8; 32]

pub type Registers = [Digest; register_count]

// One measurement. Its line number and stage are only for reports.
pub data Event { line_number: Int, stage: Text, register: Register, digest: Digest }

// What one register holds after these events, in the words of SPEC.md.
pub spec fn value_after(events: [Event], register: Register) -> [u8] {
  last = events.last() else return List.filled(32, u8(0))
  before = value_after(events[..events.size - 1], register)
  if last.register == register { sha256.sha256_of(before + last.digest[..]) } else { before }
}

pub fn extend(value: Digest, digest: Digest) -> Digest {
  claim result[..] == sha256.sha256_of(value[..] + digest[..])

  sha256.sha256(value[..] + digest[..])
}

pub fn registers_after(events: [Event]) -> Registers {
  claim every register: Register { result[register][..] == value_after(events, register) }

  // A register that no event names is still all zeros.
  claim every register: Register {
    if events.all(event => event.register != register) { result[register] == [0; 32] }
  }

  var registers: Registers = [[0; 32]; register_count]
  for at, event in events {
    invariant every register: Register {
      registers[register][..] == value_after(events[..at], register)
    }

    registers[event.register] = extend(registers[event.register], event.digest)
  }

  registers
}
