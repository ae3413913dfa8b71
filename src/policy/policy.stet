// Decides whether a boot's registers are acceptable. A policy is a list of register sets.
pub module

import replay { Digest, Register, Registers, register_count }

pub type SetName = Text where is_word(it), "has to be one word"

// The value that each register must have, or none where any value will do.
pub type Expected = [Digest?; register_count]

// Whether a computed set leaves each register unchecked. It has to check at least one.
pub type Unchecked = [Bool; register_count] where it.has(false)

pub const all_checked: Unchecked = [false; register_count]

pub type RegisterSet { pub readonly name: SetName, pub readonly expected: Expected }
  // No set accepts every boot.
  claim any value in @expected { value is not none }

// The policy's parser and its spec both call this, so a slip here would be in both. These claims
// say what a word is without relying on the library's classes of characters.
pub fn is_word(text: Str) -> Bool {
  // No name of visible ASCII is refused.
  claim if text.size > 0 and every byte in text.bytes { '!' <= byte <= '~' } { result }

  // A name can't hold a space or a line break, so a printed `set NAME` reads back as two words.
  claim if result {
    text.size > 0 and every byte in text.bytes { byte > ' ' }
  }

  // That claim is about bytes, and the code tests characters. In UTF-8, a byte up to a space is
  // always a character by itself, so the test sees it.
  prove every at in 0..text.size {
    if text.bytes[at] <= ' ' { utf8_chars(text).has(text.bytes[at]) }
  } by {
    utf8_chars_cut(text, at)
    prove utf8_chars(text.bytes[at..])[0] == text.bytes[at]
  }

  not text.is_empty() and not text.chars.any(char => char.is_space() or char.is_unsafe_to_print())
}

// Returns none if no register is checked.
pub fn RegisterSet.of(name: SetName, expected: Expected) -> RegisterSet? {
  claim (result is none) == every value in expected { value is none }
  claim if result is some(set) { set.name == name and set.expected == expected }

  if expected.all(value => value is none) { none } else { RegisterSet { name, expected } }
}

// The set for a boot whose registers have these values.
pub fn RegisterSet.for_boot(name: SetName, values: Registers, unchecked: Unchecked) -> RegisterSet {
  claim result.name == name
  claim every register: Register { (result.expected[register] is none) == unchecked[register] }
  claim every registers: Registers {
    matches(result, registers) == every register: Register {
      unchecked[register] or registers[register] == values[register]
    }
  }

  var expected: Expected = [none; register_count]
  for register, value in values {
    if not unchecked[register] { expected[register] = value }
  }

  RegisterSet { name, expected }
}

pub spec fn matches(set: RegisterSet, registers: Registers) -> Bool {
  every register: Register {
    if set.expected[register] is some(value) { registers[register] == value }
  }
}

// The registers that don't have the set's value, in order. This writes SPEC.md's 16, so that a slip
// in `register_count` would fail a proof.
pub spec fn differing(set: RegisterSet, registers: Registers) -> List<Int> {
  range_list(0, 16)
    .filter(register => set.expected[register] is some(value) and registers[register] != value)
}

pub data Difference { register: Register, expected: Digest, actual: Digest }

pub fn RegisterSet.differences(self, registers: Registers) -> List<Difference> {
  claim every difference in result {
    @expected[difference.register] == some(difference.expected)
      and registers[difference.register] == difference.actual
      and difference.expected != difference.actual
  }

  claim every register: Register {
    if @expected[register] is some(value) and registers[register] != value {
      any difference in result { difference.register == register }
    }
  }

  // Each is listed once, in order.
  claim result.map(difference => Int(difference.register)) == differing(self, registers)

  var differences = List<Difference>()
  for register, actual in registers {
    if @expected[register] is some(expected) and expected != actual {
      differences.push(Difference { register, expected, actual })
    }
  }

  differences
}

// Evidence that a boot matched the policy. The secret can't be written without one.
pub check Approval {}

pub fn approve(sets: [RegisterSet], registers: Registers) -> Approval? {
  claim (result is not none) == any set in sets { matches(set, registers) }

  if sets.any(set => set.differences(registers).is_empty()) { Approval {} } else { none }
}
