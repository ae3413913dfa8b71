// Replays a trusted log under many combinations of updates, and does what they share only once.
pub module

import replay { Event, Register, Registers, extend, register_count, value_after }
import sha256
import ./policy { Unchecked }
import ./update { Choice, Updates, digest_under, is_replaced, updated }

// A log in which each checked register has been replayed up to its first event that an update
// replaces. The rest of those registers' events depend on the combination.
pub data PartialReplay { registers: Registers, rest: List<Event> }

// What a register that starts with this value holds after the events, under the chosen updates.
pub spec fn value_under(
  start: [u8],
  events: [Event],
  updates: Updates,
  choice: Choice,
  register: Register,
) -> [u8] {
  claim if every event in events { event.register != register } { result == start }

  last = events.last() else return start
  before = value_under(start, events[..events.size - 1], updates, choice, register)
  if last.register != register { return before }

  sha256.sha256_of(before + digest_under(updates, choice, last.digest)[..])
}

// Whether finishing the replay under any choice gives the checked registers of the updated log.
pub spec fn is_replay_of(
  partial: PartialReplay,
  trusted_log: [Event],
  updates: Updates,
  unchecked: Unchecked,
) -> Bool {
  every choice: Choice, register: Register {
    unchecked[register]
      or value_under(partial.registers[register], partial.rest, updates, choice, register)
        == value_after(updated(trusted_log, updates, choice), register)
  }
}

pub fn PartialReplay.of(
  trusted_log: [Event],
  updates: Updates,
  unchecked: Unchecked,
) -> PartialReplay {
  claim is_replay_of(result, trusted_log, updates, unchecked)

  var partial = PartialReplay { registers: [[0; 32]; register_count], rest: [] }
  var varies = [false; register_count]
  for at, event in trusted_log {
    invariant is_replay_of(partial, trusted_log[..at], updates, unchecked)
    invariant every left in partial.rest { varies[left.register] }

    register = event.register
    if unchecked[register] { continue }

    if varies[register] or is_replaced(updates, event.digest) {
      varies[register] = true
      partial.rest.push(event)
    } else {
      partial.registers[register] = extend(partial.registers[register], event.digest)
    }
  }

  partial
}

pub fn PartialReplay.finish(self, updates: Updates, choice: Choice) -> Registers {
  claim every register: Register {
    result[register][..] == value_under(@registers[register], @rest, updates, choice, register)
  }

  var registers = @registers
  for at, event in @rest {
    invariant every register: Register {
      registers[register][..]
        == value_under(@registers[register], @rest[..at], updates, choice, register)
    }

    digest = digest_under(updates, choice, event.digest)
    registers[event.register] = extend(registers[event.register], digest)
  }

  registers
}
