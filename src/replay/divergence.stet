// Finds where a boot log departs from a known-good reference log.
pub module

import ./replay { Event }

// Whether both logs have an event at this position, with the same register and digest.
spec fn agree_at(log: [Event], reference: [Event], at: Int) -> Bool {
  0 <= at < log.size
    and at < reference.size
    and log[at].register == reference[at].register
    and log[at].digest == reference[at].digest
}

// Whether both logs have this many events, and agree on them.
pub spec fn agree_before(log: [Event], reference: [Event], end: Int) -> Bool {
  every at in 0..end { agree_at(log, reference, at) }
}

pub spec fn is_first_divergence(log: [Event], reference: [Event], first: Int) -> Bool {
  0 <= first < max(log.size, reference.size)
    and not agree_at(log, reference, first)
    and every at in 0..first { agree_at(log, reference, at) }
}

pub spec fn agree_throughout(log: [Event], reference: [Event]) -> Bool {
  every at in 0..max(log.size, reference.size) { agree_at(log, reference, at) }
}

// Returns the position of the earliest event that differs, or that only one of the logs has.
pub fn first_divergence(log: [Event], reference: [Event]) -> Size? {
  claim match result {
    some(first) => is_first_divergence(log, reference, first)
    none => agree_throughout(log, reference)
  }

  for at, event in log {
    expected = reference.get(at) else return at
    if event.register != expected.register or event.digest != expected.digest { return at }
  }

  if log.size < reference.size { log.size } else { none }
}
