// Finds the combination of updates that explains the most of a boot's log.
pub module

import replay { Digest, Event }
import replay/divergence { agree_before }
import ./update {
  Choice, Updates, combinations, digest_under, is_combination, is_replaced, is_rising, updated,
}

// Whether this combination agrees with the log for some number of events, while none agrees for
// more, and no earlier one for as many.
pub spec fn is_closest(
  log: [Event],
  reference: [Event],
  updates: Updates,
  closest: Choice,
) -> Bool {
  is_combination(updates, closest) and any count in 0..=log.size {
    agree_before(log, updated(reference, updates, closest), count) and every other: Choice {
      if is_combination(updates, other) {
        not agree_before(log, updated(reference, updates, other), count + 1)
          and (other >= closest or not agree_before(log, updated(reference, updates, other), count))
      }
    }
  }
}

// This goes through the log once, and not once for each of up to 4,096 combinations. Only an event
// that some update replaces can tell them apart, and only the first with each digest.
pub fn combination(log: [Event], reference: [Event], updates: Updates) -> Choice {
  claim is_closest(log, reference, updates, result)

  var agreeing = combinations(updates)

  // What all of those combinations make of each replaced digest that's been seen.
  var settled = Map<Digest, Digest>()
  for at, event in log {
    invariant agreeing.size > 0 and is_rising(agreeing)
    invariant every choice: Choice {
      agreeing.has(choice)
        == (is_combination(updates, choice)
          and agree_before(log, updated(reference, updates, choice), at))
    }

    invariant every from: Digest {
      if settled.get(from) is some(to) {
        every choice in agreeing { digest_under(updates, choice, from) == to }
      }
    }

    known = reference.get(at) else break
    if event.register != known.register { break }

    if settled.get(known.digest) is some(expected) {
      if event.digest != expected { break }
    } else if is_replaced(updates, known.digest) {
      left = agreeing.filter(choice => digest_under(updates, choice, known.digest) == event.digest)
      if left.is_empty() { break }
      agreeing = left
      settled[known.digest] = event.digest
    } else if event.digest != known.digest {
      break
    }
  }

  // Those that are left all agree with the log equally far. They're still in the order that
  // `combinations` gave, so the first is the earliest, which wins a tie.
  agreeing[0]
}
