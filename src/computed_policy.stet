// Computes the sets that accept a trusted log, as the text of a policy.
part proofs/added_sets

import policy { RegisterSet, SetName, Unchecked }
import replay { Event, Register, Registers }
import parsing/policy_file
import policy/partial_replay { PartialReplay }
import policy/update { Choice, Updates }

// The boots that a computed policy allows: the trusted log under each combination of the updates,
// whatever the unchecked registers hold.
pub data AllowedBoots { trusted_log: List<Event>, updates: Updates, unchecked: Unchecked }

// Whether each checked register has its value from the trusted log under this choice.
spec fn is_allowed_under(registers: Registers, allowed: AllowedBoots, choice: Choice) -> Bool {
  log = update.updated(allowed.trusted_log, allowed.updates, choice)
  every register: Register {
    allowed.unchecked[register] or registers[register][..] == replay.value_after(log, register)
  }
}

spec fn is_allowed(registers: Registers, allowed: AllowedBoots) -> Bool {
  any choice: Choice {
    update.is_combination(allowed.updates, choice) and is_allowed_under(registers, allowed, choice)
  }
}

// Whether the set has the choice's name, has `any` for just the unchecked registers, and matches
// just the registers that are allowed under that choice.
spec fn is_set_for(set: RegisterSet, name: SetName, allowed: AllowedBoots, choice: Choice) -> Bool {
  names = update.chosen_names(allowed.updates, choice)
  set.name.bytes == name.bytes + names.flat_map(chosen => ['+'] + chosen.bytes)
    and (every register: Register {
      (set.expected[register] is none) == allowed.unchecked[register]
    })
    and every registers: Registers {
      policy.matches(set, registers) == is_allowed_under(registers, allowed, choice)
    }
}

// Whether the text reads as one set for each combination, in order.
pub spec fn accepts_only(text: [u8], name: SetName, allowed: AllowedBoots) -> Bool {
  policy_file.is_policy(text) and every sets: List<RegisterSet> {
    if policy_file.are_sets_of(text, sets) {
      any choices: List<Choice> {
        update.are_combinations(allowed.updates, choices)
          and sets.size == choices.size
          and every at, set in sets { is_set_for(set, name, allowed, choices[at]) }
      }
    }
  }
}

// Whether any policy is still one once the text is appended, and then accepts just the registers
// that it did before, and the allowed ones.
pub spec fn adds_only(text: [u8], allowed: AllowedBoots) -> Bool {
  every earlier: List<u8>, before: List<RegisterSet> {
    if policy_file.is_policy(earlier) and policy_file.are_sets_of(earlier, before) {
      policy_file.is_policy(earlier + text) and every after: List<RegisterSet> {
        if policy_file.are_sets_of(earlier + text, after) {
          every registers: Registers {
            (any set in after { policy.matches(set, registers) })
              == (is_allowed(registers, allowed)
                or any set in before { policy.matches(set, registers) })
          }
        }
      }
    }
  }
}

// Whether each of the text's sets checks a register that the trusted log extends.
pub spec fn checks_measured_registers(text: [u8], trusted_log: [Event]) -> Bool {
  every sets: List<RegisterSet> {
    if policy_file.are_sets_of(text, sets) {
      every set in sets {
        any event in trusted_log { set.expected[event.register] is not none }
      }
    }
  }
}

pub fn policy_for(name: SetName, allowed: AllowedBoots) -> Text {
  claim accepts_only(result, name, allowed)
  claim adds_only(result, allowed)
  claim if any event in allowed.trusted_log { not allowed.unchecked[event.register] } {
    checks_measured_registers(result, allowed.trusted_log)
  }

  choices = update.combinations(allowed.updates)
  partial = PartialReplay.of(allowed.trusted_log, allowed.updates, allowed.unchecked)
  var text = ""
  spec var sets = List<RegisterSet>()
  for at, choice in choices {
    // The text so far reads as the set of each combination that's done.
    invariant sets.size == at and is_printed(text, sets)
    invariant every done, set in sets { is_set_for(set, name, allowed, choices[done]) }

    set = RegisterSet.for_boot(
      update.set_name(name, allowed.updates, choice),
      partial.finish(allowed.updates, choice),
      allowed.unchecked,
    )
    prove is_set_for(set, name, allowed, choice)
    text.add(policy_file.format(set))
    spec sets = sets + [set]
  }

  proof accepts_its_boots(text, sets, name, allowed, choices)
  text
}
