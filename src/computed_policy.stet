// Computes the sets that accept a trusted log, as the text of a policy.
part proofs/added_sets

import policy { RegisterSet, SetName, Unchecked }
import replay { Event, Register, Registers }
import parsing/policy_file
import policy/partial_replay { PartialReplay }
import policy/update { Choice, Updates }

// Whether the log replays to these registers, whatever the unchecked ones hold.
spec fn replays_to_checked(log: [Event], registers: Registers, unchecked: Unchecked) -> Bool {
  every register: Register {
    unchecked[register] or registers[register][..] == replay.value_after(log, register)
  }
}

// Whether the set has the choice's name, and matches just the registers whose checked ones are the
// boot's under that choice.
spec fn is_set_for(
  set: RegisterSet,
  name: SetName,
  boot: [Event],
  updates: Updates,
  choice: Choice,
  unchecked: Unchecked,
) -> Bool {
  set.name.bytes
      == name.bytes + update.chosen_names(updates, choice).flat_map(chosen => ['+'] + chosen.bytes)
    and every registers: Registers {
      policy.matches(set, registers)
        == replays_to_checked(update.updated(boot, updates, choice), registers, unchecked)
    }
}

// Whether the text reads as one set for each combination, in order.
pub spec fn accepts_only(
  text: [u8],
  name: SetName,
  boot: [Event],
  updates: Updates,
  unchecked: Unchecked,
) -> Bool {
  policy_file.is_policy(text) and every sets: List<RegisterSet> {
    if policy_file.are_sets_of(text, sets) {
      any choices: List<Choice> {
        update.are_combinations(updates, choices)
          and sets.size == choices.size
          and every at, set in sets { is_set_for(set, name, boot, updates, choices[at], unchecked) }
      }
    }
  }
}

// Whether these are the boot's registers under some combination, apart from the unchecked ones.
spec fn is_updated_boot(
  registers: Registers,
  boot: [Event],
  updates: Updates,
  unchecked: Unchecked,
) -> Bool {
  any choice: Choice {
    update.is_combination(updates, choice)
      and replays_to_checked(update.updated(boot, updates, choice), registers, unchecked)
  }
}

// Whether any policy is still one once the text is appended, and then accepts just the registers
// that it did before, and this boot's under each combination, whatever the unchecked ones hold.
pub spec fn adds_only(text: [u8], boot: [Event], updates: Updates, unchecked: Unchecked) -> Bool {
  every earlier: List<u8>, before: List<RegisterSet> {
    if policy_file.is_policy(earlier) and policy_file.are_sets_of(earlier, before) {
      policy_file.is_policy(earlier + text) and every after: List<RegisterSet> {
        if policy_file.are_sets_of(earlier + text, after) {
          every registers: Registers {
            (any set in after { policy.matches(set, registers) })
              == (is_updated_boot(registers, boot, updates, unchecked)
                or any set in before { policy.matches(set, registers) })
          }
        }
      }
    }
  }
}

// Whether each of the text's sets checks a register that the boot extends.
pub spec fn checks_measured_registers(text: [u8], boot: [Event]) -> Bool {
  every sets: List<RegisterSet> {
    if policy_file.are_sets_of(text, sets) {
      every set in sets {
        any event in boot { set.expected[event.register] is not none }
      }
    }
  }
}

pub fn policy_for(boot: [Event], updates: Updates, name: SetName, unchecked: Unchecked) -> Text {
  claim accepts_only(result, name, boot, updates, unchecked)
  claim adds_only(result, boot, updates, unchecked)
  claim if any event in boot { not unchecked[event.register] } {
    checks_measured_registers(result, boot)
  }

  choices = update.combinations(updates)
  partial = PartialReplay.of(boot, updates, unchecked)
  var text = ""
  spec var sets = List<RegisterSet>()
  for at, choice in choices {
    // The text so far reads as one set for each combination that's done.
    invariant sets.size == at and is_printed(text, sets)

    // Each set accepts just its combination's boot, whatever the unchecked registers hold.
    invariant every done, set in sets {
      is_set_for(set, name, boot, updates, choices[done], unchecked)
    }

    // Each set checks every other register, and so any of them that the boot extends.
    invariant every set in sets {
      every register: Register { (set.expected[register] is none) == unchecked[register] }
    }

    trusted = partial.finish(updates, choice)
    set = RegisterSet.for_boot(update.set_name(name, updates, choice), trusted, unchecked)
    prove is_set_for(set, name, boot, updates, choice, unchecked)
    text.add(policy_file.format(set))
    spec sets = sets + [set]
  }

  proof accepts_its_boots(text, sets, name, boot, updates, choices, unchecked)
  prove every other: List<RegisterSet> {
    if policy_file.are_sets_of(text, other) { other == sets }
  } by {
    policy_file.has_one_reading(text, other, sets)
  }

  text
}
