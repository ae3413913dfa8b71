// Why the computed sets accept just their boots, and add just those to a policy.
part of computed_policy

spec fn is_printed(text: [u8], sets: [RegisterSet]) -> Bool {
  if sets.size == 0 { return text.size == 0 }

  policy_file.is_policy(text) and policy_file.are_sets_of(text, sets) and text.first() == '\n'
}

proof fn accepts_its_boots(
  text: [u8],
  sets: [RegisterSet],
  name: SetName,
  allowed: AllowedBoots,
  choices: List<Choice>,
) {
  require is_printed(text, sets),
    update.are_combinations(allowed.updates, choices),
    sets.size == choices.size > 0
  require every at, set in sets { is_set_for(set, name, allowed, choices[at]) }
  claim accepts_only(text, name, allowed) and adds_only(text, allowed)
  claim if any event in allowed.trusted_log { not allowed.unchecked[event.register] } {
    checks_measured_registers(text, allowed.trusted_log)
  }

  // Those terms are about any reading of the text, and these sets are its only one.
  prove every other: List<RegisterSet> {
    if policy_file.are_sets_of(text, other) { other == sets }
  } by {
    policy_file.has_one_reading(text, other, sets)
  }

  adds_its_sets(text, sets, allowed)
}

proof fn adds_its_sets(text: [u8], sets: [RegisterSet], allowed: AllowedBoots) {
  require policy_file.is_policy(text), policy_file.are_sets_of(text, sets), text.first() == '\n'
  require every registers: Registers {
    (any set in sets { policy.matches(set, registers) }) == is_allowed(registers, allowed)
  }

  claim adds_only(text, allowed)

  prove every earlier: List<u8>, before: List<RegisterSet> {
    if policy_file.is_policy(earlier) and policy_file.are_sets_of(earlier, before) {
      policy_file.is_policy(earlier + text)
        and policy_file.are_sets_of(earlier + text, before + sets)
    }
  } by {
    policy_file.policies_join(earlier, before, text, sets)
  }

  prove every earlier: List<u8>, before: List<RegisterSet>, after: List<RegisterSet> {
    if policy_file.are_sets_of(earlier + text, before + sets)
        and policy_file.are_sets_of(earlier + text, after) {
      after == before + sets
    }
  } by {
    policy_file.has_one_reading(earlier + text, after, before + sets)
  }
}
