// Why the computed sets accept just their boots, and add just those to a policy.
part of computed_policy

spec fn is_printed(text: [u8], sets: [RegisterSet]) -> Bool {
  if sets.size == 0 { return text.size == 0 }

  policy_file.is_policy(text) and policy_file.are_sets_of(text, sets) and text.first() == '\n'
}

proof fn accepts_its_boots(
  text: [u8],
  sets: [RegisterSet],
  name: SetName,
  boot: [Event],
  updates: Updates,
  choices: List<Choice>,
  unchecked: Unchecked,
) {
  require is_printed(text, sets),
    update.are_combinations(updates, choices),
    sets.size == choices.size > 0
  require every at, set in sets { is_set_for(set, name, boot, updates, choices[at], unchecked) }
  claim accepts_only(text, name, boot, updates, unchecked)
    and adds_only(text, boot, updates, unchecked)

  prove every other: List<RegisterSet> {
    if policy_file.are_sets_of(text, other) {
      other.size == sets.size
        and every at, set in other { is_set_for(set, name, boot, updates, choices[at], unchecked) }
    }
  } by {
    policy_file.has_one_reading(text, other, sets)
  }

  adds_its_sets(text, sets, boot, updates, unchecked)
}

proof fn adds_its_sets(
  text: [u8],
  sets: [RegisterSet],
  boot: [Event],
  updates: Updates,
  unchecked: Unchecked,
) {
  require policy_file.is_policy(text), policy_file.are_sets_of(text, sets), text.first() == '\n'
  require every registers: Registers {
    (any set in sets { policy.matches(set, registers) })
      == is_updated_boot(registers, boot, updates, unchecked)
  }

  claim adds_only(text, boot, updates, unchecked)

  prove every earlier: List<u8>, before: List<RegisterSet> {
    if policy_file.is_policy(earlier) and policy_file.are_sets_of(earlier, before) {
      policy_file.is_policy(earlier + text)
        and policy_file.are_sets_of(earlier + text, before + sets)
    }
  } by {
    policy_file.policies_join(earlier, before, text, sets)
  }

  prove every earlier: List<u8>, before: List<RegisterSet>, after: List<RegisterSet> {
    if policy_file.are_sets_of(earlier + text, before + sets)
        and policy_file.are_sets_of(earlier + text, after) {
      after == before + sets
    }
  } by {
    policy_file.has_one_reading(earlier + text, after, before + sets)
  }
}
