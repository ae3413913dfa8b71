// Why appending computed sets adds just their boots to a policy.
part of main

proof fn adds_its_sets(text: [u8], sets: [RegisterSet], boot: [Event], updates: Updates) {
  require policy_file.is_policy(text), policy_file.are_sets_of(text, sets), text.first() == '\n'
  require every registers: Registers {
    (any set in sets { policy.matches(set, registers) })
      == is_updated_boot(registers, boot, updates)
  }

  claim adds_only(text, boot, updates)

  prove every earlier: List<u8>, before: List<RegisterSet> {
    if policy_file.is_policy(earlier) and policy_file.are_sets_of(earlier, before) {
      policy_file.is_policy(earlier + text)
        and policy_file.are_sets_of(earlier + text, before + sets)
    }
  } by {
    policy_file.policies_join(earlier, before, text, sets)
  }

  prove every earlier: List<u8>, before: List<RegisterSet>, after: List<RegisterSet> {
    if policy_file.are_sets_of(earlier + text, before + sets)
        and policy_file.are_sets_of(earlier + text, after) {
      after == before + sets
    }
  } by {
    policy_file.has_one_reading(earlier + text, after, before + sets)
  }
}
