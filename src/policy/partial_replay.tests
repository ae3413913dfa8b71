import ./update { Update }

fn replacing(from: u8, to: u8) -> Update {
  Update { name: "u", replacements: Map.of_pairs([([from; 32], [to; 32])]) }
}

fn log_of(measurements: [(Register, u8)]) -> List<Event> {
  measurements.map(((register, byte)) => Event {
    line_number: 1,
    stage: "stage",
    register,
    digest: [byte; 32],
  })
}

const updates: Updates = [replacing(1, 11), replacing(2, 12)]

test "only a checked register's events are left, from the first that an update replaces" {
  var unchecked = policy.all_checked
  unchecked[10] = true
  log = log_of([(4, 9), (10, 1), (4, 1), (7, 9), (4, 9), (10, 9), (0, 2), (7, 8)])
  expect PartialReplay.of(log, updates, unchecked).rest == log_of([(4, 1), (4, 9), (0, 2)])
  expect PartialReplay.of(log, [], unchecked).rest.is_empty()
}

test "finishing gives the registers of the updated log" {
  choice = each(0..4)
  log = log_of([(4, 9), (4, 1), (7, 9), (4, 9), (0, 2), (4, 2), (7, 8)])
  expect PartialReplay.of(log, updates, policy.all_checked).finish(updates, choice)
    == replay.registers_after(update.apply(log, updates, choice))
}
