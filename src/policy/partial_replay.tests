import replay { log_of }
import ./update { replacing }

const updates: Updates = [replacing("a", [(1, 11)]), replacing("b", [(2, 12)])]

test "only a checked register's events are left, from the first that an update replaces" {
  var unchecked = policy.all_checked
  unchecked[10] = true
  log = log_of([(4, 9), (10, 1), (4, 1), (7, 9), (4, 9), (10, 9), (0, 2), (7, 8)])
  expect PartialReplay.of(log, updates, unchecked).rest == log_of([(4, 1), (4, 9), (0, 2)])
  expect PartialReplay.of(log, [], unchecked).rest.is_empty()
}

test "finishing gives the registers of the updated log" {
  choice = each(0..4)
  log = log_of([(4, 9), (4, 1), (7, 9), (4, 9), (0, 2), (4, 2), (7, 8)])
  expect PartialReplay.of(log, updates, policy.all_checked).finish(updates, choice)
    == replay.registers_after(update.apply(log, updates, choice))
}
