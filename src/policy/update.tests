import replay { log_of }

// For any layer's tests: an update whose old and new digests repeat these bytes.
pub fn replacing(name: UpdateName, pairs: [(u8, u8)]) -> Update {
  Update { name, replacements: Map.of(pairs, ((from, to)) => ([from; 32], [to; 32])) }
}

test "combinations count in binary, and leave out rivals" {
  firmware = replacing("firmware", [(1, 11)])
  linux7 = replacing("linux7", [(2, 12), (3, 13)])
  linux8 = replacing("linux8", [(4, 24), (3, 23)])
  expect combinations([]) == [0]
  expect combinations([firmware, linux7]) == [0b00, 0b01, 0b10, 0b11]
  expect combinations([linux7, firmware, linux8]) == [0b000, 0b001, 0b010, 0b011, 0b100, 0b110]
}

test "two rivals of one update needn't be each other's" {
  both = replacing("both", [(1, 11), (2, 12)])
  expect combinations([replacing("a", [(1, 11)]), both, replacing("b", [(2, 22)])])
    == [0b000, 0b001, 0b010, 0b100, 0b101]
}

test "twelve updates have from 13 to 4,096 combinations" {
  expect combinations(List.filled_by(12, at => replacing("u", [(u8(at), 99)]))).size == 4096
  expect combinations(List.filled_by(12, at => replacing("u", [(99, u8(at))]))).size == 13
}

test "an update replaces its digests in every register, but not another's results" {
  updates: Updates = [replacing("a", [(1, 2)]), replacing("b", [(2, 3)])]
  log = log_of([(4, 1), (4, 2), (7, 1), (7, 9)])
  expect apply(log, updates, no_update) == log
  expect apply(log, updates, 0b01) == log_of([(4, 2), (4, 2), (7, 2), (7, 9)])
  expect apply(log, updates, 0b10) == log_of([(4, 1), (4, 3), (7, 1), (7, 9)])
  expect apply(log, updates, 0b11) == log_of([(4, 2), (4, 3), (7, 2), (7, 9)])
}

test "one update can swap two digests" {
  expect apply(log_of([(0, 1), (0, 2)]), [replacing("swap", [(1, 2), (2, 1)])], 1)
    == log_of([(0, 2), (0, 1)])
}
