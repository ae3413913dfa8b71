import ./update { Update }

fn replacing(pairs: [(u8, u8)]) -> Update {
  Update { name: "u", replacements: Map.of(pairs, ((from, to)) => ([from; 32], [to; 32])) }
}

fn log_of(digests: [u8]) -> List<Event> {
  digests.map(byte => Event { line_number: 1, stage: "stage", register: 0, digest: [byte; 32] })
}

const reference: List<Event> = log_of([1, 2, 3, 4])

// The second and third are rivals, which agree on the second event and differ on the fourth.
const updates: Updates = [
  replacing([(1, 11)]),
  replacing([(2, 12), (4, 14)]),
  replacing([(2, 12), (4, 24)]),
]

test "the combination from which the log departs latest is chosen" {
  expect combination(log_of([11, 12, 3, 14]), reference, updates) == 0b011
  expect combination(log_of([1, 12, 3, 24]), reference, updates) == 0b100
  expect combination(log_of([11, 12, 3, 24, 5]), reference, updates) == 0b101
}

test "the earliest combination wins a tie, whatever follows the departure" {
  expect combination(log_of([99, 12, 3, 14]), reference, updates) == 0b000
  expect combination(log_of([11, 99, 3, 14]), reference, updates) == 0b001
  expect combination(log_of([1, 12, 99, 24]), reference, updates) == 0b010
  expect combination(log_of([1, 12, 3, 4]), reference, updates) == 0b010
  expect combination(log_of([1, 12]), reference, updates) == 0b010
  expect combination([], reference, updates) == 0b000
}

test "no update explains an event in another register" {
  var log = log_of([11, 12, 3, 14])
  log[1].register = 7
  expect combination(log, reference, updates) == 0b001
}

test "rivals aren't combined to explain more" {
  rivals: Updates = [replacing([(1, 11), (4, 14)]), replacing([(2, 12), (4, 14)])]
  expect combination(log_of([11, 12, 3, 14]), reference, rivals) == 0b01
}

test "a digest that's repeated has to be updated every time, or never" {
  repeating = log_of([1, 1, 2])
  expect combination(log_of([11, 11, 12]), repeating, updates) == 0b011
  expect combination(log_of([1, 1, 12]), repeating, updates) == 0b010
  expect combination(log_of([11, 1, 12]), repeating, updates) == 0b001
  expect combination(log_of([1, 11, 12]), repeating, updates) == 0b000
}
