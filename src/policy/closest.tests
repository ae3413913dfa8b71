import replay { log_of }
import ./update { replacing }

fn in_register_0(digests: [u8]) -> List<Event> { log_of(digests.map(byte => (0, byte))) }

const reference: List<Event> = in_register_0([1, 2, 3, 4])

// The second and third are rivals, which agree on the second event and differ on the fourth.
const updates: Updates = [
  replacing("a", [(1, 11)]),
  replacing("b", [(2, 12), (4, 14)]),
  replacing("c", [(2, 12), (4, 24)]),
]

test "the combination from which the log departs latest is chosen" {
  expect combination(in_register_0([11, 12, 3, 14]), reference, updates) == 0b011
  expect combination(in_register_0([1, 12, 3, 24]), reference, updates) == 0b100
  expect combination(in_register_0([11, 12, 3, 24, 5]), reference, updates) == 0b101
}

test "the earliest combination wins a tie, whatever follows the departure" {
  expect combination(in_register_0([99, 12, 3, 14]), reference, updates) == 0b000
  expect combination(in_register_0([11, 99, 3, 14]), reference, updates) == 0b001
  expect combination(in_register_0([1, 12, 99, 24]), reference, updates) == 0b010
  expect combination(in_register_0([1, 12, 3, 4]), reference, updates) == 0b010
  expect combination(in_register_0([1, 12]), reference, updates) == 0b010
  expect combination([], reference, updates) == 0b000
}

test "no update explains an event in another register" {
  var log = in_register_0([11, 12, 3, 14])
  log[1].register = 7
  expect combination(log, reference, updates) == 0b001
}

test "rivals aren't combined to explain more" {
  rivals: Updates = [replacing("a", [(1, 11), (4, 14)]), replacing("b", [(2, 12), (4, 14)])]
  expect combination(in_register_0([11, 12, 3, 14]), reference, rivals) == 0b01
}

test "a digest that's repeated has to be updated every time, or never" {
  repeating = in_register_0([1, 1, 2])
  expect combination(in_register_0([11, 11, 12]), repeating, updates) == 0b011
  expect combination(in_register_0([1, 1, 12]), repeating, updates) == 0b010
  expect combination(in_register_0([11, 1, 12]), repeating, updates) == 0b001
  expect combination(in_register_0([1, 11, 12]), repeating, updates) == 0b000
}
