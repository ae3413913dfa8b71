// Reads and writes a policy. Each set is a line `set NAME`, and then a line `REGISTER VALUE` for
// each register in order. All sixteen are required so that losing a line can't loosen a policy.
pub module

part proofs/round_trip, proofs/appending

import codec
import policy { Expected, RegisterSet, SetName, is_word }
import replay { Digest, Register, register_count }
import ./fields { InvalidLine, parse_digest, parse_register }
import ./rows { Line, Row, rows_of, significant_lines }

const lines_per_set = 1 + register_count

pub data NoSets {}

// The format, for the claims. It writes 17 where the code has `lines_per_set`, so that a slip in
// that constant would fail a proof, and not change both.

// Each set has seventeen rows, though the last may be cut short.
spec fn rows_of_set(rows: [Row], at: Int) -> [Row] {
  rows[(17 * at).clamp(0, rows.size)..(17 * at + 17).clamp(0, rows.size)]
}

// Every real text is within this size, but one that a claim ranges over may not be.
spec fn is_heading(row: Row) -> Bool {
  row.size == 2
    and row[0] == "set".bytes
    and row[1].utf8() is some(name)
    and name.size <= Size.max_items()
    and is_word(name)
}

spec fn is_entry(row: Row, register: Int) -> Bool {
  row.size == 2
    and row[0].parse_digits(10) == some(register)
    and (row[1] == "any".bytes or (row[1].size == 64 and codec.is_hex(row[1])))
}

spec fn is_set(rows: [Row]) -> Bool {
  opaque
  rows.size == 17
    and is_heading(rows[0])
    and (every register: Register { is_entry(rows[1 + register], register) })
    and any register: Register { rows[1 + register].last() != some("any".bytes) }
}

// Whether the text is one or more sets, with no row left over.
pub spec fn is_policy(text: [u8]) -> Bool {
  rows = rows_of(text.line_list())
  rows.size > 0
    and rows.size % 17 == 0
    and every at in 0..rows.size / 17 { is_set(rows_of_set(rows, at)) }
}

// Whether this row gives the register this value. Only the word `any` leaves it unchecked.
spec fn gives(row: Row, register: Register, expected: Digest?) -> Bool {
  row.size == 2 and row[0].parse_digits(10) == some(register) and match expected {
    some(digest) => codec.hex_decoded(row[1]) is some(bytes) and bytes == digest[..]
    none => row[1] == "any".bytes
  }
}

// Whether these rows give the set's name and all of its values.
spec fn spells(rows: [Row], set: RegisterSet) -> Bool {
  opaque
  rows.size == 17
    and rows[0] == ["set".bytes, set.name.bytes]
    and every register: Register { gives(rows[1 + register], register, set.expected[register]) }
}

// Whether these are all of the text's sets, in order.
pub spec fn are_sets_of(text: [u8], sets: [RegisterSet]) -> Bool {
  rows = rows_of(text.line_list())
  rows.size == 17 * sets.size and every at, set in sets { spells(rows_of_set(rows, at), set) }
}

// So a claim about some reading of a policy is about the one that `parse` gives.
pub proof fn has_one_reading(text: [u8], first: [RegisterSet], second: [RegisterSet]) {
  require are_sets_of(text, first), are_sets_of(text, second)
  claim first == second

  rows = rows_of(text.line_list())
  prove every at in 0..first.size { first[at] == second[at] } by {
    spells_one_set(rows_of_set(rows, at), first[at], second[at])
  }
}

// However a policy ends, one that begins with a line break can be appended to it.
pub proof fn policies_join(text: [u8], sets: [RegisterSet], more: [u8], added: [RegisterSet]) {
  require is_policy(text), are_sets_of(text, sets)
  require is_policy(more), are_sets_of(more, added), more.first() == '\n'
  claim is_policy(text + more) and are_sets_of(text + more, sets + added)

  rows_join(text, more)
  sets_join(rows_of(text.line_list()), sets, rows_of(more.line_list()), added)
}

fn parse_heading(line: Line) -> SetName? {
  claim (result is not none) == is_heading(line.words)
  claim if result is some(name) { line.words == ["set".bytes, name.bytes] }

  [keyword, name] = line.words else return none
  if keyword == "set".bytes { SetName.of(try name.utf8()) } else { none }
}

// Returns none for `any`.
fn parse_entry(line: Line, register: Register) -> Digest? {
  claim succeeds == is_entry(line.words, register)
  claim if succeeds { gives(line.words, register, result) }

  [index, value] = line.words else fail line.invalid(:bad_entry)
  listed = parse_register(index) else fail line.invalid(:bad_register)
  if listed != register { fail line.invalid(:wrong_register) }
  if value == "any".bytes { return none }

  digest = parse_digest(value) else fail line.invalid(:bad_digest)
  digest
}

fn parse_set(heading: Line, entries: [Line]) -> RegisterSet {
  require entries.size <= register_count
  spec rows = [heading.words] + entries.map(entry => entry.words)
  claim succeeds == is_set(rows)
  claim if succeeds { spells(rows, result) }

  name = parse_heading(heading) else fail heading.invalid(:bad_heading)
  var expected: Expected = [none; register_count]
  for register, entry in entries {
    if parse_heading(entry) is not none { fail heading.invalid(:incomplete_set) }
    expected[register] = parse_entry(entry, register)
  }

  if entries.size < register_count { fail heading.invalid(:incomplete_set) }

  RegisterSet.of(name, expected) else fail heading.invalid(:unchecked_set)
}

pub fn parse(text: [u8]) -> List<RegisterSet> fails InvalidLine | NoSets {
  claim succeeds == is_policy(text)
  claim if succeeds { are_sets_of(text, result) }
  claim if fails NoSets(_) { rows_of(text.line_list()).size == 0 }

  lines = significant_lines(text)
  if lines.is_empty() { fail NoSets {} }

  var sets = List<RegisterSet>()
  spec rows = rows_of(text.line_list())
  for at in 0..lines.size.ceil_div(lines_per_set) {
    invariant sets.size == at and 17 * at <= rows.size
    invariant every done in 0..at { is_set(rows_of_set(rows, done)) }
    invariant every done, set in sets { spells(rows_of_set(rows, done), set) }

    chunk = lines[at * lines_per_set..].first_items(lines_per_set)
    prove [chunk[0].words] + chunk[1..].map(entry => entry.words) == rows_of_set(rows, at)
    sets.push(parse_set(chunk[0], chunk[1..]))
  }

  sets
}

// The text begins with a line break, so that it can follow a policy whose last line has none.
pub fn format(set: RegisterSet) -> Text {
  claim is_policy(result) and are_sets_of(result, [set])
  claim result.bytes.first() == '\n'

  var text = "\nset {set.name}\n"
  proof one_more_row("\n", "set", set.name)
  for register, expected in set.expected {
    spec rows = rows_of(text.bytes.line_list())

    invariant has_whole_lines(text) and rows.size == 1 + register
    invariant text.bytes.first() == '\n'
    invariant rows[0] == ["set".bytes, set.name.bytes]
    invariant every done in 0..register { gives(rows[1 + done], done, set.expected[done]) }

    value = if expected is some(digest) { codec.hex(digest) } else { "any" }
    proof one_more_row(text, decimal(register), value)
    text.add("{register} {value}\n")
  }

  spec rows = rows_of(text.bytes.line_list())
  prove spells(rows, set) by { unfold spells(rows, set) }
  proof spelled_set_is_valid(rows, set)
  text
}
