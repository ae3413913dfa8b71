// Reads the updates to a trusted log. Each line `NAME OLD NEW` replaces one digest, and the lines
// that share a name are one update.
pub module

part proofs/grouping

import codec
import replay { Digest, Event }
import policy/update { Update, UpdateName, Updates, max_updates }
import ./fields { InvalidLine, Problem, parse_digest }
import ./rows { Line, Row, is_line_of_row, rows_of, significant_lines }

// The format, for the claims.
spec fn is_replacement(row: Row) -> Bool {
  row.size == 3
    and row[0].size > 0
    and (every byte in row[0] { '!' <= byte <= '~' })
    and row[1].size == 64
    and codec.is_hex(row[1])
    and row[2].size == 64
    and codec.is_hex(row[2])
}

spec fn name_of(row: Row) -> [u8] {
  if row.size == 3 { row[0] } else { [] }
}

spec fn old_of(row: Row) -> [u8] {
  if row.size == 3 { codec.hex_decoded(row[1]) else [] } else { [] }
}

spec fn new_of(row: Row) -> [u8] {
  if row.size == 3 { codec.hex_decoded(row[2]) else [] } else { [] }
}

// Each name once, in the order of their first rows.
spec fn names_of(rows: [Row]) -> List<List<u8>> {
  claim every listed in rows { result.has(name_of(listed)) }
  claim every later in 0..result.size {
    every first in 0..later { result[first] != result[later] }
  }

  row = rows.last() else return []
  earlier = names_of(rows[..rows.size - 1])
  if earlier.has(name_of(row)) { earlier } else { earlier + [name_of(row)] }
}

// Whether the row at this position is none of the five kinds of bad line. This writes 12 where the
// code has `max_updates`, so that a slip in that constant would fail a proof, and not change both.
spec fn is_good_row(rows: [Row], at: Int, trusted_log: [Event]) -> Bool {
  row = rows.get(at) else return false
  is_replacement(row)
    and (any event in trusted_log { event.digest[..] == old_of(row) })
    and new_of(row) != old_of(row)
    and (every earlier in rows[..at] {
      name_of(earlier) != name_of(row) or old_of(earlier) != old_of(row)
    })
    and names_of(rows[..at + 1]).size <= 12
}

// Whether the rows of the update's name give just its replacements.
spec fn gives(rows: [Row], update: Update) -> Bool {
  every from: Digest, to: Digest {
    (update.replacements.get(from) == some(to)) == any row in rows {
      name_of(row) == update.name.bytes and old_of(row) == from[..] and new_of(row) == to[..]
    }
  }
}

// Whether there's one update for each name, in the order of their first rows.
spec fn groups(rows: [Row], updates: Updates) -> Bool {
  opaque
  updates.map(update => update.name.bytes) == names_of(rows)
    and every update in updates { gives(rows, update) }
}

// Whether the text has no bad line, and these are its updates.
pub spec fn are_updates_of(text: [u8], trusted_log: [Event], updates: Updates) -> Bool {
  rows = rows_of(text.line_list())
  (every at in 0..rows.size { is_good_row(rows, at, trusted_log) }) and groups(rows, updates)
}

pub spec fn is_first_bad_line(text: [u8], trusted_log: [Event], line_number: Int) -> Bool {
  rows = rows_of(text.line_list())
  any bad in 0..rows.size {
    is_line_of_row(text, line_number, bad)
      and not is_good_row(rows, bad, trusted_log)
      and every at in 0..bad { is_good_row(rows, at, trusted_log) }
  }
}

data Replacement { name: UpdateName, from: Digest, to: Digest }

spec fn spells(row: Row, replacement: Replacement) -> Bool {
  replacement.name.bytes == name_of(row)
    and replacement.from[..] == old_of(row)
    and replacement.to[..] == new_of(row)
}

fn parse_line(line: Line) -> Replacement {
  claim succeeds == is_replacement(line.words)
  claim if fails InvalidLine(invalid) { invalid.line_number == line.number }
  claim if succeeds { spells(line.words, result) }

  [word, from, to] = line.words else fail line.invalid(:bad_update)
  name = word.utf8() else fail line.invalid(:bad_name)
  Replacement {
    name: UpdateName.of(name) else fail line.invalid(:bad_name),
    from: parse_digest(from) else fail line.invalid(:bad_digest),
    to: parse_digest(to) else fail line.invalid(:bad_digest),
  }
}

// Adds the replacement to the update of its name, which it may begin. Returns why not, if it can't.
fn add(edit updates: Updates, replacement: Replacement) -> Problem? {
  claim (result is none) == has_room(old updates, replacement)
  claim if result is none { is_added(old updates, updates, replacement) }

  Replacement { name, from, to } = replacement
  if updates.find_where(update => update.name == name) is some(known) {
    if updates[known].replacements.has(from) { return :repeated_digest }
    updates[known].replacements[from] = to
  } else {
    if updates.size == max_updates { return :extra_update }
    updates.push(Update { name, replacements: Map.of_pairs([(from, to)]) })
  }

  none
}

pub fn parse(text: [u8], trusted_log: [Event]) -> Updates fails InvalidLine {
  claim if succeeds { are_updates_of(text, trusted_log, result) }
  claim if fails InvalidLine(invalid) { is_first_bad_line(text, trusted_log, invalid.line_number) }

  measured = Set.of(trusted_log.map(event => event.digest))
  var updates: Updates = []
  spec rows = rows_of(text.line_list())
  for at, line in significant_lines(text) {
    invariant every done in 0..at { is_good_row(rows, done, trusted_log) }
    invariant groups(rows[..at], updates)

    prove line.words == rows[at]
    prove if not is_good_row(rows, at, trusted_log) {
      is_first_bad_line(text, trusted_log, line.number)
    }

    replacement = parse_line(line)
    prove measured.has(replacement.from)
      == any event in trusted_log { event.digest[..] == old_of(rows[at]) }
    if not measured.has(replacement.from) { fail line.invalid(:unknown_digest) }
    if replacement.to == replacement.from { fail line.invalid(:same_digest) }

    spec before = updates
    proof room_is_as_rows_say(rows[..at], before, rows[at], replacement)
    prove rows[..at] + [rows[at]] == rows[..at + 1]
    prove has_room(before, replacement) == is_good_row(rows, at, trusted_log)
    if add(edit updates, replacement) is some(problem) { fail line.invalid(problem) }
    proof groups_one_more(rows[..at], before, rows[at], replacement, updates)
  }

  updates
}
