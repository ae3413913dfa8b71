// Reads the updates to a trusted log. Each line `NAME OLD NEW` replaces one digest, and the lines
// that share a name are one update.
pub module

import codec
import policy { SetName, is_word }
import replay { Digest, Event }
import policy/update { Update, Updates, max_updates }
import ./fields { InvalidLine, parse_digest }
import ./rows { Line, Row, is_line_of_row, rows_of, significant_lines }

// The format, for the claims. Every real name is within this size, but one that a claim ranges over
// may not be.
spec fn is_replacement(row: Row) -> Bool {
  row.size == 3
    and row[0].utf8() is some(name)
    and name.size <= Size.max_items()
    and is_word(name)
    and row[1].size == 64
    and codec.is_hex(row[1])
    and row[2].size == 64
    and codec.is_hex(row[2])
}

spec fn name_of(row: Row) -> [u8] {
  if row.size == 3 { row[0] } else { [] }
}

spec fn old_of(row: Row) -> [u8] {
  if row.size == 3 { codec.hex_decoded(row[1]) else [] } else { [] }
}

spec fn new_of(row: Row) -> [u8] {
  if row.size == 3 { codec.hex_decoded(row[2]) else [] } else { [] }
}

// Each name once, in the order of their first rows.
spec fn names_of(rows: [Row]) -> List<List<u8>> {
  row = rows.last() else return []
  earlier = names_of(rows[..rows.size - 1])
  if earlier.has(name_of(row)) { earlier } else { earlier + [name_of(row)] }
}

// Whether the row at this position is none of the five kinds of bad line.
spec fn is_good_row(rows: [Row], at: Int, trusted: [Event]) -> Bool {
  row = rows.get(at) else return false
  is_replacement(row)
    and (any event in trusted { event.digest[..] == old_of(row) })
    and new_of(row) != old_of(row)
    and (every earlier in rows[..at] {
      name_of(earlier) != name_of(row) or old_of(earlier) != old_of(row)
    })
    and names_of(rows[..at + 1]).size <= 12
}

// Whether the rows of the update's name give just its replacements.
spec fn gives(rows: [Row], update: Update) -> Bool {
  (every from, to in update.replacements {
    any row in rows {
      name_of(row) == update.name.bytes and old_of(row) == from[..] and new_of(row) == to[..]
    }
  })
    and every row in rows {
      if name_of(row) == update.name.bytes {
        any from, to in update.replacements { old_of(row) == from[..] and new_of(row) == to[..] }
      }
    }
}

// Whether the text has no bad line, and these are its updates, in the order of their first lines.
pub spec fn are_updates_of(text: [u8], trusted: [Event], updates: Updates) -> Bool {
  rows = rows_of(text.line_list())
  (every at in 0..rows.size { is_good_row(rows, at, trusted) })
    and updates.map(update => update.name.bytes) == names_of(rows)
    and every update in updates { gives(rows, update) }
}

pub spec fn is_first_bad_line(text: [u8], trusted: [Event], line_number: Int) -> Bool {
  rows = rows_of(text.line_list())
  any bad in 0..rows.size {
    is_line_of_row(text, line_number, bad)
      and not is_good_row(rows, bad, trusted)
      and every at in 0..bad { is_good_row(rows, at, trusted) }
  }
}

data Replacement { name: SetName, from: Digest, to: Digest }

fn parse_line(line: Line) -> Replacement {
  claim succeeds == is_replacement(line.words)
  claim if fails InvalidLine(invalid) { invalid.line_number == line.number }
  claim if succeeds {
    result.name.bytes == name_of(line.words)
      and result.from[..] == old_of(line.words)
      and result.to[..] == new_of(line.words)
  }

  [word, from, to] = line.words else fail line.invalid(:bad_update)
  name = word.utf8() else fail line.invalid(:bad_update)
  Replacement {
    name: SetName.of(name) else fail line.invalid(:bad_update),
    from: parse_digest(from) else fail line.invalid(:bad_digest),
    to: parse_digest(to) else fail line.invalid(:bad_digest),
  }
}

pub fn parse(text: [u8], trusted: [Event]) -> Updates fails InvalidLine {
  claim if succeeds { are_updates_of(text, trusted, result) }
  claim if fails InvalidLine(invalid) { is_first_bad_line(text, trusted, invalid.line_number) }

  measured = Set.of(trusted.map(event => event.digest))
  var updates: Updates = []
  for line in significant_lines(text) {
    Replacement { name, from, to } = parse_line(line)
    if not measured.has(from) { fail line.invalid(:unknown_digest) }
    if to == from { fail line.invalid(:same_digest) }

    if updates.find_where(update => update.name == name) is some(known) {
      if updates[known].replacements.has(from) { fail line.invalid(:repeated_digest) }
      updates[known].replacements[from] = to
    } else {
      if updates.size == max_updates { fail line.invalid(:extra_update) }
      updates.push(Update { name, replacements: Map.of_pairs([(from, to)]) })
    }
  }

  updates
}
