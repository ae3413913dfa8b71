// Reads and writes a policy. Each set is a line `set NAME`, and then a line `REGISTER VALUE` for
// each register in order. All sixteen are required so that losing a line can't loosen a policy.
pub module

import codec
import policy { Expected, RegisterSet, SetName }
import replay { Digest, Register, register_count }
import ./fields { InvalidLine, Problem, parse_digest, parse_register }

const lines_per_set = 1 + register_count

pub data NoSets {}

// A line that's neither blank nor a comment.
data Line { number: Int, words: List<[u8]> }

fn Line.invalid(self, problem: Problem) -> InvalidLine {
  InvalidLine { line_number: @number, problem }
}

fn significant_lines(text: [u8]) -> List<Line> {
  var lines = List<Line>()
  for at, line in text.lines() {
    words = line.words().list()
    if words.first() is some(first) and not first.starts_with("#") {
      lines.push(Line { number: at + 1, words })
    }
  }

  lines
}

fn parse_heading(line: Line) -> SetName? {
  [keyword, name] = line.words else return none
  if keyword == "set".bytes { SetName.of(try name.utf8()) } else { none }
}

// Whether this line gives the register this value. Only the word `any` leaves it unchecked.
spec fn gives(line: Line, register: Register, expected: Digest?) -> Bool {
  line.words.size == 2
    and line.words[0].parse_digits(10) is some(listed)
    and listed == register
    and match expected {
      some(digest) => codec.hex_decoded(line.words[1]) is some(bytes) and bytes == digest[..]
      none => line.words[1] == "any".bytes
    }
}

// Returns none for `any`.
fn parse_entry(line: Line, register: Register) -> Digest? {
  claim if succeeds { gives(line, register, result) }

  [index, value] = line.words else fail line.invalid(:bad_entry)
  listed = parse_register(index) else fail line.invalid(:bad_register)
  if listed != register { fail line.invalid(:wrong_register) }
  if value == "any".bytes { return none }

  digest = parse_digest(value) else fail line.invalid(:bad_digest)
  digest
}

fn parse_set(heading: Line, entries: [Line]) -> RegisterSet {
  require entries.size <= register_count
  claim if succeeds {
    entries.size == 16 and every register: Register {
      gives(entries[register], register, result.expected[register])
    }
  }

  name = parse_heading(heading) else fail heading.invalid(:bad_heading)
  var expected: Expected = [none; register_count]
  for register, entry in entries {
    if parse_heading(entry) is not none { fail heading.invalid(:incomplete_set) }
    expected[register] = parse_entry(entry, register)
  }

  if entries.size < register_count { fail heading.invalid(:incomplete_set) }

  RegisterSet.of(name, expected) else fail heading.invalid(:unchecked_set)
}

pub fn parse(text: [u8]) -> List<RegisterSet> fails InvalidLine | NoSets {
  // Each set's values are those of the sixteen lines after its heading, and no line is left over.
  claim if succeeds {
    lines = significant_lines(text)
    lines.size == 17 * result.size and every at, set in result {
      every register: Register {
        gives(lines[17 * at + 1 + register], register, set.expected[register])
      }
    }
  }

  lines = significant_lines(text)
  if lines.is_empty() { fail NoSets {} }

  var sets = List<RegisterSet>()
  for chunk in lines.chunks(lines_per_set) { sets.push(parse_set(chunk[0], chunk[1..])) }

  sets
}

// A policy with several sets is their texts, one after another.
pub fn format(set: RegisterSet) -> Text {
  var text = "set {set.name}\n"
  for register, expected in set.expected {
    value = if expected is some(digest) { codec.hex(digest) } else { "any" }
    text.add("{register} {value}\n")
  }

  text
}
