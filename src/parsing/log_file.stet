// Reads a boot log, which has a line `STAGE REGISTER DIGEST` for each event. It has no comments, so
// that no stage's name can hide a measurement.
pub module

import codec
import replay { Event }
import ./fields { InvalidLine, parse_digest, parse_register }

spec fn is_blank(line: [u8]) -> Bool { line.word_list().size == 0 }

spec fn is_event(line: [u8]) -> Bool {
  words = line.word_list()
  words.size == 3
    and words[1].parse_digits(10) is some(register)
    and register <= 15
    and words[2].size == 64
    and codec.is_hex(words[2])
}

// Whether this line gives the event's stage, register and digest.
spec fn spells(line: [u8], event: Event) -> Bool {
  words = line.word_list()
  words.size == 3
    and event.stage == words[0].utf8_lossy()
    and words[1].parse_digits(10) is some(register)
    and register == event.register
    and codec.hex_decoded(words[2]) is some(digest)
    and digest == event.digest[..]
}

spec fn are_valid(lines: [List<u8>]) -> Bool {
  every line in lines { is_blank(line) or is_event(line) }
}

// Whether there's one event for each line that isn't blank, in order, and no other event.
spec fn are_events_of(lines: [List<u8>], events: [Event]) -> Bool {
  line = lines.last() else return events.size == 0
  earlier = lines[..lines.size - 1]
  if is_blank(line) { return are_events_of(earlier, events) }
  event = events.last() else return false
  event.line_number == lines.size
    and spells(line, event)
    and are_events_of(earlier, events[..events.size - 1])
}

// Whether the text is a valid log, and these are its events.
pub spec fn is_log_of(text: [u8], events: [Event]) -> Bool {
  are_valid(text.line_list()) and are_events_of(text.line_list(), events)
}

pub spec fn is_first_bad_line(text: [u8], line_number: Int) -> Bool {
  lines = text.line_list()
  1 <= line_number <= lines.size
    and are_valid(lines[..line_number - 1])
    and not are_valid(lines[..line_number])
}

// Returns none for a blank line.
fn parse_line(line: [u8], line_number: Int) -> Event? {
  claim succeeds == (is_blank(line) or is_event(line))
  claim if fails InvalidLine(invalid) { invalid.line_number == line_number }
  claim if succeeds { (result is none) == is_blank(line) }
  claim if succeeds and result is some(event) {
    event.line_number == line_number and spells(line, event)
  }

  match line.words().list() {
    [] => none
    [stage, register, digest] => Event {
      line_number,
      stage: stage.utf8_lossy(),
      register: parse_register(register)
        else fail InvalidLine { line_number, problem: :bad_register },
      digest: parse_digest(digest) else fail InvalidLine { line_number, problem: :bad_digest },
    }
    else => fail InvalidLine { line_number, problem: :bad_event }
  }
}

pub fn parse(text: [u8]) -> List<Event> fails InvalidLine {
  claim succeeds == are_valid(text.line_list())
  claim if succeeds { is_log_of(text, result) }
  claim if fails InvalidLine(invalid) { is_first_bad_line(text, invalid.line_number) }

  var events = List<Event>()
  for at, line in text.lines() {
    invariant are_valid(text.line_list()[..at]) and are_events_of(text.line_list()[..at], events)

    if parse_line(line, at + 1) is some(event) { events.push(event) }
  }

  events
}
