// Words the report of a boot that matched no policy set.
import codec
import policy { RegisterSet }
import printf
import replay { Event, Registers }
import policy/closest { is_closest }
import policy/update { Choice, Updates, no_update }
import replay/divergence { agree_before, agree_throughout, first_divergence, is_first_divergence }

// What the report says of a register that differs from the set.
spec fn register_lines(set: RegisterSet, registers: Registers, register: Int) -> List<Text> {
  expected = set.expected.get(register) else return []
  value = expected else return []
  [
    "  register {register} differs",
    "    expected {codec.hex_of(value)}",
    "    actual   {codec.hex_of(registers[register])}",
  ]
}

spec fn set_lines(set: RegisterSet, registers: Registers) -> List<Text> {
  ["set {set.name}:"] + policy.differing(set, registers)
    .flat_map(register => register_lines(set, registers, register))
}

pub spec fn policy_lines(sets: [RegisterSet], registers: Registers) -> List<Text> {
  sets.flat_map(set => set_lines(set, registers))
}

pub fn differing_registers(sets: [RegisterSet], registers: Registers) -> List<Text> {
  claim result == policy_lines(sets, registers)

  var lines = List<Text>()
  for at, set in sets {
    invariant lines == policy_lines(sets[..at], registers)

    lines.push("set {set.name}:")
    spec heading = lines
    for done, difference in set.differences(registers) {
      invariant lines
        == heading + policy.differing(set, registers)[..done]
          .flat_map(register => register_lines(set, registers, register))

      lines.push("  register {difference.register} differs")
      lines.push("    expected {codec.hex(difference.expected)}")
      lines.push("    actual   {codec.hex(difference.actual)}")
    }
  }

  lines
}

// Whether the line shows the event at this position, or says that there's none.
spec fn shows_event(line: Str, label: Str, events: [Event], at: Int) -> Bool {
  event = events.get(at) else return line == "{label}has no more events"
  stage = printf.replace_control_chars(event.stage)
  line == "{label}line {event.line_number}: {stage} {event.register} {codec.hex_of(event.digest)}"
}

fn describe(found: read Event?) -> Text {
  event = found else return "has no more events"

  // A stage's name comes from a boot that isn't trusted, so it mustn't control the console.
  stage = printf.replace_control_chars(event.stage)
  "line {event.line_number}: {stage} {event.register} {codec.hex(event.digest)}"
}

// Whether the lines show the earliest event at which the logs differ, under a heading that begins
// with the prefix. If none does, `if_same` is the only line.
spec fn shows_comparison(
  lines: [Text],
  log: [Event],
  expected: [Event],
  prefix: Str,
  if_same: Str,
) -> Bool {
  if agree_throughout(log, expected) { return lines == [if_same] }

  lines.size == 3 and any at in 0..max(log.size, expected.size) {
    is_first_divergence(log, expected, at)
      and lines[0] == "{prefix}the log first departs from the reference at event {at + 1}:"
      and shows_event(lines[1], "  log        ", log, at)
      and shows_event(lines[2], "  reference  ", expected, at)
  }
}

fn compare(log: [Event], expected: [Event], prefix: Str, if_same: Str) -> List<Text> {
  claim shows_comparison(result, log, expected, prefix, if_same)

  at = first_divergence(log, expected) else return [if_same]
  [
    "{prefix}the log first departs from the reference at event {at + 1}:",
    "  log        {describe(log.get(at))}",
    "  reference  {describe(expected.get(at))}",
  ]
}

pub spec fn shows_departure(lines: [Text], log: [Event], reference: [Event]) -> Bool {
  if_same = "the log has the same events as the reference, which the policy doesn't accept"
  shows_comparison(lines, log, reference, "", if_same)
}

pub fn departure(log: [Event], reference: [Event]) -> List<Text> {
  claim shows_departure(result, log, reference)

  if_same = "the log has the same events as the reference, which the policy doesn't accept"
  compare(log, reference, "", if_same)
}

// Whether the lines name the chosen updates, and compare the log with the reference under them.
// No other combination may explain the event that they blame.
spec fn shows_choice(
  lines: [Text],
  log: [Event],
  reference: [Event],
  updates: Updates,
  choice: Choice,
) -> Bool {
  if choice == no_update { return lines == ["no update explains more of the log"] }

  names = update.chosen_names(updates, choice).join("+")
  expected = update.updated(reference, updates, choice)
  if_same = "the log is the reference with {names}, which the policy doesn't accept"
  shows_comparison(lines, log, expected, "with {names}, ", if_same) and every at: Int {
    if is_first_divergence(log, expected, at) { is_unexplained(log, reference, updates, at) }
  }
}

// Whether no combination agrees with the log up to and including the event at this position.
spec fn is_unexplained(log: [Event], reference: [Event], updates: Updates, at: Int) -> Bool {
  every choice: Choice {
    if update.is_combination(updates, choice) {
      not agree_before(log, update.updated(reference, updates, choice), at + 1)
    }
  }
}

pub spec fn shows_closest(
  lines: [Text],
  log: [Event],
  reference: [Event],
  updates: Updates,
) -> Bool {
  any choice: Choice {
    is_closest(log, reference, updates, choice)
      and shows_choice(lines, log, reference, updates, choice)
  }
}

pub fn departure_with_updates(log: [Event], reference: [Event], updates: Updates) -> List<Text> {
  claim shows_closest(result, log, reference, updates)

  choice = closest.combination(log, reference, updates)
  if choice == no_update { return ["no update explains more of the log"] }

  names = update.names(updates, choice).join("+")
  expected = update.apply(reference, updates, choice)
  if_same = "the log is the reference with {names}, which the policy doesn't accept"
  compare(log, expected, "with {names}, ", if_same)
}
