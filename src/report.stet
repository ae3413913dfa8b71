// Words the report of a boot that matched no policy set.
import codec
import policy { RegisterSet }
import printf
import replay { Event, Registers }
import replay/divergence { first_divergence }

pub fn differing_registers(sets: [RegisterSet], registers: Registers) -> List<Text> {
  var lines = List<Text>()
  for set in sets {
    lines.push("set {set.name}:")
    for difference in set.differences(registers) {
      lines.push("  register {difference.register} differs")
      lines.push("    expected {codec.hex(difference.expected)}")
      lines.push("    actual   {codec.hex(difference.actual)}")
    }
  }

  lines
}

pub fn departure(log: [Event], reference: [Event]) -> List<Text> {
  at = first_divergence(log, reference)
    else return ["the log has the same events as the reference, which the policy doesn't accept"]
  [
    "the log first departs from the reference at event {at + 1}:",
    "  log        {describe(log.get(at))}",
    "  reference  {describe(reference.get(at))}",
  ]
}

fn describe(found: read Event?) -> Text {
  event = found else return "has no more events"

  // A stage's name comes from a boot that isn't trusted, so it mustn't control the console.
  stage = printf.replace_control_chars(event.stage)
  "line {event.line_number}: {stage} {event.register} {codec.hex(event.digest)}"
}
