import ./fields { Problem }

const digest: Text = "ab".repeat(32)

// The lines of a set that checks only register 7.
fn set_lines() -> List<Text> {
  List.filled_by(17, at => match at {
    0 => "set good"
    8 => "7 {digest}"
    else => "{at - 1} any"
  })
}

fn with_line(line_number: Int, line: Str) -> Text {
  var lines = set_lines()
  lines[line_number - 1] = line
  lines.join("\n")
}

test "a set is read around comments and blank lines" {
  var expected: Expected = [none; 16]
  expected[7] = [0xab; 32]
  sets = parse("# Our policy\r\n\r\n" + set_lines().join("\r\n  # 3 {digest}\r\n"))
  expect sets.map(set => ("{set.name}", set.expected)) == [("good", expected)]
}

test "what's written reads back" (first: Expected, second: Expected) {
  sets = [first, second].filter_map(expected => RegisterSet.of("v1.2-ß", expected))
  if not sets.is_empty() { expect parse(sets.map(set => format(set)).join("")) == sets }
}

test "a bad line is rejected with its number" {
  (line_number, line, problem) = each(
    (1, "set", Problem.bad_heading),
    (1, "set two words", Problem.bad_heading),
    (1, "set \u{1b}[2J", Problem.bad_heading),
    (1, "0 any", Problem.bad_heading),
    (5, "3", Problem.bad_entry),
    (5, "3 any extra", Problem.bad_entry),
    (5, "16 any", Problem.bad_register),
    (5, "2 any", Problem.wrong_register),
    (5, "3 ANY", Problem.bad_digest),
    (5, "3 {digest}0", Problem.bad_digest),
  )
  expect parse(with_line(line_number, line)) fails InvalidLine { line_number, problem }
}

test "comments and blank lines count toward a bad line's number" (is_comment: List<Bool>) {
  skipped = is_comment.map(comment => if comment { " #set old\n" } else { "\t\n" }).join("")
  text = skipped + set_lines().join("\n") + "\n" + skipped + with_line(5, "3")
  expect parse(text) fails InvalidLine {
    line_number: 2 * is_comment.size + 22,
    problem: :bad_entry,
  }
}

test "a long policy is read to its last line" {
  earlier = "{set_lines().join("\n")}\n".repeat(200)
  sets = parse(earlier + with_line(1, "set last"))
  expect sets.size == 201 and sets[200].name == "last"
  expect parse(earlier + with_line(17, "15")) fails InvalidLine {
    line_number: 3417,
    problem: :bad_entry,
  }
}

test "losing a line doesn't loosen a set" {
  var lines = set_lines() + set_lines()
  _ = lines.remove(each(0..34))
  expect parse(lines.join("\n")) fails InvalidLine { .. }
}

test "a set that's cut short is rejected" {
  text = with_line(17, "15 {digest}")
  expect parse(text[..each(1..text.size)]) fails InvalidLine { .. }

  short = set_lines()[..16].join("\n")
  expect parse(short) fails InvalidLine { line_number: 1, problem: :incomplete_set }
  expect parse("{short}\n{text}") fails InvalidLine { line_number: 1, problem: :incomplete_set }
}

test "a policy has to check something" {
  expect parse(with_line(9, "7 any")) fails InvalidLine { line_number: 1, problem: :unchecked_set }
  expect parse(each("", "# Nothing yet\n\n")) fails NoSets {}
}
