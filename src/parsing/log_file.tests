const digest: Text = "ab".repeat(32)

test "each line is an event, whatever its spacing, case or ending" {
  expect parse("rom 0 {digest}\r\n\n  \t\n  kernel\t15  {digest.upper_ascii()}") == [
    Event { line_number: 1, stage: "rom", register: 0, digest: [0xab; 32] },
    Event { line_number: 4, stage: "kernel", register: 15, digest: [0xab; 32] },
  ]
  expect parse("").is_empty()
}

test "a register out of range is rejected with its line number" {
  register = each("16", "-1", "256", "4294967296", "18446744073709551616", "+1", "0x1", "one")
  expect parse("rom 0 {digest}\n\nkernel {register} {digest}\nbad line\n") fails InvalidLine {
    line_number: 3,
    problem: :bad_register,
  }
}

test "a digest is exactly 64 hex digits" {
  bad = each("ab".repeat(31), "ab".repeat(33), "a".repeat(63), "g".repeat(64))
  expect parse("rom 0 {bad}") fails InvalidLine { line_number: 1, problem: :bad_digest }
}

test "a line has exactly three fields" {
  line = each("rom", "0 {digest}", "rom 0 {digest} extra", "rom 0 {digest}\rrom 1 {digest}")
  expect parse(line) fails InvalidLine { line_number: 1, problem: :bad_event }
}

test "a stage's name can't hide its event" {
  expect parse("#rom 0 {digest}").size == 1
  expect parse(concat([[0xff, 0], " 0 {digest}"])).size == 1
}
