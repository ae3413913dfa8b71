import policy/update { replacing }
import ./fields { Problem }

const aa: Text = "aa".repeat(32)
const bb: Text = "bb".repeat(32)
const cc: Text = "cc".repeat(32)

const trusted_log: List<Event> = [
  Event { line_number: 1, stage: "kernel", register: 4, digest: [0xaa; 32] },
  Event { line_number: 2, stage: "initrd", register: 9, digest: [0xbb; 32] },
]

test "lines of one name are one update, whatever their spacing and whatever is between them" {
  text =
    "# January\r\n\r\nz {aa} {cc}\r\n  Z\t{aa}  {bb} \n #z {aa} {bb}\nz {bb.upper_ascii()} {aa}"
  expect parse(text, trusted_log)
    == [replacing("z", [(0xaa, 0xcc), (0xbb, 0xaa)]), replacing("Z", [(0xaa, 0xbb)])]
}

test "a file may have no updates" {
  expect parse(each("", "\n", "# Nothing yet\n"), trusted_log).is_empty()
  expect parse("", []).is_empty()
}

test "the first bad line is rejected with its number" {
  (line, problem) = each(
    ("b", Problem.bad_update),
    ("{aa} {cc}", Problem.bad_update),
    ("b {aa} {cc} # why", Problem.bad_update),
    ("b\u{1b}[2J {aa} {cc}", Problem.bad_name),
    ("b\u{a0}c {aa} {cc}", Problem.bad_name),
    ("b\u{7f} {aa} {cc}", Problem.bad_name),
    ("ß {aa} {cc}", Problem.bad_name),
    ("\u{feff}# Next", Problem.bad_update),
    ("b {aa}0 {cc}", Problem.bad_digest),
    ("b {aa} any", Problem.bad_digest),
    ("b {cc} {aa}", Problem.unknown_digest),
    ("b {bb} {bb.upper_ascii()}", Problem.same_digest),
    ("a {aa} {cc}", Problem.repeated_digest),
    ("a {aa.upper_ascii()} {bb}", Problem.repeated_digest),
  )
  expect parse("a {aa} {cc}\n\n# Next\n{line}\nbroken\n", trusted_log) fails InvalidLine {
    line_number: 4,
    problem,
  }
}

test "a name has to be UTF-8" {
  expect parse(concat([[0xff], " {aa} {cc}"]), trusted_log) fails InvalidLine {
    line_number: 1,
    problem: :bad_name,
  }
}

test "twelve updates may have more lines, but a thirteenth is rejected" {
  twelve = List.filled_by(12, at => "u{at} {aa} {cc}\n").join("") + "u0 {bb} {cc}\n"
  expect parse(twelve, trusted_log).size == 12
  expect parse("{twelve}u12 {aa} {cc}\n", trusted_log) fails InvalidLine {
    line_number: 14,
    problem: :extra_update,
  }
}
