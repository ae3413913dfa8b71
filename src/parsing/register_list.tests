// The registers that the text leaves unchecked, in order, or none if it's rejected.
fn registers_of(text: Str) -> List<Int>? {
  flags = unchecked(try RegisterList.of(text))
  var registers = List<Int>()
  for register, is_unchecked in flags {
    if is_unchecked { registers.push(register) }
  }

  registers
}

fn list_of(registers: [Int]) -> Text { registers.map(register => "{register}").join(",") }

test "order, repeats and leading zeros don't matter" {
  expect registers_of("0") == [0]
  expect registers_of("15,1,07,1") == [1, 7, 15]
  expect registers_of("{"0".repeat(40)}12") == [12]
  expect registers_of("3,".repeat(20) + "3") == [3]
}

test "a list of another form is rejected" {
  expect registers_of(each("", ",", "1,", ",1", "1,,2", "1, 2", " 1", "1\n", "1 2", "1;2")) is none
}

test "a number that a log wouldn't take is rejected, wherever it is" {
  number =
    each("16", "-1", "-0", "+1", "1-3", "0x1", "1.0", "a", "１", "257", "18446744073709551617")
  expect registers_of(each("{number}", "{number},2", "2,{number}")) is none
}

test "any fifteen registers can be listed, but not all sixteen" {
  checked = each(0..16)
  others = List.filled_by(16, register => register).filter(register => register != checked)
  expect registers_of(list_of(others + others)) == others
  expect registers_of("{list_of(others)},0{checked}") is none
}
