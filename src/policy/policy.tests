const zeros: Registers = [[0; 32]; 16]

// Registers that are zeros, apart from the last byte of each of these.
fn changed(changes: [(Register, u8)]) -> Registers {
  var registers = zeros
  for (register, byte) in changes { registers[register][31] = byte }
  registers
}

test "one wrong register is enough to refuse a boot" {
  register = each(0..16)
  set = RegisterSet.for_boot("good", zeros, all_checked)
  boot = changed([(register, 1)])
  expect approve([set], zeros) is not none
  expect approve([set], boot) is none
  expect set.differences(boot)
    == [Difference { register, expected: [0; 32], actual: boot[register] }]
}

test "any one set will do, but not a mixture of two" {
  current = changed([(0, 1), (4, 1)])
  next = changed([(0, 2), (4, 2)])
  sets = [
    RegisterSet.for_boot("current", current, all_checked),
    RegisterSet.for_boot("next", next, all_checked),
  ]
  expect approve(sets, current) is not none
  expect approve(sets, next) is not none
  expect approve(sets, changed([(0, 1), (4, 2)])) is none
}

test "an unchecked register may hold anything" {
  var expected: Expected = [none; 16]
  expected[7] = zeros[7]
  set = RegisterSet.of("loose", expected) else panic("register 7 is checked")
  expect approve([set], changed([(6, 1), (8, 1)])) is not none
  expect approve([set], changed([(7, 1)])) is none
}

test "a computed set ignores a change only in a register that it leaves unchecked" {
  (skipped, register) = (each(0..16), each(0..16))
  var unchecked = all_checked
  unchecked[skipped] = true
  set = RegisterSet.for_boot("loose", zeros, unchecked)
  expect (approve([set], changed([(register, 1)])) is not none) == (register == skipped)
}

test "a policy can't accept a boot by checking nothing" {
  expect RegisterSet.of("empty", [none; 16]) is none
  expect Unchecked.of([true; 16]) is none
  expect approve([], zeros) is none
}
