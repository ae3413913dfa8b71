// Reads the list for `--any`, such as `7,1,12`, whose numbers are written as in a log.
pub module

import policy { Unchecked }
import replay { Register, register_count }
import ./fields { parse_register }

// A set that's all `any` isn't valid, so appending it to a policy would stop every boot.
pub type RegisterList = Text
  where is_list(it), "has to be register numbers from 0 to 15 with commas between, such as 7,1,12",
    listed(it).has(false), "can't list all sixteen registers, since a set has to check one"

// Whether one of the text's numbers is this register's.
pub spec fn lists(text: [u8], register: Register) -> Bool {
  any part in text.parts(',') { part.parse_digits(10) is some(number) and number == register }
}

fn is_list(text: [u8]) -> Bool {
  claim result
    == every part in text.parts(',') { part.parse_digits(10) is some(number) and number <= 15 }

  text.split(',').all(part => parse_register(part) is not none)
}

fn listed(text: [u8]) -> [Bool; register_count] {
  claim every register: Register { result[register] == lists(text, register) }

  var is_listed = [false; register_count]
  for part in text.split(',') {
    if parse_register(part) is some(register) { is_listed[register] = true }
  }

  is_listed
}

pub fn unchecked(list: RegisterList) -> Unchecked {
  claim every register: Register { result[register] == lists(list, register) }

  listed(list)
}
