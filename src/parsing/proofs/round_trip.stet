// Why a set that has been written reads back.
part of policy_file

spec fn is_one_word(bytes: [u8]) -> Bool {
  bytes.size > 0 and every byte in bytes { byte > ' ' }
}

spec fn has_whole_lines(text: [u8]) -> Bool { text.size == 0 or text[text.size - 1] == '\n' }

proof fn two_words(first: [u8], second: [u8]) {
  require is_one_word(first), is_one_word(second)
  claim (first + [' '] + second).word_list() == [first, second]
}

proof fn lines_join(text: [u8], more: [u8]) {
  require has_whole_lines(text)
  decreases text.size
  claim (text + more).line_list() == text.line_list() + more.line_list()

  if text.size > 0 {
    end = text.find_or_end('\n')
    lines_join(text[end + 1..], more)
  }
}

// Writing a line of two words adds just that row.
proof fn one_more_row(text: [u8], first: [u8], second: [u8]) {
  require has_whole_lines(text), is_one_word(first), is_one_word(second), first[0] != '#'
  claim rows_of((text + (first + [' '] + second + ['\n'])).line_list())
    == rows_of(text.line_list()) + [[first, second]]

  lines_join(text, first + [' '] + second + ['\n'])
  two_words(first, second)
}

proof fn spelled_set_is_valid(rows: [Row], set: RegisterSet) {
  require spells(rows, set)
  claim is_set(rows)

  prove every register: Register {
    if set.expected[register] is not none { rows[1 + register].last() != some("any".bytes) }
  }
}

proof fn spells_one_set(rows: [Row], first: RegisterSet, second: RegisterSet) {
  require spells(rows, first), spells(rows, second)
  claim first == second
}
