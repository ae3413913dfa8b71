// Why a set can be appended to any policy.
part of policy_file

proof fn return_adds_no_word(line: [u8]) {
  decreases line.size
  claim (line + ['\r']).word_list() == line.word_list()

  start = line.word_start(0)
  if start < line.size {
    end = line.word_end(start + 1)
    prove (line + ['\r']).word_start(0) == start
    prove (line + ['\r']).word_end(start + 1) == end
    return_adds_no_word(line[end..])
  }
}

// A last line that ends with CR loses it to the line break, but keeps its words.
proof fn line_break_adds_no_row(text: [u8]) {
  decreases text.size
  claim rows_of((text + ['\n']).line_list()) == rows_of(text.line_list())

  end = text.find_or_end('\n')
  prove (text + ['\n']).find_or_end('\n') == end
  if end < text.size {
    line_break_adds_no_row(text[end + 1..])
  } else if text.last() == '\r' {
    return_adds_no_word(text[..end - 1])
  }
}

proof fn rows_join(text: [u8], more: [u8]) {
  require more.first() == '\n'
  claim rows_of((text + more).line_list()) == rows_of(text.line_list()) + rows_of(more.line_list())

  line_break_adds_no_row(text)
  prove text + more == text + ['\n'] + more[1..]
  lines_join(text + ['\n'], more[1..])
  prove rows_of(more.line_list()) == rows_of(more[1..].line_list())
}

proof fn sets_join(rows: [Row], sets: [RegisterSet], more: [Row], added: [RegisterSet]) {
  require rows.size == 17 * sets.size, more.size == 17 * added.size
  claim every at in 0..sets.size + added.size {
    rows_of_set(rows + more, at)
      == if at < sets.size { rows_of_set(rows, at) } else { rows_of_set(more, at - sets.size) }
  }
}
