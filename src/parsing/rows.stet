// Splits a file into lines of words, and skips its blank lines and comments.
import ./fields { InvalidLine, Problem }

// For the claims, a row is the words of a line that's neither blank nor a comment.
internal type Row = List<List<u8>>

internal spec fn rows_of(lines: [List<u8>]) -> List<Row> {
  lines.map(line => line.word_list()).filter(words => words.size > 0 and words[0].first() != '#')
}

// Whether the text's line of this number is its row at this position.
internal spec fn is_line_of_row(text: [u8], line_number: Int, at: Int) -> Bool {
  lines = text.line_list()
  1 <= line_number <= lines.size
    and rows_of(lines[..line_number - 1]).size == at
    and rows_of(lines[..line_number]).size == at + 1
}

// A line that's neither blank nor a comment.
internal data Line { number: Int, words: List<[u8]> }

internal fn Line.invalid(self, problem: Problem) -> InvalidLine {
  InvalidLine { line_number: @number, problem }
}

internal fn significant_lines(text: [u8]) -> List<Line> {
  claim result.map(line => line.words) == rows_of(text.line_list())
  claim every at, line in result { is_line_of_row(text, line.number, at) }

  var lines = List<Line>()
  for at, line in text.lines() {
    invariant lines.map(kept => kept.words) == rows_of(text.line_list()[..at])

    words = line.words().list()
    if words.first() is some(first) and not first.starts_with("#") {
      lines.push(Line { number: at + 1, words })
    }
  }

  lines
}
