// What the team's files have in common: lines, comments, and mistakes that name a line.
import unicode

// Something in a file that the team has to correct.
pub data Mistake { line: Int, message: Text }

pub data Line { number: Int, text: Str }

pub fn Line.mistake(self, message: Str) -> Mistake { Mistake { line: @number, message } }

// Ends every line with LF, which is all that the readers look for.
pub fn with_plain_line_ends(take file: Text) -> Text {
  for line_end in ["\r\n", "\r", "\u{2028}", "\u{2029}"] {
    if file.contains(line_end) { file = file.replace(line_end, "\n") }
  }

  file
}

// Returns the lines that say something, without their comments.
pub fn lines(file: Str) -> List<Line> {
  var kept = List<Line>()
  for index, line in file.lines() {
    text = unicode.trim(line.cut('#').0)
    if not text.is_empty() { kept.push(Line { number: index + 1, text }) }
  }

  kept
}

test "comments and blank lines are skipped, and still counted" {
  expect lines("# vowels\n\n a e # so far\r\ni")
    == [Line { number: 3, text: "a e" }, Line { number: 4, text: "i" }]
}
