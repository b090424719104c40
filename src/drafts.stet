// The file of small stories that the team writes, each for one lesson.
import unicode
import ./punctuation { Punctuation }
import ./schedule { Positive }
import ./source { Mistake }

// The line is its heading's, and the text is all that follows, up to the next heading.
pub data Draft { line: Int, lesson: Positive, text: Text }

// A draft is read as a story is, so this file has no comments. It fails with the first mistake.
pub fn parse(punctuation: Punctuation, file: Str, lesson_count: Size) -> List<Draft> {
  var drafts = List<Draft>()
  for index, text in file.lines() {
    line = index + 1
    if heading_number(text) is some(number) {
      if drafts.last() is some(last) { last.check_has_words(punctuation) }
      lesson = lesson_named(number, lesson_count) else fail Mistake {
        line,
        message: "there's no lesson {number} in a primer of {lesson_count.with_noun("lesson", "lessons")}",
      }

      drafts.push(Draft { line, lesson, text: "" })
    } else if edit drafts.last() is some(last) {
      last.text.add("{text}\n")
    } else if not unicode.trim(text).is_empty() {
      fail Mistake { line, message: "expected a heading such as Lesson 3: before any text" }
    }
  }

  if drafts.last() is some(last) { last.check_has_words(punctuation) }
  drafts
}

// Returns the number as it's written, since even one that can't be a lesson's makes a heading.
fn heading_number(line: Str) -> Str? {
  number = unicode.trim(try (try unicode.trim(line).strip_prefix("Lesson")).strip_suffix(":"))
  digits = number.strip_prefix("-") else number.trim_prefix("+")
  if not digits.is_empty() and digits.bytes.all(byte => byte.is_digit()) { number } else { none }
}

fn lesson_named(number: Str, lesson_count: Size) -> Positive? {
  lesson = try Positive.of(try number.to_int())
  if lesson <= lesson_count { lesson } else { none }
}

fn Draft.check_has_words(self, punctuation: Punctuation) {
  if punctuation.first_word(@text).is_empty() {
    fail Mistake { line: @line, message: "this draft has no words" }
  }
}
