import ./alphabet { Alphabet }

fn parsed(file: Str) -> List<Draft> { parse(Punctuation.of(Alphabet.parse("a m"), ""), file, 3) }

test "a draft runs to the next heading, and headings come in any order" {
  expect parsed("\n \u{a0}\nLesson 3:\nMa.\n\nMa # ma\nLesson 1:\nAm\nLesson 3:\nA") == [
    Draft { line: 3, lesson: 3, text: "Ma.\n\nMa # ma\n" },
    Draft { line: 7, lesson: 1, text: "Am\n" },
    Draft { line: 9, lesson: 3, text: "A\n" },
  ]
}

test "a file may have no drafts" { expect parsed(each("", "\n \n")).is_empty() }

test "a heading may have spaces" {
  heading = each("  Lesson 2:  ", "\tLesson  2 :", "Lesson\u{a0}2:\u{a0}", "Lesson 02:")
  expect parsed("{heading}\nMa") == [Draft { line: 1, lesson: 2, text: "Ma\n" }]
}

test "a line with more or less than a heading is a draft's text" {
  text = each("Lesson 2: Ma", "Lesson 2: # ma", "Lesson 2", "Lesson:", "Lesson ma:", "A Lesson 2:")
  expect parsed("Lesson 1:\n{text}") == [Draft { line: 1, lesson: 1, text: "{text}\n" }]
}

test "text before the first heading names its own line" {
  expect parsed("\n{each("Ma", "# ma", "...")}\nLesson 1:\nMa") fails Mistake { line: 2, .. }
}

test "a draft with no words names its heading's line" {
  text = each("", "\n\n", "“…” - |\n")
  rest = each("", "Lesson 1:\nMa", "Lesson 9:\nMa")
  expect parsed("Lesson 1:\nMa\nLesson 2:\n{text}{rest}") fails Mistake { line: 3, .. }
}

test "a heading whose number isn't one of the lessons names its line" {
  number = each("0", "4", "-1", "99999999999999999999")
  expect parsed("Lesson 1:\nMa\nLesson {number}:\nMa") fails Mistake { line: 3, .. }
}
