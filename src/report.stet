// Everything that the command prints for the team.
import printf
import unicode
import ./alphabet { Alphabet, Letter }
import ./corpus { Item }
import ./keywords { Keyword }
import ./practice { Lesson, Picks }
import ./readiness { Assessment }
import ./schedule { OutOfReach }
import ./vocabulary { Word }

const max_examples = 5
const page_width = 80
const label_width = 14

// `readable` has the uses of the words that can be read after each lesson, so its last is the
// total. `unlocked` has how many words become readable in each, and `ready` its drafts.
pub fn lessons(
  letters: Alphabet,
  readable: [Int],
  unlocked: [Int],
  course: [Lesson],
  ready: [List<Assessment>],
  keywords: [List<Keyword>],
) -> Text {
  require readable.size == course.size, unlocked.size == course.size, ready.size == course.size
  require keywords.size == course.size

  var out = "", word_count = 0
  for index, lesson in course {
    word_count += unlocked[index]
    title = if lesson.letters.is_empty() { "review" } else { letters.show(lesson.letters) }
    share = percent(readable[index], readable[readable.size - 1])

    if index > 0 { out.push('\n') }
    out.add("Lesson {index + 1}: {title}\n")
    add_field(edit out, "Keywords", keywords[index].map(each => as_in(letters, each)))
    add_field(edit out, "New words", wrapped(lesson.words.fresh))
    add_field(edit out, "More words", wrapped(lesson.words.earlier))
    add_field(edit out, "Sentences", one_per_line(lesson.sentences))
    add_field(edit out, "Whole stories", one_per_line(lesson.stories))
    for each in ready[index] { add_field(edit out, "Story", each.sentences) }
    add_field(edit out, "So far", ["{word_count.with_noun("word", "words")}, {share} of all uses"])
  }

  out
}

fn add_field(edit out: Text, label: Str, lines: [Text]) {
  for index, line in lines {
    margin = if index == 0 { label } else { "" }
    out.add("  {margin.pad_end(label_width)} {printf.replace_control_chars(line)}\n")
  }
}

fn as_in(letters: Alphabet, keyword: Keyword) -> Text {
  "{letters.names[keyword.letter]} as in {keyword.word}"
}

fn one_per_line(picks: Picks) -> List<Text> { (picks.fresh + picks.earlier).map(item => item.text) }

fn wrapped(words: [Item]) -> List<Text> {
  claim result.join("  ") == words.map(word => word.text).join("  ")

  room = page_width - label_width - 3
  var lines = List<Text>()
  for done, word in words {
    invariant lines.join("  ") == words[..done].map(each => each.text).join("  ")
    invariant lines.is_empty() == (done == 0)

    if edit lines.last() is some(line) and unicode.display_width("{line}  {word.text}") <= room {
      line.add("  {word.text}")
    } else {
      lines.push(word.text)
    }
  }

  lines
}

// Lists the lessons as a file of fixed lessons would, so that a teacher can edit it and rescore it.
pub fn order(letters: Alphabet, readable: [Int], plan: [List<Letter>]) -> Text {
  require readable.size == plan.size, plan.size > 0
  proved require schedule.teaches_each_once(plan, letters.size())

  total = readable[plan.size - 1]
  var rows = List<List<Text>>(), score = i128(0)
  for index, lesson in plan {
    score += readable[index]
    rows.push([
      "{index + 1}:",
      letters.show(lesson),
      "#",
      "{percent(readable[index], total)} readable",
    ])
  }

  average = percent(score, i128(total) * plan.size)
  unicode.format_table(rows, [:right, :left, :left, :right])
    + "# Score: {average} readable after the average lesson\n"
}

// This rounds down, so that 100% means that nothing is left.
fn percent(part: i128, whole: i128) -> Text {
  hundredths = Int(part * 10_000 / whole)
  "{hundredths / 100}.{(hundredths % 100).zero_pad(2)}%"
}

pub fn out_of_reach(problem: OutOfReach) -> Text {
  lessons = problem.open_lessons.with_noun("open lesson", "open lessons")
  letters = problem.free_letters.with_noun("letter", "letters")
  "lesson {problem.lesson} can't stay in place: it follows {lessons}, with {letters} to fill them"
}

// Warns of the words that no lesson can offer, if there are any.
pub fn left_out(words: [read Word]) -> Text? {
  stuck = words.filter_map(word => word.stuck_at.map(c => (word.text[..], c)))
  if stuck.is_empty() { return none }
  var out = "left out {stuck.size.with_noun("word", "words")} that the letters don't spell:"
  for (text, c) in stuck.first_items(max_examples) {
    out.add("\n  {printf.replace_control_chars(text)} ({no_letter_at(c)})")
  }

  if stuck.size > max_examples { out.add("\n  and more, which `primer spell` shows") }
  out
}

// Says whether each draft is ready, and what holds it back.
pub fn drafts(letters: Alphabet, plan: [List<Letter>], assessed: [Assessment]) -> Text {
  var out = ""
  for each in assessed {
    out.add("Line {each.draft.line}, lesson {each.draft.lesson}: {verdict(each)}\n")
    for word in each.hard_words {
      reason = why_hard(letters, plan, each.draft.lesson, word)
      out.add("  {printf.replace_control_chars(word.text)}: {reason}\n")
    }

    if not each.unused.is_empty() {
      out.add("  unused new letters: {letters.show(each.unused)}\n")
    }
  }

  out
}

// Warns of a draft that its lesson can't print.
pub fn left_out_draft(file: Str, assessed: Assessment) -> Text {
  "{file}:{assessed.draft.line}: left out this draft for lesson {assessed.draft.lesson}: {verdict(assessed)}"
}

fn verdict(assessed: Assessment) -> Text {
  if assessed.is_ready() { return "ready" }
  if assessed.ready_from is some(first) { "not until lesson {first}" } else { "never ready" }
}

fn why_hard(letters: Alphabet, plan: [List<Letter>], lesson: Size, word: Word) -> Text {
  if word.stuck_at is some(c) { return "({no_letter_at(c)})" }
  var untaught = List<Text>()
  for at in lesson..plan.size {
    for letter in plan[at] {
      if word.mask.has(letter) { untaught.push("{letters.names[letter]} in lesson {at + 1}") }
    }
  }

  untaught.join(", ")
}

// Shows how each word was split, so that the team can see where a mark is needed.
pub fn spellings(letters: Alphabet, words: [Word]) -> Text {
  var out = ""
  for word in words {
    var readings = word.spellings.map(spelling => letters.show(spelling))
    if word.stuck_at is some(c) { readings.push("({no_letter_at(c)})") }
    out.add("{printf.replace_control_chars(word.text)}: {readings.join("  or  ")}\n")
  }

  out
}

// The code helps when the character is invisible, or looks like another.
fn no_letter_at(c: Char) -> Text {
  "no letter matches at {printf.replace_control_chars("{c}")}, {alphabet.code_of(c)}"
}
