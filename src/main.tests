// What the tests in commands/ share. They run the real main on a simulated machine, and each file
// there has one subject.
import server/scenarios { CommandResult, write_file }

pub fn with_files(scene: fn()) {
  scenarios.run(main, autostart: false, () => {
    write_file("letters", "a i m n g ng")
    write_file("words", "mama 9\nnanga 4\nan|gi 2\nmi\n")
    scene()
  })
}

pub fn refusal(exit_code: u8, message: Str) -> CommandResult {
  CommandResult { exit_code, stderr: "primer: {message}\n" }
}

pub fn warning_of(word: Str) -> Text {
  "primer: left out 1 word that the letters don't spell:\n  {word} (no letter matches at ', U+0027)\n"
}

// Returns what a printed lesson has under each label, with words apart and sentences whole.
pub fn fields(lesson: Str) -> Map<Text, List<Text>> {
  var found = Map<Text, List<Text>>(), label = ""
  for line in lesson.lines()[1..] {
    if not line[..17].is_blank() { label = line[..17].trim() }
    found.get_or_insert(label, []).extend(line[17..].split_text("  ").map(item => Text(item)))
  }

  found
}

pub fn field(lesson: Str, label: Str) -> List<Text> { fields(lesson).get(label) else [] }
