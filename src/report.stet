// Everything that the command prints for the team.
import printf
import ./alphabet { Alphabet }
import ./vocabulary { Word }

// Shows how each word was split, so that the team can see where a mark is needed.
pub fn spellings(letters: Alphabet, words: [Word]) -> Text {
  var out = ""
  for word in words {
    var readings = word.spellings.map(spelling => letters.show(spelling))
    if word.stuck_at is some(c) { readings.push("({no_letter_at(c)})") }
    out.add("{printf.replace_control_chars(word.text)}: {readings.join("  or  ")}\n")
  }

  out
}

// The code helps when the character is invisible, or looks like another.
fn no_letter_at(c: Char) -> Text {
  "no letter matches at {printf.replace_control_chars("{c}")}, U+{Int(c).hex(4).upper_ascii()}"
}
