// These tests run the real main on a simulated machine.
import server/scenarios { CommandResult, run_command, write_file }

fn with_files(scene: fn()) {
  scenarios.run(main, autostart: false, () => {
    write_file("letters", "a i m n g ng")
    write_file("words", "mama 9\nnanga 4\nan|gi 2\nmi\n")
    scene()
  })
}

fn refusal(exit_code: u8, message: Str) -> CommandResult {
  CommandResult { exit_code, stderr: "primer: {message}\n" }
}

test "spell shows how each word splits" with scenarios {
  with_files(() => {
    write_file("words", "\u{feff}nanga\r\nnan|ga\r\nmi\r\nmax\r\n")
    expect run_command("spell letters words").stdout
      == "nanga: n a ng a  or  n a n g a\nmi: m i\nmax: (no letter matches at x, U+0078)\n"
  })
}

test "a file that's wrong or can't be read is named" with scenarios {
  with_files(() => {
    write_file("words", "mi\nmama mother")
    expect run_command("spell letters words")
      == refusal(1, "words:2: expected one word, and then a count or nothing")
    expect run_command("spell letters lost") == refusal(2, "lost: no such file or folder")
    write_file("words", [u8(0xe9)])
    expect run_command("spell letters words") == refusal(2, "words: it isn't UTF-8 text")
  })
}

test "spell lists the stories' words too" with scenarios {
  with_files(() => {
    write_file("words", "an|gi")
    write_file("story", "Angi, mi.")
    expect run_command("spell letters words story").stdout == "angi: a n g i\nmi: m i\n"
    write_file("words", "mi 9223372036854775807")
    expect run_command("spell letters words story")
      == refusal(1, "words: the counts are too large to add up")
  })
}
