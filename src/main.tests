// These tests run the real main on a simulated machine.
import server/scenarios { CommandResult, run_command, write_file }

fn with_files(scene: fn()) {
  scenarios.run(main, autostart: false, () => {
    write_file("letters", "a i m n g ng")
    write_file("words", "mama 9\nnanga 4\nan|gi 2\nmi\n")
    scene()
  })
}

fn refusal(exit_code: u8, message: Str) -> CommandResult {
  CommandResult { exit_code, stderr: "primer: {message}\n" }
}

test "spell shows how each word splits" with scenarios {
  with_files(() => {
    write_file("words", "\u{feff}nanga\r\nnan|ga\r\nmi\r\nmax\r\n")
    expect run_command("spell letters words").stdout
      == "nanga: n a ng a  or  n a n g a\nmi: m i\nmax: (no letter matches at x, U+0078)\n"
  })
}

test "a file that's wrong or can't be read is named" with scenarios {
  with_files(() => {
    write_file("words", "mi\nmama mother")
    expect run_command("spell letters words")
      == refusal(1, "words:2: expected one word, and then a count or nothing")
    expect run_command("spell letters lost") == refusal(2, "lost: no such file or folder")
    write_file("words", [u8(0xe9)])
    expect run_command("spell letters words") == refusal(2, "words: it isn't UTF-8 text")
  })
}

test "spell lists the stories' words too" with scenarios {
  with_files(() => {
    write_file("words", "an|gi")
    write_file("story", "Angi, mi.")
    expect run_command("spell letters words story").stdout == "angi: a n g i\nmi: m i\n"
    write_file("words", "mi 9223372036854775807")
    expect run_command("spell letters words story")
      == refusal(1, "words: the counts are too large to add up")
  })
}

const best_order = """
  1:  a m  #   56.25% readable
  2:  n    #   56.25% readable
  3:  ng   #   81.25% readable
  4:  i    #   87.50% readable
  5:  g    #  100.00% readable
  # Score: 76.25% readable after the average lesson

  """

test "order prints the lessons and their score" with scenarios {
  with_files(() => {
    expect run_command("order letters words --first 2 --pace 1")
      == CommandResult { stdout: best_order }
  })
}

test "a printed order can be handed back and rescored" with scenarios {
  with_files(() => {
    write_file("fixed", best_order)
    expect run_command("order letters words --fixed fixed").stdout == best_order
    write_file("fixed", "1: g i\n2:\n3: n ng a m")
    expect run_command("order letters words --fixed fixed").stdout.contains("Score: 33.33%")
  })
}

test "words that can't be spelled get a warning, and don't count" with scenarios {
  with_files(() => {
    write_file("words", "mi\nm\u{1b}i 50")
    ran = run_command("order letters words")
    expect ran.exit_code == 0 and ran.stdout.contains("Score: 100.00%")
    expect ran.stderr.starts_with("primer: left out 1 word that the letters don't spell:\n  m")
    expect ran.stderr.ends_with("U+001B)\n") and not ran.stderr.has(0x1b)
  })
}

test "a primer that can't be made is refused" with scenarios {
  with_files(() => {
    write_file("fixed", "9: a")
    expect run_command("order letters words --fixed fixed") == refusal(
      1,
      "lesson 9 can't stay in place: it follows 8 open lessons, with 5 letters to fill them",
    )
    write_file("fixed", "1: a\n2: z")
    expect run_command("order letters words --fixed fixed")
      == refusal(1, "fixed:2: z isn't one of the letters")
    expect run_command("order letters words --beam 0").exit_code == 2
    write_file("words", each("", "mi 0"))
    expect run_command("order letters words")
      == refusal(1, "words: the letters spell no word that's in use")
    write_file("letters", "# to come")
    expect run_command("order letters words") == refusal(1, "letters: it has no letters")
  })
}
