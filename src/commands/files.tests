// Reading the team's files, and naming what's wrong with them.
import server/scenarios { CommandResult, run_command, write_file }
import ../main { refusal, warning_of, with_files }

test "a file that's wrong or can't be read is named" with scenarios {
  with_files(() => {
    write_file("words", "mi\nmama mother")
    expect run_command("spell letters words")
      == refusal(1, "words:2: expected one word, and then a count or nothing")
    expect run_command("spell letters lost") == refusal(2, "lost: no such file or folder")
    write_file("words", [u8(0xe9)])
    expect run_command("spell letters words") == refusal(2, "words: it isn't UTF-8 text")
  })
}

test "of several mistakes, the first is named, and the next once that's mended" with scenarios {
  with_files(() => {
    command = "{each("lessons", "check")} letters words lost --fixed fixed --drafts drafts"
    write_file("letters", "a, m")
    write_file("words", "ma 5\npa three\n")
    write_file("fixed", "")
    write_file("drafts", "Ma.")
    expect run_command(command)
      == refusal(1, "letters:1: separate letters with spaces, and not with commas")
    write_file("letters", "")
    expect run_command(command)
      == refusal(1, "words:2: expected one word, and then a count or nothing")
    write_file("words", "ma 0\n")
    expect run_command(command) == refusal(2, "lost: no such file or folder")
    write_file("lost", "")
    expect run_command(command) == refusal(1, "letters: it has no letters")
    write_file("letters", "a m")
    expect run_command(command) == refusal(1, "words: the letters spell no word that's in use")

    // The words that are left out get their warning before the fixed lessons are refused.
    write_file("words", "ma 5\nma' 1\n")
    write_file("fixed", "1: z")
    expect run_command(command) == CommandResult {
      exit_code: 1,
      stderr: warning_of("ma'") + "primer: fixed:1: z isn't one of the letters\n",
    }

    write_file("words", "ma 5\n")
    write_file("fixed", "5: m")
    expect run_command(command).stderr.starts_with("primer: lesson 5 can't stay in place")
    write_file("fixed", "1: a m")
    expect run_command(command)
      == refusal(1, "drafts:1: expected a heading such as Lesson 3: before any text")
  })
}

test "the word list and a lost story are named before the fixed lessons, whatever those are"
    with scenarios {
  with_files(() => {
    command = "order letters words lost --fixed fixed"
    write_file("letters", "a m p k\n")
    write_file("fixed", each("1: z\n", "", "1: a m p k\n"))
    write_file("words", "ma 5\npa three\n")
    expect run_command(command)
      == refusal(1, "words:2: expected one word, and then a count or nothing")
    write_file("words", "ma 5\npa 3\nka 1\na 2\n")
    expect run_command(command) == refusal(2, "lost: no such file or folder")
  })
}

test "every command refuses a line that has only a hyphen for its word" with scenarios {
  with_files(() => {
    write_file("letters", "a m -")
    write_file("words", "mama 3\n- 2\n")
    write_file("fixed", "1: a m -")
    for command in ["spell", "order", "order --fixed fixed", "lessons"] {
      expect run_command("{command} letters words")
        == refusal(1, "words:2: expected one word, and then a count or nothing")
    }
  })
}

test "a letter that was pasted with a zero-width space is refused" with scenarios {
  with_files(() => {
    write_file("letters", "a i m n g\nng\u{200b}")
    expect run_command("lessons letters words")
      == refusal(1, "letters:2: a letter can't have the invisible character U+200B")
  })
}

test "words that can't be spelled get a warning, and don't count" with scenarios {
  with_files(() => {
    write_file("words", "mi\nm\u{1b}i 50")
    ran = run_command("order letters words")
    expect ran.exit_code == 0 and ran.stdout.contains("Score: 100.00%")
    expect ran.stderr.starts_with("primer: left out 1 word that the letters don't spell:\n  m")
    expect ran.stderr.ends_with("U+001B)\n") and not ran.stderr.has(0x1b)
  })
}

test "a primer that can't be made is refused" with scenarios {
  with_files(() => {
    write_file("fixed", "9: a")
    expect run_command("order letters words --fixed fixed") == refusal(
      1,
      "lesson 9 can't stay in place: it follows 8 open lessons, with 5 letters to fill them",
    )
    write_file("fixed", "1: a\n2: z")
    expect run_command("order letters words --fixed fixed")
      == refusal(1, "fixed:2: z isn't one of the letters")
    expect run_command("order letters words --beam 0").exit_code == 2
    write_file("words", each("", "mi 0"))
    expect run_command("order letters words")
      == refusal(1, "words: the letters spell no word that's in use")
    write_file("letters", "# to come")
    expect run_command("order letters words") == refusal(1, "letters: it has no letters")
  })
}

test "a comment doesn't hide the fixed lessons in a file with a Mac's old line ends"
    with scenarios {
  with_files(() => {
    write_file("fixed", "# Begin with g.\r1: g\r")
    expect run_command("lessons letters words --fixed fixed").stdout.lines()[0] == "Lesson 1: g"
  })
}

test "every file means the same, however its lines end" with scenarios {
  with_files(() => {
    files = [
      ("letters", "# The letters\na i m n g  # single\nng\n"),
      ("words", "# The words\nmama 9\nnanga\t4 # a name\n\nan|gi\n"),
      ("story", "Mi na mama\n\nMi na\nangi. Nanga\n"),
      ("fixed", "# The lessons\n1: g # first\n3:\n"),
    ]

    command = "lessons letters words story --fixed fixed"
    for (name, text) in files { write_file(name, text) }
    expected = run_command(command)
    (name, text) = files[each(0..files.size)]
    write_file(name, text.replace("\n", each("\r\n", "\r", "\u{2028}", "\u{2029}")))
    expect expected.exit_code == 0 and run_command(command) == expected
  })
}

test "files from Windows are read with one byte-order mark or two" with scenarios {
  with_files(() => {
    start = each("\u{feff}", "\u{feff}\u{feff}")
    write_file("letters", "{start}a m k\r\në ꞌ\r\n")
    write_file("words", "{start}mama 3\r\nkëm 2\r\nma'a\r\n")
    write_file("story", "{start}Mama kam\r\n\r\nMa’a këm.\r\n")
    write_file("fixed", "{start}1: a m k\r\n2: ë\r\n3: '\r\n")
    stdout = """
      Lesson 1: a m k
        New words      mama  kam
        Sentences      Mama kam
        So far         2 words, 50.00% of all uses

      Lesson 2: ë
        New words      këm
        More words     mama  kam
        Sentences      Mama kam
        So far         3 words, 80.00% of all uses

      Lesson 3: ꞌ
        New words      ma'a
        More words     këm  mama  kam
        Sentences      Ma’a këm.
                       Mama kam
        Whole stories  story
        So far         4 words, 100.00% of all uses

      """
    expect run_command("lessons letters words story --fixed fixed") == CommandResult { stdout }
    expect run_command("spell letters words story").stdout
      == "mama: m a m a\nkëm: k ë m\nma'a: m a ꞌ a\nkam: k a m\n"
  })
}
