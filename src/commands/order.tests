// The order of the letters, its score, and the lessons that the teacher fixes.
import server/scenarios { CommandResult, run_command, write_file }
import ../main { refusal, with_files }

const best_order = """
  1:  a m  #   56.25% readable
  2:  n    #   56.25% readable
  3:  ng   #   81.25% readable
  4:  i    #   87.50% readable
  5:  g    #  100.00% readable
  # Score: 76.25% readable after the average lesson

  """

test "order prints the lessons and their score" with scenarios {
  with_files(() => {
    expect run_command("order letters words --first 2 --pace 1")
      == CommandResult { stdout: best_order }
  })
}

test "the letters of the most used words come first, wherever they're listed" with scenarios {
  with_files(() => {
    write_file("letters", "k p m a\n")
    write_file("words", "ma 5\npa 3\nka 1\na 2\n")
    stdout = """
      1:  a  #   18.18% readable
      2:  m  #   63.63% readable
      3:  p  #   90.90% readable
      4:  k  #  100.00% readable
      # Score: 68.18% readable after the average lesson

      """
    expect run_command("order letters words --first 1 --pace 1") == CommandResult { stdout }
  })
}

test "a printed order can be handed back and rescored" with scenarios {
  with_files(() => {
    write_file("fixed", best_order)
    expect run_command("order letters words --fixed fixed").stdout == best_order
    write_file("fixed", "1: g i\n2:\n3: n ng a m")
    expect run_command("order letters words --fixed fixed").stdout.contains("Score: 33.33%")
  })
}

test "a printed order can be handed back when a capital's small form has more characters"
    with scenarios {
  with_files(() => {
    write_file("letters", "a i m n g ng İ")
    printed = run_command("order letters words")
    write_file("fixed", printed.stdout)
    expect run_command("order letters words --fixed fixed") == printed
  })
}

test "open lessons slow down to reach a late fixed lesson, and it's refused if they can't"
    with scenarios {
  with_files(() => {
    write_file("letters", "a m p k\n")
    write_file("words", "ma 5\npa 3\nka 1\na 2\n")
    write_file("fixed", "# m comes late\n5: M  #  63.63% readable\n2:\n")
    stdout = """
      1:  a  #   18.18% readable
      2:     #   18.18% readable
      3:  p  #   45.45% readable
      4:  k  #   54.54% readable
      5:  m  #  100.00% readable
      # Score: 47.27% readable after the average lesson

      """
    expect run_command("order letters words --fixed fixed") == CommandResult { stdout }
    write_file("fixed", "5: m\n")
    expect run_command("lessons letters words --fixed fixed") == refusal(
      1,
      "lesson 5 can't stay in place: it follows 4 open lessons, with 3 letters to fill them",
    )
  })
}

test "a second file of fixed lessons is refused, and doesn't replace the first" with scenarios {
  with_files(() => {
    write_file("early", "1: g")
    write_file("late", "2: a")
    expect run_command("{each("order", "lessons")} letters words --fixed early --fixed late")
      == refusal(2, "--fixed was given twice (see --help)")
  })
}

test "an empty file of fixed lessons is refused, but one with only comments or blank lines isn't"
    with scenarios {
  with_files(() => {
    write_file("drafts", "")
    command = "{each("order", "lessons", "check --drafts drafts")} letters words"
    write_file("mine", each("", "\u{feff}"))
    expect run_command("{command} --fixed mine") == refusal(
      1,
      "mine: it's empty (> empties a file before it's read, so save under a new name)",
    )

    write_file("mine", each("\n", " ", "# none yet"))
    ran = run_command("{command} --fixed mine")
    expect ran.exit_code == 0 and ran == run_command(command)
  })
}
