// These tests run the real main on a simulated machine.
import random
import unicode
import server/scenarios { CommandResult, run_command, write_file }
import ./vocabulary { key_of }

fn with_files(scene: fn()) {
  scenarios.run(main, autostart: false, () => {
    write_file("letters", "a i m n g ng")
    write_file("words", "mama 9\nnanga 4\nan|gi 2\nmi\n")
    scene()
  })
}

fn refusal(exit_code: u8, message: Str) -> CommandResult {
  CommandResult { exit_code, stderr: "primer: {message}\n" }
}

test "spell shows how each word splits" with scenarios {
  with_files(() => {
    write_file("words", "\u{feff}nanga\r\nnan|ga\r\nmi\r\nmax\r\n")
    expect run_command("spell letters words").stdout
      == "nanga: n a ng a  or  n a n g a\nmi: m i\nmax: (no letter matches at x, U+0078)\n"
  })
}

test "spell shows a dead end, each way to split a word, and punctuation that's in a letter"
    with scenarios {
  with_files(() => {
    write_file("letters", "a a: m mb bw n g ng\n")
    write_file("words", "ambwa\nam|bwa-ma\nman|ga\nmanga\n")
    write_file("story", "Ma: (mama), manga!\n")
    stdout = """
      ambwa: (no letter matches at w, U+0077)
      ambwa-ma: a m bw a m a
      manga: m a n g a  or  m a ng a
      Ma:: m a:
      mama: m a m a

      """
    expect run_command("spell letters words story") == CommandResult { stdout }
  })
}

test "a file that's wrong or can't be read is named" with scenarios {
  with_files(() => {
    write_file("words", "mi\nmama mother")
    expect run_command("spell letters words")
      == refusal(1, "words:2: expected one word, and then a count or nothing")
    expect run_command("spell letters lost") == refusal(2, "lost: no such file or folder")
    write_file("words", [u8(0xe9)])
    expect run_command("spell letters words") == refusal(2, "words: it isn't UTF-8 text")
  })
}

test "of several mistakes, the first is named, and the next once that's mended" with scenarios {
  with_files(() => {
    command = "{each("lessons", "check")} letters words lost --fixed fixed --drafts drafts"
    write_file("letters", "a, m")
    write_file("words", "ma 5\npa three\n")
    write_file("fixed", "")
    write_file("drafts", "Ma.")
    expect run_command(command)
      == refusal(1, "letters:1: separate letters with spaces, and not with commas")
    write_file("letters", "")
    expect run_command(command)
      == refusal(1, "words:2: expected one word, and then a count or nothing")
    write_file("words", "ma 0\n")
    expect run_command(command) == refusal(2, "lost: no such file or folder")
    write_file("lost", "")
    expect run_command(command) == refusal(1, "letters: it has no letters")
    write_file("letters", "a m")
    expect run_command(command) == refusal(1, "words: the letters spell no word that's in use")

    // The words that are left out get their warning before the fixed lessons are refused.
    write_file("words", "ma 5\nma' 1\n")
    write_file("fixed", "1: z")
    expect run_command(command) == CommandResult {
      exit_code: 1,
      stderr: warning_of("ma'") + "primer: fixed:1: z isn't one of the letters\n",
    }

    write_file("words", "ma 5\n")
    write_file("fixed", "5: m")
    expect run_command(command).stderr.starts_with("primer: lesson 5 can't stay in place")
    write_file("fixed", "1: a m")
    expect run_command(command)
      == refusal(1, "drafts:1: expected a heading such as Lesson 3: before any text")
  })
}

test "the word list and a lost story are named before the fixed lessons, whatever those are"
    with scenarios {
  with_files(() => {
    command = "order letters words lost --fixed fixed"
    write_file("letters", "a m p k\n")
    write_file("fixed", each("1: z\n", "", "1: a m p k\n"))
    write_file("words", "ma 5\npa three\n")
    expect run_command(command)
      == refusal(1, "words:2: expected one word, and then a count or nothing")
    write_file("words", "ma 5\npa 3\nka 1\na 2\n")
    expect run_command(command) == refusal(2, "lost: no such file or folder")
  })
}

test "every command refuses a line that has only a hyphen for its word" with scenarios {
  with_files(() => {
    write_file("letters", "a m -")
    write_file("words", "mama 3\n- 2\n")
    write_file("fixed", "1: a m -")
    for command in ["spell", "order", "order --fixed fixed", "lessons"] {
      expect run_command("{command} letters words")
        == refusal(1, "words:2: expected one word, and then a count or nothing")
    }
  })
}

test "spell lists the stories' words too" with scenarios {
  with_files(() => {
    write_file("words", "an|gi")
    write_file("story", "Angi, mi.")
    expect run_command("spell letters words story").stdout == "angi: a n g i\nmi: m i\n"
    write_file("words", "mi 9223372036854775807")
    expect run_command("spell letters words story")
      == refusal(1, "words: the counts are too large to add up")
  })
}

const best_order = """
  1:  a m  #   56.25% readable
  2:  n    #   56.25% readable
  3:  ng   #   81.25% readable
  4:  i    #   87.50% readable
  5:  g    #  100.00% readable
  # Score: 76.25% readable after the average lesson

  """

test "order prints the lessons and their score" with scenarios {
  with_files(() => {
    expect run_command("order letters words --first 2 --pace 1")
      == CommandResult { stdout: best_order }
  })
}

test "the letters of the most used words come first, wherever they're listed" with scenarios {
  with_files(() => {
    write_file("letters", "k p m a\n")
    write_file("words", "ma 5\npa 3\nka 1\na 2\n")
    stdout = """
      1:  a  #   18.18% readable
      2:  m  #   63.63% readable
      3:  p  #   90.90% readable
      4:  k  #  100.00% readable
      # Score: 68.18% readable after the average lesson

      """
    expect run_command("order letters words --first 1 --pace 1") == CommandResult { stdout }
  })
}

test "open lessons slow down to reach a late fixed lesson, and it's refused if they can't"
    with scenarios {
  with_files(() => {
    write_file("letters", "a m p k\n")
    write_file("words", "ma 5\npa 3\nka 1\na 2\n")
    write_file("fixed", "# m comes late\n5: M  #  63.63% readable\n2:\n")
    stdout = """
      1:  a  #   18.18% readable
      2:     #   18.18% readable
      3:  p  #   45.45% readable
      4:  k  #   54.54% readable
      5:  m  #  100.00% readable
      # Score: 47.27% readable after the average lesson

      """
    expect run_command("order letters words --fixed fixed") == CommandResult { stdout }
    write_file("fixed", "5: m\n")
    expect run_command("lessons letters words --fixed fixed") == refusal(
      1,
      "lesson 5 can't stay in place: it follows 4 open lessons, with 3 letters to fill them",
    )
  })
}

test "a printed order can be handed back and rescored" with scenarios {
  with_files(() => {
    write_file("fixed", best_order)
    expect run_command("order letters words --fixed fixed").stdout == best_order
    write_file("fixed", "1: g i\n2:\n3: n ng a m")
    expect run_command("order letters words --fixed fixed").stdout.contains("Score: 33.33%")
  })
}

test "and so it can when a capital's small form has more characters" with scenarios {
  with_files(() => {
    write_file("letters", "a i m n g ng İ")
    printed = run_command("order letters words")
    write_file("fixed", printed.stdout)
    expect run_command("order letters words --fixed fixed") == printed
  })
}

test "a comment doesn't hide the fixed lessons in a file with a Mac's old line ends"
    with scenarios {
  with_files(() => {
    write_file("fixed", "# Begin with g.\r1: g\r")
    expect run_command("lessons letters words --fixed fixed").stdout.lines()[0] == "Lesson 1: g"
  })
}

test "every file means the same, however its lines end" with scenarios {
  with_files(() => {
    files = [
      ("letters", "# The letters\na i m n g  # single\nng\n"),
      ("words", "# The words\nmama 9\nnanga\t4 # a name\n\nan|gi\n"),
      ("story", "Mi na mama\n\nMi na\nangi. Nanga\n"),
      ("fixed", "# The lessons\n1: g # first\n3:\n"),
    ]

    command = "lessons letters words story --fixed fixed"
    for (name, text) in files { write_file(name, text) }
    expected = run_command(command)
    (name, text) = files[each(0..files.size)]
    write_file(name, text.replace("\n", each("\r\n", "\r", "\u{2028}", "\u{2029}")))
    expect expected.exit_code == 0 and run_command(command) == expected
  })
}

test "files from Windows are read with one byte-order mark or two" with scenarios {
  with_files(() => {
    start = each("\u{feff}", "\u{feff}\u{feff}")
    write_file("letters", "{start}a m k\r\në ꞌ\r\n")
    write_file("words", "{start}mama 3\r\nkëm 2\r\nma'a\r\n")
    write_file("story", "{start}Mama kam\r\n\r\nMa’a këm.\r\n")
    write_file("fixed", "{start}1: a m k\r\n2: ë\r\n3: '\r\n")
    stdout = """
      Lesson 1: a m k
        New words      mama  kam
        Sentences      Mama kam
        So far         2 words, 50.00% of all uses

      Lesson 2: ë
        New words      këm
        More words     mama  kam
        Sentences      Mama kam
        So far         3 words, 80.00% of all uses

      Lesson 3: ꞌ
        New words      ma'a
        More words     këm  mama  kam
        Sentences      Ma’a këm.
                       Mama kam
        Whole stories  story
        So far         4 words, 100.00% of all uses

      """
    expect run_command("lessons letters words story --fixed fixed") == CommandResult { stdout }
    expect run_command("spell letters words story").stdout
      == "mama: m a m a\nkëm: k ë m\nma'a: m a ꞌ a\nkam: k a m\n"
  })
}

test "a second file of fixed lessons is refused, and doesn't replace the first" with scenarios {
  with_files(() => {
    write_file("early", "1: g")
    write_file("late", "2: a")
    expect run_command("{each("order", "lessons")} letters words --fixed early --fixed late")
      == refusal(2, "--fixed was given twice (see --help)")
  })
}

test "an empty file of fixed lessons is refused, but one with only comments or blank lines isn't"
    with scenarios {
  with_files(() => {
    write_file("drafts", "")
    command = "{each("order", "lessons", "check --drafts drafts")} letters words"
    write_file("mine", each("", "\u{feff}"))
    expect run_command("{command} --fixed mine") == refusal(
      1,
      "mine: it's empty (> empties a file before it's read, so save under a new name)",
    )

    write_file("mine", each("\n", " ", "# none yet"))
    ran = run_command("{command} --fixed mine")
    expect ran.exit_code == 0 and ran == run_command(command)
  })
}

test "a letter that was pasted with a zero-width space is refused" with scenarios {
  with_files(() => {
    write_file("letters", "a i m n g\nng\u{200b}")
    expect run_command("lessons letters words")
      == refusal(1, "letters:2: a letter can't have the invisible character U+200B")
  })
}

test "words that can't be spelled get a warning, and don't count" with scenarios {
  with_files(() => {
    write_file("words", "mi\nm\u{1b}i 50")
    ran = run_command("order letters words")
    expect ran.exit_code == 0 and ran.stdout.contains("Score: 100.00%")
    expect ran.stderr.starts_with("primer: left out 1 word that the letters don't spell:\n  m")
    expect ran.stderr.ends_with("U+001B)\n") and not ran.stderr.has(0x1b)
  })
}

test "a primer that can't be made is refused" with scenarios {
  with_files(() => {
    write_file("fixed", "9: a")
    expect run_command("order letters words --fixed fixed") == refusal(
      1,
      "lesson 9 can't stay in place: it follows 8 open lessons, with 5 letters to fill them",
    )
    write_file("fixed", "1: a\n2: z")
    expect run_command("order letters words --fixed fixed")
      == refusal(1, "fixed:2: z isn't one of the letters")
    expect run_command("order letters words --beam 0").exit_code == 2
    write_file("words", each("", "mi 0"))
    expect run_command("order letters words")
      == refusal(1, "words: the letters spell no word that's in use")
    write_file("letters", "# to come")
    expect run_command("order letters words") == refusal(1, "letters: it has no letters")
  })
}

test "lessons prints the practice, around a fixed lesson" with scenarios {
  with_files(() => {
    write_file("story", "Mi na mama. Angi, mama!")
    write_file("fixed", "2: g\n3:")
    expected = """
      Lesson 1: a m i n
        New words      mama  mi
        Sentences      Mi na mama.
        So far         3 words, 66.66% of all uses

      Lesson 2: g
        New words      angi
        More words     na
        Sentences      Angi, mama!
        Whole stories  story
        So far         4 words, 80.95% of all uses

      Lesson 3: review
        More words     mama  angi
        Sentences      Angi, mama!
        So far         4 words, 80.95% of all uses

      Lesson 4: ng
        New words      nanga
        More words     mi
        Sentences      Mi na mama.
        So far         5 words, 100.00% of all uses

      """
    expect run_command("lessons letters words story --fixed fixed --max-words 2 --max-sentences 1")
      == CommandResult { stdout: expected }
  })
}

test "a doubled word waits for the letters that its part is marked with" with scenarios {
  with_files(() => {
    write_file("letters", "s a n g ng i m\n")
    write_file("words", "san|ga 5\n")
    write_file("story", "Mi sanga-sanga. Mi singa.\n")
    write_file("fixed", "1: s a ng i m\n2: n g\n")
    expected = """
      Lesson 1: s a ng i m
        New words      Mi  singa
        Sentences      Mi singa.
        So far         2 words, 33.33% of all uses

      Lesson 2: n g
        New words      sanga  sanga-sanga
        More words     Mi  singa
        Sentences      Mi sanga-sanga.
                       Mi singa.
        Whole stories  story
        So far         4 words, 100.00% of all uses

      """
    expect run_command("lessons letters words story --fixed fixed")
      == CommandResult { stdout: expected }
  })
}

test "a joined word is split part by part, in the list and in a story" with scenarios {
  with_files(() => {
    write_file("letters", "s a n g ng i m\n")
    write_file("words", "sanga-sanga 2\nsan|ga 5\nsin|ga\nsa|nga-singa\nsangaim\n")
    write_file("story", "Singa-mangi i singa-sangaim.\n")
    expected = """
      sanga-sanga: s a n g a s a n g a
      sanga: s a n g a
      singa: s i n g a
      sanga-singa: s a ng a s i n g a
      sangaim: s a ng a i m
      Singa-mangi: s i n g a m a ng i
      i: i
      singa-sangaim: s i n g a s a ng a i m

      """
    expect run_command("spell letters words story") == CommandResult { stdout: expected }
  })
}

test "a joined word waits for every way that the list splits its part" with scenarios {
  with_files(() => {
    write_file("letters", "s a n g ng i m\n")
    write_file("words", "san|ga 2\nsanga 2\nsin|ga 3\n")
    write_file("story", "Mi sanga-sanga. Mi singa-singa.\n")
    write_file("fixed", "1: s a n g i m\n2: ng\n")
    expected = """
      Lesson 1: s a n g i m
        New words      singa  Mi  singa-singa
        Sentences      Mi singa-singa.
        So far         3 words, 54.54% of all uses

      Lesson 2: ng
        New words      sanga  sanga-sanga
        More words     singa  Mi  singa-singa
        Sentences      Mi sanga-sanga.
                       Mi singa-singa.
        Whole stories  story
        So far         5 words, 100.00% of all uses

      """
    expect run_command("lessons letters words story --fixed fixed")
      == CommandResult { stdout: expected }
  })
}

test "no mark carries where a letter is written with a hyphen" with scenarios {
  with_files(() => {
    write_file("letters", "s a n g ng -\n")
    write_file("words", "san|ga 5\n")
    write_file("story", "Sanga-sanga.\n")
    expected = """
      sanga: s a n g a
      Sanga-sanga: s a ng a - s a ng a

      """
    expect run_command("spell letters words story") == CommandResult { stdout: expected }
  })
}

test "a story's word is the listed one that was left out, if it has that word's apostrophe"
    with scenarios {
  with_files(() => {
    write_file("letters", "m a i k\n")
    write_file("words", "mama' 5\nkam\n")
    write_file("story", "Mama' i kam. Mama i kam.\n")
    write_file("fixed", "1: m a i k\n")
    stdout = """
      Lesson 1: m a i k
        New words      kam  i  Mama
        Sentences      Mama i kam.
        So far         3 words, 100.00% of all uses

      """
    expect run_command("lessons letters words story --fixed fixed")
      == CommandResult { stdout, stderr: warning_of("mama'") }
  })
}

test "any other apostrophe at a word's edge is a quote" with scenarios {
  with_files(() => {
    write_file("letters", "m a i k\n")
    write_file("words", "'ama 5\nkam\n")
    write_file("story", "Mi kam, ’ama! Kam, ‘mama’, kam.\n")
    write_file("fixed", "1: m a k\n2: i\n")
    stdout = """
      Lesson 1: m a k
        New words      kam  mama
        Sentences      Kam, ‘mama’, kam.
        So far         2 words, 83.33% of all uses

      Lesson 2: i
        New words      Mi
        More words     kam  mama
        Sentences      Kam, ‘mama’, kam.
        So far         3 words, 100.00% of all uses

      """
    expect run_command("lessons letters words story --fixed fixed")
      == CommandResult { stdout, stderr: warning_of("'ama") }
  })
}

fn warning_of(word: Str) -> Text {
  "primer: left out 1 word that the letters don't spell:\n  {word} (no letter matches at ', U+0027)\n"
}

test "a name isn't practised as a title shouts it" with scenarios {
  with_files(() => {
    write_file("letters", "a n i p k m\n")
    write_file("words", "na 3\n")
    write_file("story", "ANI NA PIK\n\nAni i kam. Pik i kam. Kam, pik!\n")
    write_file("fixed", "1: a n i p k m\n")
    expected = """
      Lesson 1: a n i p k m
        New words      na  pik  kam  Ani  i
        Sentences      Kam, pik!
                       ANI NA PIK
                       Ani i kam.
                       Pik i kam.
        Whole stories  story
        So far         5 words, 100.00% of all uses

      """
    expect run_command("lessons letters words story --fixed fixed")
      == CommandResult { stdout: expected }
    expect run_command("spell letters words story").stdout.lines()[1] == "Ani: a n i"
  })
}

// The word list and the lessons that most of the tests of drafts share.
fn with_three_lessons(scene: fn()) {
  with_files(() => {
    write_file("letters", "a i m n p k\n")
    write_file("words", "mama 9\nna 6\ni 5\npapa 4\nkam 3\npik 2\n")
    write_file("fixed", "1: a i n m\n2: p\n3: k\n")
    scene()
  })
}

test "check says whether each draft is ready, and what holds it back" with scenarios {
  with_three_lessons(() => {
    write_file(
      "drafts",
      "Lesson 2:\nMama na papa.\n\nLesson 1:\nPik i, pik i.\n\nLesson 3:\nMama i kam. 2 pik i kam.\n",
    )
    stdout = """
      Line 1, lesson 2: ready
      Line 4, lesson 1: not until lesson 3
        Pik: p in lesson 2, k in lesson 3
        unused new letters: a n m
      Line 7, lesson 3: never ready
        2: (no letter matches at 2, U+0032)

      """
    expect run_command("check letters words --fixed fixed --drafts drafts")
      == CommandResult { exit_code: 4, stdout }
  })
}

test "a draft may be for a review, and be ready without its lesson's letters" with scenarios {
  with_three_lessons(() => {
    write_file("fixed", "1: a m\n2: p n\n3:\n4: k i\n")
    write_file(
      "drafts",
      "\n  Lesson 3:  \nMama na papa\nLesson 2:\nMama, mama!\nLesson 4:\nMama na papa i kam.\n",
    )
    stdout = """
      Line 2, lesson 3: ready
      Line 4, lesson 2: ready
        unused new letters: p n
      Line 6, lesson 4: ready

      """
    expect run_command("check letters words --fixed fixed --drafts drafts")
      == CommandResult { stdout }
  })
}

test "marks, hyphens and apostrophes count in a draft as they do in a story" with scenarios {
  with_files(() => {
    write_file("letters", "s a n g ng i m k\n")
    write_file("words", "san|ga 5\nmama' 2\nmi 3\n")
    write_file("story", "Mi man|gi.\n")
    write_file("fixed", "1: s a ng i m\n2: g n\n3: k\n")
    write_file(
      "drafts",
      "Lesson 1:\nMi Sanga-sanga. Mi mangi. Mi sin|ga.\nLesson 1:\nMi singa.\nLesson 1:\nMama’ i kam. Kikim mi.\n",
    )
    stdout = """
      Line 1, lesson 1: not until lesson 2
        Sanga-sanga: g in lesson 2, n in lesson 2
        mangi: g in lesson 2, n in lesson 2
        singa: g in lesson 2, n in lesson 2
      Line 3, lesson 1: ready
      Line 5, lesson 1: never ready
        Mama’: (no letter matches at ', U+0027)
        kam: k in lesson 3
        Kikim: k in lesson 3
        unused new letters: s ng

      """
    expect run_command("check letters words story --fixed fixed --drafts drafts")
      == CommandResult { exit_code: 4, stdout, stderr: warning_of("mama'") }
  })
}

test "a draft's uses don't sway the order that it's checked against" with scenarios {
  with_files(() => {
    write_file("letters", "a k p m\n")
    write_file("words", "ma 5\npa 3\nka 1\n")
    write_file("fixed", "1: a m\n")
    write_file("drafts", "Lesson 1:\nKa ka ka ka ka ka ka ka ka ka.\nLesson 2:\nMama, papa.\n")
    stdout = """
      Line 1, lesson 1: not until lesson 3
        Ka: k in lesson 3
        unused new letters: m
      Line 3, lesson 2: ready

      """
    expect run_command("check letters words --fixed fixed --pace 1 --drafts drafts")
      == CommandResult { exit_code: 4, stdout }
  })
}

test "a mistake in the drafts is named, and nothing is printed" with scenarios {
  with_three_lessons(() => {
    command = "{each("check", "lessons")} letters words --fixed fixed --drafts drafts"
    expect run_command(command) == refusal(2, "drafts: no such file or folder")
    write_file("drafts", "Lesson 1:\nMama.\nLesson 4:\nPik i kam.\n")
    expect run_command(command)
      == refusal(1, "drafts:3: there's no lesson 4 in a primer of 3 lessons")
    write_file("drafts", "Lesson 1:\nMama.\n\nLesson 2:\n\nLesson 3:\nPik i kam.\n")
    expect run_command(command) == refusal(1, "drafts:4: this draft has no words")
    write_file("drafts", "\u{feff}\r\nMama.\rLesson 1:\rMama.")
    expect run_command(command)
      == refusal(1, "drafts:2: expected a heading such as Lesson 3: before any text")
  })
}

test "check needs one file of drafts, which may be empty" with scenarios {
  with_files(() => {
    write_file("drafts", "")
    expect run_command("check letters words --drafts drafts") == CommandResult {}
    expect run_command("check letters words").exit_code == 2
    expect run_command("check letters words --drafts drafts --drafts drafts").exit_code == 2
  })
}

test "a loose mark can't make a draft easier, as it's written or as it's printed" with scenarios {
  with_files(() => {
    write_file("words", "mi\nan|g")
    write_file("fixed", "1: a m i ng\n2: n g")
    write_file("drafts", "Lesson 1:\nMi a|ng-|\nLesson 1:\nMi an|g-|\nLesson 1:\nMi ang,| a")
    stdout = """
      Line 1, lesson 1: not until lesson 2
        ang: n in lesson 2, g in lesson 2
      Line 3, lesson 1: not until lesson 2
        ang-: n in lesson 2, g in lesson 2
        unused new letters: ng
      Line 5, lesson 1: never ready
        ang,: (no letter matches at ,, U+002C)
        unused new letters: ng

      """
    expect run_command("check letters words --fixed fixed --drafts drafts")
      == CommandResult { exit_code: 4, stdout }
  })
}

test "check doesn't print a draft's control characters" with scenarios {
  with_files(() => {
    write_file("drafts", "Lesson 1:\nm\u{1b}i")
    ran = run_command("check letters words --drafts drafts")
    expect ran.stdout.contains("U+001B") and not ran.stdout.has(0x1b)
  })
}

test "lessons prints each ready draft whole, and warns of the others" with scenarios {
  with_three_lessons(() => {
    write_file("story", "Mama i kam. Mi na papa.\n")
    written = """
      Lesson 2:
      Mama na papa. Papa, papa!
      Mama na
      papa.

      Lesson 1:
      Mama i nam. Pik i kam.

      Lesson 1:
      Mama na A|ni
      Lesson 2:
      “Papa! Papa!” Ani i nap.
      Lesson 3:
      Pik i kam.

      """
    write_file("drafts", written)
    stdout = """
      Lesson 1: a i n m
        New words      mama  na  i  Mi
        Story          Mama na Ani
        So far         4 words, 68.57% of all uses

      Lesson 2: p
        New words      papa
        More words     mama  na  i  Mi
        Sentences      Mi na papa.
        Story          Mama na papa.
                       Papa, papa!
                       Mama na papa.
        Story          “Papa! Papa!”
                       Ani i nap.
        So far         5 words, 82.85% of all uses

      Lesson 3: k
        New words      kam  pik
        More words     papa  mama  na  i  Mi
        Sentences      Mama i kam.
        Whole stories  story
        Story          Pik i kam.
        So far         7 words, 100.00% of all uses

      """
    stderr = "primer: drafts:6: left out this draft for lesson 1: not until lesson 3\n"
    expect run_command(
      "lessons letters words story --fixed fixed --max-sentences 1 --drafts drafts"
    ) == CommandResult { stdout, stderr }
  })
}

test "a draft's mark isn't printed, and doesn't reach another draft or the list" with scenarios {
  with_files(() => {
    write_file("letters", "s a n g ng i m\n")
    write_file("words", "singa 4\nmi 2\n")
    write_file("fixed", "1: s a ng i m\n2: n g\n")
    write_file("drafts", "Lesson 2:\nMi sin|ga.\nLesson 1:\nMi singa.\n")
    stdout = """
      Lesson 1: s a ng i m
        New words      singa  mi
        Story          Mi singa.
        So far         2 words, 100.00% of all uses

      Lesson 2: n g
        More words     singa  mi
        Story          Mi singa.
        So far         2 words, 100.00% of all uses

      """
    expect run_command("lessons letters words --fixed fixed --drafts drafts")
      == CommandResult { stdout }
  })
}

test "each new letter gets a keyword, just under the heading" with scenarios {
  with_files(() => {
    write_file("letters", "a m p ng\n")
    write_file("words", "mama 20\nama 3\npam 4\npapa 9\npang 5\nmang 2\n")
    write_file("fixed", "1: m a\n2: p ng\n")
    stdout = """
      Lesson 1: m a
        Keywords       m as in mama
                       a as in ama
        New words      mama  ama
        So far         2 words, 53.48% of all uses

      Lesson 2: p ng
        Keywords       p as in papa
                       ng as in pang
        New words      papa  pang  pam  mang
        More words     mama  ama
        So far         6 words, 100.00% of all uses

      """
    expect run_command("lessons letters words --fixed fixed --keywords") == CommandResult { stdout }
  })
}

test "a keyword has its letter further in if no word begins with it, and may serve two letters"
    with scenarios {
  with_files(() => {
    write_file("letters", "a m k i l ng\n")
    write_file("words", "mama 30\nkam 12\nmaki 9\nika 1\nlang 6\nling 2\n")
    write_file("fixed", "1: a m\n2: k i\n3: ng l\n")
    stdout = """
      Lesson 1: a m
        Keywords       a as in mama
                       m as in mama
        New words      mama
        So far         1 word, 50.00% of all uses

      Lesson 2: k i
        Keywords       k as in kam
                       i as in ika
        New words      kam  maki  ika
        More words     mama
        So far         4 words, 86.66% of all uses

      Lesson 3: ng l
        Keywords       ng as in lang
                       l as in lang
        New words      lang  ling
        More words     kam  maki  ika  mama
        So far         6 words, 100.00% of all uses

      """
    expect run_command("lessons letters words --fixed fixed --keywords") == CommandResult { stdout }
  })
}

test "keywords count the stories too, and are printed as new words are" with scenarios {
  with_files(() => {
    write_file("letters", "a m n i p k\n")
    write_file("words", "mami 4\nMa|ma 4\nAni 2\nNANA 1\nnini 2\n")
    write_file("fixed", "1: m a n i\n2: p k\n")
    write_file("story", "Nana nana. Pipi papa kaka. Ani kam, kam.\n")
    stdout = """
      Lesson 1: m a n i
        Keywords       m as in mami
                       a as in Ani
                       n as in nana
                       i as in mami
        New words      mami  Mama  Ani  nana  nini
        Sentences      Nana nana.
        So far         5 words, 76.19% of all uses

      Lesson 2: p k
        Keywords       p as in Pipi
                       k as in kam
        New words      kam  Pipi  papa  kaka
        More words     mami  Mama  Ani  nana  nini
        Sentences      Pipi papa kaka.
                       Ani kam, kam.
                       Nana nana.
        Whole stories  story
        So far         9 words, 100.00% of all uses

      """
    expect run_command("lessons letters words story --fixed fixed --keywords")
      == CommandResult { stdout }
  })
}

test "a word of one letter is no keyword, and a letter without one has no line" with scenarios {
  with_files(() => {
    write_file("letters", "a m i o f p\n")
    write_file("words", "a 50\ni 40\nmama 5\no 9\nmi 3\npo 0\n")
    write_file("fixed", "1: a m\n2: i\n3:\n4: f p o\n")
    stdout = """
      Lesson 1: a m
        Keywords       a as in mama
                       m as in mama
        New words      a  mama
        So far         2 words, 51.40% of all uses

      Lesson 2: i
        Keywords       i as in mi
        New words      i  mi
        More words     a  mama
        So far         4 words, 91.58% of all uses

      Lesson 3: review
        More words     i  mi  a  mama
        So far         4 words, 91.58% of all uses

      Lesson 4: f p o
        Keywords       p as in po
                       o as in po
        New words      o  po
        More words     i  mi  a  mama
        So far         6 words, 100.00% of all uses

      """
    expect run_command("lessons letters words --fixed fixed --keywords") == CommandResult { stdout }
  })
}

test "keywords need no room, and a lesson without any has no label" with scenarios {
  with_files(() => {
    write_file("letters", "a m i f\n")
    write_file("words", "mama 5\ni 9\n")
    write_file("fixed", "1: m a\n2: i f\n")
    stdout = """
      Lesson 1: m a
        Keywords       m as in mama
                       a as in mama
        So far         1 word, 35.71% of all uses

      Lesson 2: i f
        So far         2 words, 100.00% of all uses

      """
    expect run_command("lessons letters words --fixed fixed --max-words 0 --keywords")
      == CommandResult { stdout }
  })
}

test "a keyword takes no other word's room or turn" with scenarios {
  with_files(() => {
    write_file("letters", "a m p k\n")
    write_file("words", "mama 9\nmam 5\nama 2\npapa 4\nkam 1\n")
    write_file("fixed", "1: m a\n2: p\n3:\n4: k\n")
    stdout = """
      Lesson 1: m a
        Keywords       m as in mama
                       a as in ama
        New words      mama  mam
        So far         3 words, 76.19% of all uses

      Lesson 2: p
        Keywords       p as in papa
        New words      papa
        More words     ama
        So far         4 words, 95.23% of all uses

      Lesson 3: review
        More words     mama  mam
        So far         4 words, 95.23% of all uses

      Lesson 4: k
        Keywords       k as in kam
        New words      kam
        More words     papa
        So far         5 words, 100.00% of all uses

      """
    expect run_command("lessons letters words --fixed fixed --max-words 2 --keywords")
      == CommandResult { stdout }
  })
}

test "a draft's words are never keywords" with scenarios {
  with_files(() => {
    write_file("letters", "a m p\n")
    write_file("words", "mama 3\nmam 2\npapa 1\n")
    write_file("fixed", "1: m a\n2: p\n")
    write_file("drafts", "Lesson 1:\nMam mam mam ama.\n\nLesson 2:\nPam pam papa.\n")
    stdout = """
      Lesson 1: m a
        Keywords       m as in mama
                       a as in mama
        New words      mama  mam
        Story          Mam mam mam ama.
        So far         2 words, 83.33% of all uses

      Lesson 2: p
        Keywords       p as in papa
        New words      papa
        More words     mama  mam
        Story          Pam pam papa.
        So far         3 words, 100.00% of all uses

      """
    expect run_command("lessons letters words --fixed fixed --drafts drafts --keywords")
      == CommandResult { stdout }
  })
}

test "only lessons takes --keywords, and with no value" with scenarios {
  with_files(() => {
    write_file("drafts", "")
    command = each("order", "spell", "check --drafts drafts")
    expect run_command("{command} letters words --keywords")
      == refusal(2, "unknown option --keywords (see --help)")
    expect run_command("lessons letters words --keywords=yes").exit_code == 2
  })
}

test "two hyphens in a story are a dash, and one still joins" with scenarios {
  with_files(() => {
    write_file("letters", "a e i o m n g k\n")
    write_file("words", "mama 3\n")
    write_file("story", "Em i kam--Ani i go. Mama---mama-mama i kam.\n")
    write_file("fixed", "1: a i m k\n2: e o n g\n")
    stdout = """
      Lesson 1: a i m k
        Keywords       a as in mama
                       m as in mama
                       k as in kam
        New words      mama  i  kam  mama-mama
        Sentences      Mama---mama-mama i kam.
        So far         4 words, 76.92% of all uses

      Lesson 2: e o n g
        Keywords       e as in Em
                       o as in go
                       n as in Ani
                       g as in go
        New words      Em  Ani  go
        More words     mama  i  kam  mama-mama
        Sentences      Em i kam--Ani i go.
                       Mama---mama-mama i kam.
        Whole stories  story
        So far         7 words, 100.00% of all uses

      """
    expect run_command("lessons letters words story --fixed fixed --keywords")
      == CommandResult { stdout }
  })
}

test "and so they are in a draft" with scenarios {
  with_files(() => {
    write_file("letters", "a m k\n")
    write_file("words", "mama 9\nkam 1\n")
    write_file("fixed", "# none fixed yet\n")
    write_file("drafts", "Lesson 1:\nMama--kam--mama.\n")
    stdout = "Line 1, lesson 1: not until lesson 2\n  kam: k in lesson 2\n"
    expect run_command("check letters words --fixed fixed --drafts drafts --first 2")
      == CommandResult { exit_code: 4, stdout }
  })
}

test "but not in the word list, or where a letter is written with a hyphen" with scenarios {
  with_files(() => {
    write_file("letters", "a i m n k -\n")
    write_file("words", "mama\n")
    write_file("story", "Mama i kam--Ani i kam.\n")
    expect run_command("spell letters words story").stdout
      == "mama: m a m a\ni: i\nkam--Ani: k a m - - a n i\nkam: k a m\n"

    write_file("letters", "a i m n k\n")
    write_file("words", "kam--ani 9\n")
    expect run_command("lessons letters words story --first 5").stdout.lines()[1]
      == "  New words      kam--ani  i  kam  Mama  Ani"
  })
}

// Checks that the sentences, one after another, are split into just those, both as a story and as a
// draft.
fn check_sentences(sentences: [Text]) {
  text = sentences.join(" ")
  with_files(() => {
    write_file("letters", "a e i o u m n g k p s t l")
    write_file("words", "mama")
    write_file("story", text)
    write_file("drafts", "Lesson 1:\n{text}")
    lesson =
      run_command("lessons letters words story --first 13 --max-sentences 9999 --drafts drafts")
    expect field(lesson.stdout, "Story") == sentences
    expect Set.of(field(lesson.stdout, "Sentences")) == Set.of(sentences.list())
  })
}

test "speech in single quotes is one sentence, but not in straight ones" with scenarios {
  check_sentences([
    "Ani i tok, ‘Kam. Kam nau!’",
    "Papa i lap.",
    "‘Go! Go!’ em i tok.",
    "“Mama i tok ‘kam.”",
    "Ol i go.",
    "Mi tok, 'Kam.",
    "Go nau!'",
  ])
}

test "speech is whole, whatever other quotes are inside it" with scenarios {
  check_sentences([
    `Ani i tok, "Mama i tok “Kam.” Em i go."`,
    "Papa i lap.",
    "Ol i go.",
    `Ani i tok, “Mama i tok "Kam. Kam nau." Em i go.”`,
    "Ani i tok, “Em i tok, ‘Ol i tok, “Kam.” Go.’ Em i go.”",
    "Ani i tok, <Mama i tok <<Kam.>> Em i go.>",
    "<<Em i tok, <Ol i tok, <<Kam.>> Go.> Em i go.>>",
    "Mi lap.",
    `“Kam."`,
    "Em i go.",
    "“Kam. “Go.”",
    "Em i kam.",
  ])
}

table Quotes | opening: Str | closing: Str {
  curly      | "“"          | "”"
  straight   | "\""         | "\""
  low        | "„"          | "“"
  single     | "‘"          | "’"
  guillemets | "« "         | " »"
  one_angle  | "<"          | ">"
  two_angles | "<<"         | ">>"
}

// `give_up` closes the innermost speech of one kind, and leaves what's inside that open.
type Turn = say | begin(Quotes) | finish | give_up(Quotes)

// Returns a sentence that's all speech.
fn nested(outermost: Quotes, turns: [Turn]) -> Text {
  var open: List<Quotes> = [outermost], text = "{outermost.opening}Kam."
  for turn in turns {
    match turn {
      :say => text.add(" Go nau!")
      :begin(quotes) => if open.last() != quotes {
        open.push(quotes)
        text.add(" Em i tok, {quotes.opening}Kam.")
      }
      :finish => if open.size > 1 { text.add(open.remove(open.size - 1).closing) }
      :give_up(quotes) => if open.find_last_where(each => each == quotes) is some(depth) {
        open.truncate(depth)
        text.add(" Inap.{quotes.closing}")
        if open.is_empty() { return text }
        text.add(" Ol i go.")
      }
    }
  }

  text + open.reversed().map(quotes => quotes.closing).join("")
}

test "no sentence ends inside speech of any depth, and every stop outside it ends one" (
  story: List<(Quotes, List<Turn>)>,
) with scenarios {
  speeches = story.map(((outermost, turns)) => nested(outermost, turns))
  check_sentences(speeches.flat_map(speech => [speech, "Mi go."].list()) + ["Pinis."])
}

table Lead   | text: Str {
  bare       | "‘Kam"
  told       | "Ani i tok, ‘Kam"
  after_dash | "Ani i tok—‘Kam"
  with_dash  | "‘—Kam"
  with_dots  | "‘…Kam"
  spaced     | "‘ Kam"
}

// An apostrophe on the wrong side of a word is no quote, and a straight one never is.
table Middle | text: Str {
  stop       | ". Kam"
  shout      | " nau! Kam"
  clipped    | ". ’Em i go. Kam"
  straight   | ". 'Go'. Kam"
}

table Ending  | text: Str {
  inside      | ".’"
  outside     | "’."
  spaced      | ". ’"
  broken_off  | "—’ em i tok."
  typed_dash  | " --’ em i tok."
  before_dash | "!’—em i tok."
}

table Narration | text: Str {
  plain         | "Mi go."
  closing       | "Ol mama’ i go."
  backward      | "Mi‘ go."
  straight      | "'Mi go."
}

type Told = narration(Narration) | speech(Lead, List<Middle>, Ending)

test "no sentence ends inside single quotes, and every stop outside them ends one" (
  story: List<Told>,
) with scenarios {
  check_sentences(
    story.map(told => match told {
      :narration(sentence) => Text(sentence.text)
      :speech(lead, middles, ending) =>
        "{lead.text}{middles.map(each => each.text).join("")}{ending.text}"
    }) + ["Pinis."]
  )
}

test "speech stays with the words that go on after it, whatever punctuation comes first"
    with scenarios {
  check_sentences([
    "“Kam!” – em i tok.",
    "“Go!” (em i tok).",
    "Em i tok… “kam nau.”",
    "“Lap!” -- mama i tok.",
    "“Sanap!”",
    "– Ani i go.",
  ])
}

test "and so it does with nested speech and a typed dash beside it" with scenarios {
  check_sentences([
    "Ani i tok, ‘Papa i tok, “Kam. Kam nau!” Mi go.’",
    "“Go!” — em i tok.",
    "Mama i lap--ol i lap.",
    "Em nau.",
  ])
}

test "a sentence ends at a stop after a quote or inside brackets, but not without a space"
    with scenarios {
  with_files(() => {
    write_file("letters", "a e i o m n g k t\n")
    write_file("words", "mama\n")
    write_file("fixed", "1: a e i o m n g k t\n")
    written = """
      Lesson 1:
      “Kam!”—Ani i go. “Kam!”. em i tok. Mi tok (kam! kam!) na go.
      ‘Ama i kam. Mi go.

      Em i go. Ani i kam.

      """
    write_file("drafts", written)
    stdout = """
      Lesson 1: a e i o m n g k t
        Story          “Kam!”—Ani i go.
                       “Kam!”.
                       em i tok.
                       Mi tok (kam!
                       kam!) na go.
                       ‘Ama i kam. Mi go.
                       Em i go.
                       Ani i kam.
        So far         1 word, 100.00% of all uses

      """
    expect run_command("lessons letters words --fixed fixed --drafts drafts --max-words 0")
      == CommandResult { stdout }
  })
}

// After each of these, the next word decides whether the sentence goes on.
table Pause  | text: Str {
  dots       | "Em i tok…"
  curly      | "“Kam!”"
  straight   | "\"Kam.\""
  low        | "„Kam!“"
  single     | "‘Kam?’"
  guillemets | "« Kam ! »"
  angles     | "<<Kam.>>"
  round      | "(Kam!)"
  square     | "[Kam.]"
  with_comma | "“Kam!”,"
}

// Punctuation before the next word, and what closes it later.
table Filler | before: Str | after: Str {
  dash       | "– "        | ""
  tight_dash | "—"         | ""
  typed_dash | "-- "       | ""
  comma      | ", "        | ""
  dots       | "…"         | ""
  typed_dots | "..."       | ""
  question   | "¿"         | ""
  bracket    | "("         | ")"
  curly      | "“"         | "”"
  guillemets | "« "        | " »"
  apostrophe | "'"         | ""
}

test "after a pause, the next word's first letter alone says whether the sentence goes on" (
  story: List<(Pause, List<Filler>, Bool)>,
) with scenarios {
  check_sentences(
    story.flat_map(((pause, drawn, goes_on)) => {
      // Dots that stand alone at a sentence's start are in no sentence.
      fillers = drawn.filter(filler => goes_on or filler is not :dots | :typed_dots)
      before = fillers.map(filler => filler.before).join("")
      after = fillers.reversed().map(filler => filler.after).join("")
      if goes_on {
        ["{pause.text} {before}em i tok{after}."].list()
      } else {
        [Text(pause.text), "{before}Ani i go{after}."].list()
      }
    }) + ["Pinis."]
  )
}

// The rest checks the printed primer from end to end. Its words are built from known letters, so it
// needs no speller of its own. The alphabet has no x.
type Sound = a | n | g | ng | x

fn on_the_page(word: [Sound]) -> Text { word.map(sound => sound.name).join("") }

fn as_typed(word: [Sound]) -> Text {
  word.map(sound => sound.name).join("|").replace("a|", "a").replace("|a", "a")
}

// Returns the words that a printed lesson offers, alone or in sentences.
fn offered_words(lesson: Str) -> List<Text> {
  lines = lesson.lines()[1..]
    .filter(line => not line.starts_with("  So far") and not line.starts_with("  Whole"))
  lines.flat_map(line => line[17..].words().map(word => word.trim_suffix(".").lower_ascii()))
}

test "each word is first offered in the lesson that teaches its last letter" (
  sentences: List<List<(Sound, List<Sound>)>>,
  pinned: Sound,
  is_second: Bool,
) with scenarios {
  story = sentences.map(words => words.map(((first, rest)) => [first] + rest))
  words: List<List<Sound>> = story.join([]) + [[:a]]
  number = if is_second { 2 } else { 3 }
  pinned_name = if pinned == :x { "" } else { pinned.name }
  with_files(() => {
    write_file("letters", "a n g ng")
    write_file("words", "a")
    write_file("fixed", "{number}: {pinned_name}")
    write_file("story", story.map(line => line.map(word => as_typed(word)).join(" ")).join(".\n"))
    ran = run_command(
      "lessons letters words story --fixed fixed --first 1 --pace 1 --max-words 9999"
    )
    expect ran.exit_code == 0
    expect ran.stdout.contains(
      "Lesson {number}: {if pinned == :x { "review" } else { pinned_name }}\n"
    )

    var taught = List<Text>()
    for lesson in ran.stdout.split_text("\n\n") {
      title = lesson.lines()[0].cut_text(": ").1 else panic("a lesson has no title")
      if title != "review" { taught.push(title) }
      too_hard = words
        .filter(word => word.any(sound => not taught.has(sound.name)))
        .map(word => on_the_page(word))
      readable = Set.of(words.map(word => on_the_page(word)).filter(word => not too_hard.has(word)))
      expect Set.of(offered_words(lesson)) == readable
    }

    expect taught.sorted() == ["a", "g", "n", "ng"]
  })
}

// Returns the word that should stand for a letter. Each line of the list has a count.
fn expected_keyword(letter: Sound, taught: [Sound], list: [(List<Sound>, Int)]) -> Text? {
  ranked = list.filter_map(((sounds, _)) => {
    lines = list.filter(line => on_the_page(line.0) == on_the_page(sounds))
    ways = lines.map(line => line.0)
    would_do =
      ways.all(way => way.size > 1 and way.has(letter) and way.all(each => taught.has(each)))
    if not would_do { return none }
    (ways.any(way => way[0] != letter), -lines.sum(line => line.1), on_the_page(sounds))
  })

  ranked.sorted_by(each => (each.0, each.1)).first()?.2
}

test "the lessons gain just the best keywords that can be read, and nothing else changes" (
  drawn: List<(Sound, Sound?, Sound?, u8)>,
  room: u8,
  first: u8,
) with scenarios {
  set_time_limit(120s)
  var list: List<(List<Sound>, Int)> = [([:a], 1)]  // A primer needs some word.
  for (sound, second, third, count) in drawn {
    list.push(([some(sound), second, third].filter_map(each => each), count % 3))
  }

  with_files(() => {
    write_file("letters", "a n g ng")
    write_file("words", list.map(((word, count)) => "{as_typed(word)} {count}").join("\n"))
    write_file("fixed", "2:")
    command = "lessons letters words --fixed fixed --first {1 + first % 4} --max-words {room % 3}"
    plain = run_command(command)
    expect plain.exit_code == 0

    var stdout = "", taught = List<Sound>()
    for line in plain.stdout.lines() {
      stdout.add("{line}\n")
      if not line.starts_with("Lesson") { continue }
      own = line.words().filter_map(name => Sound.from_name(name))
      taught.extend(own)
      var label = "Keywords"
      for letter in own {
        word = expected_keyword(letter, taught, list) else continue
        stdout.add("  {label.pad_end(15)}{letter.name} as in {word}\n")
        label = ""
      }
    }

    expect run_command("{command} --keywords") == CommandResult { ..plain, stdout }
  })
}

// One use of a word, on a line of the list or as a sentence of the story, and what's known of it.
// If it can't be spelled, then it needs something that isn't a letter.
data Use { typed: Text, word: Text, needs: List<Text> }

const known_letters = ["a", "ng", "n", "g", "gw", "á"]

// Returns what a printed lesson has under one label.
fn field(lesson: Str, label: Str) -> List<Text> {
  var items = List<Text>(), is_inside = false
  for line in lesson.lines()[1..] {
    if not line[..17].is_blank() { is_inside = line[..17].trim() == label }
    if is_inside {
      items.extend(line[17..].split_text("  ").map(item => Text(item)))
    }
  }

  items
}

// Checks that `spell`, the lessons and the scores all read each word as it's known to be read. The
// seed chooses the order of the letters.
fn check_every_command(list: [Use], story: [Use], seed: Int) {
  listed = [Use { typed: "aa", word: "aa", needs: ["a"] }] + list  // A primer needs some word.
  uses = listed + story
  spelled = uses.filter(use => use.needs.all(name => known_letters.has(name)))
  var order = known_letters, rng = random.new(seed)
  rng.shuffle(edit order)
  with_files(() => {
    write_file("letters", known_letters.join(" "))
    write_file("words", listed.map(use => use.typed).join("\n"))
    write_file("story", story.map(use => use.typed).join("\n\n"))
    write_file("fixed", List.filled_by(order.size, at => "{at + 1}: {order[at]}").join("\n"))

    var shown = Map<Text, Set<Text>>()
    for line in run_command("spell letters words story").stdout.lines() {
      (word, some(ways)) = line.cut(':') else panic("a word has no spelling")
      if ways.contains("no letter matches") { continue }
      shown[key_of(word)] = Set.of(ways.replace(" or ", "").words().map(name => Text(name)))
    }

    expect shown == Map.of(spelled, use => (use.word, Set.of(use.needs)))

    lessons = run_command(
      "lessons letters words story --fixed fixed --max-words 9999 --max-sentences 9999"
    ).stdout
    scores = run_command("order letters words story --fixed fixed").stdout
    for at in 0..order.size {
      lesson = lessons.split_text("\n\n").get(at) else panic("a lesson is missing")
      readable = uses.filter(use => use.needs.all(name => order[..=at].has(name)))
      words = field(lesson, "New words") + field(lesson, "More words")
      expect Set.of(words.map(word => key_of(word))) == Set.of(readable.map(use => use.word))

      sentences = story.filter(use => readable.has(use)).map(use => use.typed.replace("|", ""))
      expect Set.of(field(lesson, "Sentences")) == Set.of(sentences)
      is_completed = sentences.size == story.size and story.any(use => use.needs.has(order[at]))
      expect field(lesson, "Whole stories").has("story") == is_completed

      hundredths = 10_000 * readable.size / spelled.size
      share = " {hundredths / 100}.{(hundredths % 100).zero_pad(2)}% "
      expect lesson.contains(share) and scores.lines()[at].contains(share)
    }
  })
}

// A word with no hyphen, and how it splits by itself. The alphabet has no w.
table Stem      | typed: Str | needs: Str {
  bare          | "anga"     | "a ng"
  marked        | "an|ga"    | "a n g"
  marked_idly   | "a|nga"    | "a ng"
  longer        | "angaa"    | "a ng"
  accented      | "ángá"     | "á ng"
  accent_marked | "án|gá"    | "á n g"
  stuck         | "ngwa"     | "ng w a"
  unstuck       | "n|gwa"    | "n gw a"
}

fn Stem.word(self) -> Text { @typed.replace("|", "") }

type Typing = plain | capitals | accents_apart | true_hyphens | hard_hyphens

data Joined { first: Stem, second: Stem?, third: Stem?, typing: Typing }

fn Joined.stems(self) -> List<Stem> { [some(@first), @second, @third].filter_map(stem => stem) }

fn Joined.word(self) -> Text { @stems().map(stem => stem.word()).join("-") }

fn Joined.typed(self) -> Text {
  typed = @stems().map(stem => stem.typed).join("-")
  match @typing {
    :plain => typed
    :capitals => unicode.upper(typed)
    :accents_apart => unicode.nfd(typed)
    :true_hyphens => typed.replace("-", "\u{2010}")
    :hard_hyphens => typed.replace("-", "\u{2011}")
  }
}

// Returns the stems whose letters it needs, where it's written like this.
fn Joined.ways(self, listed_alone: [Stem]) -> List<Stem> {
  @stems().flat_map(stem => {
    ways = listed_alone.filter(other => other.word() == stem.word())
    if @stems().size == 1 or stem.typed.has('|') or ways.is_empty() { [stem].list() } else { ways }
  })
}

fn Joined.use(self, list: [Joined], story: [Joined]) -> Use {
  lines = list.filter(line => line.word() == @word())
  told =
    story.filter(other => other.word() == @word() and (lines.is_empty() or other.typed().has('|')))
  listed_alone = Set.of(list.filter(line => line.stems().size == 1).map(line => line.first)).keys()
  ways = Set.of((lines + told).flat_map(other => other.ways(listed_alone))).keys()
  Use {
    typed: @typed(),
    word: @word(),
    needs: ways.flat_map(way => way.needs.words().map(name => Text(name))),
  }
}

test "every command reads a joined word by its own marks, and else by the list's" (
  stems: List<(Stem, Typing)>,
  others: List<Joined>,
  story: List<Joined>,
  seed: u32,
) with scenarios {
  set_time_limit(120s)
  var list =
    stems.map(((first, typing)) => Joined { first, second: none, third: none, typing }) + others
  var rng = random.new(seed)
  rng.shuffle(edit list)
  check_every_command(
    list.map(line => line.use(list, story)),
    story.map(word => Use { ..word.use(list, story), typed: "“{word.typed()}!”" }),
    seed,
  )
}

// Returns what `check` should say of a draft whose words are known.
fn expected_report(line: Int, lesson: Int, draft: [Use], order: [List<Text>]) -> Text {
  later =
    List.filled_by(order.size, at => order[at].map(name => (name, at + 1)))[lesson..].flatten()
  spelled = draft.filter(use => not use.needs.has("w"))
  var details = "", seen = Set<Text>(), last = lesson
  for use in draft {
    if not seen.add(use.word) { continue }
    untaught = later.filter(((name, _)) => use.needs.has(name))
    last = max(last, untaught.last()?.1 else lesson)
    reason: Text = if spelled.has(use) {
      untaught.map(((name, number)) => "{name} in lesson {number}").join(", ")
    } else {
      "(no letter matches at w, U+0077)"
    }

    if not reason.is_empty() { details.add("  {use.typed.replace("|", "")}: {reason}\n") }
  }

  unused = order[lesson - 1].filter(name => not spelled.any(use => use.needs.has(name)))
  if not unused.is_empty() { details.add("  unused new letters: {unused.join(" ")}\n") }
  verdict: Text = if spelled.size < draft.size {
    "never ready"
  } else if last > lesson {
    "not until lesson {last}"
  } else {
    "ready"
  }

  "Line {line}, lesson {lesson}: {verdict}\n{details}"
}

// Returns the names of each lesson's letters.
fn order_in(scores: Str) -> List<List<Text>> {
  scores.lines().filter_map(line => {
    names = try line.cut('#').0.cut(':').1
    names.words().map(name => Text(name))
  })
}

test "the lessons gain just the drafts that check calls ready, and nothing else changes" (
  stems: List<Stem>,
  story: List<Joined>,
  written: List<(u8, Joined, Joined?, Joined?)>,
  pinned: u8,
) with scenarios {
  set_time_limit(120s)
  list = stems.map(first => Joined { first, second: none, third: none, typing: :plain })
  with_files(() => {
    write_file("letters", known_letters.join(" "))
    write_file("words", "aa\n" + list.map(line => line.typed()).join("\n"))
    write_file("story", story.map(word => word.typed()).join(" "))
    write_file("fixed", "2: {known_letters[pinned % 6]}\n3:")
    given = "letters words story --fixed fixed --first 2"
    order = order_in(run_command("order {given}").stdout)
    plain = run_command("lessons {given}")

    var file = "", reports = "", warned = List<Text>()
    var pages = plain.stdout.split_text("\n\n").map(page => Text(page))
    for (number, first, second, third) in written {
      lesson = 1 + Int(number) % order.size
      words = [some(first), second, third].filter_map(word => word)
      draft = words.map(word => word.use(list, story + words))
      line = file.count("\n") + 1
      file.add("Lesson {lesson}:\n{draft.map(use => "{use.typed}!").join(" ")}\n")
      reports.add(expected_report(line, lesson, draft, order))

      if draft.all(use => use.needs.all(name => order[..lesson].flatten().has(name))) {
        sentences = draft.map(use => "{use.typed.replace("|", "")}!\n").join(" ".repeat(17))
        pages[lesson - 1] =
          pages[lesson - 1].replace("  So far", "  Story          {sentences}  So far")
      } else {
        warned.push("primer: drafts:{line}")
      }
    }

    write_file("drafts", file)
    expect run_command("check {given} --drafts drafts") == CommandResult {
      exit_code: if warned.is_empty() { 0 } else { 4 },
      stdout: reports,
      stderr: plain.stderr,
    }

    ran = run_command("lessons {given} --drafts drafts")
    expect ran.exit_code == 0 and ran.stdout == pages.join("\n\n")
    expect ran.stderr.trim_prefix(plain.stderr).lines().map(line => Text(line.cut_text(": left").0))
      == warned
  })
}

type Hyphens = List<Hyphen> where 2 <= it.size <= 4

table Hyphen | typed: Str {
  keyboard   | "-"
  typeset    | "\u{2010}"
  hard       | "\u{2011}"
}

// What comes before a dash, and after it.
table Margins | before: Str | after: Str {
  tight       | ""          | ""
  spaced      | " "         | " "
  trailing    | ""          | " "
  leading     | ". "        | ""
  quoted      | "!”"        | "“"
}

test "every command finds the words on both sides of a dash, however it's typed" (
  stems: List<Stem>,
  story: List<(Joined, Margins)>,
  hyphens: Hyphens,
) with scenarios {
  set_time_limit(120s)
  dash = hyphens.map(hyphen => hyphen.typed).join("")
  text = story.map(((word, gap)) => "{word.typed()}{gap.before}—{gap.after}").join("") + "aa"
  commands = [
    "spell letters words story",
    "order letters words story",
    "lessons letters words story --keywords --max-sentences 9999 --drafts drafts",
    "check letters words --drafts drafts",
  ]

  with_files(() => {
    write_file("letters", known_letters.join(" "))
    write_file("words", "aa\n" + stems.map(stem => stem.typed).join("\n"))
    write_file("story", text)
    write_file("drafts", "Lesson 1:\n{text}\nLesson 2:\n{text}")
    expected = commands.map(command => run_command(command))
    expect Set.of(expected[0].stdout.lines().map(line => key_of(line.cut(':').0)))
      == Set.of(story.map(((word, _)) => word.word()) + stems.map(stem => stem.word()) + ["aa"])

    typed = text.replace("—", dash)
    write_file("story", typed)
    write_file("drafts", "Lesson 1:\n{typed}\nLesson 2:\n{typed}")
    for at, command in commands {
      expect run_command(command)
        == CommandResult { ..expected[at], stdout: expected[at].stdout.replace("—", dash) }
    }
  })
}

// A word's letters, which may have an apostrophe on either side.
table Core | typed: Str | needs: Str {
  plain    | "anga"     | "a ng"
  accented | "gwá"      | "gw á"
  marked   | "án|gá"    | "á n g"
  joined   | "anga-gwá" | "a ng gw á"
}

// A saltillo is never a quote.
table Apostrophe | typed: Str {
  straight       | "'"
  opening        | "‘"
  closing        | "’"
  saltillo       | "ꞌ"
}

data Edged { before: Apostrophe?, core: Core, after: Apostrophe?, is_capital: Bool }

fn Edged.typed(self, gap: Str) -> Text {
  core = if @is_capital { unicode.upper(@core.typed) } else { @core.typed }
  "{@before?.typed else ""}{gap}{core}{gap}{@after?.typed else ""}"
}

fn Edged.has_apostrophe(self) -> Bool { @before is not none or @after is not none }

// Every apostrophe of the listed word is in the same place here.
fn Edged.shows(self, listed: Edged) -> Bool {
  @core == listed.core
    and (listed.before is none or @before is not none)
    and (listed.after is none or @after is not none)
}

fn Edged.use(self, take typed: Text, is_left_out: Bool) -> Use {
  needs = if is_left_out { "'" } else { @core.needs }
  Use { typed, word: @core.typed.replace("|", ""), needs: needs.words().map(name => Text(name)) }
}

test "every command takes an apostrophe for a quote, unless the list has the word with it" (
  list: List<Edged>,
  story: List<(Edged, Bool)>,
  seed: u32,
) with scenarios {
  told = story.map(((word, is_apart)) => {
    is_listed = list.any(line => line.has_apostrophe() and word.shows(line))
    has_saltillo = word.before == :saltillo or word.after == :saltillo
    typed = word.typed(if is_apart { "…" } else { "" })
    word.use("“{typed}!”", has_saltillo or (is_listed and not is_apart))
  })

  check_every_command(list.map(line => line.use(line.typed(""), line.has_apostrophe())), told, seed)
}

// A word, with a bit for each of its characters that's a capital.
data Cased { core: Core, capitals: u8, has_accents_apart: Bool }

fn Cased.chars(self) -> List<Char> { @core.typed.char_list() }

fn Cased.is_capital(self, at: Int) -> Bool {
  (@capitals >> at) & 1 == 1 and @chars()[at] is not '|' | '-'
}

fn Cased.capital_count(self) -> Int {
  List.filled_by(@chars().size, at => Int(@is_capital(at))).sum()
}

fn Cased.typed(self) -> Text {
  var typed = ""
  for at, c in @chars() {
    typed.push_char(if @is_capital(at) { unicode.upper_char(c) } else { c })
  }

  if @has_accents_apart { unicode.nfd(typed) } else { typed }
}

test "a word is printed in the first of its forms with the fewest capitals" (
  list: List<Cased>,
  story: List<Cased>,
) with scenarios {
  var best = Map<Core, Cased>()
  for form in list + story {
    edit known = best.get_or_insert(form.core, form)
    if form.capital_count() < known.capital_count() { known = form }
  }

  expected: List<Text> = [Text("aa")] + best.map((_, form) => form.typed().replace("|", ""))
  with_files(() => {
    write_file("letters", known_letters.join(" "))
    write_file("words", "aa\n" + list.map(form => form.typed()).join("\n"))
    write_file("story", story.map(form => "“{form.typed()}!”").join("\n\n"))
    expect run_command("spell letters words story").stdout
        .lines()
        .map(line => Text(line.cut(':').0))
      == expected

    lesson = run_command("lessons letters words story --first 9 --max-sentences 9999").stdout
    expect field(lesson, "New words").sorted() == expected.sorted()
    expect Set.of(field(lesson, "Sentences"))
      == Set.of(story.map(form => "“{form.typed()}!”".replace("|", "")))
  })
}
