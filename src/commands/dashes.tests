// Two or more hyphens in a row, which are a dash in a story or a draft.
import server/scenarios { CommandResult, run_command, write_file }
import ../main { with_files }
import ../vocabulary { key_of }
import ./known_words { Joined, Stem, known_letters }

test "two hyphens in a story are a dash, and one still joins" with scenarios {
  with_files(() => {
    write_file("letters", "a e i o m n g k\n")
    write_file("words", "mama 3\n")
    write_file("story", "Em i kam--Ani i go. Mama---mama-mama i kam.\n")
    write_file("fixed", "1: a i m k\n2: e o n g\n")
    stdout = """
      Lesson 1: a i m k
        Keywords       a as in mama
                       m as in mama
                       k as in kam
        New words      mama  i  kam  mama-mama
        Sentences      Mama---mama-mama i kam.
        So far         4 words, 76.92% of all uses

      Lesson 2: e o n g
        Keywords       e as in Em
                       o as in go
                       n as in Ani
                       g as in go
        New words      Em  Ani  go
        More words     mama  i  kam  mama-mama
        Sentences      Em i kam--Ani i go.
                       Mama---mama-mama i kam.
        Whole stories  story
        So far         7 words, 100.00% of all uses

      """
    expect run_command("lessons letters words story --fixed fixed --keywords")
      == CommandResult { stdout }
  })
}

test "two hyphens in a draft are a dash" with scenarios {
  with_files(() => {
    write_file("letters", "a m k\n")
    write_file("words", "mama 9\nkam 1\n")
    write_file("fixed", "# none fixed yet\n")
    write_file("drafts", "Lesson 1:\nMama--kam--mama.\n")
    stdout = "Line 1, lesson 1: not until lesson 2\n  kam: k in lesson 2\n"
    expect run_command("check letters words --fixed fixed --drafts drafts --first 2")
      == CommandResult { exit_code: 4, stdout }
  })
}

test "two hyphens are no dash in the word list, or where a letter is written with a hyphen"
    with scenarios {
  with_files(() => {
    write_file("letters", "a i m n k -\n")
    write_file("words", "mama\n")
    write_file("story", "Mama i kam--Ani i kam.\n")
    expect run_command("spell letters words story").stdout
      == "mama: m a m a\ni: i\nkam--Ani: k a m - - a n i\nkam: k a m\n"

    write_file("letters", "a i m n k\n")
    write_file("words", "kam--ani 9\n")
    expect run_command("lessons letters words story --first 5").stdout.lines()[1]
      == "  New words      kam--ani  i  kam  Mama  Ani"
  })
}

type Hyphens = List<Hyphen> where 2 <= it.size <= 4

table Hyphen | typed: Str {
  keyboard   | "-"
  typeset    | "\u{2010}"
  hard       | "\u{2011}"
}

// What comes before a dash, and after it.
table Margins | before: Str | after: Str {
  tight       | ""          | ""
  spaced      | " "         | " "
  trailing    | ""          | " "
  leading     | ". "        | ""
  quoted      | "!”"        | "“"
}

test "every command finds the words on both sides of a dash, however it's typed" (
  stems: List<Stem>,
  story: List<(Joined, Margins)>,
  hyphens: Hyphens,
) with scenarios {
  set_time_limit(120s)
  dash = hyphens.map(hyphen => hyphen.typed).join("")
  text = story.map(((word, gap)) => "{word.typed()}{gap.before}—{gap.after}").join("") + "aa"
  commands = [
    "spell letters words story",
    "order letters words story",
    "lessons letters words story --keywords --max-sentences 9999 --drafts drafts",
    "check letters words --drafts drafts",
  ]

  with_files(() => {
    write_file("letters", known_letters.join(" "))
    write_file("words", "aa\n" + stems.map(stem => stem.typed).join("\n"))
    write_file("story", text)
    write_file("drafts", "Lesson 1:\n{text}\nLesson 2:\n{text}")
    expected = commands.map(command => run_command(command))
    expect Set.of(expected[0].stdout.lines().map(line => key_of(line.cut(':').0)))
      == Set.of(story.map(((word, _)) => word.word()) + stems.map(stem => stem.word()) + ["aa"])

    typed = text.replace("—", dash)
    write_file("story", typed)
    write_file("drafts", "Lesson 1:\n{typed}\nLesson 2:\n{typed}")
    for at, command in commands {
      expect run_command(command)
        == CommandResult { ..expected[at], stdout: expected[at].stdout.replace("—", dash) }
    }
  })
}
