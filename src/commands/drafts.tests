// What `check` says of the team's drafts, and which of them the lessons print.
import server/scenarios { CommandResult, run_command, write_file }
import ../main { refusal, warning_of, with_files }
import ./known_words { Joined, Stem, Use, known_letters }

// The word list and the lessons that most of the tests of drafts share.
fn with_three_lessons(scene: fn()) {
  with_files(() => {
    write_file("letters", "a i m n p k\n")
    write_file("words", "mama 9\nna 6\ni 5\npapa 4\nkam 3\npik 2\n")
    write_file("fixed", "1: a i n m\n2: p\n3: k\n")
    scene()
  })
}

test "check says whether each draft is ready, and what holds it back" with scenarios {
  with_three_lessons(() => {
    write_file(
      "drafts",
      "Lesson 2:\nMama na papa.\n\nLesson 1:\nPik i, pik i.\n\nLesson 3:\nMama i kam. 2 pik i kam.\n",
    )
    stdout = """
      Line 1, lesson 2: ready
      Line 4, lesson 1: not until lesson 3
        Pik: p in lesson 2, k in lesson 3
        unused new letters: a n m
      Line 7, lesson 3: never ready
        2: (no letter matches at 2, U+0032)

      """
    expect run_command("check letters words --fixed fixed --drafts drafts")
      == CommandResult { exit_code: 4, stdout }
  })
}

test "a draft may be for a review, and be ready without its lesson's letters" with scenarios {
  with_three_lessons(() => {
    write_file("fixed", "1: a m\n2: p n\n3:\n4: k i\n")
    write_file(
      "drafts",
      "\n  Lesson 3:  \nMama na papa\nLesson 2:\nMama, mama!\nLesson 4:\nMama na papa i kam.\n",
    )
    stdout = """
      Line 2, lesson 3: ready
      Line 4, lesson 2: ready
        unused new letters: p n
      Line 6, lesson 4: ready

      """
    expect run_command("check letters words --fixed fixed --drafts drafts")
      == CommandResult { stdout }
  })
}

test "marks, hyphens and apostrophes count in a draft as they do in a story" with scenarios {
  with_files(() => {
    write_file("letters", "s a n g ng i m k\n")
    write_file("words", "san|ga 5\nmama' 2\nmi 3\n")
    write_file("story", "Mi man|gi.\n")
    write_file("fixed", "1: s a ng i m\n2: g n\n3: k\n")
    write_file(
      "drafts",
      "Lesson 1:\nMi Sanga-sanga. Mi mangi. Mi sin|ga.\nLesson 1:\nMi singa.\nLesson 1:\nMama’ i kam. Kikim mi.\n",
    )
    stdout = """
      Line 1, lesson 1: not until lesson 2
        Sanga-sanga: g in lesson 2, n in lesson 2
        mangi: g in lesson 2, n in lesson 2
        singa: g in lesson 2, n in lesson 2
      Line 3, lesson 1: ready
      Line 5, lesson 1: never ready
        Mama’: (no letter matches at ', U+0027)
        kam: k in lesson 3
        Kikim: k in lesson 3
        unused new letters: s ng

      """
    expect run_command("check letters words story --fixed fixed --drafts drafts")
      == CommandResult { exit_code: 4, stdout, stderr: warning_of("mama'") }
  })
}

test "a draft's uses don't sway the order that it's checked against" with scenarios {
  with_files(() => {
    write_file("letters", "a k p m\n")
    write_file("words", "ma 5\npa 3\nka 1\n")
    write_file("fixed", "1: a m\n")
    write_file("drafts", "Lesson 1:\nKa ka ka ka ka ka ka ka ka ka.\nLesson 2:\nMama, papa.\n")
    stdout = """
      Line 1, lesson 1: not until lesson 3
        Ka: k in lesson 3
        unused new letters: m
      Line 3, lesson 2: ready

      """
    expect run_command("check letters words --fixed fixed --pace 1 --drafts drafts")
      == CommandResult { exit_code: 4, stdout }
  })
}

test "a mistake in the drafts is named, and nothing is printed" with scenarios {
  with_three_lessons(() => {
    command = "{each("check", "lessons")} letters words --fixed fixed --drafts drafts"
    expect run_command(command) == refusal(2, "drafts: no such file or folder")
    write_file("drafts", "Lesson 1:\nMama.\nLesson 4:\nPik i kam.\n")
    expect run_command(command)
      == refusal(1, "drafts:3: there's no lesson 4 in a primer of 3 lessons")
    write_file("drafts", "Lesson 1:\nMama.\n\nLesson 2:\n\nLesson 3:\nPik i kam.\n")
    expect run_command(command) == refusal(1, "drafts:4: this draft has no words")
    write_file("drafts", "\u{feff}\r\nMama.\rLesson 1:\rMama.")
    expect run_command(command)
      == refusal(1, "drafts:2: expected a heading such as Lesson 3: before any text")
  })
}

test "check needs one file of drafts, which may be empty" with scenarios {
  with_files(() => {
    write_file("drafts", "")
    expect run_command("check letters words --drafts drafts") == CommandResult {}
    expect run_command("check letters words").exit_code == 2
    expect run_command("check letters words --drafts drafts --drafts drafts").exit_code == 2
  })
}

test "a loose mark can't make a draft easier, as it's written or as it's printed" with scenarios {
  with_files(() => {
    write_file("words", "mi\nan|g")
    write_file("fixed", "1: a m i ng\n2: n g")
    write_file("drafts", "Lesson 1:\nMi a|ng-|\nLesson 1:\nMi an|g-|\nLesson 1:\nMi ang,| a")
    stdout = """
      Line 1, lesson 1: not until lesson 2
        ang: n in lesson 2, g in lesson 2
      Line 3, lesson 1: not until lesson 2
        ang-: n in lesson 2, g in lesson 2
        unused new letters: ng
      Line 5, lesson 1: never ready
        ang,: (no letter matches at ,, U+002C)
        unused new letters: ng

      """
    expect run_command("check letters words --fixed fixed --drafts drafts")
      == CommandResult { exit_code: 4, stdout }
  })
}

test "check doesn't print a draft's control characters" with scenarios {
  with_files(() => {
    write_file("drafts", "Lesson 1:\nm\u{1b}i")
    ran = run_command("check letters words --drafts drafts")
    expect ran.stdout.contains("U+001B") and not ran.stdout.has(0x1b)
  })
}

test "lessons prints each ready draft whole, and warns of the others" with scenarios {
  with_three_lessons(() => {
    write_file("story", "Mama i kam. Mi na papa.\n")
    written = """
      Lesson 2:
      Mama na papa. Papa, papa!
      Mama na
      papa.

      Lesson 1:
      Mama i nam. Pik i kam.

      Lesson 1:
      Mama na A|ni
      Lesson 2:
      “Papa! Papa!” Ani i nap.
      Lesson 3:
      Pik i kam.

      """
    write_file("drafts", written)
    stdout = """
      Lesson 1: a i n m
        New words      mama  na  i  Mi
        Story          Mama na Ani
        So far         4 words, 68.57% of all uses

      Lesson 2: p
        New words      papa
        More words     mama  na  i  Mi
        Sentences      Mi na papa.
        Story          Mama na papa.
                       Papa, papa!
                       Mama na papa.
        Story          “Papa! Papa!”
                       Ani i nap.
        So far         5 words, 82.85% of all uses

      Lesson 3: k
        New words      kam  pik
        More words     papa  mama  na  i  Mi
        Sentences      Mama i kam.
        Whole stories  story
        Story          Pik i kam.
        So far         7 words, 100.00% of all uses

      """
    stderr = "primer: drafts:6: left out this draft for lesson 1: not until lesson 3\n"
    expect run_command(
      "lessons letters words story --fixed fixed --max-sentences 1 --drafts drafts"
    ) == CommandResult { stdout, stderr }
  })
}

test "a draft's mark isn't printed, and doesn't reach another draft or the list" with scenarios {
  with_files(() => {
    write_file("letters", "s a n g ng i m\n")
    write_file("words", "singa 4\nmi 2\n")
    write_file("fixed", "1: s a ng i m\n2: n g\n")
    write_file("drafts", "Lesson 2:\nMi sin|ga.\nLesson 1:\nMi singa.\n")
    stdout = """
      Lesson 1: s a ng i m
        New words      singa  mi
        Story          Mi singa.
        So far         2 words, 100.00% of all uses

      Lesson 2: n g
        More words     singa  mi
        Story          Mi singa.
        So far         2 words, 100.00% of all uses

      """
    expect run_command("lessons letters words --fixed fixed --drafts drafts")
      == CommandResult { stdout }
  })
}

// Returns what `check` should say of a draft whose words are known.
fn expected_report(line: Int, lesson: Int, draft: [Use], order: [List<Text>]) -> Text {
  later =
    List.filled_by(order.size, at => order[at].map(name => (name, at + 1)))[lesson..].flatten()
  spelled = draft.filter(use => not use.needs.has("w"))
  var details = "", seen = Set<Text>(), last = lesson
  for use in draft {
    if not seen.add(use.word) { continue }
    untaught = later.filter(((name, _)) => use.needs.has(name))
    last = max(last, untaught.last()?.1 else lesson)
    reason: Text = if spelled.has(use) {
      untaught.map(((name, number)) => "{name} in lesson {number}").join(", ")
    } else {
      "(no letter matches at w, U+0077)"
    }

    if not reason.is_empty() { details.add("  {use.typed.replace("|", "")}: {reason}\n") }
  }

  unused = order[lesson - 1].filter(name => not spelled.any(use => use.needs.has(name)))
  if not unused.is_empty() { details.add("  unused new letters: {unused.join(" ")}\n") }
  verdict: Text = if spelled.size < draft.size {
    "never ready"
  } else if last > lesson {
    "not until lesson {last}"
  } else {
    "ready"
  }

  "Line {line}, lesson {lesson}: {verdict}\n{details}"
}

// Returns the names of each lesson's letters.
fn order_in(scores: Str) -> List<List<Text>> {
  scores.lines().filter_map(line => {
    names = try line.cut('#').0.cut(':').1
    names.words().map(name => Text(name))
  })
}

test "the lessons gain just the drafts that check calls ready, and nothing else changes" (
  stems: List<Stem>,
  story: List<Joined>,
  written: List<(u8, Joined, Joined?, Joined?)>,
  pinned: u8,
) with scenarios {
  set_time_limit(120s)
  list = stems.map(first => Joined { first, second: none, third: none, typing: :plain })
  with_files(() => {
    write_file("letters", known_letters.join(" "))
    write_file("words", "aa\n" + list.map(line => line.typed()).join("\n"))
    write_file("story", story.map(word => word.typed()).join(" "))
    write_file("fixed", "2: {known_letters[pinned % 6]}\n3:")
    given = "letters words story --fixed fixed --first 2"
    order = order_in(run_command("order {given}").stdout)
    plain = run_command("lessons {given}")

    var file = "", reports = "", warned = List<Text>()
    var pages = plain.stdout.split_text("\n\n").map(page => Text(page))
    for (number, first, second, third) in written {
      lesson = 1 + Int(number) % order.size
      words = [some(first), second, third].filter_map(word => word)
      draft = words.map(word => word.use(list, story + words))
      line = file.count("\n") + 1
      file.add("Lesson {lesson}:\n{draft.map(use => "{use.typed}!").join(" ")}\n")
      reports.add(expected_report(line, lesson, draft, order))

      if draft.all(use => use.needs.all(name => order[..lesson].flatten().has(name))) {
        sentences = draft.map(use => "{use.typed.replace("|", "")}!\n").join(" ".repeat(17))
        pages[lesson - 1] =
          pages[lesson - 1].replace("  So far", "  Story          {sentences}  So far")
      } else {
        warned.push("primer: drafts:{line}")
      }
    }

    write_file("drafts", file)
    expect run_command("check {given} --drafts drafts") == CommandResult {
      exit_code: if warned.is_empty() { 0 } else { 4 },
      stdout: reports,
      stderr: plain.stderr,
    }

    ran = run_command("lessons {given} --drafts drafts")
    expect ran.exit_code == 0 and ran.stdout == pages.join("\n\n")
    expect ran.stderr.trim_prefix(plain.stderr).lines().map(line => Text(line.cut_text(": left").0))
      == warned
  })
}
