// The words and sentences that each lesson offers, and the capitals that they're printed with.
import unicode
import server/scenarios { CommandResult, run_command, write_file }
import ../main { field, fields, with_files }
import ./known_words { Core, Sound, as_typed, known_letters, on_the_page }

test "lessons prints the practice, around a fixed lesson" with scenarios {
  with_files(() => {
    write_file("story", "Mi na mama. Angi, mama!")
    write_file("fixed", "2: g\n3:")
    expected = """
      Lesson 1: a m i n
        New words      mama  mi
        Sentences      Mi na mama.
        So far         3 words, 66.66% of all uses

      Lesson 2: g
        New words      angi
        More words     na
        Sentences      Angi, mama!
        Whole stories  story
        So far         4 words, 80.95% of all uses

      Lesson 3: review
        More words     mama  angi
        Sentences      Angi, mama!
        So far         4 words, 80.95% of all uses

      Lesson 4: ng
        New words      nanga
        More words     mi
        Sentences      Mi na mama.
        So far         5 words, 100.00% of all uses

      """
    expect run_command("lessons letters words story --fixed fixed --max-words 2 --max-sentences 1")
      == CommandResult { stdout: expected }
  })
}

// Returns the words that a printed lesson offers, alone or in sentences.
fn offered_words(lesson: Str) -> List<Text> {
  fields(lesson)
    .entry_list()
    .filter(each => each.key is not "So far" | "Whole stories")
    .flat_map(each => each.value.join(" ").words().map(word => word.trim_suffix(".").lower_ascii()))
}

test "each word is first offered in the lesson that teaches its last letter" (
  sentences: List<List<(Sound, List<Sound>)>>,
  pinned: Sound,
  is_second: Bool,
) with scenarios {
  story = sentences.map(words => words.map(((first, rest)) => [first] + rest))
  words: List<List<Sound>> = story.join([]) + [[:a]]
  number = if is_second { 2 } else { 3 }
  pinned_name = if pinned == :x { "" } else { pinned.name }
  with_files(() => {
    write_file("letters", "a n g ng")
    write_file("words", "a")
    write_file("fixed", "{number}: {pinned_name}")
    write_file("story", story.map(line => line.map(word => as_typed(word)).join(" ")).join(".\n"))
    ran = run_command(
      "lessons letters words story --fixed fixed --first 1 --pace 1 --max-words 9999"
    )
    expect ran.exit_code == 0
    expect ran.stdout.contains(
      "Lesson {number}: {if pinned == :x { "review" } else { pinned_name }}\n"
    )

    var taught = List<Text>()
    for lesson in ran.stdout.split_text("\n\n") {
      title = lesson.lines()[0].cut_text(": ").1 else panic("a lesson has no title")
      if title != "review" { taught.push(title) }
      too_hard = words
        .filter(word => word.any(sound => not taught.has(sound.name)))
        .map(word => on_the_page(word))
      readable = Set.of(words.map(word => on_the_page(word)).filter(word => not too_hard.has(word)))
      expect Set.of(offered_words(lesson)) == readable
    }

    expect taught.sorted() == ["a", "g", "n", "ng"]
  })
}

test "a name isn't practised as a title shouts it" with scenarios {
  with_files(() => {
    write_file("letters", "a n i p k m\n")
    write_file("words", "na 3\n")
    write_file("story", "ANI NA PIK\n\nAni i kam. Pik i kam. Kam, pik!\n")
    write_file("fixed", "1: a n i p k m\n")
    expected = """
      Lesson 1: a n i p k m
        New words      na  pik  kam  Ani  i
        Sentences      Kam, pik!
                       ANI NA PIK
                       Ani i kam.
                       Pik i kam.
        Whole stories  story
        So far         5 words, 100.00% of all uses

      """
    expect run_command("lessons letters words story --fixed fixed")
      == CommandResult { stdout: expected }
    expect run_command("spell letters words story").stdout.lines()[1] == "Ani: a n i"
  })
}

// A word, with a bit for each of its characters that's a capital.
data Cased { core: Core, capitals: u8, has_accents_apart: Bool }

fn Cased.chars(self) -> List<Char> { @core.typed.char_list() }

fn Cased.is_capital(self, at: Int) -> Bool {
  (@capitals >> at) & 1 == 1 and @chars()[at] is not '|' | '-'
}

fn Cased.capital_count(self) -> Int {
  List.filled_by(@chars().size, at => Int(@is_capital(at))).sum()
}

fn Cased.typed(self) -> Text {
  var typed = ""
  for at, c in @chars() {
    typed.push_char(if @is_capital(at) { unicode.upper_char(c) } else { c })
  }

  if @has_accents_apart { unicode.nfd(typed) } else { typed }
}

test "a word is printed in the first of its forms with the fewest capitals" (
  list: List<Cased>,
  story: List<Cased>,
) with scenarios {
  var best = Map<Core, Cased>()
  for form in list + story {
    edit known = best.get_or_insert(form.core, form)
    if form.capital_count() < known.capital_count() { known = form }
  }

  expected: List<Text> = [Text("aa")] + best.map((_, form) => form.typed().replace("|", ""))
  with_files(() => {
    write_file("letters", known_letters.join(" "))
    write_file("words", "aa\n" + list.map(form => form.typed()).join("\n"))
    write_file("story", story.map(form => "“{form.typed()}!”").join("\n\n"))
    expect run_command("spell letters words story").stdout
        .lines()
        .map(line => Text(line.cut(':').0))
      == expected

    lesson = run_command("lessons letters words story --first 9 --max-sentences 9999").stdout
    expect field(lesson, "New words").sorted() == expected.sorted()
    expect Set.of(field(lesson, "Sentences"))
      == Set.of(story.map(form => "“{form.typed()}!”".replace("|", "")))
  })
}
