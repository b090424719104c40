// How the word list's marks reach into words with hyphens.
import random
import server/scenarios { CommandResult, run_command, write_file }
import ../main { with_files }
import ./known_words { Joined, Stem, Typing, Use, check_every_command }

test "a doubled word waits for the letters that its part is marked with" with scenarios {
  with_files(() => {
    write_file("letters", "s a n g ng i m\n")
    write_file("words", "san|ga 5\n")
    write_file("story", "Mi sanga-sanga. Mi singa.\n")
    write_file("fixed", "1: s a ng i m\n2: n g\n")
    expected = """
      Lesson 1: s a ng i m
        New words      Mi  singa
        Sentences      Mi singa.
        So far         2 words, 33.33% of all uses

      Lesson 2: n g
        New words      sanga  sanga-sanga
        More words     Mi  singa
        Sentences      Mi sanga-sanga.
                       Mi singa.
        Whole stories  story
        So far         4 words, 100.00% of all uses

      """
    expect run_command("lessons letters words story --fixed fixed")
      == CommandResult { stdout: expected }
  })
}

test "a joined word is split part by part, in the list and in a story" with scenarios {
  with_files(() => {
    write_file("letters", "s a n g ng i m\n")
    write_file("words", "sanga-sanga 2\nsan|ga 5\nsin|ga\nsa|nga-singa\nsangaim\n")
    write_file("story", "Singa-mangi i singa-sangaim.\n")
    expected = """
      sanga-sanga: s a n g a s a n g a
      sanga: s a n g a
      singa: s i n g a
      sanga-singa: s a ng a s i n g a
      sangaim: s a ng a i m
      Singa-mangi: s i n g a m a ng i
      i: i
      singa-sangaim: s i n g a s a ng a i m

      """
    expect run_command("spell letters words story") == CommandResult { stdout: expected }
  })
}

test "a joined word waits for every way that the list splits its part" with scenarios {
  with_files(() => {
    write_file("letters", "s a n g ng i m\n")
    write_file("words", "san|ga 2\nsanga 2\nsin|ga 3\n")
    write_file("story", "Mi sanga-sanga. Mi singa-singa.\n")
    write_file("fixed", "1: s a n g i m\n2: ng\n")
    expected = """
      Lesson 1: s a n g i m
        New words      singa  Mi  singa-singa
        Sentences      Mi singa-singa.
        So far         3 words, 54.54% of all uses

      Lesson 2: ng
        New words      sanga  sanga-sanga
        More words     singa  Mi  singa-singa
        Sentences      Mi sanga-sanga.
                       Mi singa-singa.
        Whole stories  story
        So far         5 words, 100.00% of all uses

      """
    expect run_command("lessons letters words story --fixed fixed")
      == CommandResult { stdout: expected }
  })
}

test "no mark carries where a letter is written with a hyphen" with scenarios {
  with_files(() => {
    write_file("letters", "s a n g ng -\n")
    write_file("words", "san|ga 5\n")
    write_file("story", "Sanga-sanga.\n")
    expected = """
      sanga: s a n g a
      Sanga-sanga: s a ng a - s a ng a

      """
    expect run_command("spell letters words story") == CommandResult { stdout: expected }
  })
}

test "every command reads a joined word by its own marks, and else by the list's" (
  stems: List<(Stem, Typing)>,
  others: List<Joined>,
  story: List<Joined>,
  seed: u32,
) with scenarios {
  set_time_limit(120s)
  var list =
    stems.map(((first, typing)) => Joined { first, second: none, third: none, typing }) + others
  var rng = random.new(seed)
  rng.shuffle(edit list)
  check_every_command(
    list.map(line => line.use(list, story)),
    story.map(word => Use { ..word.use(list, story), typed: "“{word.typed()}!”" }),
    seed,
  )
}
