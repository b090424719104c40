// The word that brings in each new letter, with --keywords.
import server/scenarios { CommandResult, run_command, write_file }
import ../main { refusal, with_files }
import ./known_words { Sound, as_typed, on_the_page }

test "each new letter gets a keyword, just under the heading" with scenarios {
  with_files(() => {
    write_file("letters", "a m p ng\n")
    write_file("words", "mama 20\nama 3\npam 4\npapa 9\npang 5\nmang 2\n")
    write_file("fixed", "1: m a\n2: p ng\n")
    stdout = """
      Lesson 1: m a
        Keywords       m as in mama
                       a as in ama
        New words      mama  ama
        So far         2 words, 53.48% of all uses

      Lesson 2: p ng
        Keywords       p as in papa
                       ng as in pang
        New words      papa  pang  pam  mang
        More words     mama  ama
        So far         6 words, 100.00% of all uses

      """
    expect run_command("lessons letters words --fixed fixed --keywords") == CommandResult { stdout }
  })
}

test "a keyword has its letter further in if no word begins with it, and may serve two letters"
    with scenarios {
  with_files(() => {
    write_file("letters", "a m k i l ng\n")
    write_file("words", "mama 30\nkam 12\nmaki 9\nika 1\nlang 6\nling 2\n")
    write_file("fixed", "1: a m\n2: k i\n3: ng l\n")
    stdout = """
      Lesson 1: a m
        Keywords       a as in mama
                       m as in mama
        New words      mama
        So far         1 word, 50.00% of all uses

      Lesson 2: k i
        Keywords       k as in kam
                       i as in ika
        New words      kam  maki  ika
        More words     mama
        So far         4 words, 86.66% of all uses

      Lesson 3: ng l
        Keywords       ng as in lang
                       l as in lang
        New words      lang  ling
        More words     kam  maki  ika  mama
        So far         6 words, 100.00% of all uses

      """
    expect run_command("lessons letters words --fixed fixed --keywords") == CommandResult { stdout }
  })
}

test "keywords count the stories too, and are printed as new words are" with scenarios {
  with_files(() => {
    write_file("letters", "a m n i p k\n")
    write_file("words", "mami 4\nMa|ma 4\nAni 2\nNANA 1\nnini 2\n")
    write_file("fixed", "1: m a n i\n2: p k\n")
    write_file("story", "Nana nana. Pipi papa kaka. Ani kam, kam.\n")
    stdout = """
      Lesson 1: m a n i
        Keywords       m as in mami
                       a as in Ani
                       n as in nana
                       i as in mami
        New words      mami  Mama  Ani  nana  nini
        Sentences      Nana nana.
        So far         5 words, 76.19% of all uses

      Lesson 2: p k
        Keywords       p as in Pipi
                       k as in kam
        New words      kam  Pipi  papa  kaka
        More words     mami  Mama  Ani  nana  nini
        Sentences      Pipi papa kaka.
                       Ani kam, kam.
                       Nana nana.
        Whole stories  story
        So far         9 words, 100.00% of all uses

      """
    expect run_command("lessons letters words story --fixed fixed --keywords")
      == CommandResult { stdout }
  })
}

test "a word of one letter is no keyword, and a letter without one has no line" with scenarios {
  with_files(() => {
    write_file("letters", "a m i o f p\n")
    write_file("words", "a 50\ni 40\nmama 5\no 9\nmi 3\npo 0\n")
    write_file("fixed", "1: a m\n2: i\n3:\n4: f p o\n")
    stdout = """
      Lesson 1: a m
        Keywords       a as in mama
                       m as in mama
        New words      a  mama
        So far         2 words, 51.40% of all uses

      Lesson 2: i
        Keywords       i as in mi
        New words      i  mi
        More words     a  mama
        So far         4 words, 91.58% of all uses

      Lesson 3: review
        More words     i  mi  a  mama
        So far         4 words, 91.58% of all uses

      Lesson 4: f p o
        Keywords       p as in po
                       o as in po
        New words      o  po
        More words     i  mi  a  mama
        So far         6 words, 100.00% of all uses

      """
    expect run_command("lessons letters words --fixed fixed --keywords") == CommandResult { stdout }
  })
}

test "keywords need no room, and a lesson without any has no label" with scenarios {
  with_files(() => {
    write_file("letters", "a m i f\n")
    write_file("words", "mama 5\ni 9\n")
    write_file("fixed", "1: m a\n2: i f\n")
    stdout = """
      Lesson 1: m a
        Keywords       m as in mama
                       a as in mama
        So far         1 word, 35.71% of all uses

      Lesson 2: i f
        So far         2 words, 100.00% of all uses

      """
    expect run_command("lessons letters words --fixed fixed --max-words 0 --keywords")
      == CommandResult { stdout }
  })
}

test "a keyword takes no other word's room or turn" with scenarios {
  with_files(() => {
    write_file("letters", "a m p k\n")
    write_file("words", "mama 9\nmam 5\nama 2\npapa 4\nkam 1\n")
    write_file("fixed", "1: m a\n2: p\n3:\n4: k\n")
    stdout = """
      Lesson 1: m a
        Keywords       m as in mama
                       a as in ama
        New words      mama  mam
        So far         3 words, 76.19% of all uses

      Lesson 2: p
        Keywords       p as in papa
        New words      papa
        More words     ama
        So far         4 words, 95.23% of all uses

      Lesson 3: review
        More words     mama  mam
        So far         4 words, 95.23% of all uses

      Lesson 4: k
        Keywords       k as in kam
        New words      kam
        More words     papa
        So far         5 words, 100.00% of all uses

      """
    expect run_command("lessons letters words --fixed fixed --max-words 2 --keywords")
      == CommandResult { stdout }
  })
}

test "a draft's words are never keywords" with scenarios {
  with_files(() => {
    write_file("letters", "a m p\n")
    write_file("words", "mama 3\nmam 2\npapa 1\n")
    write_file("fixed", "1: m a\n2: p\n")
    write_file("drafts", "Lesson 1:\nMam mam mam ama.\n\nLesson 2:\nPam pam papa.\n")
    stdout = """
      Lesson 1: m a
        Keywords       m as in mama
                       a as in mama
        New words      mama  mam
        Story          Mam mam mam ama.
        So far         2 words, 83.33% of all uses

      Lesson 2: p
        Keywords       p as in papa
        New words      papa
        More words     mama  mam
        Story          Pam pam papa.
        So far         3 words, 100.00% of all uses

      """
    expect run_command("lessons letters words --fixed fixed --drafts drafts --keywords")
      == CommandResult { stdout }
  })
}

test "only lessons takes --keywords, and with no value" with scenarios {
  with_files(() => {
    write_file("drafts", "")
    command = each("order", "spell", "check --drafts drafts")
    expect run_command("{command} letters words --keywords")
      == refusal(2, "unknown option --keywords (see --help)")
    expect run_command("lessons letters words --keywords=yes").exit_code == 2
  })
}

// Returns the word that should stand for a letter. Each line of the list has a count.
fn expected_keyword(letter: Sound, taught: [Sound], list: [(List<Sound>, Int)]) -> Text? {
  ranked = list.filter_map(((sounds, _)) => {
    lines = list.filter(line => on_the_page(line.0) == on_the_page(sounds))
    ways = lines.map(line => line.0)
    would_do =
      ways.all(way => way.size > 1 and way.has(letter) and way.all(each => taught.has(each)))
    if not would_do { return none }
    (ways.any(way => way[0] != letter), -lines.sum(line => line.1), on_the_page(sounds))
  })

  ranked.sorted_by(each => (each.0, each.1)).first()?.2
}

test "the lessons gain just the best keywords that can be read, and nothing else changes" (
  drawn: List<(Sound, Sound?, Sound?, u8)>,
  room: u8,
  first: u8,
) with scenarios {
  set_time_limit(120s)
  var list: List<(List<Sound>, Int)> = [([:a], 1)]  // A primer needs some word.
  for (sound, second, third, count) in drawn {
    list.push(([some(sound), second, third].filter_map(each => each), count % 3))
  }

  with_files(() => {
    write_file("letters", "a n g ng")
    write_file("words", list.map(((word, count)) => "{as_typed(word)} {count}").join("\n"))
    write_file("fixed", "2:")
    command = "lessons letters words --fixed fixed --first {1 + first % 4} --max-words {room % 3}"
    plain = run_command(command)
    expect plain.exit_code == 0

    var stdout = "", taught = List<Sound>()
    for line in plain.stdout.lines() {
      stdout.add("{line}\n")
      if not line.starts_with("Lesson") { continue }
      own = line.words().filter_map(name => Sound.from_name(name))
      taught.extend(own)
      var label = "Keywords"
      for letter in own {
        word = expected_keyword(letter, taught, list) else continue
        stdout.add("  {label.pad_end(15)}{letter.name} as in {word}\n")
        label = ""
      }
    }

    expect run_command("{command} --keywords") == CommandResult { ..plain, stdout }
  })
}
