// Makes up a team's files, with much that's awkward in them.
import random
import unicode
import ./alphabet { Alphabet }
import ./plain_corpus { Corpus }
import ./texts { Contents, Story, Texts }

pub data Invented { letters: Alphabet, texts: Texts }

const usual_letters = ["a", "n", "g", "ng", "á", "ŋ", "'", "aa", "g\u{303}", "a:", "ngg", "-"]
const oddities = ["|", "|", "|", "-", "x", "3", "’", "ꞌ", ".", "\u{301}", "#", "\u{feff}"]
const hyphens: List<Text> = ["-", "-", "\u{2010}", "\u{2011}"]
const openings = ["“", "\"", "(", "—", "‘", "|", ".|", "<<", "<", "„"]
const closings = [".", ".", ".", ",", "!”", "?\"", "…", ".’", "—’", "-", ".|", ">>", "—"]

const gaps = [
  "\n",
  "\n\n",
  "\r\n",
  "\r\n \r\n",
  "  ",
  "\u{a0}",
  "—",
  "--",
  "\u{2011}--",
  " - ",
  "\n\u{2003}\n",
  "\t",
]

const counts = [
  "",
  " 0",
  "\t2",
  " 1 # note",
  "  3",
  " +4",
  " 12\r",
  "\u{a0}5",
  " 7 ",
  "\n",
  " 123456789012",
]

fn pick<T: Copy>(edit rng: random.Rng, choices: [T]) -> T { choices[rng.below(choices.size)] }

// Returns one of the choices once in so many times.
fn seldom(edit rng: random.Rng, times: Int, choices: [Str], usual: Str) -> Text {
  if rng.below(times) == 0 { choices[rng.below(choices.size)] } else { usual }
}

// `size` is about how many words are listed, and how many each story has.
pub fn files(seed: Int, size: Size) -> Invented {
  var rng = random.new(seed)
  var names = rng.sample(usual_letters, 2 + rng.below(8)).map(name => Text(name))
  if rng.below(4) == 0 {
    names.extend(
      List.filled_by(
        pick(edit rng, [45, 100]),
        at => "{Char(u8('b' + at / 10))}{Char(u8('o' + at % 10))}",
      )
    )
  }

  rarity = pick(edit rng, [3, 10, 100])
  longest = pick(edit rng, [2, 4, 4, 30])
  var words = List.filled_by(1 + size, _ => {
    List
      .filled_by(1 + rng.below(longest), _ => names[rng.below(names.size)][..])
      .map(name => Text(name))
  })

  for _ in 0..size / 4 {
    joined = pick(edit rng, words) + [pick(edit rng, hyphens)] + pick(edit rng, words)
    words.insert(rng.below(words.size + 1), joined)
  }

  for _ in 0..pick(edit rng, [0, 0, size / 4]) {
    (before, after) = pick(edit rng, [(1, 0), (0, 1), (1, 1)])
    edged = List.filled(before, Text("'")) + pick(edit rng, words) + List.filled(after, Text("’"))
    words.insert(rng.below(words.size + 1), edged)
  }

  var word_list = ""
  for word in words[..rng.below(words.size + 1)] {
    written = typed(edit rng, word, rarity).replace("#", "x")

    // Such a line is a mistake, which would hide the rest. census.tests tries those.
    if written.chars.all(c => c is '|' | '-') { continue }
    word_list.add("{written}{seldom(edit rng, 3, counts, " {rng.below(5)}")}\n")
  }

  stories = List.filled_by(rng.below(4), at => {
    var text = ""
    for _ in 0..rng.below(2 * size + 1) {
      text.add(seldom(edit rng, 3 * rarity, openings, ""))
      text.add(typed(edit rng, words[rng.below(1 + rng.below(words.size))], rarity))
      text.add(seldom(edit rng, 3, closings[..if rarity < 100 { closings.size } else { 6 }], ""))
      text.add(seldom(edit rng, 5, gaps, " "))
    }

    story_of(text, "story {at}")
  })

  Invented { letters: Alphabet.parse(names.join(" ")), texts: texts_of(word_list, stories) }
}

fn typed(edit rng: random.Rng, word: [Text], rarity: Int) -> Text {
  var written = ""
  for at, name in word {
    written.add(if at == 0 and rng.below(3) == 0 { unicode.upper(name) } else { name })
    written.add(seldom(edit rng, 3 * rarity, oddities, ""))
  }

  if rng.below(rarity) == 0 { unicode.nfd(written) } else { written }
}

pub fn Invented.plain_corpus(self) -> Corpus {
  var corpus = Corpus.new(@letters, @texts.word_list())
  for story in @texts.stories { corpus.add_story(story.name, story.contents.text) }
  corpus
}

pub fn texts_of(word_list: Str, take stories: List<Story>) -> Texts {
  Texts.new(Contents.new(word_list), stories)
}

pub fn story_of(text: Str, name: Str = "") -> Story { Story { name, contents: Contents.new(text) } }
