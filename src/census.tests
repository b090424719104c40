import bitset { BitSet }
import random
import ./fixtures { all_letters }
import ./invented { Invented, story_of, texts_of }
import ./plain_search
import ./source { Mistake }
import ./vocabulary { Word }

fn stuck(words: [Word]) -> List<(Text, Char)> {
  words.filter_map(word => word.stuck_at.map(c => (word.text, c)))
}

fn check_against_plain(files: Invented, size: Size) {
  Invented { letters, texts } = files
  corpus = files.plain_corpus()
  words = corpus.weighted_words()
  var expected = Map<List<u64>, u64>(), found = Map<List<u64>, u64>()
  for word in words {
    expected.get_or_insert(
      packing.pack(word.mask.list(), packing.in_order(letters.size())),
      0,
    ) += u64(word.uses)
  }

  (counted, masks) = count_masks(letters, texts, size)
  for shard in masks.shards {
    shard.each((mask, uses) => { found[mask] = uses })
  }

  expect found == expected and counted.spelled_uses == words.sum(word => word.uses)
  expect counted.stuck_words().filter_map(word => word.stuck_at.map(c => (word.text, c)))
    == stuck(corpus.words())

  var order = all_letters(letters.size()), rng = random.new(size)
  rng.shuffle(edit order)
  plan = order.chunks(1 + order.size / 8).map(lesson => lesson.list())
  expect rescore(letters, texts, plan, size).1 == List.filled_by(plan.size, at => {
    plain_search.readable(words, BitSet.of(plan[..at + 1].flatten()))
  })
}

test "the census agrees with reading word by word" (seed: u32, size: u8) {
  check_against_plain(invented.files(seed, size % 32), 1 + Int(size))
}

test "the census agrees with reading word by word over many blocks" {
  check_against_plain(invented.files(each(0..6), 400), batch_size)
}

test "a word may cross lanes, or be longer than a block" {
  long = "ng".repeat(each(100, 127, 128, 300, 510, 511, 512, 1500))
  margin = each("", "a", "a\na")
  texts = texts_of("{margin}{long} 2\na", [story_of("{margin} {long}, a {long}n")])
  check_against_plain(Invented { letters: Alphabet.parse("a n ng"), texts }, batch_size)
}

test "the first bad line of the list is the one that's named" {
  big = "a 9223372036854775807"
  texts = texts_of("a\n".repeat(600) + each("a b\n{big}", "{big}\na b", "a 1 2", "a -1", "|-"), [])
  expect count_masks(Alphabet.parse("a"), texts, each(7, 5000)) fails Mistake { line: 601, .. }
  expect rescore(Alphabet.parse("a"), texts, [[0]]) fails Mistake { line: 601, .. }
}

// The invented files have no mistakes. This takes any list, and expects the same verdict from both.
fn check_list(alphabet_file: Str, word_list: Str) {
  files = Invented { letters: Alphabet.parse(alphabet_file), texts: texts_of(word_list, []) }
  _ = Vocabulary.parse(files.letters, word_list) catch Mistake(mistake) {
    plan = [all_letters(files.letters.size())]
    expect count_masks(files.letters, files.texts) fails Mistake(found) and found == mistake
    expect rescore(files.letters, files.texts, plan) fails Mistake(found) and found == mistake
    return
  }

  check_against_plain(files, batch_size)
}

test "a line with only hyphens for a word is refused, even if they spell letters" {
  word_list = "mama 3\n" + each("- 2", "-", "--\t2\r\nma")
  letters = Alphabet.parse(each("a m -", "a m - --"))
  expect count_masks(letters, texts_of(word_list, [])) fails Mistake { line: 2, .. }
}

table Keystroke | typed: Str {
  letter        | "a"
  hyphen        | "-"
  other_hyphen  | "\u{2010}"
  mark          | "|"
  comment       | "#"
  stop          | "."
  digit         | "2"
  plus          | "+"
  space         | " "
  tab           | "\t"
  hard_space    | "\u{a0}"
  form_feed     | "\u{c}"
  line_return   | "\r"
  newline       | "\n"
}

// Letters may be written with what the list also uses for other things.
const awkward_alphabets = ["a", "a -", "a -- a- -a", "a 2 + ."]

test "every short line is read or refused as the plain code does it" {
  word = each(Keystroke.all).typed + each("", "-", "a")
  check_list(each(awkward_alphabets), "a 3\n{word}{each("", " 2")}")
}

test "any word list is read or refused as the plain code does it" (
  alphabet: u8,
  keystrokes: List<Keystroke>,
) {
  word_list = keystrokes.map(keystroke => keystroke.typed).join("")
  check_list(awkward_alphabets[alphabet % 4], word_list)
}

// The plain code gives the same answers ten times as slowly, so no other test here would notice.
test "only a word that a mark reaches, or that can't be spelled, leaves the fast path" {
  letters = Alphabet.parse("a n g ng á ŋ ꞌ a:")
  texts = texts_of("anga 70\nNá\t3\r\na-ŋa\nnan|ga 2\na’a: 12345678\n", [
    story_of("“Anga, ŊA\u{301} aꞌa!”\r\n\r\nNanga (a-ga) xa an. A-nanga, a-anga."),
  ])

  counted = count_masks(letters, texts).0
  order = all_letters(letters.size())
  reader = Reader.new(letters, counted.punctuation, counted.machine, order, counted.marks.words)
  var scanner = Scanner.new(reader), slow = List<Text>()
  for piece in texts.batches(batch_size, :between_words).flatten() {
    scanner.scan(
      reader,
      piece,
      edit slow,
      (_, _) => {},
      (edit kept, start, end) => kept.push(piece.text[start..end]),
    )
  }

  expect slow == ["nan|ga 2", "Nanga", "xa", "A-nanga,"]
}
