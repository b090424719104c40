import bitset { BitSet }
import random
import unicode
import ./fixtures { all_letters }
import ./invented { Invented, story_of, texts_of }
import ./keywords
import ./practice { Lesson }

// Teaches a letter a lesson, with room for everything.
fn material_of(word_list: Str, stories: [Str], alphabet_file: Str = "a i m n g ng") -> Material {
  letters = Alphabet.parse(alphabet_file)
  files =
    texts_of(word_list, List.filled_by(stories.size, at => story_of(stories[at], "story {at + 1}")))

  plan = all_letters(letters.size()).map(letter => [letter].list())
  material(letters, files, census.count_masks(letters, files).0, plan, Amounts {
    words: 99,
    sentences: 99,
  }).0
}

fn shown(items: [Item]) -> Text { items.map(each_item => each_item.text).join("/") }

test "words come commonest first, counting the list and the stories together" {
  expect shown(material_of("mi\nmama 3\nna 2", ["Na ami na."]).words) == "na/mama/mi/ami"
}

test "a name keeps its capital" {
  expect shown(material_of("", ["Mama na Ani. Mi mama."]).words) == "mama/na/Ani/Mi"
}

test "a word that's also written small loses its capital, however its apostrophe is typed" {
  expect shown(material_of("", ["Ma’a mi.", "mi ma'a."], "a i m '").words) == "ma'a/mi"
}

test "sentences come shortest first, once each and without marks" {
  expect shown(material_of("", ["Mi! Mi na mama. An|gi mi.", "Angi mi."]).sentences)
    == "Angi mi./Mi na mama./Mi!"
}

test "a mark in the word list holds in the stories" {
  expect material_of("an|gi", ["Angi ma."]).sentences[0].mask.list() == [0, 1, 2, 3, 4]
}

test "a mark in a later story reaches an earlier one" {
  material = material_of("", ["Angi.", "An|gi ma."], "a i m ng n g")
  expect material.sentences[1].mask.list() == [0, 1, 3, 4, 5]
  expect material.stories[0].mask.list() == [0, 1, 3, 4, 5]
}

test "what can't be spelled is left out, with its sentence and its story" {
  material = material_of("taim", ["Mi na. Mi 3.", "Mama.", ""])
  expect shown(material.words) == "Mi/na/Mama"
  expect shown(material.sentences) == "Mi na./Mama."
  expect shown(material.stories) == "story 2"
}

test "a loose mark can't make a sentence easier, as it's written or as it's printed" {
  expect material_of("", ["Mi an|g-|"]).sentences[0].mask.list() == [0, 1, 2, 3, 4, 5]
  expect material_of("an|g", ["Mi a|ng-|"]).sentences[0].mask.list() == [0, 1, 2, 3, 4, 5]
  expect material_of("an|g", ["Mi ang-|"]).sentences[0].mask.list() == [0, 1, 2, 3, 4]
}

test "a lone dash is never offered as a word" {
  expect shown(material_of("", ["An- - a."], "a n-").words) == "An-/a"
  files = texts_of("", [story_of("An- - a.")])
  expect census.count_masks(Alphabet.parse("a n-"), files).0.spelled_uses == 2
}

test "of sentences that print alike, the last one's words count, in the first one's place" {
  expect shown(material_of("", ["Mi na,| ma. Na mi ma. Mi na, ma."]).sentences)
    == "Mi na, ma./Na mi ma."
  expect shown(material_of("", ["Mi na, ma. Na mi ma. Mi na,| ma."]).sentences) == "Na mi ma."
}

fn printed(lesson: Lesson) -> List<Text> {
  [lesson.words, lesson.sentences, lesson.stories].flat_map(picks => [
    shown(picks.fresh),
    shown(picks.earlier),
  ])
}

fn check_against_plain(files: Invented, seed: Int, batch_size: Size) {
  Invented { letters, texts } = files
  var rng = random.new(seed), order = all_letters(letters.size())
  rng.shuffle(edit order)
  var plan = order.chunks(1 + order.size / 6).map(lesson => lesson.list())
  for _ in 0..rng.below(3) { plan.insert(rng.below(plan.size + 1), []) }
  amounts = Amounts {
    words: [0, 1, 3, 1 << 56][rng.below(4)],
    sentences: [0, 1, 2, 1 << 56][rng.below(4)],
  }

  everything = files.plain_corpus().material()
  counted = census.count_masks(letters, texts).0
  (shortlist, unlocked) = material(letters, texts, counted, plan, amounts, batch_size: batch_size)
  expect practice.lessons(shortlist, plan, amounts).map(lesson => printed(lesson))
    == practice.lessons(everything, plan, amounts).map(lesson => printed(lesson))
  expect shortlist.stories == everything.stories
  for at in 0..plan.size {
    taught = BitSet.of(plan[..at + 1].flatten())
    expect unlocked[..at + 1].sum() == everything.words.count(word => taught.has_all(word.mask))
  }

  // Asking for keywords finds them, and changes nothing else.
  (longer, also_unlocked) =
    material(letters, texts, counted, plan, amounts, with_keywords: true, batch_size: batch_size)
  expect practice.lessons(longer, plan, amounts) == practice.lessons(shortlist, plan, amounts)
  expect also_unlocked == unlocked
  plain = files.plain_corpus()
  for at in 0..plan.size {
    expect keywords.choose(letters, counted, longer.words, plan[..=at])
      == plain.keywords(plan[..=at])
  }
}

test "no word is offered with a capital if it's ever written without one" (seed: u32) {
  Invented { letters, texts } = invented.files(seed, 12)
  punctuation = Punctuation.of(letters, texts.word_list())
  var small = Set<Text>()
  for story in texts.stories {
    for word in punctuation.words(story.body()) {
      if not word.chars.any(c => unicode.is_upper(c)) { _ = small.add(vocabulary.key_of(word)) }
    }
  }

  plan = [all_letters(letters.size())]
  counted = census.count_masks(letters, texts).0
  (offered, _) = material(letters, texts, counted, plan, Amounts { words: 999, sentences: 0 })
  names = offered.words.filter(word => word.text.chars.any(c => unicode.is_upper(c)))
  expect shown(names.filter(name => small.has(vocabulary.key_of(name.text)))) == ""
}

test "the shortlist gives the same lessons as all of the material would" (seed: u32, size: u8) {
  files = invented.files(seed, size % 32)
  check_against_plain(files, seed, 1 + Int(size))
  expect every_word(files.letters, files.texts).words == files.plain_corpus().words()
}

test "the shortlist gives the same lessons as all of the material over many blocks" {
  seed = each(0..6)
  check_against_plain(invented.files(seed, 400), seed, 1000)
}

test "the shortlist gives the same lessons with so many sentences that some are dropped" {
  var rng = random.new(1), story = ""
  for left in reverse 0..4000 {
    for _ in 0..=rng.below(2) + left / 1500 {
      story.add(["a ", "ana ", "an ", "aa "][rng.below(4)])
    }

    story.add("\n\n")
  }

  texts = texts_of("", [story_of(story)])
  check_against_plain(Invented { letters: Alphabet.parse("a n"), texts }, each(0..6), 2000)
}

test "a sentence that's just one word shorter is still found after others have been dropped" {
  var story = ""
  for at in 0..1500 { story.add("{"a".repeat(1 + at % 40)} a a.\n\n") }
  texts = texts_of("", [story_of(story + "A a.")])
  letters = Alphabet.parse("a")
  counted = census.count_masks(letters, texts).0
  (shortlist, _) =
    material(letters, texts, counted, [[0]], Amounts { words: 0, sentences: 2 }, batch_size: 200)
  expect shown(shortlist.sentences) == "A a./a a a."
}

test "the shortlist is right with counts too large for a lexicon" {
  texts = texts_of("an 4611686018427387904\nna 5", [story_of("Aa an. Ana na aa x.")])
  check_against_plain(Invented { letters: Alphabet.parse("a n"), texts }, each(0..8), 4)
}

test "a story's mask is right past the letters that are skimmed" {
  names = List.filled_by(130, at => "{Char(u8('b' + at / 10))}{Char(u8('p' + at % 10))}")
  story = [63, 64, 127, 128, 129].map(at => "{names[0]}{names[at]}").join(" ")
  expect material_of("", [story], names.join(" ")).stories[0].mask.list()
    == [0, 63, 64, 127, 128, 129]
}
