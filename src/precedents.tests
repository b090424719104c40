import ./corpus
import ./invented { Invented, story_of, texts_of }

fn as_drafts(texts: [Text]) -> List<Draft> { texts.map(text => Draft { line: 1, lesson: 1, text }) }

// Returns the letters that the first word of the first draft needs.
fn needs(word_list: Str, story: Str, written: [Text]) -> Text {
  letters = Alphabet.parse("a n g ng")
  texts = texts_of(word_list, [story_of(story)])
  counted = census.count_masks(letters, texts).0
  all = as_drafts(written)
  gathered = Precedents.new(letters, texts, counted, all).gather(all[0])
  letters.show(gathered.read(letters, counted.punctuation.first_word(written[0])).mask.list())
}

test "the list's marks hold in a draft, and in the parts of its joined words" {
  expect needs("an|ga", "", [each("Anga", "Anga-anga")]) == "a n g"
}

test "a story's marks add to a draft's unmarked word, and don't carry into a part" {
  expect needs("", "An|ga.", ["Anga"]) == "a n g ng"
  expect needs("", "An|ga.", ["Anga-anga"]) == "a ng"
}

test "a draft's marked word also waits for the way that it's read elsewhere" {
  expect needs("", "", ["An|ga"]) == "a n g"
  expect needs("anga 0", "", ["An|ga"]) == "a n g ng"
  expect needs("", "Anga.", ["An|ga"]) == "a n g ng"
}

test "a draft's marks hold all through it, and in no other draft" {
  expect needs("anga", "", ["Anga an|ga"]) == "a n g ng"
  expect needs("anga", "", ["Anga", "An|ga"]) == "a ng"
  expect needs("", "", ["An|ga", "Anga"]) == "a n g"
}

test "each word is read as it would be if its draft alone were one more story" (
  seed: u32,
  size: u8,
) {
  Invented { letters, texts: whole } = invented.files(seed, size % 24)
  stories = whole.stories.first_items(1).list()
  all = as_drafts(whole.stories[stories.size..].map(story => Text(story.body())))
  texts = texts_of(whole.word_list(), stories)
  counted = census.count_masks(letters, texts).0
  precedents = Precedents.new(letters, texts, counted, all)
  for draft in all {
    gathered = precedents.gather(draft)
    told = texts_of(whole.word_list(), stories + [story_of("\n{draft.text}")])
    expected = corpus.every_word(letters, told)
    for written in counted.punctuation.words(draft.text) {
      at = expected.position_of(key_of(written)) else panic("the story has this word")
      word = gathered.read(letters, written)
      expect word.spellings == expected.words[at].spellings
      expect word.stuck_at == expected.words[at].stuck_at
    }
  }
}
