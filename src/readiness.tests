import random
import ./fixtures { all_letters }
import ./glossary { Glossary }
import ./invented { Invented, story_of, texts_of }
import ./plain_prose

// Reads a draft as one more story. Returns the letters of all that it writes and all that it
// prints.
fn mask_as_story(letters: Alphabet, texts: Texts, text: Str, sentences: [Text]) -> Mask? {
  told = texts_of(texts.word_list(), texts.stories + [story_of("\n{text}")])
  counted = census.count_masks(letters, told).0
  glossary = Glossary.new(letters, counted)
  var mask = try glossary.text_mask(text)
  for sentence in sentences { mask.add_all(try glossary.text_mask(sentence)) }
  mask
}

test "a draft is ready as soon as a story of the same text could be read, and no sooner" (
  seed: u32,
  size: u8,
) {
  Invented { letters, texts: whole } = invented.files(seed, size % 12)
  texts = texts_of(whole.word_list(), whole.stories.first_items(1).list())
  counted = census.count_masks(letters, texts).0
  var rng = random.new(seed), order = all_letters(letters.size())
  rng.shuffle(edit order)
  plan = order.map(letter => [letter].list())

  // Short drafts are likelier to be ready.
  var written = List<Draft>()
  for line in whole.stories[texts.stories.size..].flat_map(story => story.contents.text.lines()) {
    if counted.punctuation.first_word(line).is_empty() { continue }
    written.push(Draft { line: 1, lesson: 1 + rng.below(plan.size), text: line })
  }

  for assessed in assess(letters, texts, counted, plan, written) {
    Draft { text, lesson, .. } = assessed.draft
    sentences = plain_prose.sentences(letters, texts.word_list(), text)
      .map(each => each.text.replace("|", ""))
    expect assessed.sentences == sentences

    last = mask_as_story(letters, texts, text, sentences)
      .map(mask => order.find_last_where(letter => mask.has(letter)) else panic("it has a word"))
    expect assessed.ready_from.map(first => first - 1) == last.map(at => Int(at))
    expect assessed.is_ready() == (last is some(at) and at < lesson)
    expect assessed.is_ready() == assessed.hard_words.is_empty()
  }
}
