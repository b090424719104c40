// The practice material that comes from the team's files, once the order of the letters is known.
//
// A primer prints a few hundred words and sentences, however many there are. So a survey picks out
// those that a lesson could want, and only they get their masks from the glossary.
import parallel
import ./alphabet { Alphabet, Letter }
import ./census { Census }
import ./entries
import ./glossary { Glossary, is_spelled, is_text_mask, is_word_mask, needs }
import ./lexicon { Entry, Layout, Lexicon }
import ./passages { Sentence, Shelf }
import ./punctuation { Punctuation }
import ./sentences
import ./survey { Survey }
import ./texts { Texts }
import ./vocabulary { Mask, Vocabulary }

// The most that one lesson offers, not counting its keywords.
pub data Amounts { words: Size, sentences: Size }

// Something that a lesson can offer, once every letter in its mask has been taught.
pub data Item { text: Text, mask: Mask }

// Each list has the best practice first. A story's text is its name, and its mask has the letters
// of all its words.
pub data Material { words: List<Item>, sentences: List<Item>, stories: List<Item> }

// Reads word by word, and keeps them all.
pub fn every_word(letters: Alphabet, texts: Texts) -> Vocabulary {
  var words = Vocabulary.parse(letters, texts.word_list())
  punctuation = Punctuation.of(letters, texts.word_list())
  for story in texts.stories {
    punctuation.each_word(story.body(), (_, written) => { _ = words.add_use(letters, written) })
  }

  words
}

// Each item's mask was worked out from its own text, or from that of the story that it names.
pub spec fn is_true_to_text(
  found: Material,
  letters: Alphabet,
  texts: Texts,
  counted: Census,
) -> Bool {
  (every item in found.words { is_word_mask(letters, counted, item.text, item.mask) })
    and (every item in found.sentences { covers(letters, counted, item.text, item.mask) })
    and every item in found.stories { is_story(letters, counted, texts, item) }
}

pub spec fn is_story(letters: Alphabet, counted: Census, texts: Texts, item: Item) -> Bool {
  any story in texts.stories {
    story.name == item.text and is_text_mask(letters, counted, story.body(), item.mask)
  }
}

pub spec fn covers(letters: Alphabet, counted: Census, text: Str, mask: Mask) -> Bool {
  is_spelled(letters, counted, text) and every letter: Letter {
    if needs(letters, counted, text, letter) { mask.has(letter) }
  }
}

// Returns all that lessons of this size could offer, and how many words each lesson unlocks.
pub fn material(
  letters: Alphabet,
  texts: Texts,
  counted: Census,
  plan: [List<Letter>],
  amounts: Amounts,
  with_keywords: Bool = false,
  batch_size: Size = census.batch_size,
) -> (Material, List<Int>) {
  proved require counted.is_for(letters)
  claim is_true_to_text(result.0, letters, texts, counted)

  layout = Layout.new(texts.size(), plan.size)
  chosen = if layout.holds(counted.spelled_uses) {
    shortlist(letters, texts, counted, plan, layout, amounts, with_keywords, batch_size)
  } else {
    var all = copy counted
    all.set_all_aside(every_word(letters, texts) catch _ { panic("the census has read these") })
    shortlist(letters, texts, all, plan, layout, amounts, with_keywords, batch_size)
  }

  glossary = Glossary.new(letters, counted)
  found = Material {
    words: chosen.words.filter_map(word => word_item(glossary, word)),
    sentences: chosen.sentences.filter_map(
      each => sentence_item(glossary, texts.slice(each.offset, each.size))
    ),
    stories: story_items(glossary, texts),
  }

  (found, chosen.word_counts)
}

fn word_item(glossary: Glossary, word: Str) -> Item? {
  claim if result is some(item) {
    is_word_mask(glossary.letters, glossary.counted, item.text, item.mask)
  }

  Item { text: word, mask: try glossary.word_mask(word) }
}

fn sentence_item(glossary: Glossary, written: Str) -> Item? {
  claim if result is some(item) {
    covers(glossary.letters, glossary.counted, item.text, item.mask)
      and (written.has(alphabet.mark)
        or is_text_mask(glossary.letters, glossary.counted, item.text, item.mask))
  }

  text = sentences.printed(written)
  var mask = try glossary.text_mask(text)

  // A loose mark can make the words as they're written differ from those that are printed.
  if written.has(alphabet.mark) { mask.add_all(try glossary.text_mask(written)) }
  Item { text, mask }
}

// Leaves out a story with a word that can't be spelled, or with nothing to read.
fn story_items(glossary: Glossary, texts: Texts) -> List<Item> {
  claim every item in result { is_story(glossary.letters, glossary.counted, texts, item) }

  masks = parallel.map(texts.stories, story => glossary.text_mask(story.body()))
  var items = List<Item>()
  for at, story in texts.stories {
    if masks[at] is some(mask) and not mask.is_empty() {
      items.push(Item { text: story.name, mask })
    }
  }

  items
}

// The best come first. A slip here could make a lesson poorer, but not harder than it should be.
data Shortlist { words: List<Text>, sentences: List<Sentence>, word_counts: List<Int> }

fn shortlist(
  letters: Alphabet,
  texts: Texts,
  counted: Census,
  plan: [List<Letter>],
  layout: Layout,
  amounts: Amounts,
  with_keywords: Bool,
  batch_size: Size,
) -> Shortlist {
  proved require counted.is_for(letters)

  // No text has as many sentences as bytes, so a shelf of that capacity drops none.
  most_wanted = min(i128(amounts.sentences) * plan.size, texts.size())
  capacity = if counted.marks.any_is_loose { texts.size() } else { Size(most_wanted) }
  var shelf = Shelf.new(plan.size, capacity)
  var words = Lexicon.new(layout, plan.size, texts.line_count())
  surveyed = Survey.new(letters, counted, plan, layout)
  surveyed.run(texts, batch_size, edit words, edit shelf)
  if counted.marks.any_is_loose { shelf.merge_repeats(texts) }

  var word_counts = words.sizes()
  for lesson in surveyed.aside_lessons {
    if lesson < plan.size { word_counts[lesson] += 1 }
  }

  var common = words.commonest(wanted(word_counts, amounts.words))
  if with_keywords {
    // Any that these add rank below all that their lessons want, so they're never picked as
    // practice.
    common = Set.of(common + surveyed.possible_keywords(words)).keys()
  }

  sentences = shelf.best(texts, amounts.sentences, sizes => wanted(sizes, amounts.sentences))
  Shortlist {
    words: best_words(letters, texts, counted, common),
    sentences: sentences.sorted_by(each => (each.rank(), each.place)),
    word_counts,
  }
}

// Returns how many of each lesson's best items could ever be offered, given how many it has: enough
// to fill the lesson itself, and all the room that later lessons can't fill with their own.
fn wanted(sizes: [Int], room: Size) -> List<Size> {
  var counts = List.filled(sizes.size, Size(0)), spare_room = i128(0)
  for lesson, size in reverse sizes {
    counts[lesson] = Size(min(room + spare_room, 1 << 56))  // No list can be longer than that.
    spare_room += max(room - size, 0)
  }

  counts
}

// Returns the shortlisted words and those that were set aside, commonest first.
fn best_words(letters: Alphabet, texts: Texts, counted: Census, common: [Entry]) -> List<Text> {
  proved require counted.is_for(letters)

  var words = copy counted.aside
  var found = List.filled_by(words.words.size, at => Entry {
    offset: counted.first_offsets[at],
    uses: words.words[at].uses,
  })

  var capitalized = Set<Text>()
  for entry in common {
    written = entries.word_at(counted.punctuation, texts, entry.offset)
    _ = words.note(letters, written)
    found.push(entry)
    if vocabulary.capital_count(written) > 0 { _ = capitalized.add(alphabet.normalize(written)) }
  }

  // A later form may have fewer capitals.
  for written in survey.find_forms(letters, counted, texts, capitalized) {
    _ = words.note(letters, written)
  }

  List
    .filled_by(found.size, at => Size(at))
    .sorted_by(at => (-found[at].uses, found[at].offset))
    .map(at => words.words[at].text)
}
