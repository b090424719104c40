// The practice material that comes from the team's files, once the order of the letters is known.
//
// A primer prints a few hundred words and sentences, however many there are. So a survey picks out
// those that a lesson could want, and only they get their masks from the plain code.
import bitset { BitSet }
import unicode
import ./alphabet { Alphabet, Letter }
import ./census { Census }
import ./lexicon { Entry, Layout, Lexicon }
import ./passages { Sentence, Shelf }
import ./prose { Punctuation }
import ./reading
import ./survey { Survey }
import ./texts { Texts }
import ./vocabulary { Mask, Vocabulary, Word }

// The most that one lesson offers.
pub data Amounts { words: Size, sentences: Size }

// Something that a lesson can offer, once every letter in its mask has been taught.
pub data Item { text: Text, mask: Mask }

// Each list has the best practice first. A story's text is its name, and its mask is the letters
// of the lesson that completes it.
pub data Material { words: List<Item>, sentences: List<Item>, stories: List<Item> }

// Reads word by word, and keeps them all.
pub fn every_word(letters: Alphabet, texts: Texts) -> Vocabulary {
  var words = Vocabulary.parse(letters, texts.word_list)
  punctuation = Punctuation.of(letters)
  for story in texts.stories {
    punctuation.each_word(story.text.trim_prefix("\u{feff}"), (_, written) => {
      _ = words.add_use(letters, written)
    })
  }

  words
}

// Returns all that lessons of this size could offer, and how many words each lesson unlocks.
pub fn material(
  letters: Alphabet,
  texts: Texts,
  take first_census: Census,
  plan: [List<Letter>],
  amounts: Amounts,
  batch_size: Size = census.batch_size,
) -> (Material, List<Int>) {
  proved require first_census.is_for(letters)

  var counted = first_census
  layout = Layout.new(texts.size(), plan.size)
  if not layout.holds(counted.spelled_uses) {
    counted.set_all_aside(every_word(letters, texts) catch _ { panic("the census has read these") })
  }

  // No text has as many sentences as bytes, so a shelf of that capacity drops none.
  most_wanted = min(i128(amounts.sentences) * plan.size, texts.size())
  capacity = if counted.marks.any_is_loose { texts.size() } else { Size(most_wanted) }
  var shelf = Shelf.new(plan.size, texts.stories.size, capacity)
  var words = Lexicon.new(layout, plan.size, texts.line_count())
  surveyed = Survey.new(letters, counted, plan, layout)
  surveyed.run(texts, batch_size, edit words, edit shelf)
  if counted.marks.any_is_loose { shelf.merge_repeats(texts) }

  var word_counts = words.sizes()
  for lesson in surveyed.aside_lessons {
    if lesson < plan.size { word_counts[lesson] += 1 }
  }

  var stories = List<Item>()
  for at, story in texts.stories {
    taught = plan.get(shelf.story_lessons[at] else continue) else continue
    stories.push(Item { text: story.name, mask: BitSet.of(taught) })
  }

  common = words.commonest(wanted(word_counts, amounts.words))
  sentences = shelf.best(texts, amounts.sentences, sizes => wanted(sizes, amounts.sentences))
  material = Material {
    words: word_items(letters, texts, counted, common),
    sentences: sentence_items(letters, texts, counted.aside, sentences),
    stories,
  }

  (material, word_counts)
}

// Returns how many of each lesson's best items could ever be offered, given how many it has: enough
// to fill the lesson itself, and all the room that later lessons can't fill with their own.
fn wanted(sizes: [Int], room: Size) -> List<Size> {
  var counts = List.filled(sizes.size, Size(0)), spare_room = i128(0)
  for lesson, size in reverse sizes {
    counts[lesson] = Size(min(room + spare_room, 1 << 56))  // No list can be longer than that.
    spare_room += max(room - size, 0)
  }

  counts
}

// Returns the shortlisted words and those that were set aside, commonest first.
fn word_items(letters: Alphabet, texts: Texts, counted: Census, common: [Entry]) -> List<Item> {
  proved require counted.is_for(letters)

  var words = copy counted.aside
  var entries = List.filled_by(words.words.size, at => Entry {
    offset: counted.first_offsets[at],
    uses: words.words[at].uses,
  })

  var uncapitalized = Set<Text>()
  for entry in common {
    written = reading.word_at(counted.punctuation, texts, entry.offset)
    _ = words.note(letters, written)
    entries.push(entry)
    if unicode.lower(written) != written { _ = uncapitalized.add(unicode.lower(written)) }
  }

  // A word loses its capitals if it's ever written without them.
  for written in survey.find_written(letters, counted, texts, uncapitalized) {
    _ = words.note(letters, written)
  }

  List
    .filled_by(entries.size, at => Size(at))
    .sorted_by(at => (-entries[at].uses, entries[at].offset))
    .filter_map(at => item(words.words[at].text, words.words, [at]))
}

fn sentence_items(
  letters: Alphabet,
  texts: Texts,
  aside: Vocabulary,
  take sentences: List<Sentence>,
) -> List<Item> {
  punctuation = Punctuation.of(letters)
  var words = copy aside, items = List<Item>()
  for sentence in sentences.sorted_by(each => (each.rank(), each.place)) {
    var positions = List<Size>()
    punctuation.each_word(texts.slice(sentence.offset, sentence.size), (_, written) => {
      positions.push(words.note(letters, written))
    })

    if item(passages.printed(texts, sentence), words.words, positions) is some(found) {
      items.push(found)
    }
  }

  items
}

// Returns none if a word can't be spelled, or if there's nothing to read.
fn item(text: Str, words: [Word], positions: [Size]) -> Item? {
  mask = try letters_needed(words, positions)
  if mask.is_empty() { none } else { Item { text, mask } }
}

fn letters_needed(words: [Word], positions: [Size]) -> Mask? {
  require every at in positions { at < words.size }
  claim (result is none) == any at in positions { words[at].stuck_at is not none }
  claim if result is some(mask) {
    every letter: Letter {
      mask.has(letter) == any at in positions { words[at].mask.has(letter) }
    }
  }

  var mask = BitSet.new()
  for at in positions {
    if words[at].stuck_at is not none { return none }
    mask.add_all(words[at].mask)
  }

  mask
}
