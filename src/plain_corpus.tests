// The plain way to read the files, which keeps every word and every sentence. The tests compare
// the fast one with it.
import bitset { BitSet }
import ./alphabet { Alphabet, Letter }
import ./corpus { Item, Material }
import ./keywords { Keyword }
import ./plain_prose
import ./plain_search { Weighted }
import ./vocabulary { Mask, Vocabulary, Word }

// A sentence or a story. It holds its words' positions, and gets no mask until every story has been
// read, since a later one may mark a word differently.
data Passage { text: Text, words: List<Size> }

pub type Corpus {
  pub readonly letters: Alphabet,
  word_list: Text,
  vocabulary: Vocabulary,
  sentences: Map<Text, List<Size>> = Map(),  // A sentence that's repeated is kept once.
  stories: List<Passage> = [],
}

pub fn Corpus.new(take letters: Alphabet, word_list: Str) -> Corpus {
  Corpus { vocabulary: Vocabulary.parse(letters, word_list), letters, word_list }
}

pub fn Corpus.words(self) -> [Word] { @vocabulary.words }

pub fn Corpus.add_story(edit self, name: Str, story: Str) {
  var story_words = List<Size>()
  for sentence in plain_prose.sentences(@letters, @word_list, story) {
    words = sentence.words.map(written => @vocabulary.add_use(@letters, written))
    story_words.extend(words)
    @sentences[vocabulary.without_marks(sentence.text)] = words
  }

  @stories.push(Passage { text: name, words: story_words })
}

// Returns the words that the search should try to unlock.
pub fn Corpus.weighted_words(self) -> List<Weighted> {
  @words().filter_map(word => {
    if word.stuck_at is none { Weighted { mask: word.mask, uses: word.uses } } else { none }
  })
}

pub fn Corpus.material(self) -> Material {
  words = @words()
  var commonest = List.filled_by(words.size, at => Size(at))
  commonest.sort_by_int(at => -words[at].uses)

  // Short sentences are the easiest, but one of a single word is poor practice.
  var shortest = @sentences.map((text, positions) => Passage { text, words: positions })
  shortest.sort_by(sentence => (sentence.words.size == 1, sentence.words.size))

  Material {
    words: commonest.filter_map(at => item(words[at].text, words, [at])),
    sentences: shortest.filter_map(sentence => item(sentence.text, words, sentence.words)),
    stories: @stories.filter_map(story => item(story.text, words, story.words)),
  }
}

// Returns the keywords of the last of these lessons.
pub fn Corpus.keywords(self, so_far: [List<Letter>]) -> List<Keyword> {
  taught = so_far.flatten()
  usable = @words().filter(word => {
    word.stuck_at is none
      and word.spellings.all(way => way.size > 1 and way.all(letter => taught.has(letter)))
  })

  so_far[so_far.size - 1].filter_map(letter => {
    having = usable.filter(word => word.spellings.all(way => way.has(letter)))
    beginning = having.filter(word => word.spellings.all(way => way[0] == letter))
    ranked = beginning.sorted_by(word => -word.uses) + having.sorted_by(word => -word.uses)
    Keyword { letter, word: (try ranked.first()).text }
  })
}

// Returns none if a word can't be spelled, or if there's nothing to read.
fn item(text: Str, words: [Word], positions: [Size]) -> Item? {
  mask = try letters_needed(words, positions)
  if mask.is_empty() { none } else { Item { text, mask } }
}

fn letters_needed(words: [Word], positions: [Size]) -> Mask? {
  var mask = BitSet.new()
  for at in positions {
    if words[at].stuck_at is not none { return none }
    mask.add_all(words[at].mask)
  }

  mask
}
