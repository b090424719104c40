// Decides whether each draft is ready for its lesson, and finds what holds it back.
import bitset { BitSet }
import parallel
import ./alphabet { Alphabet, Letter }
import ./census { Census }
import ./drafts { Draft }
import ./precedents { Precedents }
import ./prose { Punctuation }
import ./schedule { Positive }
import ./texts { Texts }
import ./vocabulary { Mask, Vocabulary, Word }

pub type Assessment {
  pub readonly draft: Draft,
  pub readonly sentences: List<Text>,   // as they're printed
  pub readonly ready_from: Positive?,   // the first lesson that could have it, if there's any
  pub readonly hard_words: List<Word>,  // those that hold it back, as it first writes them
  pub readonly unused: List<Letter>,    // the lesson's own letters that no spelled word needs
}

// Both `check` and the lessons go by this.
pub fn Assessment.is_ready(self) -> Bool { @ready_from is some(first) and first <= @draft.lesson }

pub fn assess(
  letters: Alphabet,
  texts: Texts,
  counted: Census,
  plan: [List<Letter>],
  drafts: [Draft],
) -> List<Assessment> {
  proved require counted.is_for(letters)

  known = Precedents.new(letters, texts, counted, drafts)
  parallel.map(drafts, draft => {
    Assessment.new(letters, counted.punctuation, known.gather(draft), plan, draft)
  })
}

fn Assessment.new(
  letters: Alphabet,
  punctuation: Punctuation,
  gathered: Vocabulary,
  plan: [List<Letter>],
  draft: Draft,
) -> Assessment {
  require draft.lesson <= plan.size

  sentences = punctuation.sentences(draft.text).map(sentence => prose.printed(sentence))
  needs = Needs.of(
    letters,
    gathered,
    punctuation.words(draft.text),
    sentences.flat_map(sentence => punctuation.words(sentence)),
  )

  taught = BitSet.of(plan[..draft.lesson].flatten())
  Assessment {
    draft,
    ready_from: if needs.is_stuck { none } else { first_lesson_with(needs.mask, plan) },
    hard_words: needs.words.values().filter(word => not is_within(word, taught)),
    unused: plan[draft.lesson - 1].filter(letter => not needs.mask.has(letter)),
    sentences,
  }
}

fn is_within(word: Word, mask: Mask) -> Bool { word.stuck_at is none and mask.has_all(word.mask) }

type Needs {
  words: Map<Text, Word> = Map(),
  mask: Mask = BitSet.new(),  // of the words that can be spelled
  is_stuck: Bool = false,
}

fn Needs.of(letters: Alphabet, gathered: Vocabulary, written: [Str], printed: [Str]) -> Needs {
  var needs = Needs {}
  for form in written { needs.add(gathered.read(letters, form)) }

  // These are the same words, unless a loose mark makes them differ.
  for form in printed {
    word = gathered.read(letters, form)
    if not needs.is_stuck and not is_within(word, needs.mask) { needs.add(word) }
  }

  needs
}

fn Needs.add(edit self, take word: Word) {
  if word.stuck_at is none { @mask.add_all(word.mask) } else { @is_stuck = true }
  _ = @words.get_or_insert(vocabulary.key_of(word.text), word)
}

// Returns the lesson by which all of a mask's letters have been taught.
fn first_lesson_with(mask: Mask, plan: [List<Letter>]) -> Positive? {
  var taught = BitSet.new()
  for at, lesson in plan {
    taught.add_all(BitSet.of(lesson))
    if taught.has_all(mask) { return at + 1 }
  }

  none
}
