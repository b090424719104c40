// Decides whether each draft is ready for its lesson, and finds what holds it back.
import bitset { BitSet }
import parallel
import ./alphabet { Alphabet, Letter }
import ./census { Census }
import ./drafts { Draft }
import ./precedents { Precedents }
import ./punctuation { Punctuation }
import ./schedule { Positive, is_taught }
import ./sentences
import ./texts { Texts }
import ./vocabulary { Mask, Vocabulary, Word }

pub type Assessment {
  pub readonly draft: Draft,
  pub readonly sentences: List<Text>,            // as they're printed
  pub readonly ready_from: Positive?,            // the first lesson that could have it
  pub readonly hard_words: List<Word>,           // what holds it back, as it's first written
  pub readonly unused: List<Letter>,             // its lesson's letters that it doesn't need
  pub readonly gathered: ProofOnly<Vocabulary>,  // its words that a mark may reach
}

// Each word of the draft, as it's written and as it's printed, has only these lessons' letters.
pub spec fn Assessment.can_be_read(
  self,
  letters: Alphabet,
  punctuation: Punctuation,
  so_far: [List<Letter>],
) -> Bool {
  are_readable(letters, @gathered, punctuation.words(@draft.text), so_far)
    and every sentence in @sentences {
      are_readable(letters, @gathered, punctuation.words(sentence), so_far)
    }
}

spec fn are_readable(
  letters: Alphabet,
  gathered: Vocabulary,
  words: [Str],
  so_far: [List<Letter>],
) -> Bool {
  every word in words {
    gathered.letters_in(letters, word) is some(found) and every letter: Letter {
      if found.has(letter) { is_taught(letter, so_far) }
    }
  }
}

// The draft can be read from the lesson that it's said to be ready in, and in none before that.
pub spec fn Assessment.is_for(
  self,
  letters: Alphabet,
  punctuation: Punctuation,
  plan: [List<Letter>],
) -> Bool {
  @draft.lesson <= plan.size and every lesson in 1..plan.size + 1 {
    @can_be_read(letters, punctuation, plan[..lesson])
      == (@ready_from is some(first) and first <= lesson)
  }
}

// Both `check` and the lessons go by this.
pub fn Assessment.is_ready(self) -> Bool { @ready_from is some(first) and first <= @draft.lesson }

pub fn assess(
  letters: Alphabet,
  texts: Texts,
  counted: Census,
  plan: [List<Letter>],
  drafts: [Draft],
) -> List<Assessment> {
  proved require counted.is_for(letters)
  claim result.size == drafts.size and every at, each in result {
    each.draft == drafts[at] and each.is_for(letters, counted.punctuation, plan)
  }

  known = Precedents.new(letters, texts, counted, drafts)
  parallel.map(drafts, draft => {
    Assessment.new(letters, counted.punctuation, known.gather(draft), plan, draft)
  })
}

fn Assessment.new(
  letters: Alphabet,
  punctuation: Punctuation,
  gathered: Vocabulary,
  plan: [List<Letter>],
  draft: Draft,
) -> Assessment {
  require draft.lesson <= plan.size
  claim result.draft == draft and result.is_for(letters, punctuation, plan)

  printed = sentences.split(punctuation, draft.text).map(sentence => sentences.printed(sentence))
  needs = Needs.of(
    letters,
    gathered,
    punctuation.words(draft.text),
    printed.flat_map(sentence => punctuation.words(sentence)),
  )

  taught = BitSet.of(plan[..draft.lesson].flatten())
  Assessment {
    draft,
    ready_from: if needs.is_stuck { none } else { first_lesson_with(needs.mask, plan) },
    hard_words: needs.words.values().filter(word => not is_within(word, taught)),
    unused: plan[draft.lesson - 1].filter(letter => not needs.mask.has(letter)),
    sentences: printed,
    gathered: proof_only(gathered),
  }
}

fn is_within(word: Word, mask: Mask) -> Bool { word.stuck_at is none and mask.has_all(word.mask) }

type Needs {
  words: Map<Text, Word> = Map(),
  mask: Mask = BitSet.new(),  // of the words that can be spelled
  is_stuck: Bool = false,
}

spec fn Needs.is_of(
  self,
  letters: Alphabet,
  gathered: Vocabulary,
  written: [Str],
  printed: [Str],
) -> Bool {
  @is_stuck
      == (any_is_stuck(letters, gathered, written) or any_is_stuck(letters, gathered, printed))
    and (@is_stuck or every letter: Letter {
      @mask.has(letter)
        == (any_needs(letters, gathered, written, letter)
          or any_needs(letters, gathered, printed, letter))
    })
}

spec fn any_is_stuck(letters: Alphabet, gathered: Vocabulary, words: [Str]) -> Bool {
  any word in words { gathered.letters_in(letters, word) is none }
}

spec fn any_needs(letters: Alphabet, gathered: Vocabulary, words: [Str], letter: Letter) -> Bool {
  any word in words {
    gathered.letters_in(letters, word) is some(found) and found.has(letter)
  }
}

fn Needs.of(letters: Alphabet, gathered: Vocabulary, written: [Str], printed: [Str]) -> Needs {
  claim result.is_of(letters, gathered, written, printed)

  var needs = Needs {}
  for done, form in written {
    invariant needs.is_of(letters, gathered, written[..done], [])

    needs.add(gathered.read(letters, form))
  }

  // These are the same words, unless a loose mark makes them differ.
  for done, form in printed {
    invariant needs.is_of(letters, gathered, written, printed[..done])

    word = gathered.read(letters, form)
    if not needs.is_stuck and not is_within(word, needs.mask) { needs.add(word) }
  }

  needs
}

fn Needs.add(edit self, take word: Word) {
  if word.stuck_at is none { @mask.add_all(word.mask) } else { @is_stuck = true }
  _ = @words.get_or_insert(vocabulary.key_of(word.text), word)
}

// Returns the lesson by which all of a mask's letters have been taught.
fn first_lesson_with(mask: Mask, plan: [List<Letter>]) -> Positive? {
  claim every count in 1..plan.size + 1 {
    is_all_taught(mask, plan[..count]) == (result is some(first) and first <= count)
  }

  var taught = BitSet.new()
  for at, lesson in plan {
    invariant every letter: Letter { taught.has(letter) == is_taught(letter, plan[..at]) }

    taught.add_all(BitSet.of(lesson))
    if taught.has_all(mask) { return at + 1 }
  }

  none
}

spec fn is_all_taught(mask: Mask, so_far: [List<Letter>]) -> Bool {
  every letter: Letter {
    if mask.has(letter) { is_taught(letter, so_far) }
  }
}
