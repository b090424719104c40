// Chooses the word that brings in each new letter, as in "m as in mama".
import bitset { BitSet }
import ./alphabet { Alphabet, Letter }
import ./census { Census }
import ./corpus { Item }
import ./glossary { ways_of }
import ./schedule { is_taught }

pub data Keyword { letter: Letter, word: Text }

// How well a word shows a letter.
type Fit = unfit | further_in | begins

// However the word is split, it has the letter, and isn't just that letter.
pub spec fn shows(ways: [List<Letter>], letter: Letter) -> Bool {
  ways.size > 0 and every way in ways { way.has(letter) and way.size > 1 }
}

spec fn begins_with(ways: [List<Letter>], letter: Letter) -> Bool {
  every way in ways { way.first() == letter }
}

spec fn would_do(
  letters: Alphabet,
  counted: Census,
  word: Item,
  so_far: [List<Letter>],
  letter: Letter,
) -> Bool {
  word.mask.has(letter)
    and shows(ways_of(letters, counted, word.text), letter)
    and every needed: Letter {
      if word.mask.has(needed) { is_taught(needed, so_far) }
    }
}

// No word that would do beats this one, by beginning with the letter or else by coming first.
spec fn is_best(
  letters: Alphabet,
  counted: Census,
  words: [Item],
  so_far: [List<Letter>],
  letter: Letter,
  at: Int,
) -> Bool {
  0 <= at < words.size
    and would_do(letters, counted, words[at], so_far, letter)
    and every other, rival in words {
      if would_do(letters, counted, rival, so_far, letter) {
        begins = begins_with(ways_of(letters, counted, words[at].text), letter)
        if begins == begins_with(ways_of(letters, counted, rival.text), letter) {
          at <= other
        } else {
          begins
        }
      }
    }
}

// Returns the keywords of the last of these lessons. `words` has the most used first.
pub fn choose(
  letters: Alphabet,
  counted: Census,
  words: [Item],
  so_far: [List<Letter>],
) -> List<Keyword> {
  require so_far.size > 0
  claim every keyword in result {
    so_far[so_far.size - 1].has(keyword.letter) and any at, word in words {
      word.text == keyword.word and is_best(letters, counted, words, so_far, keyword.letter, at)
    }
  }

  // A letter only goes without if no word would do.
  claim every letter in so_far[so_far.size - 1] {
    if any word in words { would_do(letters, counted, word, so_far, letter) } {
      any keyword in result { keyword.letter == letter }
    }
  }

  so_far[so_far.size - 1].filter_map(letter => {
    Keyword { letter, word: words[try best(letters, counted, words, so_far, letter)].text }
  })
}

// Returns the position of a letter's keyword. Like any word that's offered, it has to be readable.
fn best(
  letters: Alphabet,
  counted: Census,
  words: [Item],
  so_far: [List<Letter>],
  letter: Letter,
) -> Size? {
  claim if result is some(at) {
    is_best(letters, counted, words, so_far, letter, at)
  } else {
    every word in words { not would_do(letters, counted, word, so_far, letter) }
  }

  taught = BitSet.of(so_far.flatten())
  var fallback: Size? = none
  for at, word in words {
    invariant every passed, rival in words[..at] {
      if would_do(letters, counted, rival, so_far, letter) {
        fallback is some(first)
          and first <= passed
          and not begins_with(ways_of(letters, counted, rival.text), letter)
      }
    }

    invariant if fallback is some(first) {
      first < at and would_do(letters, counted, words[first], so_far, letter)
    }

    if not word.mask.has(letter) or not taught.has_all(word.mask) { continue }
    match fit(glossary.spellings(letters, counted, word.text), letter) {
      :begins => return at
      :further_in => if fallback is none { fallback = at }
      :unfit => {}
    }
  }

  fallback
}

// The marks aren't printed, so a word has to show the letter whichever way it's read.
fn fit(spellings: [List<Letter>], letter: Letter) -> Fit {
  claim (result != :unfit) == shows(spellings, letter)
  claim result == :unfit or (result == :begins) == begins_with(spellings, letter)

  if spellings.is_empty() or spellings.any(each => each.size < 2 or not each.has(letter)) {
    return :unfit
  }

  if spellings.all(each => each[0] == letter) { :begins } else { :further_in }
}
