// Chooses the word that brings in each new letter, as in "m as in mama".
import bitset { BitSet }
import ./alphabet { Alphabet, Letter }
import ./census { Census }
import ./corpus { Item }
import ./glossary
import ./vocabulary { Mask }

pub data Keyword { letter: Letter, word: Text }

// How well a word shows a letter.
type Fit = unfit | further_in | begins

// Returns the keywords of the last of these lessons. `words` has the most used first.
pub fn choose(
  letters: Alphabet,
  counted: Census,
  words: [Item],
  so_far: [List<Letter>],
) -> List<Keyword> {
  require so_far.size > 0

  taught = BitSet.of(so_far.flatten())
  so_far[so_far.size - 1].filter_map(letter => {
    Keyword { letter, word: words[try best(letters, counted, words, taught, letter)].text }
  })
}

// Returns the position of a letter's keyword. Like any word that's offered, it has to be readable.
fn best(letters: Alphabet, counted: Census, words: [Item], taught: Mask, letter: Letter) -> Size? {
  var fallback: Size? = none
  for at, word in words {
    if not word.mask.has(letter) or not taught.has_all(word.mask) { continue }
    match fit(glossary.spellings(letters, counted, word.text), letter) {
      :begins => return at
      :further_in => if fallback is none { fallback = at }
      :unfit => {}
    }
  }

  fallback
}

// The marks aren't printed, so a word has to show the letter whichever way it's read.
fn fit(spellings: [List<Letter>], letter: Letter) -> Fit {
  if spellings.is_empty() or spellings.any(each => each.size < 2 or not each.has(letter)) {
    return :unfit
  }

  if spellings.all(each => each[0] == letter) { :begins } else { :further_in }
}
