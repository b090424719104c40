import bitset { BitSet }
import random
import ./fixtures { all_letters }
import ./plain_search { Weighted, table_of }

// The plain version, which looks at every letter of every word.
fn plain_readable(words: [Weighted], taught: [Letter]) -> Int {
  words.filter(word => word.mask.list().all(letter => taught.has(letter))).sum(word => word.uses)
}

fn check_against_plain(letter_count: Size, words: [Weighted], taught: [Letter]) {
  table = table_of(letter_count, words)
  var reach = table.everything(), scratch = table.scratch()
  for letter in 0..letter_count {
    if not taught.has(letter) {
      table.give_up(edit reach, table.rank_of[letter], edit scratch)
    }
  }

  readable = plain_readable(words, taught)
  expect reach.readable == readable
  expect taught.map(letter => reach.losses[table.rank_of[letter]])
    == taught.map(lost => readable - plain_readable(words, taught.filter(kept => kept != lost)))
}

// These lie on both sides of the boundaries between a mask's machine words.
table Edge | letter: Letter {
  a        | 0
  b        | 1
  c        | 47
  d        | 48
  e        | 63
  f        | 64
  g        | 128
}

test "the table agrees with a plain version" (
  entries: List<(Edge, List<Edge>, u32)>,
  taught: List<Edge>,
) {
  words = entries.map(((first, rest, uses)) => Weighted {
    mask: BitSet.of([first.letter] + rest.map(edge => edge.letter)),
    uses: Int(uses),
  })

  check_against_plain(129, words, taught.map(edge => edge.letter))
}

test "the table agrees with a plain version when a band fills many blocks" {
  var rng = random.new(each(1, 2, 3))
  (letter_count, taught_count) = each((20, 14), (100, 80))
  words = List.filled_by(3000, _ => Weighted {
    mask: BitSet.of(List.filled_by(4, _ => Letter(rng.below(letter_count)))),
    uses: rng.below(40),
  })

  taught = rng.sample(all_letters(letter_count), taught_count)
  check_against_plain(letter_count, words, taught)
}

test "the table holds the largest total that a word list can have" {
  words = [
    Weighted { mask: BitSet.of([0]), uses: Int.max_value() - 1 },
    Weighted { mask: BitSet.of([0, 1]), uses: 1 },
  ]

  check_against_plain(2, words, [0, 1])
}
