import bitset { BitSet }
import random

// The plain version, which looks at every letter of every word.
fn plain_readable(words: [Weighted], taught: [Letter]) -> Int {
  words.filter(word => word.mask.list().all(letter => taught.has(letter))).sum(word => word.uses)
}

fn check_against_plain(letter_count: Size, words: [Weighted], taught: [Letter]) {
  table = Table.new(letter_count, words)
  readable = plain_readable(words, taught)
  expect table.readable(BitSet.of(taught)) == readable
  expect table.losses(BitSet.of(taught), taught)
    == taught.map(lost => readable - plain_readable(words, taught.filter(kept => kept != lost)))
}

// These lie on both sides of the boundaries between a mask's machine words.
table Edge | letter: Letter {
  a        | 0
  b        | 1
  c        | 63
  d        | 64
  e        | 128
}

test "the table agrees with a plain version" (
  entries: List<(List<Edge>, u32)>,
  taught: List<Edge>,
) {
  words = entries.map(((edges, uses)) => Weighted {
    mask: BitSet.of(edges.map(edge => edge.letter)),
    uses: Int(uses),
  })

  check_against_plain(129, words, taught.map(edge => edge.letter))
}

test "and so it does when a band fills many blocks" {
  var rng = random.new(each(1, 2, 3))
  words = List.filled_by(1500, _ => Weighted {
    mask: BitSet.of(List.filled_by(4, _ => Letter(rng.below(20)))),
    uses: rng.below(6),
  })

  check_against_plain(20, words, rng.sample(List.filled_by(20, at => Letter(at)), 14))
}

test "the largest total that a word list can have" {
  words = [
    Weighted { mask: BitSet.of([0]), uses: Int.max_value() - 1 },
    Weighted { mask: BitSet.of([0, 1]), uses: 1 },
  ]

  check_against_plain(2, words, [0, 1])
}
