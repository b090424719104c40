import bitset { BitSet }
import random
import ./fixtures { all_letters }
import ./plain_search { Weighted, table_of }

const letter_count = 5

type Small = Int where 0 <= it < letter_count
type Number = Int where 1 <= it <= 7
type Room = Int where 1 <= it <= 3

fn weighted(entries: [(Small, List<Small>, u8)]) -> List<Weighted> {
  entries.map(((first, rest, uses)) => Weighted {
    mask: BitSet.of([Letter(first)] + rest.map(letter => Letter(letter))),
    uses: Int(uses),
  })
}

// Fixes each letter in the first lesson that's asked for. No letter makes it a review.
fn fixing(pins: [(Number, Small?)]) -> Fixed {
  var fixed = Fixed(), used = Set<Int>()
  for (number, pinned) in pins {
    edit letters = fixed.get_or_insert(number, [])
    if pinned is some(letter) and used.add(letter) { letters.push(letter) }
  }

  fixed
}

fn plain_score(words: [Weighted], lessons: [List<Letter>]) -> Int {
  var score = 0, taught = List<Letter>()
  for lesson in lessons {
    taught.extend(lesson)
    for word in words {
      if word.mask.list().all(letter => taught.has(letter)) { score += word.uses }
    }
  }

  score
}

fn permutations(letters: [Letter]) -> List<List<Letter>> {
  if letters.is_empty() { return [[]] }
  letters.flat_map(last => {
    permutations(letters.filter(other => other != last)).map(rest => rest + [last])
  })
}

test "every letter is taught once, and a beam with room for every set finds the best order" (
  entries: List<(Small, List<Small>, u8)>,
  pins: List<(Number, Small?)>,
  first: Room,
  later: Room,
) {
  words = weighted(entries)
  fixed = fixing(pins)
  pace = Pace { first, later }
  slots = schedule.lay_out(fixed, letter_count, pace) catch schedule.OutOfReach(e) {
    expect e.open_lessons > e.free_letters
    return
  }

  table = table_of(letter_count, words)
  for width in [1, 2, 10] {
    expect plan(table, fixed, pace, width).join([]).sorted() == [0, 1, 2, 3, 4]
  }

  free = all_letters(letter_count).filter(at => not fixed.any((_, own) => own.has(at)))
  best = permutations(free).map(order => plain_score(words, schedule.fill(slots, order))).max()
  expect plain_score(words, plan(table, fixed, pace, 10)) == best
}

test "a wider beam finds what a greedy search misses" {
  // Giving up letter 0 first costs least, but only it can be read by itself.
  words = weighted([(0, [], 4), (1, [2], 5)])
  table = table_of(3, words)
  pace = Pace { first: 1, later: 1 }
  expect plain_score(words, plan(table, Fixed(), pace, 1)) == 0 + 5 + 9
  expect plan(table, Fixed(), pace, 2) == [[0], [1], [2]]
}

test "ties keep the team's order" {
  expect plan(table_of(4, []), Fixed(), Pace { first: 2, later: 1 }, each(1, 32))
    == [[0, 1], [2], [3]]
}

test "letters past the 64th are ordered like any others" {
  words = [
    Weighted { mask: BitSet.of([70, 129]), uses: 5 },
    Weighted { mask: BitSet.of([64, 70]), uses: 2 },
  ]
  lessons = plan(table_of(130, words), Fixed(), Pace { first: 2, later: 1 }, 4)
  expect lessons[..2] == [[70, 129], [64]] and lessons.size == 129
}

test "a score can be larger than an Int" {
  table = table_of(4, [Weighted { mask: BitSet.of([3]), uses: Int.max_value() }])
  expect plan(table, Fixed(), Pace { first: 1, later: 1 }, 2)[0] == [3]
}

test "the search chooses just what the plain one does, ties included" (
  seed: u32,
  pins: List<(Number, Small?)>,
  later: Room,
) {
  var rng = random.new(seed)
  size = 5 + rng.below(7)
  max_uses = [2, 1000, Int.max_value() / 40][rng.below(3)]
  words = List.filled_by(rng.below(40), _ => Weighted {
    mask: BitSet.of(List.filled_by(1 + rng.below(4), _ => Letter(rng.below(size)))),
    uses: rng.below(max_uses),
  })

  fixed = fixing(pins)
  pace = Pace { first: 2, later }
  width = 1 + rng.below(12)
  expected = plain_search.plan(size, words, fixed, pace, width) catch schedule.OutOfReach(_) {
    return
  }

  expect plan(table_of(size, words), fixed, pace, width) == expected
}

test "the search chooses what the plain one does with more letters than a word has bits" {
  var rng = random.new(each(1, 2))
  words = List.filled_by(60, _ => Weighted {
    mask: BitSet.of(List.filled_by(3, _ => Letter(rng.below(70)))),
    uses: rng.below(9),
  })

  pace = Pace { first: 4, later: 2 }
  expect plan(table_of(70, words), Fixed(), pace, 5)
    == plain_search.plan(70, words, Fixed(), pace, 5)
}
