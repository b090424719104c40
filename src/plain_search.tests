// The plain version of the scoring and the search, which the tests compare the fast one with.
import bitset { BitSet }
import ./alphabet { Letter }
import ./fixtures { all_letters }
import ./packing
import ./schedule { Fixed, Pace, Positive }
import ./scoring { Table }
import ./tally { Outbox, Tally }

pub data Weighted { mask: BitSet, uses: Int }

// Gives the same words to the fast version.
pub fn table_of(letter_count: Size, words: [Weighted]) -> Table {
  var outboxes = [Outbox.new()], masks = Tally.new(packing.width(letter_count), 0)
  for word in words {
    outboxes[0].post(packing.pack(word.mask.list(), packing.in_order(letter_count)), u64(word.uses))
  }

  masks.collect(outboxes, outbox => outbox)
  Table.new(letter_count, masks)
}

pub fn readable(words: [Weighted], taught: BitSet) -> Int {
  words.sum(word => if taught.has_all(word.mask) { word.uses } else { 0 })
}

data Ending { earlier: BitSet, readable: Int, score: i128, last_first: List<Letter> }

pub fn plan(
  letter_count: Size,
  words: [Weighted],
  fixed: Fixed,
  pace: Pace,
  width: Positive,
) -> List<List<Letter>> {
  slots = schedule.lay_out(fixed, letter_count, pace)
  whole = BitSet.of(all_letters(letter_count))
  free = whole.list().filter(letter => not fixed.any((_, own) => own.has(letter)))
  var beam: List<Ending> = [
    Ending { earlier: whole, readable: readable(words, whole), score: 0, last_first: [] },
  ]
  for slot in reverse slots {
    for edit ending in beam { ending.score += ending.readable }
    match slot {
      :fixed(letters) => for edit ending in beam {
        ending.earlier.remove_all(BitSet.of(letters))
        ending.readable = readable(words, ending.earlier)
      }
      :open(room) => for _ in 0..room { beam = advance(words, beam, free, width) }
    }
  }

  schedule.fill(slots, beam[0].last_first.reversed())
}

// Tries every letter in front of every ending, and keeps the best that leave different letters.
fn advance(words: [Weighted], beam: [Ending], free: [Letter], width: Positive) -> List<Ending> {
  var tried = List<Ending>()
  for ending in beam {
    for letter in reverse free {
      var earlier = copy ending.earlier
      if not earlier.remove(letter) { continue }
      last_first = ending.last_first + [letter]
      tried.push(Ending {
        readable: readable(words, earlier),
        earlier,
        score: ending.score,
        last_first,
      })
    }
  }

  tried.sort_by(ending => -(ending.score + ending.readable))
  var kept = List<Ending>(), seen = Set<List<u64>>()
  for ending in tried {
    if kept.size < width and seen.add(ending.earlier.key()) { kept.push(ending) }
  }

  kept
}
