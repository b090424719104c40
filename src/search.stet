// Chooses the order of the letters by a beam search. An order's score is the sum, over its lessons,
// of the uses of the words that can be read after each.
//
// The search runs from the last lesson back to the first, giving up the letter that costs least.
// Going forward, the first few letters spell nothing, so the beam would be choosing blind. On small
// alphabets, a beam of 32 fell 2% short of the best order going forward, and found it going
// backward.
import bitset { BitSet }
import parallel
import ./alphabet { Letter }
import ./schedule { Fixed, Pace, Positive }
import ./scoring { Table }
import ./vocabulary { Mask }

// One way to end the primer.
data Ending {
  earlier: Mask,             // the letters that are left for the lessons before it
  readable: Int,             // with just those letters
  score: i128,               // of the lessons that have been begun
  last_first: List<Letter>,  // the letters that it has put in open lessons
}

// Putting one more letter in front of an ending.
data Step { from: Int, letter: Letter, readable: Int, promise: i128 }

// Returns each lesson's letters. `width` is how many orders are kept at each step.
pub fn plan(table: Table, fixed: Fixed, pace: Pace, width: Positive) -> List<List<Letter>> {
  claim if succeeds {
    every number, letters in fixed { number <= result.size and result[number - 1] == letters }
  }

  slots = schedule.lay_out(fixed, table.letter_count(), pace)
  schedule.fill(slots, best_order(table, slots, width))
}

// Returns the letters that aren't fixed, in the order to teach them.
fn best_order(table: Table, slots: [schedule.Slot], width: Positive) -> List<Letter> {
  all_letters = BitSet.of(List.filled_by(table.letter_count(), at => Letter(at)))
  var free = copy all_letters
  for slot in slots {
    if slot is :fixed(letters) { free.remove_all(BitSet.of(letters)) }
  }

  var beam: List<Ending> = [
    Ending { earlier: all_letters, readable: table.total, score: 0, last_first: [] },
  ]
  for slot in reverse slots {
    for edit ending in beam { ending.score += ending.readable }
    match slot {
      :fixed(letters) => for edit ending in beam {
        ending.earlier.remove_all(BitSet.of(letters))
        ending.readable = table.readable(ending.earlier)
      }
      :open(room) => for _ in 0..room { beam = advance(table, beam, free, width) }
    }
  }

  // The last open step left every ending with the same letters, so only the best was kept.
  beam[0].last_first.reversed()
}

// Tries each free letter in front of each ending, and keeps the most promising. What comes earlier
// depends only on which letters are left, so of the endings that leave the same ones, just one is
// kept.
fn advance(table: Table, beam: [Ending], free: Mask, width: Positive) -> List<Ending> {
  var steps = parallel.filled_by(beam.size, from => steps_from(table, beam, from, free)).join([])
  steps.sort_by(step => -step.promise)

  var kept = List<Ending>(), seen = Set<List<u64>>()
  for step in steps {
    if kept.size == width { break }
    ending = beam[step.from]
    var earlier = copy ending.earlier
    earlier.remove(step.letter)
    if not seen.add(earlier.key()) { continue }
    last_first = ending.last_first + [step.letter]
    kept.push(Ending { earlier, readable: step.readable, score: ending.score, last_first })
  }

  kept
}

fn steps_from(table: Table, beam: [Ending], from: Int, free: Mask) -> List<Step> {
  ending = beam[from]

  // The sort is stable, so reversing these lets the team's own order break ties.
  candidates = ending.earlier.list().filter(letter => free.has(letter)).reversed()
  losses = table.losses(ending.earlier, candidates)
  List.filled_by(candidates.size, at => {
    readable = ending.readable - losses[at]
    Step { from, letter: candidates[at], readable, promise: ending.score + readable }
  })
}
