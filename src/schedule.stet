// The shape of the primer: which lessons the teacher fixed, and how many letters each other one
// has.
import unicode
import ./alphabet { Alphabet, Letter }
import ./source

pub type Positive = Int where it >= 1

// The letters of the lessons that the teacher fixed, by lesson number.
pub type Fixed = Map<Positive, List<Letter>>

// The most letters that the first lesson teaches, and each later one.
pub data Pace { first: Positive, later: Positive }

// A lesson before the search. An open one has room for that many letters.
pub type Slot = fixed(List<Letter>) | open(Size)

// There aren't enough letters left to put one in each open lesson before this fixed one.
pub data OutOfReach { lesson: Int, open_lessons: Int, free_letters: Int }

// Every letter of the alphabet is taught just once, and nothing else is taught.
pub spec fn teaches_each_once(plan: [List<Letter>], letter_count: Int) -> Bool {
  every letter: Letter {
    plan.sum(lesson => lesson.count_of(letter)) == Int(letter < letter_count)
  }
}

pub spec fn is_taught(letter: Letter, so_far: [List<Letter>]) -> Bool {
  any lesson in so_far { lesson.has(letter) }
}

// Each fixed lesson has its own number, and exactly its letters.
pub spec fn keeps_fixed(plan: [List<Letter>], fixed: Fixed) -> Bool {
  every number, letters in fixed { number <= plan.size and plan[number - 1] == letters }
}

// The teacher has fixed only letters of the alphabet, and none of them twice.
pub spec fn is_consistent(fixed: Fixed, letter_count: Int) -> Bool {
  every number, letters in fixed {
    every letter in letters {
      letter < letter_count
        and letters.count_of(letter) == 1
        and every other, others in fixed { other == number or not others.has(letter) }
    }
  }
}

// Reads lines such as "3: ng k". One with no letters is a review lesson.
pub fn parse_fixed(letters: Alphabet, file: Str) -> Fixed {
  claim if succeeds { is_consistent(result, letters.size()) }

  var fixed = Fixed(), lesson_of = Map<Letter, Int>()
  for line in source.lines(file) {
    invariant is_consistent(fixed, letters.size())
    invariant every _, own in fixed {
      every letter in own { lesson_of.has(letter) }
    }

    (number, names) = parse_lesson(line.text)
      else fail line.mistake("expected a lesson's number from 1 up and its letters, as in 3: ng k")

    if fixed.has(number) { fail line.mistake("lesson {number} is already fixed") }
    var taught = List<Letter>()
    for name in unicode.words(names) {
      invariant every _, own in fixed {
        every letter in own { lesson_of.has(letter) and not taught.has(letter) }
      }

      invariant every letter in taught {
        letter < letters.size() and lesson_of.has(letter) and taught.count_of(letter) == 1
      }

      letter = letters.find(name) else fail line.mistake("{name} isn't one of the letters")
      if lesson_of.get(letter) is some(other) {
        fail line.mistake("{name} is already taught in lesson {other}")
      }

      lesson_of[letter] = number
      taught.push(letter)
    }

    fixed[number] = taught
  }

  fixed
}

fn parse_lesson(line: Str) -> (Positive, Str)? {
  (digits, names) = line.cut(':')
  (try Positive.of(try digits.trim().to_int()), try names)
}

fn is_fixed(fixed: Fixed, letter: Letter) -> Bool { fixed.any((_, own) => own.has(letter)) }

// Returns the letters that the teacher left to the search.
pub fn free_letters(fixed: Fixed, letter_count: Size) -> List<Letter> {
  claim every letter: Letter {
    result.count_of(letter) == Int(letter < letter_count and not is_fixed(fixed, letter))
  }

  var free = List<Letter>()
  for next in 0..letter_count {
    if not is_fixed(fixed, next) { free.push(next) }
  }

  free
}

spec fn room_in(slots: [Slot]) -> Int {
  slots.sum(slot => if slot is :open(room) { room } else { 0 })
}

spec fn times_fixed(slots: [Slot], letter: Letter) -> Int {
  slots.sum(slot => if slot is :fixed(letters) { letters.count_of(letter) } else { 0 })
}

// Lays out the lessons. Open ones go at the given pace, but slow down if the letters would
// otherwise run out before a fixed lesson.
pub fn lay_out(fixed: Fixed, letter_count: Size, pace: Pace) -> List<Slot> {
  proved require is_consistent(fixed, letter_count)
  claim if succeeds { room_in(result) == free_letters(fixed, letter_count).size }
  claim if succeeds {
    every letter: Letter { times_fixed(result, letter) == Int(is_fixed(fixed, letter)) }
  }

  claim if succeeds {
    every number, letters in fixed {
      number <= result.size and result[number - 1] == :fixed(letters)
    }
  }

  // It only refuses if more open lessons come before a fixed one than there are letters for them.
  claim if fails {
    any number in fixed.keys() { number - fixed.size > free_letters(fixed, letter_count).size }
  }

  last_fixed = fixed.keys().max() else 0
  free_count = free_letters(fixed, letter_count).size
  var left: Int = free_count
  var gaps = last_fixed - fixed.size  // the open lessons that still have to come before it
  proof pigeonhole_in_range(fixed.keys(), number => number, 1, last_fixed + 1)
  if gaps > left {
    fail OutOfReach { lesson: last_fixed, open_lessons: gaps, free_letters: left }
  }

  var slots = List<Slot>()
  while slots.size < last_fixed or left > 0 {
    invariant gaps >= 0 and left >= 0 and room_in(slots) + left == free_count
    invariant every letter: Letter {
      times_fixed(slots, letter)
        == Int(any number, letters in fixed { number <= slots.size and letters.has(letter) })
    }

    invariant every number, letters in fixed {
      if number <= slots.size { slots[number - 1] == :fixed(letters) }
    }

    if fixed.get(slots.size + 1) is some(letters) {
      slots.push(:fixed(letters))
      continue
    }

    if gaps > 0 { gaps -= 1 }
    room = min(if slots.is_empty() { pace.first } else { pace.later }, left - gaps)
    left -= room
    slots.push(:open(room))
  }

  slots
}

// Deals the letters that weren't fixed into the open lessons, and returns each lesson's letters.
pub fn fill(slots: [Slot], free_order: [Letter]) -> List<List<Letter>> {
  claim result.size == slots.size
  claim every at, slot in slots {
    if slot is :fixed(letters) { result[at] == letters }
  }

  claim room_in(slots) <= free_order.size and every letter: Letter {
    result.sum(lesson => lesson.count_of(letter))
      == times_fixed(slots, letter) + free_order[..room_in(slots)].count_of(letter)
  }

  var lessons = List<List<Letter>>(), dealt = 0
  for done, slot in slots {
    invariant dealt == room_in(slots[..done]) and 0 <= dealt <= free_order.size
    invariant every letter: Letter {
      lessons.sum(lesson => lesson.count_of(letter))
        == times_fixed(slots[..done], letter) + free_order[..dealt].count_of(letter)
    }

    match slot {
      :fixed(letters) => lessons.push(letters)
      :open(room) => {
        lessons.push(free_order[dealt..dealt + room])
        dealt += room
      }
    }
  }

  lessons
}

// Returns each lesson's letters, if the teacher fixed them all and so left nothing to search for.
pub fn finished_plan(fixed: Fixed, letter_count: Size) -> List<List<Letter>>? {
  proved require is_consistent(fixed, letter_count)
  claim if result is some(plan) {
    keeps_fixed(plan, fixed) and teaches_each_once(plan, letter_count)
  }

  slots = lay_out(fixed, letter_count, Pace { first: 1, later: 1 }) catch OutOfReach(_) {
    return none
  }

  if slots.all(slot => slot is :fixed(_)) { fill(slots, []) } else { none }
}
