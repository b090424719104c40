// The shape of the primer: which lessons the teacher fixed, and how many letters each other one
// has.
import unicode
import ./alphabet { Alphabet, Letter }
import ./source

pub type Positive = Int where it >= 1

// The letters of the lessons that the teacher fixed, by lesson number.
pub type Fixed = Map<Positive, List<Letter>>

// The most letters that the first lesson teaches, and each later one.
pub data Pace { first: Positive, later: Positive }

// A lesson before the search. An open one has room for that many letters.
pub type Slot = fixed(List<Letter>) | open(Size)

// There aren't enough letters left to put one in each open lesson before this fixed one.
pub data OutOfReach { lesson: Int, open_lessons: Int, free_letters: Int }

// Reads lines such as "3: ng k". One with no letters is a review lesson.
pub fn parse_fixed(letters: Alphabet, file: Str) -> Fixed {
  var fixed = Fixed(), lesson_of = Map<Letter, Int>()
  for line in source.lines(file) {
    (number, names) = parse_lesson(line.text)
      else fail line.mistake("expected a lesson's number from 1 up and its letters, as in 3: ng k")

    if fixed.has(number) { fail line.mistake("lesson {number} is already fixed") }
    var taught = List<Letter>()
    for name in unicode.words(names) {
      letter = letters.find(name) else fail line.mistake("{name} isn't one of the letters")
      if lesson_of.get(letter) is some(other) {
        fail line.mistake("{name} is already taught in lesson {other}")
      }

      lesson_of[letter] = number
      taught.push(letter)
    }

    fixed[number] = taught
  }

  fixed
}

fn parse_lesson(line: Str) -> (Positive, Str)? {
  (digits, names) = line.cut(':')
  (try Positive.of(try digits.trim().to_int()), try names)
}

// Lays out the lessons. Open ones go at the given pace, but slow down if the letters would
// otherwise run out before a fixed lesson.
pub fn lay_out(fixed: Fixed, letter_count: Size, pace: Pace) -> List<Slot> {
  claim if succeeds {
    every number, letters in fixed {
      number <= result.size and result[number - 1] == :fixed(letters)
    }
  }

  last_fixed = fixed.keys().max() else 0
  var free_letters = letter_count - fixed.values().sum(letters => letters.size)
  var gaps = last_fixed - fixed.size  // the open lessons that still have to come before it
  if gaps > free_letters {
    fail OutOfReach { lesson: last_fixed, open_lessons: gaps, free_letters }
  }

  var slots = List<Slot>()
  while slots.size < last_fixed or free_letters > 0 {
    invariant every number, letters in fixed {
      if number <= slots.size { slots[number - 1] == :fixed(letters) }
    }

    if fixed.get(slots.size + 1) is some(letters) {
      slots.push(:fixed(letters))
      continue
    }

    if gaps > 0 { gaps -= 1 }
    room = min(if slots.is_empty() { pace.first } else { pace.later }, free_letters - gaps)
    free_letters -= room
    slots.push(:open(room))
  }

  slots
}

// Deals the letters that weren't fixed into the open lessons, and returns each lesson's letters.
pub fn fill(slots: [Slot], free_order: [Letter]) -> List<List<Letter>> {
  claim result.size == slots.size
  claim every at, slot in slots {
    if slot is :fixed(letters) { result[at] == letters }
  }

  var lessons = List<List<Letter>>(), dealt = 0
  for slot in slots {
    match slot {
      :fixed(letters) => lessons.push(letters)
      :open(room) => {
        lessons.push(free_order[dealt..dealt + room])
        dealt += room
      }
    }
  }

  lessons
}

// Returns each lesson's letters, if the teacher fixed them all and so left nothing to search for.
pub fn finished_plan(fixed: Fixed, letter_count: Size) -> List<List<Letter>>? {
  claim if result is some(plan) {
    every number, letters in fixed { number <= plan.size and plan[number - 1] == letters }
  }

  slots = lay_out(fixed, letter_count, Pace { first: 1, later: 1 }) catch OutOfReach(_) {
    return none
  }

  if slots.all(slot => slot is :fixed(_)) { fill(slots, []) } else { none }
}
