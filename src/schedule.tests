import ./fixtures { all_letters }

fn parsed(file: Str) -> Fixed { parse_fixed(Alphabet.parse("a b c d e f g a:"), file) }

// Shows the lessons that come from dealing out the free letters in the alphabet's order.
fn lessons(file: Str, first: Positive = 3, later: Positive = 2) -> Text {
  letters = Alphabet.parse("a b c d e f g")
  fixed = parse_fixed(letters, file)
  free = all_letters(7).filter(at => not fixed.any((_, own) => own.has(at)))
  fill(lay_out(fixed, 7, Pace { first, later }), free).map(own => letters.show(own)).join("/")
}

test "with nothing fixed, lessons go at the given pace" {
  expect lessons("") == "a b c/d e/f g"
  expect lessons("", first: 1, later: 4) == "a/b c d e/f g"
  expect lessons("", first: Int.max_value()) == "a b c d e f g"
}

test "a fixed lesson keeps its number and its letters" {
  expect lessons("2: G a") == "b c d/g a/e f"
  expect lessons("3: a\n1: g") == "g/b c/a/d e/f"
}

test "a fixed lesson with no letters is a review" { expect lessons("2:") == "a b c//d e/f g" }

test "the pace slows to reach a late fixed lesson" {
  expect lessons("5: a") == "b c d/e/f/g/a"
  expect lessons("7: a") == "b/c/d/e/f/g/a"
}

test "a lesson that can't be reached is refused, and not moved" {
  expect lessons("8: a") fails OutOfReach { lesson: 8, open_lessons: 7, free_letters: 6 }
  expect lessons("9223372036854775807:") fails OutOfReach { .. }
}

test "a letter may have a colon of its own" { expect parsed("1: a: b").get(1) == [7, 1] }

test "a mistake in the fixed lessons names its line" {
  second = each("b", "0: b", "-1: b", "x: b", "1: b", "2: a", "2: b b", "2: z")
  expect parsed("1: a\n{second}") fails source.Mistake { line: 2, .. }
}
