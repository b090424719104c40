fn key_of(digits: [Int]) -> List<u64> {
  var key = List<u64>()
  for digit in digits { add_digit(edit key, digit, 33) }
  key
}

test "a key takes another word when its digits don't fit" {
  expect key_of([1, 2]) == [35] and key_of([32; 12]).size == 1
  expect key_of([32; 13]) == [key_of([32; 12])[0], 32]
}

test "a key's digits can be read back" (drawn: List<u8>) {
  digits = drawn.map(byte => 1 + Int(byte) % 32)
  var found = List<Int>()
  each_digit_backward(key_of(digits), 33, digit => found.push(digit))
  expect found.reversed() == digits
}

test "uses that may not fit are refused" {
  expect Layout.new(1 << 20, 15).holds(1 << 38) and not Layout.new(1 << 20, 15).holds(1 << 39)
}

type Small = Int where 0 <= it < 6

test "a lexicon agrees with a plain list" (uses: List<(Small, Small, Small)>, wanted: Small) {
  layout = Layout.new(uses.size, 2)
  var words = Lexicon.new(layout, 2, 0), model = Map<(Small, Small), Entry>(), offset = 0
  for round in uses.chunks(7) {
    var mail = Mail.new()
    for (digit, length, count) in round {
      mail.post(
        key_of(List.filled(1 + 6 * length, 1 + digit)),
        layout.value(u64(count), digit % 2, offset),
      )
      model.get_or_insert((digit, length), Entry { offset, uses: 0 }).uses += count
      offset += 1
    }

    words.collect([mail])
  }

  by_lesson = [0, 1].map(lesson => {
    model.filter_map((word, entry) => if word.0 % 2 == lesson { entry } else { none })
  })

  expect words.sizes() == by_lesson.map(entries => Int(entries.size))
  expect words.commonest([wanted, wanted]) == by_lesson.flat_map(entries => {
    entries.sorted_by(entry => -entry.uses).first_items(wanted).list()
  })
}
