fn parsed(list: Str) -> Vocabulary { Vocabulary.parse(Alphabet.parse("a n g ng"), list) }

test "a word's mask has the letters that it's read with" {
  words = parsed("anga\nnan|ga").words
  expect words.map(word => (word.text, word.mask.list()))
    == [("anga", [0, 3]), ("nanga", [0, 1, 2])]
}

test "a word that's listed again adds to its count" {
  words = parsed("ana 5\nga\nAna\t2\nna 0").words
  expect words.map(word => (word.text, Int(word.uses))) == [("ana", 7), ("ga", 1), ("na", 0)]
}

test "a word that's split in two ways needs the letters of both" {
  words = parsed("anga\nan|ga\nanga").words
  expect words.size == 1 and words[0].spellings.size == 2 and words[0].mask.list() == [0, 1, 2, 3]
}

test "a word remembers the character that isn't a letter" {
  expect parsed("axa").words[0].stuck_at == 'x'
}

test "a bad entry names its line" {
  expect parsed(
    each("a\na na", "a\na -1", "a\na 1 2", "a\n|-", "a\nna 9223372036854775807")
  ) fails source.Mistake { line: 2, .. }
}
