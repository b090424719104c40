import ./invented
import ./plain_prose
import ./sentences { words_of }
import ./texts

test "words lose the punctuation around them" {
  expect words_of("a", "(‘Kam,’ em—mi - an|ga go-go.)") == "Kam/em/mi/an|ga/go-go"
}

test "anything unexpected stays in a word, where it will be noticed" {
  expect words_of("a", "ma'a 3 pik* & tok,em") == "ma'a/3/pik*/&/tok,em"
  expect words_of("a", "ꞌama maʼ.") == "ꞌama/maʼ"
}

test "punctuation that the alphabet uses is part of the word" {
  expect words_of("a ꞌ", "’Ama ma'. 'a") == "’Ama/ma' + 'a"
  expect words_of("a a: ?", "ma: ma? ma.") == "ma:/ma?/ma"
}

test "an apostrophe is part of a word just where the list has it" {
  expect words_of("a", "‘Ma’, 'ma ma,' ma'' a-ma'", "ma' 2") == "Ma’/ma/ma/ma'/a-ma"
  expect words_of("a", "'ma ma' 'ma' ꞌma'", "'ma'") == "ma/ma/'ma'/ꞌma'"
  expect words_of("a", "'ma ma' 'ma' ''ma''", "'ma\nma'\nma''") == "'ma/ma'/ma'/ma''"
  expect words_of("a", "Anga' a|nga' ma'", " AN|GAʼ\t1 # ma'\n'") == "Anga'/a|nga'/ma"
}

test "a curly quote is punctuation, even where a straight one is a letter" {
  expect words_of(`a "`, `“Ma” ma"`, `ma"`) == `Ma/ma"`
}

test "a text has the same words when it's cut into shares" (seed: u32, size: u8) {
  files = invented.files(seed, 20)
  list = files.texts.word_list()
  punctuation = Punctuation.of(files.letters, list)
  for story in files.texts.stories {
    expect texts.shares(story.contents.text, 1 + Int(size))
        .flat_map(share => punctuation.words(share))
      == plain_prose.sentences(files.letters, list, "\n{story.contents.text}")
        .flat_map(sentence => sentence.words)
  }
}

test "every space and dash divides words, and no other character does" {
  punctuation = Punctuation.of(Alphabet.parse("a"), "")
  for code in 0..0x3100 {
    c = Char.of(u32(code)) else panic("it's a character")
    text = "a{c}a"
    var visited = List<Text>()
    punctuation.each_word(text, (_, word) => visited.push(word))
    expected: Text = if c.is_space() or c is '–' | '—' { "a/a" } else { text }
    expect punctuation.words(text).join("/") == expected and visited.join("/") == expected
  }
}

test "a typed dash divides words wherever it falls in a long text" {
  punctuation = Punctuation.of(Alphabet.parse("a"), "")
  dash = each("--", "---", "\u{2010}-", "-\u{2011}", "-".repeat(70))
  for size in 1..140 {
    first = "a".repeat(size)
    expect punctuation.words("{first}{dash}a-a{dash}").join("/") == "{first}/a-a"
  }
}
