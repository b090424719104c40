fn spelled(letters: Str, word: Str) -> Text {
  alphabet = Alphabet.parse(letters)
  alphabet.show(alphabet.spell(word))
}

test "the longest match wins, wherever it's listed" {
  expect spelled(each("a n g ng ngg", "ngg ng g n a"), "nanggangag") == "n a ngg a ng a g"
}

test "a mark or a hyphen keeps letters apart" {
  expect spelled("a n g ng", each("an|ga", "an-ga", "an\u{2011}ga", "|an||ga|")) == "a n g a"
  expect spelled("a n g ng ngg", "ang|ga") == "a ng g a"
}

test "a hyphen that the team lists is a letter" { expect spelled("a -", "a-a") == "a - a" }

test "a dead end isn't guessed around" {
  expect spelled("a ab bc", "abc") fails Unspellable { at: 'c' }
  expect spelled("a ab bc", "a|bc") == "a bc"
}

test "capitals are the same letters" {
  expect spelled("A a NG Ng ng Ŋ", "NgAŊaŋ") == "ng a ŋ a ŋ"
  expect Alphabet.parse("A a NG Ng ng Ŋ").size() == 3
}

test "an accented letter is its own letter, however it's typed" {
  expect spelled("a á aa", each("aá", "aa\u{301}")) == "a á"
  expect spelled("a", "a\u{301}") fails Unspellable { at: 'á' }
  expect spelled("n ng g\u{303}", "ng\u{303}") == "n g\u{303}"
  expect spelled("ɛ", "ɛ\u{303}") fails Unspellable { at: 'ɛ' }
}

test "any apostrophe can be the glottal stop" {
  expect spelled("a ꞌ", each("a'a", "a’a", "aʼa", "aꞋa")) == "a ꞌ a"
  expect spelled("a", "a’a") fails Unspellable { at: '\'' }
}

test "every way to type an apostrophe or a hyphen is known" {
  expect Set.of(typed_forms('\'')) == Set.of("'‘’ʻʼꞋꞌ".char_list())
  expect typed_forms('-') == ['-', '\u{2010}', '\u{2011}']
}

test "a mistake in the letters names its line" {
  expect Alphabet.parse(
    each("a\nb, c", "a\nn|g", "a\n\u{301}", "a\nb\u{1b}")
  ) fails source.Mistake { line: 2, .. }
}

fn every_char_where(is_wanted: fn(Char) -> Bool) -> List<Char> {
  var found = List<Char>()
  for code in 0..=0x10ffff {
    if Char.of(u32(code)) is some(c) and is_wanted(c) { found.push(c) }
  }

  found
}

test "whatever is accepted and looks like ng is the letter ng" {
  for c in every_char_where(c => unicode.is_default_ignorable(c) or c.is_unsafe_to_print()) {
    for name in ["{c}ng", "ng{c}"] {
      alphabet = Alphabet.parse("a n g {name}") catch source.Mistake(_) { continue }
      expect alphabet.size() == 4 and alphabet.spell("nga") == [3, 0]
    }
  }
}

test "every letter is recognized as it's printed, and with its accents joined or apart" {
  has_forms = every_char_where(c => {
    unicode.is_letter(c) and (unicode.lower_char(c) != c or unicode.nfd("{c}") != "{c}")
  })

  missed = has_forms.filter(c => {
    alphabet = Alphabet.parse("{c} {c}\u{323}")
    ["{c}", "{c}\u{323}"].any(name => {
      letter = alphabet.find(name) else return true
      [alphabet.show([letter]), unicode.nfc(name), unicode.nfd(name)].any(
        form => alphabet.find(form) != letter
      )
    })
  })

  expect missed == []
}

type Symbol = a | n | g

fn written(symbols: [Symbol]) -> Text { symbols.map(symbol => symbol.name).join("") }

// Tries every length from the longest down, in each part between the marks.
fn plain_spelling(letters: [Text], parts: [Text]) -> List<Text>? {
  var found = List<Text>()
  for part in parts {
    var at = 0
    while at < part.size {
      ends = List.filled_by(part.size - at, i => part.size - i)
      end = try ends.first_where(end => letters.has(copy part[at..end]))
      found.push(part[at..end])
      at = end
    }
  }

  found
}

test "spelling agrees with a plain version" (
  extra: List<(Symbol, Symbol, Symbol?)>,
  pieces: List<List<Symbol>>,
  has_g: Bool,
) {
  var letters: List<Text> = ["a", "n"]
  if has_g { letters.push("g") }
  for (first, second, third) in extra {
    letters.push(written([first, second]) + (third?.name else ""))
  }

  parts = pieces.map(piece => written(piece))
  actual = some(spelled(letters.join(" "), parts.join("|"))) catch Unspellable(_) { none }
  expect actual == plain_spelling(letters, parts).map(found => found.join(" "))
}

test "no character before U+0300 is an accent, or changes when it's composed" {
  early = Text.from_chars(
    List.filled_by(0x300, code => Char.of(u32(code)) else panic("it's a character"))
  )
  expect unicode.nfc(early) == early
  expect not early.chars.any(c => is_accent(Int(c))) and is_accent(0x300)
}
