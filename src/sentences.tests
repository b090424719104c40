import ./alphabet { Alphabet }
import ./fixtures { Quotes }
import ./plain_prose { Sentence }

// Gives the answer in the plain version's form.
fn sentences_of(letters: Str, story: Str, word_list: Str = "") -> List<Sentence> {
  from story

  punctuation = Punctuation.of(Alphabet.parse(letters), word_list)
  split(punctuation, story).map(sentence => {
    var places = List<(Size, Size)>()
    punctuation.each_word(sentence, (start, word) => places.push((start, start + word.size)))
    Sentence {
      text: unicode.words(sentence).join(" "),
      words: places.map(((start, end)) => sentence[start..end]),
    }
  })
}

fn texts(story: Str) -> List<Text> { sentences_of("a", story).map(sentence => sentence.text) }

pub fn words_of(letters: Str, story: Str, word_list: Str = "") -> Text {
  sentences_of(letters, story, word_list).map(sentence => sentence.words.join("/")).join(" + ")
}

test "a sentence ends at a stop or a blank line, and not at the end of a line" {
  expect texts("Pik\r\n \r\nPik i\n  kam. em we? Hia!\nPinis")
    == ["Pik", "Pik i kam.", "em we?", "Hia!", "Pinis"]
}

test "speech stays in one piece" {
  expect texts("Em i tok, “Kam. Sindaun.” Mi go.") == ["Em i tok, “Kam. Sindaun.”", "Mi go."]
  expect texts(`"Kam! Nau!" em i tok. Mi go.`) == [`"Kam! Nau!" em i tok.`, "Mi go."]
  expect texts("<< Kam. Nau. >> Mi go.") == ["<< Kam. Nau. >>", "Mi go."]
  expect texts("“Kam.\n\nMi go. Yu go.") == ["“Kam.", "Mi go.", "Yu go."]
}

test "speech stays in one piece with a quotation inside it, or in low quotes" {
  speech = each("<<Em i tok, <Kam.> Mi no go. Yu go.>>", "„Kam. Sindaun.“")
  expect texts("{speech} Mi go. Yu go.") == [speech, "Mi go.", "Yu go."]
}

test "speech stays in one piece where one quote stands right against another" {
  speech = each(
    `“"Kam. Nau." Em i go.”`,
    `"“Kam. Nau.” Em i go."`,
    `“Em i tok, "—Kam. Nau." Em i go.”`,
    "<<<Kam.> Em i go.>>",
    "<Em i tok, <<<Kam.> Nau.>> Em i go.>",
    "<<Em i tok, <<<Kam.>> Nau.> Em i go.>>",
    "«Em i tok, ‹Ol i tok, «Kam.» Go.› Em i go.»",
  )

  expect texts("{speech} Mi go. Yu go.") == [speech, "Mi go.", "Yu go."]
}

test "a double quote with no partner of its own closes the innermost double quotes" {
  speech = each(`"Kam.”`, `„Kam."`, `“Kam. "`, `“Em i tok, „Kam." Nau.”`, `«Em i tok, "Kam.” Nau.»`)
  expect texts("{speech} Mi go. Yu go.") == [speech, "Mi go.", "Yu go."]
}

test "a blank line closes all the speech that's open" {
  expect texts("“Em ‘i <tok.\n\nMi go. Yu go.") == ["“Em ‘i <tok.", "Mi go.", "Yu go."]
}

test "an apostrophe that's a letter, or that belongs to a listed word, is no quote" {
  expect words_of("a '", "‘Kam. Nau’ go. Mi go.") == "‘Kam + Nau’/go + Mi/go"
  expect words_of("a", "‘Ama kam. Mi go.", "'ama") == "‘Ama/kam + Mi/go"
  expect words_of("a", "‘Mama’ kam. Nau.’ Mi go.", "mama'") == "Mama’/kam/Nau + Mi/go"
  expect words_of("a", "‘‘Ama. Mama’’. Mi go.", "'ama\nmama'") == "‘Ama/Mama’ + Mi/go"
}

test "an unlisted word's apostrophe may open speech, which then lasts until a blank line" {
  expect texts("‘Ama kam. Mi go.\n\nYu go. Ol go.") == ["‘Ama kam. Mi go.", "Yu go.", "Ol go."]
}

test "a speaker who begins with a glottal stop stays with the speech" {
  expect words_of("a '", "“Kam!” 'em i tok.") == "Kam/'em/i/tok"
}

test "after speech, only a capital begins a sentence, however a glottal stop is typed" {
  speech = "“Kam!” {each("", "'", "‘", "’", "ʻ", "ʼ", "ꞌ", "ʔ")}"
  expect sentences_of("a ' ʔ", "{speech}em i tok.").size == 1
  expect sentences_of("a ' ʔ", "{speech}{each("Em", "Ꞌem")} i go.").size == 2
}

test "after a pause, the next word isn't looked for past a blank line" {
  expect texts("“Kam!” –\nem i tok. “Go!” –\n \nem i tok.")
    == ["“Kam!” – em i tok.", "“Go!”", "em i tok."]
}

test "the next word is looked for past a mark, but not past a letter that looks like punctuation" {
  expect sentences_of("a -", "“Kam!” - em i tok.").size == 2
  expect sentences_of("a", "“Kam!” | (|em i tok).").size == 1
}

test "a stop that's no pause ends the sentence before a dash, a bracket or a quote" {
  first = each("Em i kam.", "Em i kam.—", "“Kam”!", "“Kam!”.", "Em i tok….")
  second = each("– em i go.", "(em i go).", "“em i go.”")
  expect texts("{first} {second}") == [first, second]
}

test "a sentence only ends at a space" {
  story = each("Em i kam.—Ani i go.", "Em i kam.--Ani i go.", "“Kam!”—Ani i go.")
  expect texts(story) == [story]
}

// A saying may have quotes of the two other kinds, which don't nest right inside their own.
type Outer = Quotes where it is not :single | :one_angle

table Saying    | text: Str {
  bare          | "Kam nau!"
  in_curly      | "Em i tok, ‘Kam. Nau.’"
  in_guillemets | "‹Kam. Nau.›"
  in_angles     | "<Kam. Nau.>"
}

// The story is built from known sentences, so this doesn't rely on the plain version.
test "a story is split into the sentences that it was made of" (
  drawn: List<(Outer, Saying, List<Saying>)?>,
) {
  made_of: List<Text> = drawn.map(speech => {
    (quotes, first, rest) = speech else return "Mi go."
    said = ([first] + rest).map(saying => saying.text).join(" ")
    "{quotes.opening}{said}{quotes.closing}"
  })

  expect texts(made_of.join(" ")) == made_of
}

test "punctuation alone is no sentence" { expect texts(each("", "\n\n", "... | -")).is_empty() }

table Piece | text: Str {
  a         | "a"
  capital   | "A"
  glottal   | "’"
  digit     | "3"
  stop      | "."
  quote     | "\""
  dash      | "—"
  hyphen    | "-"
  hyphens   | "-\u{2010}"
  mark      | "|"
  space     | " "
  line      | "\n"
  windows   | "\r\n"
  no_break  | "\u{a0}"
  opening   | "“"
  closing   | "”"
  saltillo  | "ꞌ"
  single    | "‘"
}

fn to_be_read(text: Str) -> List<Char> { text.char_list().filter(c => c is 'a' | 'A' | '’' | '3') }

test "all that there is to read is in a sentence, and in that sentence's words" (
  pieces: List<Piece>,
) {
  story = pieces.map(piece => piece.text).join("")
  found = sentences_of("a '", story)
  expect found.flat_map(sentence => to_be_read(sentence.text)) == to_be_read(story)
  for sentence in found {
    expect to_be_read(sentence.words.join("")) == to_be_read(sentence.text)
  }
}

test "sentences and words agree with the plain version" (pieces: List<Piece>) {
  story = pieces.map(piece => piece.text).join("")
  for letters in ["a", "a '", "a a- a—"] {
    for list in ["", "a'\n'aa", "'a'\n'a\na''"] {
      expected = plain_prose.sentences(Alphabet.parse(letters), list, story)
      expect sentences_of(letters, story, list) == expected
      expect Punctuation.of(Alphabet.parse(letters), list).first_word(story)
        == (expected.first()?.words[0] else "")
    }
  }
}

table Sign | text: Str {
  small    | "a"
  capital  | "A"
  space    | " "
  stop     | ". "
  dots     | "… "
  bracket  | ")"
  line     | "\n"
  dash     | "—"
  curly    | "“"
  uncurly  | "”"
  straight | "\""
  low      | "„"
  single   | "‘"
  unsingle | "’"
  french   | "«"
  unfrench | "»"
  inner    | "‹"
  uninner  | "›"
  angle    | "<"
  unangle  | ">"
}

test "any jumble of quotes is split as the plain version splits it" (signs: List<Sign>) {
  // The ending shows whether any speech is still open.
  story = signs.map(sign => sign.text).join("") + " A. A."
  expect sentences_of("a", story) == plain_prose.sentences(Alphabet.parse("a"), "", story)
}
