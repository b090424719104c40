// Where a sentence ends, inside speech and just after it.
import server/scenarios { CommandResult, run_command, write_file }
import ../fixtures { Quotes }
import ../main { field, with_files }

// Checks that the sentences, one after another, are split into just those, both as a story and as a
// draft.
fn check_sentences(sentences: [Text]) {
  text = sentences.join(" ")
  with_files(() => {
    write_file("letters", "a e i o u m n g k p s t l")
    write_file("words", "mama")
    write_file("story", text)
    write_file("drafts", "Lesson 1:\n{text}")
    lesson =
      run_command("lessons letters words story --first 13 --max-sentences 9999 --drafts drafts")
    expect field(lesson.stdout, "Story") == sentences
    expect Set.of(field(lesson.stdout, "Sentences")) == Set.of(sentences.list())
  })
}

test "speech is whole, whatever other quotes are inside it" with scenarios {
  check_sentences([
    `Ani i tok, "Mama i tok “Kam.” Em i go."`,
    "Papa i lap.",
    "Ol i go.",
    `Ani i tok, “Mama i tok "Kam. Kam nau." Em i go.”`,
    "Ani i tok, “Em i tok, ‘Ol i tok, “Kam.” Go.’ Em i go.”",
    "Ani i tok, <Mama i tok <<Kam.>> Em i go.>",
    "<<Em i tok, <Ol i tok, <<Kam.>> Go.> Em i go.>>",
    "Mi lap.",
    `“Kam."`,
    "Em i go.",
    "“Kam. “Go.”",
    "Em i kam.",
  ])
}

// Each of these has its own closing quote.
type Pair = Quotes where it is not :mixed | :low_curly

// `give_up` closes the innermost speech of one kind, and leaves what's inside that open.
type Turn = say | begin(Pair) | finish | give_up(Pair)

// Returns a sentence that's all speech.
fn nested(outermost: Pair, turns: [Turn]) -> Text {
  var open: List<Pair> = [outermost], text = "{outermost.opening}Kam."
  for turn in turns {
    match turn {
      :say => text.add(" Go nau!")
      :begin(quotes) => if open.last() != quotes {
        open.push(quotes)
        text.add(" Em i tok, {quotes.opening}Kam.")
      }
      :finish => if open.size > 1 { text.add(open.remove(open.size - 1).closing) }
      :give_up(quotes) => if open.find_last_where(each => each == quotes) is some(depth) {
        open.truncate(depth)
        text.add(" Inap.{quotes.closing}")
        if open.is_empty() { return text }
        text.add(" Ol i go.")
      }
    }
  }

  text + open.reversed().map(quotes => quotes.closing).join("")
}

test "no sentence ends inside speech of any depth, and every stop outside it ends one" (
  story: List<(Pair, List<Turn>)>,
) with scenarios {
  speeches = story.map(((outermost, turns)) => nested(outermost, turns))
  check_sentences(speeches.flat_map(speech => [speech, "Mi go."].list()) + ["Pinis."])
}

test "speech in single quotes is one sentence, but not in straight ones" with scenarios {
  check_sentences([
    "Ani i tok, ‘Kam. Kam nau!’",
    "Papa i lap.",
    "‘Go! Go!’ em i tok.",
    "“Mama i tok ‘kam.”",
    "Ol i go.",
    "Mi tok, 'Kam.",
    "Go nau!'",
  ])
}

table Lead   | text: Str {
  bare       | "‘Kam"
  told       | "Ani i tok, ‘Kam"
  after_dash | "Ani i tok—‘Kam"
  with_dash  | "‘—Kam"
  with_dots  | "‘…Kam"
  spaced     | "‘ Kam"
}

// An apostrophe on the wrong side of a word is no quote, and a straight one never is.
table Middle | text: Str {
  stop       | ". Kam"
  shout      | " nau! Kam"
  clipped    | ". ’Em i go. Kam"
  straight   | ". 'Go'. Kam"
}

table Ending  | text: Str {
  inside      | ".’"
  outside     | "’."
  spaced      | ". ’"
  broken_off  | "—’ em i tok."
  typed_dash  | " --’ em i tok."
  before_dash | "!’—em i tok."
}

table Narration | text: Str {
  plain         | "Mi go."
  closing       | "Ol mama’ i go."
  backward      | "Mi‘ go."
  straight      | "'Mi go."
}

type Told = narration(Narration) | speech(Lead, List<Middle>, Ending)

test "no sentence ends inside single quotes, and every stop outside them ends one" (
  story: List<Told>,
) with scenarios {
  check_sentences(
    story.map(told => match told {
      :narration(sentence) => Text(sentence.text)
      :speech(lead, middles, ending) =>
        "{lead.text}{middles.map(each => each.text).join("")}{ending.text}"
    }) + ["Pinis."]
  )
}

test "speech stays with the words that go on after it, whatever punctuation comes first"
    with scenarios {
  check_sentences([
    "“Kam!” – em i tok.",
    "“Go!” (em i tok).",
    "Em i tok… “kam nau.”",
    "“Lap!” -- mama i tok.",
    "“Sanap!”",
    "– Ani i go.",
  ])
}

test "nested speech, a pause and a typed dash each keep their sentence whole in one story"
    with scenarios {
  check_sentences([
    "Ani i tok, ‘Papa i tok, “Kam. Kam nau!” Mi go.’",
    "“Go!” — em i tok.",
    "Mama i lap--ol i lap.",
    "Em nau.",
  ])
}

test "a sentence ends at a stop after a quote or inside brackets, but not without a space"
    with scenarios {
  with_files(() => {
    write_file("letters", "a e i o m n g k t\n")
    write_file("words", "mama\n")
    write_file("fixed", "1: a e i o m n g k t\n")
    written = """
      Lesson 1:
      “Kam!”—Ani i go. “Kam!”. em i tok. Mi tok (kam! kam!) na go.
      ‘Ama i kam. Mi go.

      Em i go. Ani i kam.

      """
    write_file("drafts", written)
    stdout = """
      Lesson 1: a e i o m n g k t
        Story          “Kam!”—Ani i go.
                       “Kam!”.
                       em i tok.
                       Mi tok (kam!
                       kam!) na go.
                       ‘Ama i kam. Mi go.
                       Em i go.
                       Ani i kam.
        So far         1 word, 100.00% of all uses

      """
    expect run_command("lessons letters words --fixed fixed --drafts drafts --max-words 0")
      == CommandResult { stdout }
  })
}

// After each of these, the next word decides whether the sentence goes on.
table Pause  | text: Str {
  dots       | "Em i tok…"
  curly      | "“Kam!”"
  straight   | "\"Kam.\""
  low        | "„Kam!“"
  single     | "‘Kam?’"
  guillemets | "« Kam ! »"
  angles     | "<<Kam.>>"
  round      | "(Kam!)"
  square     | "[Kam.]"
  with_comma | "“Kam!”,"
}

// Punctuation before the next word, and what closes it later.
table Filler | before: Str | after: Str {
  dash       | "– "        | ""
  tight_dash | "—"         | ""
  typed_dash | "-- "       | ""
  comma      | ", "        | ""
  dots       | "…"         | ""
  typed_dots | "..."       | ""
  question   | "¿"         | ""
  bracket    | "("         | ")"
  curly      | "“"         | "”"
  guillemets | "« "        | " »"
  apostrophe | "'"         | ""
}

test "after a pause, the next word's first letter alone says whether the sentence goes on" (
  story: List<(Pause, List<Filler>, Bool)>,
) with scenarios {
  check_sentences(
    story.flat_map(((pause, drawn, goes_on)) => {
      // Dots that stand alone at a sentence's start are in no sentence.
      fillers = drawn.filter(filler => goes_on or filler is not :dots | :typed_dots)
      before = fillers.map(filler => filler.before).join("")
      after = fillers.reversed().map(filler => filler.after).join("")
      if goes_on {
        ["{pause.text} {before}em i tok{after}."].list()
      } else {
        [Text(pause.text), "{before}Ani i go{after}."].list()
      }
    }) + ["Pinis."]
  )
}
