// Telling a word's own apostrophe from a quote, where no letter has one.
import unicode
import server/scenarios { CommandResult, run_command, write_file }
import ../main { warning_of, with_files }
import ./known_words { Core, Use, check_every_command }

test "a story's word is the listed one that was left out, if it has that word's apostrophe"
    with scenarios {
  with_files(() => {
    write_file("letters", "m a i k\n")
    write_file("words", "mama' 5\nkam\n")
    write_file("story", "Mama' i kam. Mama i kam.\n")
    write_file("fixed", "1: m a i k\n")
    stdout = """
      Lesson 1: m a i k
        New words      kam  i  Mama
        Sentences      Mama i kam.
        So far         3 words, 100.00% of all uses

      """
    expect run_command("lessons letters words story --fixed fixed")
      == CommandResult { stdout, stderr: warning_of("mama'") }
  })
}

test "an apostrophe at a word's edge is a quote if the list doesn't have it there" with scenarios {
  with_files(() => {
    write_file("letters", "m a i k\n")
    write_file("words", "'ama 5\nkam\n")
    write_file("story", "Mi kam, ’ama! Kam, ‘mama’, kam.\n")
    write_file("fixed", "1: m a k\n2: i\n")
    stdout = """
      Lesson 1: m a k
        New words      kam  mama
        Sentences      Kam, ‘mama’, kam.
        So far         2 words, 83.33% of all uses

      Lesson 2: i
        New words      Mi
        More words     kam  mama
        Sentences      Kam, ‘mama’, kam.
        So far         3 words, 100.00% of all uses

      """
    expect run_command("lessons letters words story --fixed fixed")
      == CommandResult { stdout, stderr: warning_of("'ama") }
  })
}

// A saltillo is never a quote.
table Apostrophe | typed: Str {
  straight       | "'"
  opening        | "‘"
  closing        | "’"
  saltillo       | "ꞌ"
}

data Edged { before: Apostrophe?, core: Core, after: Apostrophe?, is_capital: Bool }

fn Edged.typed(self, gap: Str) -> Text {
  core = if @is_capital { unicode.upper(@core.typed) } else { @core.typed }
  "{@before?.typed else ""}{gap}{core}{gap}{@after?.typed else ""}"
}

fn Edged.has_apostrophe(self) -> Bool { @before is not none or @after is not none }

// Every apostrophe of the listed word is in the same place here.
fn Edged.shows(self, listed: Edged) -> Bool {
  @core == listed.core
    and (listed.before is none or @before is not none)
    and (listed.after is none or @after is not none)
}

fn Edged.use(self, take typed: Text, is_left_out: Bool) -> Use {
  needs = if is_left_out { "'" } else { @core.needs }
  Use { typed, word: @core.typed.replace("|", ""), needs: needs.words().map(name => Text(name)) }
}

test "every command takes an apostrophe for a quote, unless the list has the word with it" (
  list: List<Edged>,
  story: List<(Edged, Bool)>,
  seed: u32,
) with scenarios {
  told = story.map(((word, is_apart)) => {
    is_listed = list.any(line => line.has_apostrophe() and word.shows(line))
    has_saltillo = word.before == :saltillo or word.after == :saltillo
    typed = word.typed(if is_apart { "…" } else { "" })
    word.use("“{typed}!”", has_saltillo or (is_listed and not is_apart))
  })

  check_every_command(list.map(line => line.use(line.typed(""), line.has_apostrophe())), told, seed)
}
