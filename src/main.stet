// The command line, and the only code that reads files or prints.
import cli
import io
import system
import ./alphabet { Alphabet, Letter }
import ./corpus { Corpus }
import ./practice { Amounts }
import ./report
import ./schedule { Fixed, OutOfReach, Pace, Positive }
import ./scoring { Table }
import ./search
import ./source { Mistake }
import ./vocabulary { TooManyUses }

// Orders a reading primer's lessons, so that useful words can be read early.
type Command =
  | lessons(Printing)  // print the lessons, with words and sentences to practice
  | order(Planning)    // print each lesson's letters and score, in the form that --fixed reads
  | spell(Files)       // show how each word splits into letters

data Files {
  letters: cli.File,        // the alphabet, with spaces or lines between its letters
  words: cli.File,          // a word on each line, and perhaps how often it's used
  stories: List<cli.File>,  // plain text, one story to a file
}

data Planning {
  files: Files,
  fixed: cli.File?,     // lessons that have to stay in place, on lines such as 3: ng k
  first: Positive = 4,  // how many letters the first lesson teaches
  pace: Positive = 2,   // how many letters each later lesson teaches
  beam: Positive = 32,  // how many promising orders the search keeps
}

data Printing {
  planning: Planning,
  max_words: Size = 12,     // the most words that a lesson offers
  max_sentences: Size = 4,  // the most sentences that a lesson offers
}

Command is cli.Cli
Planning is cli.Cli
Printing is cli.Cli
Files is cli.Cli { letters as "LETTERS", words as "WORDS", stories as "STORY" }

type Failure = bad_input(Text) | unreadable(Text)

fn read_file(file: cli.File) -> Text {
  text = io.read_text(file.path()) catch e { fail Failure.unreadable(e.unquoted()) }
  text.trim_prefix("\u{feff}")  // Windows editors begin a file with this byte-order mark.
}

fn parse_file<T: Owned>(file: cli.File, parse: fn(Str) -> T fails Mistake) -> T {
  parse(read_file(file)) catch Mistake(mistake) {
    fail Failure.bad_input("{file.text()}:{mistake.line}: {mistake.message}")
  }
}

fn read_corpus(files: Files) -> Corpus {
  letters = parse_file(files.letters, text => Alphabet.parse(text))
  var corpus = parse_file(files.words, text => Corpus.new(letters, text))
  for file in files.stories {
    corpus.add_story(file.text(), read_file(file)) catch TooManyUses(_) {
      fail Failure.bad_input("{files.words.text()}: the counts are too large to add up")
    }
  }

  corpus
}

fn score_table(corpus: Corpus, files: Files) -> Table {
  if corpus.letters.size() == 0 {
    fail Failure.bad_input("{files.letters.text()}: it has no letters")
  }

  if report.left_out(corpus.words()) is some(warning) { io.print_error("primer: {warning}") }

  table = Table.new(corpus.letters.size(), corpus.masks())
  if table.everything().readable == 0 {
    fail Failure.bad_input("{files.words.text()}: the letters spell no word that's in use")
  }

  table
}

fn plan(letters: Alphabet, table: Table, options: Planning) -> List<List<Letter>> {
  fixed = if options.fixed is some(file) {
    parse_file(file, text => schedule.parse_fixed(letters, text))
  } else {
    Fixed()
  }

  pace = Pace { first: options.first, later: options.pace }
  search.plan(table, fixed, pace, options.beam) catch OutOfReach(e) {
    fail Failure.bad_input(report.out_of_reach(e))
  }
}

fn run(command: Command) -> Text {
  match command {
    :lessons(Printing { planning, max_words, max_sentences }) => {
      corpus = read_corpus(planning.files)
      table = score_table(corpus, planning.files)
      amounts = Amounts { words: max_words, sentences: max_sentences }
      order = plan(corpus.letters, table, planning)
      course = practice.lessons(corpus.material(), order, amounts)
      report.lessons(corpus.letters, table.readable_after(order), course)
    }
    :order(options) => {
      corpus = read_corpus(options.files)
      table = score_table(corpus, options.files)
      order = plan(corpus.letters, table, options)
      report.order(corpus.letters, table.readable_after(order), order)
    }
    :spell(files) => {
      corpus = read_corpus(files)
      report.spellings(corpus.letters, corpus.words())
    }
  }
}

fn main() -> u8 {
  command = cli.read<Command>("primer") catch e { return cli.report(e) }
  output = run(command) catch failure {
    return match failure {
      :bad_input(message) => io.report(1, "primer: {system.unquoted_line(message)}")
      :unreadable(message) => io.report(2, "primer: {system.unquoted_line(message)}")
    }
  }

  io.with_stdout(add => add(output)) catch e { return io.report(3, "primer: output was lost: {e}") }
  0
}
