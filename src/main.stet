// The command line, and the only code that reads files or prints.
import cli
import io
import system
import ./alphabet { Alphabet }
import ./corpus { Corpus }
import ./report
import ./source { Mistake }
import ./vocabulary { TooManyUses }

// Orders a reading primer's lessons, so that useful words can be read early.
type Command =
  | spell(Files)  // show how each word splits into letters

data Files {
  letters: cli.File,        // the alphabet, with spaces or lines between its letters
  words: cli.File,          // a word on each line, and perhaps how often it's used
  stories: List<cli.File>,  // plain text, one story to a file
}

Command is cli.Cli
Files is cli.Cli { letters as "LETTERS", words as "WORDS", stories as "STORY" }

type Failure = bad_input(Text) | unreadable(Text)

fn read_file(file: cli.File) -> Text {
  text = io.read_text(file.path()) catch e { fail Failure.unreadable(e.unquoted()) }
  text.trim_prefix("\u{feff}")  // Windows editors begin a file with this byte-order mark.
}

fn parse_file<T: Owned>(file: cli.File, parse: fn(Str) -> T fails Mistake) -> T {
  parse(read_file(file)) catch Mistake(mistake) {
    fail Failure.bad_input("{file.text()}:{mistake.line}: {mistake.message}")
  }
}

fn read_corpus(files: Files) -> Corpus {
  letters = parse_file(files.letters, text => Alphabet.parse(text))
  var corpus = parse_file(files.words, text => Corpus.new(letters, text))
  for file in files.stories {
    corpus.add_story(file.text(), read_file(file)) catch TooManyUses(_) {
      fail Failure.bad_input("{files.words.text()}: the counts are too large to add up")
    }
  }

  corpus
}

fn run(command: Command) -> Text {
  match command {
    :spell(files) => {
      corpus = read_corpus(files)
      report.spellings(corpus.letters, corpus.words())
    }
  }
}

fn main() -> u8 {
  command = cli.read<Command>("primer") catch e { return cli.report(e) }
  output = run(command) catch failure {
    return match failure {
      :bad_input(message) => io.report(1, "primer: {system.unquoted_line(message)}")
      :unreadable(message) => io.report(2, "primer: {system.unquoted_line(message)}")
    }
  }

  io.with_stdout(add => add(output)) catch e { return io.report(3, "primer: output was lost: {e}") }
  0
}
