// The command line, and the only code that reads files or prints.
import cli
import io
import system
import ./alphabet { Alphabet }
import ./report
import ./source { Mistake }
import ./vocabulary { Vocabulary }

// Orders a reading primer's lessons, so that useful words can be read early.
type Command =
  | spell(letters: cli.File, words: cli.File)  // show how each word splits into letters

Command is cli.Cli

type Failure = bad_input(Text) | unreadable(Text)

fn read_file(file: cli.File) -> Text {
  text = io.read_text(file.path()) catch e { fail Failure.unreadable(e.unquoted()) }
  text.trim_prefix("\u{feff}")  // Windows editors begin a file with this byte-order mark.
}

fn parse_file<T: Owned>(file: cli.File, parse: fn(Str) -> T fails Mistake) -> T {
  parse(read_file(file)) catch Mistake(mistake) {
    fail Failure.bad_input("{file.text()}:{mistake.line}: {mistake.message}")
  }
}

fn run(command: Command) -> Text {
  match command {
    :spell(letters_file, words_file) => {
      letters = parse_file(letters_file, text => Alphabet.parse(text))
      words = parse_file(words_file, text => Vocabulary.parse(letters, text))
      report.spellings(letters, words.words)
    }
  }
}

fn main() -> u8 {
  command = cli.read<Command>("primer") catch e { return cli.report(e) }
  output = run(command) catch failure {
    return match failure {
      :bad_input(message) => io.report(1, "primer: {system.unquoted_line(message)}")
      :unreadable(message) => io.report(2, "primer: {system.unquoted_line(message)}")
    }
  }

  io.with_stdout(add => add(output)) catch e { return io.report(3, "primer: output was lost: {e}") }
  0
}
