// The command line, and the only code that reads files or prints.
import cli
import io
import ./alphabet { Alphabet }

// Splits a word into letters.
data Options { letters: cli.File, word: Text }

Options is cli.Cli { letters as "LETTERS", word as "WORD" }

fn main() -> u8 {
  options = cli.read<Options>("primer") catch e { return cli.report(e) }
  letters = Alphabet.parse(io.read_text(options.letters.path()))
  Console.print(letters.show(letters.spell(options.word)))
  0
}
