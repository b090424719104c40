// Small things that the tests of several modules start from.
import ./alphabet { Letter }

// Returns every letter of an alphabet of this size, in the team's order.
pub fn all_letters(count: Size) -> List<Letter> { List.filled_by(count, at => Letter(at)) }

// The ways to set off speech. `mixed` and `low_curly` close it with another kind's quote.
pub table Quotes | opening: Str | closing: Str {
  curly          | "“"          | "”"
  straight       | "\""         | "\""
  mixed          | "“"          | "\""
  low            | "„"          | "“"
  low_curly      | "„"          | "”"
  single         | "‘"          | "’"
  guillemets     | "« "         | " »"
  one_angle      | "<"          | ">"
  two_angles     | "<<"         | ">>"
}
