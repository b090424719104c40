// Words that are built from known letters, so that a test needs no speller of its own to say what
// the commands should print.
import random
import unicode
import server/scenarios { run_command, write_file }
import ../main { field, with_files }
import ../vocabulary { key_of }

// A letter of the alphabet a n g ng, or x, which isn't one.
pub type Sound = a | n | g | ng | x

pub fn on_the_page(word: [Sound]) -> Text { word.map(sound => sound.name).join("") }

pub fn as_typed(word: [Sound]) -> Text {
  word.map(sound => sound.name).join("|").replace("a|", "a").replace("|a", "a")
}

pub const known_letters = ["a", "ng", "n", "g", "gw", "á"]

// One use of a word, on a line of the list or as a sentence of the story, and what's known of it.
// If it can't be spelled, then it needs something that isn't a letter.
pub data Use { typed: Text, word: Text, needs: List<Text> }

// Checks that `spell`, the lessons and the scores all read each word as it's known to be read. The
// seed chooses the order of the letters.
pub fn check_every_command(list: [Use], story: [Use], seed: Int) {
  listed = [Use { typed: "aa", word: "aa", needs: ["a"] }] + list  // A primer needs some word.
  uses = listed + story
  spelled = uses.filter(use => use.needs.all(name => known_letters.has(name)))
  var order = known_letters, rng = random.new(seed)
  rng.shuffle(edit order)
  with_files(() => {
    write_file("letters", known_letters.join(" "))
    write_file("words", listed.map(use => use.typed).join("\n"))
    write_file("story", story.map(use => use.typed).join("\n\n"))
    write_file("fixed", List.filled_by(order.size, at => "{at + 1}: {order[at]}").join("\n"))

    var shown = Map<Text, Set<Text>>()
    for line in run_command("spell letters words story").stdout.lines() {
      (word, some(ways)) = line.cut(':') else panic("a word has no spelling")
      if ways.contains("no letter matches") { continue }
      shown[key_of(word)] = Set.of(ways.replace(" or ", "").words().map(name => Text(name)))
    }

    expect shown == Map.of(spelled, use => (use.word, Set.of(use.needs)))

    lessons = run_command(
      "lessons letters words story --fixed fixed --max-words 9999 --max-sentences 9999"
    ).stdout
    scores = run_command("order letters words story --fixed fixed").stdout
    for at in 0..order.size {
      lesson = lessons.split_text("\n\n").get(at) else panic("a lesson is missing")
      readable = uses.filter(use => use.needs.all(name => order[..=at].has(name)))
      words = field(lesson, "New words") + field(lesson, "More words")
      expect Set.of(words.map(word => key_of(word))) == Set.of(readable.map(use => use.word))

      sentences = story.filter(use => readable.has(use)).map(use => use.typed.replace("|", ""))
      expect Set.of(field(lesson, "Sentences")) == Set.of(sentences)
      is_completed = sentences.size == story.size and story.any(use => use.needs.has(order[at]))
      expect field(lesson, "Whole stories").has("story") == is_completed

      hundredths = 10_000 * readable.size / spelled.size
      share = " {hundredths / 100}.{(hundredths % 100).zero_pad(2)}% "
      expect lesson.contains(share) and scores.lines()[at].contains(share)
    }
  })
}

// A word with no hyphen, and how it splits by itself. The alphabet has no w.
pub table Stem  | typed: Str | needs: Str {
  bare          | "anga"     | "a ng"
  marked        | "an|ga"    | "a n g"
  marked_idly   | "a|nga"    | "a ng"
  longer        | "angaa"    | "a ng"
  accented      | "ángá"     | "á ng"
  accent_marked | "án|gá"    | "á n g"
  stuck         | "ngwa"     | "ng w a"
  unstuck       | "n|gwa"    | "n gw a"
}

pub fn Stem.word(self) -> Text { @typed.replace("|", "") }

pub type Typing = plain | capitals | accents_apart | true_hyphens | hard_hyphens

pub data Joined { first: Stem, second: Stem?, third: Stem?, typing: Typing }

fn Joined.stems(self) -> List<Stem> { [some(@first), @second, @third].filter_map(stem => stem) }

pub fn Joined.word(self) -> Text { @stems().map(stem => stem.word()).join("-") }

pub fn Joined.typed(self) -> Text {
  typed = @stems().map(stem => stem.typed).join("-")
  match @typing {
    :plain => typed
    :capitals => unicode.upper(typed)
    :accents_apart => unicode.nfd(typed)
    :true_hyphens => typed.replace("-", "\u{2010}")
    :hard_hyphens => typed.replace("-", "\u{2011}")
  }
}

// Returns the stems whose letters it needs, where it's written like this.
fn Joined.ways(self, listed_alone: [Stem]) -> List<Stem> {
  @stems().flat_map(stem => {
    ways = listed_alone.filter(other => other.word() == stem.word())
    if @stems().size == 1 or stem.typed.has('|') or ways.is_empty() { [stem].list() } else { ways }
  })
}

pub fn Joined.use(self, list: [Joined], story: [Joined]) -> Use {
  lines = list.filter(line => line.word() == @word())
  told =
    story.filter(other => other.word() == @word() and (lines.is_empty() or other.typed().has('|')))
  listed_alone = Set.of(list.filter(line => line.stems().size == 1).map(line => line.first)).keys()
  ways = Set.of((lines + told).flat_map(other => other.ways(listed_alone))).keys()
  Use {
    typed: @typed(),
    word: @word(),
    needs: ways.flat_map(way => way.needs.words().map(name => Text(name))),
  }
}

// A word's letters, which may have an apostrophe on either side.
pub table Core | typed: Str | needs: Str {
  plain        | "anga"     | "a ng"
  accented     | "gwá"      | "gw á"
  marked       | "án|gá"    | "á n g"
  joined       | "anga-gwá" | "a ng gw á"
}
