# Notes

## Open questions
- Should a word list that begins with two byte-order marks be read just as one with none? Today it
  nearly is. But if its first word has an apostrophe at an edge, as `mama'` does, a story's `mama'` is
  taken for `mama` and a quote, so its sentence may be offered. It's been left, since the ticket that
  found it was to change no answer.

## Rules that must always hold
1. A lesson only offers what a child can read by then. No word, keyword, sentence, story or draft in
   it has a letter that hasn't been taught yet, or a word that the letters don't spell.
2. A letter that's written with several characters counts as one. The longest match wins, unless
   the team marks otherwise. A mark that carries into a part of a joined word is the team's mark.
3. A lesson that the teacher fixed keeps its number and its letters.
4. Every letter is taught, and in just one lesson.
5. The same files and options always give the same primer.
6. Rescoring fifty thousand words feels instant, and so does checking a hundred drafts against them,
   or making their lessons with keywords.
7. `spell`, the lessons, the scores and `check` all find the same words in a text, and read a word in
   the same way. A draft's word is read as it would be if that draft alone were one more story.
8. A lesson prints a draft just when `check` calls it ready.
9. Drafts and keywords change nothing else: the order, the scores and every other line of the lessons
   are as they'd be without them.
10. A keyword always has the letter that it stands for.
11. No sentence ends inside speech, except at a blank line.

## Other rules

### Files and mistakes
- A line may end with LF, CR LF, CR, or Unicode's line or paragraph separator.
- A byte-order mark at the start of a file is ignored, and so is a second one.
- Only the first mistake is named. The letters come first, then the word list, then a story that can't
  be read, then an alphabet with no letters or no word in use, then the fixed lessons, and last the
  drafts.
- An option with a value can only be given once, so all the fixed lessons go in one file.

### Letters
- A capital isn't a letter of its own, and an alphabet has no limit on its size.
- An accented letter is a letter of its own, and has to be listed. How it was typed doesn't matter in
  a word, but a sentence that's typed in both ways counts as two, and both may be offered.
- A letter can't have a comma, `|`, `#`, a control character or an invisible one, such as a
  zero-width space or joiner.
- `'`, `‘`, `’`, `ʻ`, `ʼ` and `ꞌ` are all the same character, and so are `-`, `‐` and `‑`.
- If a letter is written with an apostrophe, or with other punctuation such as `:`, that character is
  part of a word wherever it appears in a story.

### Words and their counts
- A word's uses are its count in the word list, plus each time that it appears in a story.
- A listed word with no count is used once, and a word that's listed twice gets both counts. One with
  a count of 0 can be offered, but doesn't sway the order. If no word is in use, there's no primer.
- A line of the word list whose word has only `-` and `|` is a mistake, even if `-` is a letter.
- A word that the letters don't spell doesn't count in any percentage, and doesn't change the exit
  code. That includes numbers, and words with a symbol or stray punctuation inside.
- A word is printed in whichever of its written forms has the fewest capitals, and the first of those
  on a tie, with the list before the stories. A sentence is printed as it's written.

### Marks and hyphens
- The longest match never backs up. With the letters `a`, `ab` and `bc`, the word `abc` needs a mark.
- A word that the team splits in two ways waits for the letters of both. A story's unmarked word is
  split as the word list has that whole word, or by longest match if it isn't listed.
- A hyphen inside a word keeps letters apart, as a mark does, unless it's part of a letter.
- A joined word's part is split by its own marks, or else as the list has that whole part on any line,
  or else by longest match. A story's marks don't carry into a part, and nothing carries from a joined
  word back to its parts.
- If the list splits a part in several ways, the joined word waits for the letters of them all.
  `spell` shows each of those ways at least once, but not every combination.

### Apostrophes that aren't letters
- A story's word is a listed one such as `'ama`, `mama'` or `'ama'` when each of that word's
  apostrophes is right against it, in the same place. It's then no use of the word without them.
- If several listed words fit, it's the longest, and then the one with more apostrophes at its end.
- The apostrophe of `mama-mama'` is a quote unless that whole word is listed.

### Where a sentence ends
- A sentence only ends at a space, so `kam.—Ani` doesn't end one, and `“Kam!”—Ani i go.` is one
  sentence.
- A stop right after a closing quote ends the sentence, as any stop outside speech does, so
  `“Kam!”. em i tok.` is two. With a space first, as in `“Kam!” ... em i tok.`, it goes on.
- Brackets aren't speech, so a sentence ends inside `(kam! kam!)`. Three typed dots aren't `…`.
- After a stop with other punctuation right behind it, as in `kam.,` or `kam.—`, the sentence goes on
  only if a small letter comes straight after the space.
- Where the next word decides whether a sentence goes on, it isn't looked for past a blank line.
- A glottal stop at that word's start is passed over if it's an apostrophe or `ʔ`. The letters `?` and
  `7` end the sentence there, and `ˀ` counts as a small letter.

### Speech
- Speech goes in `“ ”`, `" "`, `„ “`, `‘ ’`, `« »`, `<< >>` or `< >`, and inside other speech also in
  `‹ ›`. At the start of speech, `<<<` is `<<` and then `<`.
- Quotes don't nest right inside their own kind. There a second `"` closes the speech, and any other
  opening quote is passed over.
- Inside another kind of speech, `"` and `“` open speech if they come before a word with no space
  between. A `”` or `"` that has no partner of its own closes the innermost `“`, `"` or `„`.
- A `"` that has nothing to close opens speech, even after a word, and so does `«`. So the closing `"`
  of speech that had a blank line in it, or speech in `» «`, joins the sentences after it.
- Other punctuation may come between a single quote and its word, as in `‘…kam—’`. With spaces between
  it and any word, `‘` still opens speech and `’` still closes it.

### The order and the fixed lessons
- A fixed lesson teaches only the letters that the teacher gave it. Open lessons slow down, to as few
  as one letter each, to reach a late fixed lesson. If that isn't enough, the command refuses.
- A file of fixed lessons with only a byte-order mark is empty, and so a mistake. One with only spaces
  or blank lines is fine.
- The team's order of the letters breaks ties at each step of the search, but of two whole orders with
  the same score, the one that's printed may not follow it.

### Practice
- The command chooses all the practice but the drafts, even in a fixed lesson.
- A lesson offers its newly readable words, commonest first, and fills any room that's left with
  earlier ones, least shown first. Sentences go the same way, shortest first, with those of one word
  last. A whole story is named, by its file, in the lesson that completes it.

### Keywords
- Of keywords that tie, the first in the word list wins, and then the first in the stories. Two
  letters may have the same keyword.
- A keyword's letters are those that it's split into, so `nga` doesn't begin with `n`, and `ng` is a
  word of one letter. A hyphen that isn't a letter doesn't count, so `-ma` begins with `m`.
- A word that's split in several ways has to fit as a keyword in each way that `spell` shows. With both
  `san|ga` and `sanga`, it may stand for `s` or `a`, but not for `n`, `g` or `ng`. It only begins with
  a letter if every way does, and it's no keyword if any way has just one letter.
- A keyword may also be among its lesson's other words. A draft's words don't count toward keywords.

### Drafts
- A draft's heading is `Lesson`, with that capital, a whole number and a colon, with any spaces around
  them. Any other line is text. Headings may come in any order, and several may name one lesson.
- Text before the first heading, a draft with no words and a number that isn't one of the primer's
  lessons are mistakes. A file with no drafts is no mistake.
- A `#` note before the first heading is a mistake, and one inside a draft keeps it from being ready.
- `check` names each word that holds a draft back once, in order of first appearance, as that draft
  first writes it, without marks. Its untaught letters come in the order that the lessons print them.
- A stray mark outside a hyphen, as in `an|g-|`, makes a draft's word differ from the one that's
  printed, `ang`. The draft waits for both, as a story's sentence does. `check` names the printed one
  last, and only if it asks for more than the written words do.
- A ready draft's sentences are all printed, in its order and with repeats, whatever `--max-sentences`
  is. One that isn't ready is left out whole, and isn't moved to a later lesson.
