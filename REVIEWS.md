# Reviews

Each review describes the commit that it names. Since then, bugs 1 and 2 of both have been fixed, speech
in single quotes is kept whole, and an empty file of fixed lessons is refused. The owner has decided
that the other findings stay as built.

## 2027-01-07, at e849e8d
Four small bugs, three of them in where a sentence ends. I found no panic, no wrong score or keyword,
and nothing offered with an untaught letter, apart from the known gaps that are listed last.

### What I tried
- A separate model, written from NOTES.md and README.md, against `spell`, `order`, rescoring, `check`
  and `lessons --keywords --drafts`. It ran on some 5,000 drawn sets of files, with lists of up to about
  100,000 lines, and had marks, hyphens, apostrophes, capitals, accents in both forms, huge counts and
  alphabets of over 128 letters. It was given the sentences, so I tried their ends by hand.
- The search against every possible order, on 400 alphabets of up to seven letters with fixed lessons.
- Files that are cut short, empty, swapped, repeated, piped in or in UTF-16, a full disk, lines that
  resemble a draft's heading, the largest numbers in options, and one to four cores.
- 50,000 words that are all marked, in capitals or unspellable, stories with no stops or line ends, and
  a word of a million letters. Lessons took under half a second each time. An alphabet of 2,000
  letters took 5 s, with keywords or without.

### Bugs, worst first
Each uses these files, and `primer lessons letters words story --fixed fixed`. A draft is split in the
same wrong way as a story.

    letters:  a e i o u m n g k p s t l
    words:    mama
    fixed:    1: a e i o u m n g k p s t l

1. **Curly and straight double quotes, one inside the other, cut speech apart.** The story is
   `Ani i tok, "Mama i tok “Kam.” Em i go." Papa i lap. Ol i go.`
   - Right: three sentences, the first ending at `go."`. NOTES.md lists `“ ”` and `" "` as kinds of
     quotes, and says that speech "may have another kind of quotes inside it".
   - Got: `Ani i tok, "Mama i tok “Kam.”` and `Em i go." Papa i lap. Ol i go.` The stops after the
     speech are missed too.
   - The other way round, `Ani i tok, “Mama i tok "Kam. Kam nau." Em i go.”` is offered as
     `Ani i tok, “Mama i tok "Kam.` and `Kam nau." Em i go.”`, and should be one sentence.
2. **A dash, bracket or quote before a small letter ends the sentence.** The story is
   `“Kam!” – em i tok.`
   - Right: one sentence. By NOTES.md, after `…` or a stop inside quotes, "the sentence goes on if the
     next word begins with a small letter", and the next word is `em`.
   - Got: `– em i tok.` and `“Kam!”`, with the fragment offered first. The same happens with `—`, with
     `“Kam!” (em i tok).` and with `Em i tok… “kam nau.”`
3. **A full stop with a dash right after it doesn't end the sentence.** The story is
   `Em i kam.—Ani i go.`
   - Right: two sentences, since by NOTES.md a sentence ends at a `.` outside speech.
   - Got: one, with no warning, though `kam` and `Ani` are read as separate words.
4. **`--keywords --keywords` is accepted,** with exit code 0. NOTES.md says that an option can only be
   given once, and `--pace 1 --pace 1` is refused. It does no harm.

### For the owner to decide
These all follow README.md or NOTES.md, and none gets a warning.

A child may be given something that she can't read yet:
- **A mark doesn't reach every form of its word.** With `ng` taught before `n` and `g`, each of these is
  offered early, and is now also printed as a keyword, such as `ng as in Sangaim`:
  - `Sangaim`, where the list has `san|ga`
  - `Sanga-sanga`, where only a story has `San|ga`, or where some letter has a hyphen
  - `Sanga-im` and `ma-nga`, where the list has the stem and the ending as `san|ga-` and `-n|ga`
- **A glottal stop may be taken for a quote.** If no letter has an apostrophe, `'Ama i kam.` is offered
  unless `'ama` is listed, and `Mama-mama' i kam.` is offered even if `mama'` is. Where `"` is a letter,
  `Ma” i kam.` is offered before it's taught.
- **Two listed letters may become one.** The letters `ʻ ʼ` or `n N` are taught as a single letter, and
  `mana` and `maNa` become one word. With the letters `i ı`, `Ima` is read with `i` though the list
  has `ıma`.

The practice may be poor:
- **Punctuation or an affix can be a keyword.** The list's `-ma` gives `m as in -ma`. With a glottal
  stop and speech in single quotes, a story gives `' as in ‘Mama`. With the letter `a:`, the story
  `Mama i toka: mi kam.` gives `a: as in toka:`.
- **A second way to split a word can cost a letter its keyword.** With `manga 500` and `man|ga 1`,
  `manga` stands for none of `ng`, `n` and `g`. This is the second open question in NOTES.md.
- **Speech in single quotes is cut at each stop,** so `Ani i tok, ‘Kam. Kam nau!’` is offered as
  `Ani i tok, ‘Kam.` and `Kam nau!’`. Three typed dots always end a sentence, unlike `…`.
- **A title with no blank line after it joins the first sentence,** as in `Pik na Ani Ani i kam.` A
  quote that's never closed joins all the sentences up to the next blank line.

## 2027-01-07, a second review, at 60000c5
The code is unchanged, so the four bugs above still stand. Here are seven more small ones. I found no
panic, no lost output, and no new way to offer an untaught letter.

### What I tried
- 40,000 drawn sets of messy files, with punctuation as letters, stray marks, stacked accents, odd
  spaces and invisible characters. `spell`, the warning and the lessons agreed on every word. A saved
  order rescored the same, and a draft waited for the same lesson as that text did as a story.
- Some 2,000 Latin, Greek, Cyrillic and Armenian letters, small and capital, with accents joined and
  apart. Only capitals such as `I` for `ı` and `SS` for `ß` weren't matched, and those get a warning.
- The default search against the exact best order, on 240 lists with 16 to 22 letters, most with fixed
  lessons. It found the best on 238, and was at most 0.27 points short. Ties, on 4,000 small lists.
- Quotes, brackets and dashes by hand. Links, named pipes, odd file names, closed outputs, and the
  command's output as its own input.
- 50,000 words with 20,000 story files, 2,000 lessons, no limit on practice, or a whole story as one
  draft. Each took under 0.2 s.

### Bugs, worst first
All but the last use the files and the command of the review above, and none gets a warning.

1. **A dash that's typed as `--` makes one word of two, and it's taught.** The story is
   `Em i kam--Ani i go.`
   - Right: the words `kam` and `Ani`, as with `—`. Or else a warning, which NOTES.md promises for
     stray punctuation inside a word. No owner would want `kam--Ani` given to a child as a word.
   - Got: `kam--Ani` under `New words`, and with `--keywords`, `k as in kam--Ani`. Neither `kam` nor
     `Ani` is offered or counted.
2. **More kinds of nested speech are cut apart.** These have other quotes than bug 1 above.
   - Right: one sentence each, since by NOTES.md speech "may have another kind of quotes inside it".
   - `Ani i tok, “Em i tok, ‘Ol i tok, “Kam.” Go.’ Em i go.”`, which is the usual way to nest three
     deep, is offered as `Em i go.”`, `Ani i tok, “Em i tok, ‘Ol i tok, “Kam.”` and `Go.’`
   - `Ani i tok, <Mama i tok <<Kam.>> Em i go.>` is offered as `Em i go.>` and
     `Ani i tok, <Mama i tok <<Kam.>>`.
3. **After speech in straight quotes that has a blank line, later stops are missed.** The story is
   `Ani i tok, "Em i kam.`, a blank line, and `Em i go." Papa i lap. Ol i go.`
   - Right: `Papa i lap.` and `Ol i go.` are sentences, since their stops are outside speech.
   - Got: `Em i go." Papa i lap. Ol i go.` as one sentence.
4. **A sentence is offered twice in one lesson if its accent was typed in two ways.** Add `ë` to the
   letters and to lesson 1, and give `--max-sentences 2`. The story is `Em i këm. Em i këm. Ani i go.`,
   with U+00EB in the first sentence, and `e` and U+0308 in the second.
   - Right: `Em i këm.` and `Ani i go.`, as when both are typed alike. By NOTES.md, "how it was typed
     doesn't matter".
   - Got: `Em i këm.` twice, and no `Ani i go.`
5. **A stop inside brackets ends the sentence, unless the bracket closes right there.** The story is
   `Em i singaut (kam! kam!) na em i go.`
   - Right: one sentence. By NOTES.md, after "a stop inside quotes or brackets, the sentence goes on if
     the next word begins with a small letter".
   - Got: `Em i singaut (kam!` and `kam!) na em i go.` The same happens with `‘kam! kam!’`.
6. **Some glottal stops aren't passed over after speech.** Add the glottal stop to the letters and to
   lesson 1. The story is `“Kam!” ?em i tok. “Go!” ?Ani i go.`
   - Right: `“Kam!” ?em i tok.`, `“Go!”` and `?Ani i go.`, since NOTES.md looks for a small letter "not
     counting a glottal stop". That's what `'` and `ʔ` give.
   - Got: with `?` or `7`, the first sentence is cut in two. With `ˀ` (U+02C0), the last two are joined.
7. **Letters that tie don't always keep the team's order.** The letters are `a m i`, the words are `ma`
   and `i`, and the command is `primer order letters words --first 2`.
   - Right: `1: a m` and `2: i`. NOTES.md says "Letters that tie keep the team's order", and that order
     scores 50% and then 100%.
   - Got: `1: i a` and `2: m`, with just the same scores. It does little harm.

### For the owner to decide
- **Rescoring into the same file loses the teacher's order.** With
  `primer order letters words --fixed mine > mine`, the shell empties `mine` first. An empty file of
  fixed lessons gets no warning, so the search's own order takes its place, with exit code 0.
- **A word that's broken at a line's end becomes two words.** `ma-` and then `ma.` on the next line
  offers the word `ma`, and the sentence is printed with `ma- ma.`
- **Speech is cut from its speaker's name, even after a comma.** `“Kam!”, Ani i tok.` is offered as
  `Ani i tok.` and `“Kam!”,`
- **Speech in `» «` joins the sentences after it,** up to the next blank line.
