# Reviews

## 2027-01-07, at e849e8d
Four small bugs, three of them in where a sentence ends. I found no panic, no wrong score or keyword,
and nothing offered with an untaught letter, apart from the known gaps that are listed last.

### What I tried
- A separate model, written from NOTES.md and README.md, against `spell`, `order`, rescoring, `check`
  and `lessons --keywords --drafts`. It ran on some 5,000 drawn sets of files, with lists of up to about
  100,000 lines, and had marks, hyphens, apostrophes, capitals, accents in both forms, huge counts and
  alphabets of over 128 letters. It was given the sentences, so I tried their ends by hand.
- The search against every possible order, on 400 alphabets of up to seven letters with fixed lessons.
- Files that are cut short, empty, swapped, repeated, piped in or in UTF-16, a full disk, lines that
  resemble a draft's heading, the largest numbers in options, and one to four cores.
- 50,000 words that are all marked, in capitals or unspellable, stories with no stops or line ends, and
  a word of a million letters. Lessons took under half a second each time. An alphabet of 2,000
  letters took 5 s, with keywords or without.

### Bugs, worst first
Each uses these files, and `primer lessons letters words story --fixed fixed`. A draft is split in the
same wrong way as a story.

    letters:  a e i o u m n g k p s t l
    words:    mama
    fixed:    1: a e i o u m n g k p s t l

1. **Curly and straight double quotes, one inside the other, cut speech apart.** The story is
   `Ani i tok, "Mama i tok “Kam.” Em i go." Papa i lap. Ol i go.`
   - Right: three sentences, the first ending at `go."`. NOTES.md lists `“ ”` and `" "` as kinds of
     quotes, and says that speech "may have another kind of quotes inside it".
   - Got: `Ani i tok, "Mama i tok “Kam.”` and `Em i go." Papa i lap. Ol i go.` The stops after the
     speech are missed too.
   - The other way round, `Ani i tok, “Mama i tok "Kam. Kam nau." Em i go.”` is offered as
     `Ani i tok, “Mama i tok "Kam.` and `Kam nau." Em i go.”`, and should be one sentence.
2. **A dash, bracket or quote before a small letter ends the sentence.** The story is
   `“Kam!” – em i tok.`
   - Right: one sentence. By NOTES.md, after `…` or a stop inside quotes, "the sentence goes on if the
     next word begins with a small letter", and the next word is `em`.
   - Got: `– em i tok.` and `“Kam!”`, with the fragment offered first. The same happens with `—`, with
     `“Kam!” (em i tok).` and with `Em i tok… “kam nau.”`
3. **A full stop with a dash right after it doesn't end the sentence.** The story is
   `Em i kam.—Ani i go.`
   - Right: two sentences, since by NOTES.md a sentence ends at a `.` outside speech.
   - Got: one, with no warning, though `kam` and `Ani` are read as separate words.
4. **`--keywords --keywords` is accepted,** with exit code 0. NOTES.md says that an option can only be
   given once, and `--pace 1 --pace 1` is refused. It does no harm.

### For the owner to decide
These all follow README.md or NOTES.md, and none gets a warning.

A child may be given something that she can't read yet:
- **A mark doesn't reach every form of its word.** With `ng` taught before `n` and `g`, each of these is
  offered early, and is now also printed as a keyword, such as `ng as in Sangaim`:
  - `Sangaim`, where the list has `san|ga`
  - `Sanga-sanga`, where only a story has `San|ga`, or where some letter has a hyphen
  - `Sanga-im` and `ma-nga`, where the list has the stem and the ending as `san|ga-` and `-n|ga`
- **A glottal stop may be taken for a quote.** If no letter has an apostrophe, `'Ama i kam.` is offered
  unless `'ama` is listed, and `Mama-mama' i kam.` is offered even if `mama'` is. Where `"` is a letter,
  `Ma” i kam.` is offered before it's taught.
- **Two listed letters may become one.** The letters `ʻ ʼ` or `n N` are taught as a single letter, and
  `mana` and `maNa` become one word. With the letters `i ı`, `Ima` is read with `i` though the list
  has `ıma`.

The practice may be poor:
- **Punctuation or an affix can be a keyword.** The list's `-ma` gives `m as in -ma`. With a glottal
  stop and speech in single quotes, a story gives `' as in ‘Mama`. With the letter `a:`, the story
  `Mama i toka: mi kam.` gives `a: as in toka:`.
- **A second way to split a word can cost a letter its keyword.** With `manga 500` and `man|ga 1`,
  `manga` stands for none of `ng`, `n` and `g`. This is the second open question in NOTES.md.
- **Speech in single quotes is cut at each stop,** so `Ani i tok, ‘Kam. Kam nau!’` is offered as
  `Ani i tok, ‘Kam.` and `Kam nau!’`. Three typed dots always end a sentence, unlike `…`.
- **A title with no blank line after it joins the first sentence,** as in `Pik na Ani Ani i kam.` A
  quote that's never closed joins all the sentences up to the next blank line.
