#!/bin/sh
# Runs fifty thousand words and twenty thousand sentences through each command, with an ordinary
# alphabet and with one that's too large for a single machine word, and then a million words.
set -e

# Makes up a language whose words alternate between these consonants and these vowels. The
# last two arguments are how many words and sentences it has.
invent() {
  echo "$1 $2" > letters
  awk -v consonants="$1" -v vowels="$2" -v word_count="$3" -v sentence_count="$4" '
    function below(n) { seed = seed * 16807 % 2147483647; return int(n * (seed / 2147483647) ^ 1.6) }
    BEGIN {
      seed = 1
      consonant_count = split(consonants, consonant, " ")
      vowel_count = split(vowels, vowel, " ")
      while (count < word_count) {
        word = ""
        for (left = 1 + below(5); left > 0; left--)
          word = word consonant[1 + below(consonant_count)] vowel[1 + below(vowel_count)]
        if (word in seen) continue
        seen[word] = 1
        words[count++] = word
        print word, int(200000 / count) > "words"
      }
      for (sentence = 0; sentence < sentence_count; sentence++) {
        for (left = 2 + below(8); left > 0; left--) printf "%s ", words[below(1 + below(count))] > "story"
        print words[below(100)] "." > "story"
      }
    }'
}

# The limit leaves room for a slow and busy machine. README.md has the usual times.
quickly() { timeout 5 "$PROGRAM" "$@"; }

try_each_command() {
  quickly spell letters words story > spellings
  test "$(wc -l < spellings)" -eq 50000

  quickly order letters words story > order
  quickly order letters words story --fixed order > rescored
  cmp order rescored

  quickly lessons letters words story > lessons
  quickly lessons letters words story | cmp - lessons
  STET_CORES=1 timeout 5 "$PROGRAM" lessons letters words story | cmp - lessons
  tail -n 1 lessons | grep -q '50,000 words, 100.00%'

  # Every word that's offered is spelled with letters from its own lesson or an earlier one.
  awk '
    NR == FNR { spelling[substr($1, 1, length($1) - 1)] = $0; next }
    /^Lesson/ { for (i = 3; i <= NF; i++) taught[$i] = 1; next }
    /^  (So far|Whole stories)/ { next }
    {
      word_count = split(substr($0, 18), offered, /[ .]+/)
      for (w = 1; w <= word_count; w++) {
        if (offered[w] == "") continue
        part_count = split(spelling[offered[w]], parts, " ")
        if (part_count < 2) { print "unknown word: " offered[w]; exit 1 }
        for (i = 2; i <= part_count; i++)
          if (!(parts[i] in taught)) { print "too early: " offered[w]; exit 1 }
        checked++
      }
    }
    END { if (checked < 200) exit 1 }' spellings lessons

  # Every letter gets a keyword that has it and can be read, and nothing else changes.
  quickly lessons letters words story --keywords > keyed
  grep -v ' as in [^ .]*$' keyed | cmp - lessons
  test "$(grep -c ' as in [^ .]*$' keyed)" -eq "$(wc -w < letters)"
  awk '
    NR == FNR { spelling[substr($1, 1, length($1) - 1)] = $0 " "; next }
    /^Lesson/ { for (i = 3; i <= NF; i++) taught[$i] = 1; next }
    / as in [^ .]*$/ {
      if (!index(spelling[$NF], " " $(NF - 3) " ")) { print "without its letter: " $NF; exit 1 }
      for (i = split(spelling[$NF], parts, " "); i >= 2; i--)
        if (!(parts[i] in taught)) { print "too early: " $NF; exit 1 }
    }' spellings keyed

  # Each sentence becomes a draft. The lessons gain those that are ready, and nothing else.
  awk '{ print "Lesson " 1 + NR % 14 ":"; print }' story > drafts
  code=0
  quickly check letters words story --drafts drafts > report || code=$?
  test "$code" -eq 4
  test "$(grep -c '^Line' report)" -eq 20000
  quickly lessons letters words story --drafts drafts > drafted 2> warnings
  grep -v '^  Story' drafted | cmp - lessons
  test "$(grep -c '^  Story' drafted)" -eq "$(grep -c ': ready$' report)"
  test "$(wc -l < warnings)" -eq "$(grep -c ': not until' report)"
}

invent 'n m k t p l s ng w r y b d g mb nd ngg h v kw gw ŋ' 'a i u e o aa ii ë' 50000 20000
try_each_command

consonants=$(for c in n m k t p l s ng d g mb nd ngg v tp dn kp; do echo $c ${c}w ${c}y ${c}h; done | xargs)
invent "$consonants" 'a i u e o â ê î ó é aa ii uu ee oo ââ êê îî óó éé a: i: u: e: o: â: ê:' 50000 20000
try_each_command

invent 'n m k t p l s ng w r y b d g mb nd ngg h v kw gw ŋ' 'a i u e o aa ii ë' 1000000 400000
quickly order letters words story > order
quickly order letters words story --fixed order | cmp - order
quickly lessons letters words story > lessons
tail -n 1 lessons | grep -q '1,000,000 words, 100.00%'
quickly lessons letters words story --keywords > keyed
grep -v ' as in [^ .]*$' keyed | cmp - lessons
test "$(grep -c ' as in [^ .]*$' keyed)" -eq "$(wc -w < letters)"

(echo 'Lesson 14:'; head -n 20000 story) > drafts
test "$(quickly check letters words story --drafts drafts)" = 'Line 1, lesson 14: ready'

# Deep speech, stray closing quotes and long runs of punctuation take no longer than other text.
echo 'a k m' > letters
echo 'mama' > words
repeated() { yes "$1" | head -n 200000 | tr '\n' ' '; }
{
  repeated '“‘a'; repeated 'a» a>>>'; printf '\n\nKam… '
  repeated '…'; printf 'Mama… '
  repeated '–'; echo 'kam--mama.'
} > story
(echo 'Lesson 1:'; cat story) > drafts
quickly lessons letters words story --drafts drafts > lessons
grep -q '^ *Mama… – – .* kam--mama\.$' lessons
tail -n 1 lessons | grep -q '3 words, 100.00%'
