#!/usr/bin/env python3
"""Times a team's round of work: a search, five rescorings, a partly fixed search and the lessons.

    python3 bench/load.py tmp/old tmp/main

The files are made up once, under tmp/load. Each program's output has to match the first one's.
"""
import itertools
import os
import random
import subprocess
import sys
import time

SMALL = ("n m k t p l s ng w r y b d g mb nd ngg h v kw ŋ ꞌ".split(), "a i u e o aa ii ë á".split())
WIDE = (
    [c + extra for c in "n m k t p l s ng d g mb nd ngg v tp ŋ".split() for extra in ("", "w", "y", "h")]
    + ["ꞌ", "w", "y", "r"],
    "a i u e o â ê î ó é aa ii uu ee oo ââ êê îî óó éé a: i: u: e: o: â: ê:".split(),
)

# The name, the alphabet, words, stories, whether some words are joined, options, and how many rounds.
LOADS = [
    ("usual", SMALL, 50_000, 200, False, [], 10),
    ("joined", SMALL, 50_000, 200, True, [], 10),
    ("enlarged", SMALL, 1_000_000, 4_000, False, [], 1),
    ("wide", WIDE, 50_000, 200, False, ["--beam", "1000"], 1),
]


def falling(count, power):
    return list(itertools.accumulate((rank + 1) ** -power for rank in range(count)))


def invent_words(rng, consonants, vowels, count):
    consonant_odds, vowel_odds = falling(len(consonants), 0.7), falling(len(vowels), 0.8)
    words = {}
    while len(words) < count:
        word = ""
        for _ in range(rng.randint(1, 5)):
            if rng.random() < 0.9:
                word += rng.choices(consonants, cum_weights=consonant_odds)[0]
            word += rng.choices(vowels, cum_weights=vowel_odds)[0]
            if rng.random() < 0.08:
                word += rng.choice(["n", "m", "n|" if rng.random() < 0.1 else "ŋ"])
        words.setdefault(word.replace("|", ""), word.rstrip("|"))
    return list(words.values())


def join_some(rng, words):
    """Keeps four dozen marks, and doubles or joins one word in ten. Every marked word is in one."""
    marked = [word for word in words if "|" in word][:48]
    words = [word if word in marked else word.replace("|", "") for word in words]
    stems = words[:]
    firsts = marked + rng.choices(stems, k=len(words) // 10 - len(marked))
    rng.shuffle(firsts)
    for at, first in zip(range(9, len(words), 10), firsts):
        if "|" not in words[at]:
            words[at] = f"{first}-{rng.choice([first, rng.choice(stems)])}".replace("|", "")
    return words


def invent_sentence(rng, words, odds):
    chosen = [word.replace("|", "") for word in rng.choices(words, cum_weights=odds, k=rng.randint(3, 12))]
    for at in range(len(chosen) - 1):
        if rng.random() < 0.03:
            chosen[at] = chosen[at].capitalize()
        if rng.random() < 0.07:
            chosen[at] += ","
    chosen[0] = chosen[0].capitalize()
    stop = rng.choice("......!?")
    if rng.random() < 0.15:
        opening, closing = rng.choice(["“”", '""'])
        return f"{opening}{' '.join(chosen[:-1])}{stop}{closing} {chosen[-1]}."
    return " ".join(chosen) + stop


def invent_drafts(rng, words, odds):
    """Makes a hundred drafts of ten sentences. One in five has a mark of its own."""
    drafts = ""
    for draft in range(100):
        text = " ".join(invent_sentence(rng, words, odds) for _ in range(10))
        drafts += f"Lesson {1 + draft % 14}:\n{text if draft % 5 else text.replace('ng', 'n|g', 1)}\n\n"
    return drafts


def invent(folder, alphabet, word_count, story_count, has_joined=False):
    rng = random.Random(word_count)
    words = invent_words(rng, *alphabet, word_count)
    if has_joined:
        words = join_some(rng, words)
    odds = falling(word_count, 1)
    os.makedirs(folder, exist_ok=True)

    def save(name, text):
        with open(f"{folder}/{name}", "w", encoding="utf-8") as file:
            file.write(text)

    for story in range(story_count):
        gaps = [" "] * 6 + ["\n", "\n\n"]
        save(f"story{story}", "".join(invent_sentence(rng, words, odds) + rng.choice(gaps) for _ in range(100)))
    save("words", "".join(f"{word} {4 * word_count // (rank + 1)}\n" for rank, word in enumerate(words)))
    save("drafts", invent_drafts(rng, words, odds))
    save("three", "1: a m i n\n3: k u\n6: ng\n")
    save("letters", " ".join(alphabet[0]) + "\n" + " ".join(alphabet[1]) + "\n")


def run(program, folder, args):
    """Returns the output, the seconds taken and the peak memory in MB."""
    start = time.perf_counter()
    child = subprocess.Popen([program] + args, cwd=folder, stdout=subprocess.PIPE, stderr=subprocess.STDOUT)
    output = child.stdout.read()
    _, status, usage = os.wait4(child.pid, 0)
    assert status == 0, output
    return output, time.perf_counter() - start, usage.ru_maxrss / 1024


def one_round(program, folder, story_count, options):
    files = ["letters", "words"] + [f"story{story}" for story in range(story_count)] + options
    runs = [("order", *run(program, folder, ["order"] + files))]
    lessons = [line.split("#")[0].split(":", 1)[1] for line in runs[0][1].decode().splitlines() if " # " in line]
    for edit in range(1, 6):
        lessons[edit], lessons[edit + 2] = lessons[edit + 2], lessons[edit]
        with open(f"{folder}/edited", "w", encoding="utf-8") as file:
            file.writelines(f"{at + 1}:{letters}\n" for at, letters in enumerate(lessons))
        runs.append(("rescore", *run(program, folder, ["order"] + files + ["--fixed", "edited"])))
    runs.append(("fill in", *run(program, folder, ["order"] + files + ["--fixed", "three"])))
    runs.append(("lessons", *run(program, folder, ["lessons"] + files)))
    return runs


def main(programs):
    for name, alphabet, word_count, story_count, has_joined, options, rounds in LOADS:
        folder = f"tmp/load/{name}"
        if not os.path.exists(f"{folder}/letters"):
            # A child inherits its parent's peak memory, so this process has to stay small.
            if os.fork() == 0:
                invent(folder, alphabet, word_count, story_count, has_joined)
                os._exit(0)
            os.wait()

        expected = None
        for program in programs:
            path = os.path.abspath(program)
            runs = [each for _ in range(rounds) for each in one_round(path, folder, story_count, options)]
            outputs = [output for _, output, _, _ in runs]
            expected = expected or outputs
            assert outputs == expected, f"{program} prints something else"
            steps = {step: [seconds for each, _, seconds, _ in runs if each == step] for step, *_ in runs}
            means = ", ".join(f"{step} {1000 * sum(all) / len(all):.1f}" for step, all in steps.items())
            total, peak = sum(each[2] for each in runs), max(each[3] for each in runs)
            print(f"{name:9}{program:12}{total:7.3f} s {peak:5.0f} MB   ms each: {means}")


if __name__ == "__main__":
    main(sys.argv[1:])
