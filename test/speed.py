#!/usr/bin/env python3
"""Checks that $PROGRAM's search takes about as long by default, whatever the list is like."""
import os
import random
import string
import subprocess

LATIN, CYRILLIC = "AAEEEIOUBCDGHLMNPRSST", "ААЕЕЕИОУБВДГКЛМНПРССТ"
CHINESE = [chr(0x4E00 + at) for at in range(1500)]


def made_up(count, alphabet, lengths):
    rng = random.Random(count)
    words = set()
    while len(words) < count:
        words.add("".join(rng.choices(alphabet, k=rng.choice(lengths))))
    return sorted(words)


def seconds_for(words):
    """Returns the processor's time, which hardly depends on what else the machine is doing."""
    before = os.times().children_user
    lines = "".join(f"{word}: Clue\n" for word in words)
    subprocess.run([os.environ["PROGRAM"], "-"], input=lines.encode(), stdout=subprocess.DEVNULL, check=True)
    return os.times().children_user - before


# These differ in how many answers fit, in how much of the grid comes away with one word, and in how
# many places a word could go.
KINDS = {
    "two alphabets": made_up(300, LATIN, range(3, 12)) + made_up(300, CYRILLIC, range(3, 12)),
    "few shared letters": made_up(1500, CHINESE, range(2, 5)),
    "two-letter codes": made_up(500, string.ascii_uppercase, [2]),
    "long and repetitive": made_up(100, "AB", range(20, 60)),
    # In these, one answer is left out, so every way of interlocking them is tried.
    "eight names": "Anna Hannah Savannah Arianna Annabel Amanda Bo Buzz".split(),
    "eight awkward words": "ODGGDD KEEEDE PEENEE TDEEED FEE IDDDDD MEE VEE".split(),
}

usual = seconds_for(made_up(100, LATIN, range(3, 12)))
ratios = {kind: round(seconds_for(words) / usual, 1) for kind, words in KINDS.items()}
assert max(ratios.values()) < 3, f"these took so many times as long as a usual list: {ratios}"
