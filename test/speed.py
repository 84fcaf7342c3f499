#!/usr/bin/env python3
"""Checks that $PROGRAM's search takes about as long by default, whatever the list is like."""
import os
import random
import subprocess

LATIN, CYRILLIC = "AAEEEIOUBCDGHLMNPRSST", "ААЕЕЕИОУБВДГКЛМНПРССТ"


def made_up(count, alphabet, lengths):
    rng = random.Random(count)
    words = set()
    while len(words) < count:
        words.add("".join(rng.choices(alphabet, k=rng.choice(lengths))))
    return sorted(words)


def seconds_for(words):
    """Returns the processor's time, which hardly depends on what else the machine is doing."""
    before = os.times().children_user
    lines = "".join(f"{word}: Clue\n" for word in words)
    subprocess.run([os.environ["PROGRAM"], "-"], input=lines.encode(), stdout=subprocess.DEVNULL, check=True)
    return os.times().children_user - before


usual = seconds_for(made_up(100, LATIN, range(3, 12)))
for kind, words in {
    "two alphabets": made_up(300, LATIN, range(3, 12)) + made_up(300, CYRILLIC, range(3, 12)),
}.items():
    taken = seconds_for(words)
    assert taken < 3 * usual, f"a list of {kind} took {taken:.0f} s, and a usual one {usual:.0f} s"
