#!/usr/bin/env python3
"""Checks that $PROGRAM's search takes about as long by default, whatever the list is like."""
import os
import string

from support import LATIN, USUAL_LENGTHS, made_up, run_program

CYRILLIC = "ААЕЕЕИОУБВДГКЛМНПРССТ"
CHINESE = [chr(0x4E00 + at) for at in range(1500)]


def seconds_for(words):
    """Returns the processor's time, which hardly depends on what else the machine is doing."""
    before = os.times().children_user
    run_program(dict.fromkeys(words, "Clue"))
    return os.times().children_user - before


# These differ in how many answers fit, in how much of the grid comes away with one word, and in how
# many places a word could go.
KINDS = {
    "two alphabets": sorted(made_up(300, LATIN, USUAL_LENGTHS)) + sorted(made_up(300, CYRILLIC, USUAL_LENGTHS)),
    "few shared letters": sorted(made_up(1500, CHINESE, range(2, 5))),
    "two-letter codes": sorted(made_up(500, string.ascii_uppercase, [2])),
    "long and repetitive": sorted(made_up(100, "AB", range(20, 60))),
    # In these, one answer is left out, so every way of interlocking them is tried.
    "eight names": "Anna Hannah Savannah Arianna Annabel Amanda Bo Buzz".split(),
    "eight awkward words": "ODGGDD KEEEDE PEENEE TDEEED FEE IDDDDD MEE VEE".split(),
}

usual = seconds_for(sorted(made_up(100, LATIN, USUAL_LENGTHS)))
ratios = {kind: round(seconds_for(words) / usual, 1) for kind, words in KINDS.items()}
assert max(ratios.values()) < 3, f"these took so many times as long as a usual list: {ratios}"
