"""What the scripts share: making up a list, running the built program on it, and reading its SVG."""
import os
import random
import subprocess
import xml.etree.ElementTree as tree

SVG = "{http://www.w3.org/2000/svg}"
MM = 72 / 25.4

# Letters to draw answers from, with the common ones repeated, and the lengths of usual answers.
LATIN = "AAEEEIOUBCDGHLMNPRSST"
USUAL_LENGTHS = range(3, 12)

# This answer has no letter, so it can't cross any other.
LEFT_OUT = "77"


def made_up(count, alphabet, lengths, clue_for=lambda rng, at: "Clue", has_left_out=False):
    """Returns that many answers, each with its clue. The same arguments give the same list."""
    rng = random.Random(count)
    clues = {LEFT_OUT: "Left out"} if has_left_out else {}
    while len(clues) < count:
        answer = "".join(rng.choices(alphabet, k=rng.choice(lengths)))
        clues[answer] = clue_for(rng, len(clues))
    return clues


def run_program(clues, *options):
    """Gives $PROGRAM these answers and their clues, and returns what it prints. It has to succeed."""
    lines = "".join(f"{answer}: {clue}\n" for answer, clue in clues.items())
    command = [os.environ["PROGRAM"], "-", *options]
    return subprocess.run(command, input=lines.encode(), stdout=subprocess.PIPE, check=True).stdout.decode()


def measures(element, *names):
    return [float(element.get(name)) for name in names]


class Page:
    """The elements of a saved SVG."""

    def __init__(self, path):
        self.root = tree.parse(path).getroot()
        self.cells = list(self.root.find(SVG + "g"))
        self.lines = list(self.root.iter(SVG + "text"))
        self.panels = self.root.findall(SVG + "rect")[1:]

    def texts(self, style):
        return [line.text for line in self.lines if line.get("class") == style]
