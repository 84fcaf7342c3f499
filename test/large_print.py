#!/usr/bin/env python3
"""Joins up the large-print pages that $PROGRAM saves, and compares them with its ordinary sheets."""
import math
import os
import pathlib
import random
import re
import subprocess
import xml.etree.ElementTree as tree

SVG = "{http://www.w3.org/2000/svg}"
MM = 72 / 25.4


def lengths(element, *names):
    return [float(element.get(name)) for name in names]


class Page:
    def __init__(self, path):
        self.root = tree.parse(path).getroot()
        self.cells = list(self.root.find(SVG + "g"))
        self.lines = list(self.root.iter(SVG + "text"))
        self.panels = self.root.findall(SVG + "rect")[1:]

    def texts(self, style):
        return [line.text for line in self.lines if line.get("class") == style]

    def squares(self, left, top, side):
        """Returns the color, number and letter of each square, given where the whole grid's corner is."""
        def square_of(element):
            x, y = lengths(element, "x", "y")
            return (y - top + 0.5) // side, (x - left + 0.5) // side

        squares = {square_of(cell): [cell.get("fill")] for cell in self.cells}
        assert len(squares) == len(self.cells)
        for line in self.lines:
            if line.get("class") in ["number", "letter"]:
                squares[square_of(line)].append(line.text)
        return list(squares.items())


def check_sizes(page):
    assert page.root.get("viewBox") == f"0 0 {page.root.get('width')} {page.root.get('height')}".replace("pt", "")
    assert all(min(lengths(cell, "width", "height")) >= 8 * MM for cell in page.cells)
    for line in page.lines:
        assert float(line.get("font-size")) >= {"number": 9, "letter": 11}.get(line.get("class"), 16)


def check_grid(pages, ordinary, width, height):
    rows, columns = math.ceil(height / 23), math.ceil(width / 23)
    parts, rest = pages[:rows * columns], pages[rows * columns:]
    assert not any(page.texts("body") for page in parts) and not any(page.cells for page in rest)
    [side] = {float(cell.get("width")) for page in parts for cell in page.cells}
    joined = []
    for at, page in enumerate(parts):
        row, column = divmod(at, columns)
        assert (f"Row {row + 1}, column {column + 1}" in page.texts("subtitle")) == (len(parts) > 1)
        beside = sum(float(other.panels[0].get("width")) for other in parts[at - column:at])
        above = sum(float(other.panels[0].get("height")) for other in parts[column:at:columns])
        left, top = lengths(page.panels[0], "x", "y")
        joined += page.squares(left - beside, top - above, side)
    xs, ys = zip(*(lengths(cell, "x", "y") for cell in ordinary.cells))
    assert sorted(joined) == sorted(ordinary.squares(min(xs), min(ys), (max(xs) - min(xs)) / (width - 1)))


def listing(pages):
    """Returns the headings, labels and words in order, less the headings that are repeated."""
    words, heading = [], None
    for page in pages:
        lines = [line for line in page.lines if line.get("class") in ["heading", "label", "body"]]
        assert not lines or lines[0].get("class") == "heading"
        if lines and lines[0].text == f"{heading} (continued)":
            del lines[0]
        for line in lines:
            if line.get("class") == "heading":
                heading = line.text
            words.append(line.text if line.get("class") == "body" else f"[{line.text}]")
    return " ".join(words)


def check(clues, *options):
    lines = "".join(f"{word}: {clue}\n" for word, clue in clues.items())
    for more in [["--out", "ordinary"], ["--out", "large", "--large-print"]]:
        command = [os.environ["PROGRAM"], "-", "--tries", "1", *options, *more]
        printed = subprocess.run(command, input=lines, text=True, stdout=subprocess.PIPE, check=True).stdout
    assert "The print is small" not in printed
    width, height = map(int, re.search(r"in (\d+) by (\d+) squares", printed).groups())
    names = {"large-puzzle.html"}
    for sheet in ["puzzle", "key"]:
        count = int(re.search(rf"the {sheet} on (\d+) pages", printed)[1])
        files = [f"large-{sheet}-{at + 1}.svg" for at in range(count)]
        names.update(files)
        pages, ordinary = [Page(f"large/{file}") for file in files], Page(f"ordinary/{sheet}.svg")
        for at, page in enumerate(pages):
            check_sizes(page)
            assert page.texts("title") == ["Crossword"] and f"Page {at + 1} of {count}" in page.texts("subtitle")
            assert ("Answer key" in page.texts("subtitle")) == (sheet == "key")
        check_grid(pages, ordinary, width, height)
        assert listing(pages) == listing([ordinary])
    assert set(os.listdir("large")) == names


def check_links():
    """A link that has a sheet's name goes, and the file that it leads to stays as it was."""
    pathlib.Path("mine").write_text("Mine")
    os.symlink("../mine", "large/large-key-99.svg")
    os.symlink("missing", "large/puzzle.svg")
    check({"Tea": "A drink"})
    assert pathlib.Path("mine").read_text() == "Mine"


def made_up(count, alphabet, sizes):
    """One clue in fifty is taller than a column, and one answer, 77, can't be placed."""
    rng = random.Random(count)
    clues = {"77": "Left out"}
    while len(clues) < count:
        word_count = 400 if len(clues) % 50 == 0 else rng.randint(1, 30)
        clue = ["".join(rng.choices("aefilmnrstw<&", k=rng.randint(1, 9))) for _ in range(word_count)]
        clues["".join(rng.choices(alphabet, k=rng.choice(sizes)))] = " ".join(clue)
    return clues


# The longest comes first, so that the others have its pages to remove.
check(made_up(1000, "AAEEEIOUBCDGHLMNPRSST", range(3, 12)))
check(made_up(80, "AAEEEIOUBCDGHLMNPRSST", range(3, 12)), "--paper", "a4")
check(made_up(120, "AAEEEIOUBCDGHLMNPRSST", range(3, 12)), "--fill-in")
check(made_up(12, "AET", [4]), "--fill-in", "--paper", "a4")
many = made_up(120, "AAEEEIOUBCDGHLMNPRSST", range(3, 12))
check(many | {"Thirty-seven years of service": ""}, "--fill-in", "--give", "thirty seven years of service")
check_links()
