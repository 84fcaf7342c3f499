#!/usr/bin/env python3
"""Joins up the large-print pages that $PROGRAM saves, and compares them with its ordinary sheets."""
import functools
import math
import os
import pathlib
import re

from support import LATIN, MM, USUAL_LENGTHS, Page, made_up, measures, run_program


def squares_on(page, left, top, side):
    """Returns the color, number and letter of each square, given where the whole grid's corner is."""
    def square_of(element):
        x, y = measures(element, "x", "y")
        return (y - top + 0.5) // side, (x - left + 0.5) // side

    squares = {square_of(cell): [cell.get("fill")] for cell in page.cells}
    assert len(squares) == len(page.cells)
    for line in page.lines:
        if line.get("class") in ["number", "letter"]:
            squares[square_of(line)].append(line.text)
    return list(squares.items())


def check_sizes(page):
    assert page.root.get("viewBox") == f"0 0 {page.root.get('width')} {page.root.get('height')}".replace("pt", "")
    assert all(min(measures(cell, "width", "height")) >= 8 * MM for cell in page.cells)
    for line in page.lines:
        assert float(line.get("font-size")) >= {"number": 9, "letter": 11}.get(line.get("class"), 16)


def check_grid(pages, ordinary, width, height):
    rows, columns = math.ceil(height / 23), math.ceil(width / 23)
    parts, rest = pages[:rows * columns], pages[rows * columns:]
    assert not any(page.texts("body") for page in parts) and not any(page.cells for page in rest)
    [side] = {float(cell.get("width")) for page in parts for cell in page.cells}
    joined = []
    for at, page in enumerate(parts):
        row, column = divmod(at, columns)
        assert (f"Row {row + 1}, column {column + 1}" in page.texts("subtitle")) == (len(parts) > 1)
        beside = sum(float(other.panels[0].get("width")) for other in parts[at - column:at])
        above = sum(float(other.panels[0].get("height")) for other in parts[column:at:columns])
        left, top = measures(page.panels[0], "x", "y")
        joined += squares_on(page, left - beside, top - above, side)
    xs, ys = zip(*(measures(cell, "x", "y") for cell in ordinary.cells))
    assert sorted(joined) == sorted(squares_on(ordinary, min(xs), min(ys), (max(xs) - min(xs)) / (width - 1)))


def listing(pages):
    """Returns the headings, labels and words in order, less the headings that are repeated."""
    words, heading = [], None
    for page in pages:
        lines = [line for line in page.lines if line.get("class") in ["heading", "label", "body"]]
        assert not lines or lines[0].get("class") == "heading"
        if lines and lines[0].text == f"{heading} (continued)":
            del lines[0]
        for line in lines:
            if line.get("class") == "heading":
                heading = line.text
            words.append(line.text if line.get("class") == "body" else f"[{line.text}]")
    return " ".join(words)


def check(clues, *options):
    run_program(clues, "--tries", "1", *options, "--out", "ordinary")
    printed = run_program(clues, "--tries", "1", *options, "--out", "large", "--large-print")
    assert "The print is small" not in printed
    width, height = map(int, re.search(r"in (\d+) by (\d+) squares", printed).groups())
    names = {"large-puzzle.html"}
    for sheet in ["puzzle", "key"]:
        count = int(re.search(rf"the {sheet} on (\d+) pages", printed)[1])
        files = [f"large-{sheet}-{at + 1}.svg" for at in range(count)]
        names.update(files)
        pages, ordinary = [Page(f"large/{file}") for file in files], Page(f"ordinary/{sheet}.svg")
        for at, page in enumerate(pages):
            check_sizes(page)
            assert page.texts("title") == ["Crossword"] and f"Page {at + 1} of {count}" in page.texts("subtitle")
            assert ("Answer key" in page.texts("subtitle")) == (sheet == "key")
        check_grid(pages, ordinary, width, height)
        assert listing(pages) == listing([ordinary])
    assert set(os.listdir("large")) == names


def check_links():
    """A link that has a sheet's name goes, and the file that it leads to stays as it was."""
    pathlib.Path("mine").write_text("Mine")
    os.symlink("../mine", "large/large-key-99.svg")
    os.symlink("missing", "large/puzzle.svg")
    check({"Tea": "A drink"})
    assert pathlib.Path("mine").read_text() == "Mine"


def clue_of_any_length(rng, at):
    """One clue in fifty is taller than a column."""
    word_count = 400 if at % 50 == 0 else rng.randint(1, 30)
    return " ".join("".join(rng.choices("aefilmnrstw<&", k=rng.randint(1, 9))) for _ in range(word_count))


made_up_list = functools.partial(made_up, clue_for=clue_of_any_length, has_left_out=True)

# The longest comes first, so that the others have its pages to remove.
check(made_up_list(1000, LATIN, USUAL_LENGTHS))
check(made_up_list(80, LATIN, USUAL_LENGTHS), "--paper", "a4")
check(made_up_list(120, LATIN, USUAL_LENGTHS), "--fill-in")
check(made_up_list(12, "AET", [4]), "--fill-in", "--paper", "a4")
many = made_up_list(120, LATIN, USUAL_LENGTHS)
check(many | {"Thirty-seven years of service": ""}, "--fill-in", "--give", "thirty seven years of service")
check_links()
