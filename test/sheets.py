#!/usr/bin/env python3
"""Runs the built program, $PROGRAM, and checks the rules on nothing but the SVG that it saves."""
import functools
import itertools
import pathlib

from support import LATIN, LEFT_OUT, USUAL_LENGTHS, Page, made_up, measures, run_program

STEPS = {"Across": (0, 1), "Down": (1, 0)}
FEWER_MIGHT_DO = "Fewer might do"


class Sheet(Page):
    """An ordinary sheet, read as its squares and the sections of text below them."""

    def __init__(self, path):
        super().__init__(path)
        corners = [measures(cell, "y", "x") for cell in self.cells]
        top, left = (min(axis) for axis in zip(*corners))
        [side] = measures(self.cells[0], "width")
        self.fills = {(round((y - top) / side), round((x - left) / side)): cell.get("fill")
                      for (y, x), cell in zip(corners, self.cells)}
        self.squares = set(self.fills)
        self.numbers, self.letters, self.sections = {}, {}, {}
        scale = float(self.root.get("width").removesuffix("pt")) / float(self.root.get("viewBox").split()[2])
        for text in self.lines:
            style = text.get("class")
            y, x = measures(text, "y", "x")
            square = ((y - top) // side, (x - left) // side)
            if style == "number":
                self.numbers[square] = int(text.text)
            elif style == "letter":
                self.letters[square] = text.text
            elif style == "heading":
                section = self.sections[text.text] = {}
                label = None
            elif style == "label":
                label = int(text.text)
            elif style == "body":
                section.setdefault(label, []).append(text.text)
                self.print_size = float(text.get("font-size")) * scale

    def runs(self):
        for heading, (down, across) in STEPS.items():
            for row, column in sorted(self.squares):
                run = []
                while (square := (row + down * len(run), column + across * len(run))) in self.squares:
                    run.append(square)
                if len(run) >= 2 and (row - down, column - across) not in self.squares:
                    yield heading, run

    def is_connected(self):
        unseen = set(self.squares)
        pending = [unseen.pop()]
        while pending:
            row, column = pending.pop()
            near = unseen & {(row - 1, column), (row + 1, column), (row, column - 1), (row, column + 1)}
            unseen -= near
            pending += near
        return not unseen


def make(clues, *options):
    """Returns the puzzle, its key, the word in each run and what was printed, having checked the key."""
    printed = run_program(clues, "--out", "sheets", *options)
    puzzle, key = Sheet("sheets/puzzle.svg"), Sheet("sheets/key.svg")
    assert puzzle.squares == key.squares == set(key.letters) and key.is_connected()
    words = ["".join(key.letters[square] for square in run) for _, run in key.runs()]
    assert sorted(words + [LEFT_OUT]) == sorted(clues)
    assert key.sections["Couldn't place"] == {None: [LEFT_OUT]} and f"Couldn't place: {LEFT_OUT}\n" in printed
    assert ("The print is small" in printed) == (puzzle.print_size < 7)
    return puzzle, key, words, printed


def check_crossword(clues):
    puzzle, key, words, _ = make(clues)
    starts = sorted({run[0] for _, run in puzzle.runs()})
    assert puzzle.numbers == key.numbers == {square: at + 1 for at, square in enumerate(starts)}
    assert not puzzle.letters
    for (heading, run), word in zip(puzzle.runs(), words):
        shown = puzzle.sections[heading].pop(puzzle.numbers[run[0]])
        assert " ".join(shown) == f"{clues[word]}\xa0({len(word)})"
    assert not any(puzzle.sections.values())


def count_solutions(runs, words, written):
    if not runs:
        return 1

    def fitting(run):
        return [word for word in words
                if len(word) == len(run) and all(written.get(s, c) == c for s, c in zip(run, word))]

    run = min(runs, key=lambda run: len(fitting(run)))
    rest = [other for other in runs if other != run]
    return sum(count_solutions(rest, words - {word}, written | dict(zip(run, word))) for word in fitting(run))


def check_fill_in(clues, *options, given=None):
    """Returns the number of starters."""
    puzzle, key, words, printed = make(clues, "--fill-in", *options, *(["--give", given.lower()] if given else []))
    assert FEWER_MIGHT_DO not in printed
    listed = [(heading, word) for heading, section in puzzle.sections.items() for word in section[None]]
    assert sorted(listed) == sorted((f"{len(word)} letters", word) for word in words)
    shown = puzzle.letters
    assert shown.items() <= key.letters.items()
    assert puzzle.fills == {square: "#ffe9a8" if square in shown else "white" for square in puzzle.squares}
    runs = [run for _, run in puzzle.runs()]
    starters = set(shown)
    if given:
        run = runs[words.index(given)]
        assert "".join(shown[square] for square in run) == given and f".\nGiven: {given}\n" in printed
        starters -= set(run)
    assert f"with {len(starters)} starter letter" in printed
    assert count_solutions(runs, set(words), shown) == 1
    for square in starters:
        assert count_solutions(runs, set(words), {s: c for s, c in shown.items() if s != square}) > 1
    return len(starters)


def check_each_given(clues):
    """Returns the number of starters that each answer leaves a need for."""
    check_fill_in(clues, "--tries", "1")
    key, counts = pathlib.Path("sheets/key.svg").read_bytes(), []
    for word in sorted(set(clues) - {LEFT_OUT}):
        counts.append(check_fill_in(clues, "--tries", "1", given=word))
        assert pathlib.Path("sheets/key.svg").read_bytes() == key
    return counts


def check_giving_up():
    """Every word of six As and Bs is too repetitive a list for the search to settle."""
    clues = {"".join(word): "" for word in itertools.product("AB", repeat=6)} | {LEFT_OUT: ""}
    puzzle, _, _, printed = make(clues, "--fill-in", "--tries", "1")
    assert f"with {len(puzzle.letters)} starter letters. {FEWER_MIGHT_DO}" in printed


def clue_with_markup(rng, at):
    return f"Clue <{at}> " + " ".join(rng.choices(["&", "so", "on", "forth"], k=12))


made_up_list = functools.partial(made_up, clue_for=clue_with_markup, has_left_out=True)
check_crossword(made_up_list(30, LATIN, USUAL_LENGTHS))
check_crossword(made_up_list(1000, LATIN, USUAL_LENGTHS))
assert check_fill_in(made_up_list(30, "AEIRST", range(4, 7))) == 0  # Its crossings settle it.
assert check_fill_in(made_up_list(12, "AET", [4])) > 0
assert max(check_each_given(made_up_list(12, "AET", [4]))) > 0
check_giving_up()
