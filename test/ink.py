#!/usr/bin/env python3
"""Has a browser print $PROGRAM's sheets and measure their text, so that the program's sizes aren't trusted."""
import collections
import html
import itertools
import json
import os
import pathlib
import random
import re
import shutil
import subprocess
import sys
import unicodedata
import zlib

from support import MM, run_program

BROWSER = shutil.which("chromium") or shutil.which("google-chrome")
ROUNDING = 0.25  # In points. The browser rounds each letter's outline.
GUTTER = 16
PAPERS = {"letter": (612, 792), "a4": (595.3, 841.9)}

# A browser rounds to its pixels, so each sheet is enlarged before it's measured.
ENLARGE = """<script>
for (const sheet of document.querySelectorAll("svg")) {
  sheet.setAttribute("width", sheet.viewBox.baseVal.width * 10);
  sheet.setAttribute("height", sheet.viewBox.baseVal.height * 10);
}
</script>"""

# A line's width is the room that the browser gives it, and its height is that of its ink.
MEASURE = """<script>
const pen = document.createElement("canvas").getContext("2d");
const sheets = [...document.querySelectorAll("svg")].map(sheet => {
  const boxOf = (element, kind) => {
    const box = element.getBBox();
    return [kind, element.textContent, box.x, box.y, box.x + box.width, box.y + box.height];
  };
  const lineOf = text => {
    const [kind, words, left, , right] = boxOf(text, text.getAttribute("class"));
    pen.font = `${text.getAttribute("font-weight")} 100px ${sheet.getAttribute("font-family")}`;
    const ink = pen.measureText(words), y = +text.getAttribute("y"), scale = text.getAttribute("font-size") / 100;
    return [kind, words, left, y - ink.actualBoundingBoxAscent * scale, right, y + ink.actualBoundingBoxDescent * scale];
  };
  const [paper, panel, ...cells] = [...sheet.querySelectorAll("rect")].map(rect => boxOf(rect, "rect"));
  return [paper, panel, cells, [...sheet.querySelectorAll("text")].map(lineOf)];
});
document.body.textContent = JSON.stringify(sheets);
</script>"""

# Gives each line's characters as they're stored, and in the order that they're drawn from the left.
READ = """<script>
const sheets = [...document.querySelectorAll("svg")].map(sheet => [...sheet.querySelectorAll("text")].map(text => {
  const marks = text.textContent.split("").map((character, at) => [character, text.getExtentOfChar(at)]);
  const seen = marks.filter(([, box]) => box.width > 0).sort(([, a], [, b]) => a.x - b.x);
  const box = text.getBBox();
  return [text.getAttribute("class"), text.textContent, seen.map(([character]) => character).join(""), box.x, box.x + box.width];
}));
document.body.textContent = JSON.stringify(sheets);
</script>"""

WIDTHS = """<script>
document.body.textContent = JSON.stringify([[...document.querySelectorAll("text")].map(text => text.getComputedTextLength())]);
</script>"""

Box = collections.namedtuple("Box", "kind text left top right bottom")
Reading = collections.namedtuple("Reading", "kind stored seen left right")
Sheet = collections.namedtuple("Sheet", "paper panel cells lines")


def made(clues, *options):
    """Returns the SVG of each of the puzzle's pages, and then of its key's."""
    run_program(clues, "--out", "sheets", "--tries", "1", *options)
    return [file.read_text("utf-8") for name in ["puzzle", "key"] for file in pathlib.Path("sheets").glob(f"*{name}*.svg")]


def browse(file, option):
    command = [BROWSER, "--headless", "--no-sandbox", "--user-data-dir=profile", option, file.as_uri()]
    return subprocess.run(command, capture_output=True, check=True, timeout=300).stdout.decode()


def reported(script, documents):
    page = pathlib.Path("page.html").resolve()
    page.write_text("<meta charset=utf-8><body>" + "".join(documents) + ENLARGE + script, "utf-8")
    shown = browse(page, "--dump-dom")
    sheets = json.loads(html.unescape(shown.split("<body>")[1].split("</body>")[0]))
    assert len(sheets) == len(documents)
    return sheets


def measured(documents):
    return [Sheet(Box(*paper), panel and Box(*panel), [Box(*cell) for cell in cells], [Box(*line) for line in lines])
            for paper, panel, cells, lines in reported(MEASURE, documents)]


def overlap(a, b):
    return (min(a.right, b.right) - max(a.left, b.left) > ROUNDING
            and min(a.bottom, b.bottom) - max(a.top, b.top) > ROUNDING)


def is_inside(a, b, margin=0):
    return min(a.left - b.left, a.top - b.top, b.right - a.right, b.bottom - a.bottom) >= margin - ROUNDING


def check_nothing_collides(sheet, margin):
    assert sheet.panel or not sheet.cells
    for at, line in enumerate(sheet.lines):
        assert is_inside(line, sheet.paper, margin), line
        if line.kind in ["number", "letter"]:
            assert any(is_inside(line, cell) for cell in sheet.cells), line
        elif sheet.panel:
            assert not overlap(line, sheet.panel), line
        for other in sheet.lines[:at]:
            assert not overlap(line, other), (line, other)


def awkward_sheets(title_length, *print_size):
    words = ["Mmmmmmmmmmmmmmm", "Wow wow wow wow wow", "Œuvre", "Æon", "Ångström", "Émile", "Щит", "Swim", "Jamb"]
    documents = []
    for text in ["WAVY milk, fjord (jig) ", "œ", "Phở ở Huế ", "ẪgỆjẲ ", "Ещё щи ", "شششش أي ", "☎️1️⃣🎉", "\x01", "𝓜𝓶", "⟶",
                 "😀\u200d", "\u20e3"]:  # However many there are of these two, they're one grapheme.
        clues = {word: (text * 150)[:40 + 15 * at] for at, word in enumerate(words)}
        for options in [[], ["--fill-in", "--paper", "a4"]]:
            documents += made(clues, "--title", (text * 70)[:title_length], *options, *print_size)
    for first in "WQÅÉЙẲẬỞǄ":  # Each of these shares its square with a long number.
        documents += made({first + "".join(rest): "Clue" for rest in itertools.product("AEST", repeat=3)}, *print_size)
    return documents


def check_whole_sheets():
    for sheet in measured(awkward_sheets(70)):
        check_nothing_collides(sheet, sheet.paper.right / 17)  # Half an inch.


def check_large_print():
    documents = awkward_sheets(36, "--large-print")  # Of the widest characters, that's three lines.
    for options in [[], ["--fill-in"]]:
        clues = {"W" * 80: "jiffy " * 500, "Wax": "f" * 900} | {chr(0x4E00 + at) * 2: "Left out" for at in range(60)}
        documents += made(clues, "--large-print", "--paper", "a4", *options)
    assert any("place (continued)" in document for document in documents)  # The longest heading.
    assert any("W-<" in document for document in documents)
    for sheet in measured(documents):
        check_nothing_collides(sheet, 10 * MM)


def drawn_widths(texts):
    """Returns the width that the browser gives each text, as a multiple of the font's size."""
    font = re.search(r'font-family="[^"]*"', made({"Tea": "A drink"})[0])[0]
    lines = "".join(f'<text font-size="100">{html.escape(text)}</text>' for text in texts)
    [sheet] = reported(WIDTHS, [f'<svg viewBox="0 0 100 100" {font}>{lines}</svg>'])
    return {text: width / 100 for text, width in zip(texts, sheet)}


def span(first, last):
    return [chr(code) for code in range(first, last + 1) if unicodedata.category(chr(code)) != "Cn"]


RUSSIAN, GREEK, HEBREW = span(0x430, 0x44F) + ["ё"], span(0x3AC, 0x3CE), span(0x5D0, 0x5EA)
ARABIC = span(0x621, 0x63A) + span(0x641, 0x64A)
ALPHABETS = [
    RUSSIAN, GREEK, HEBREW, ARABIC,
    [letter.upper() for letter in RUSSIAN],
    span(0x391, 0x3A9),  # Greek capitals.
    RUSSIAN + list("іїєґўђљњәғқңөұүһ"),  # Ukrainian, Serbian and Kazakh.
    ARABIC + list("پچژکگی"),  # Persian.
    [unicodedata.normalize("NFD", letter) for letter in GREEK],
    [letter + point for letter in HEBREW for point in ["\u05b7", "\u05b4\u05bc"]],
    [letter + vowel for letter in ARABIC for vowel in ["\u064e", "\u0650\u0651"]],
]


def check_room_is_used():
    """A word or a title that fits with a fifth of its room to spare isn't cut or refused."""
    rng = random.Random(1)

    def beginnings(alphabet, space_share):
        pieces = [rng.choice(alphabet) + " " * (rng.random() < space_share) for _ in range(50)]
        return ["".join(pieces[:size]).strip() for size in range(1, 50)]

    def longest(texts, room):
        return max((text for text in texts if widths[text] <= 0.8 * room), key=len)

    cases = [[beginnings(alphabet, share) for share in [0, 0.15, 0.15, 0.15]] for alphabet in ALPHABETS * 5]
    widths = drawn_widths([text for case in cases for texts in case for text in texts])
    for words, *phrases in cases:
        for column, size, print_size in [(156, 10, []), (249, 16, ["--large-print"])]:
            word, title = longest(words, column / size), " ".join(longest(texts, 552 / 24) for texts in phrases)
            pages = puzzle_pages({"Tea": word}, "--title", title, *print_size)
            assert any(word in page for page in pages), f"{word} is cut"
            assert " ".join(re.findall(r'class="title"[^>]*>([^<]*)', pages[0])) == title


def characters():
    """Yields what can stand alone in a clue, but for ideographs, syllabaries and ancient scripts."""
    for first, last in [(1, 0x115F), (0x1200, 0x33FF), (0xFB00, 0xFFFD), (0x1D400, 0x1D7FF), (0x1EE00, 0x1FAFF)]:
        for character in map(chr, range(first, last + 1)):
            if not character.isspace() and unicodedata.category(character) not in ["Mn", "Cf", "Cn"]:
                yield character


def combinations():
    """Returns letters with their marks, Arabic ones in each shape, and the pairs that are set apart."""
    letters = sorted({letter for alphabet in ALPHABETS for letter in alphabet})
    arabic = [letter for letter in span(0x621, 0x6FF) if letter.isalpha()]
    shapes = [shape.replace("x", letter) for letter in arabic for shape in ["xء", "ـxء", "ءxـ", "ـxـ", "ـx\u200c"]]
    cased = [span(0x386, 0x3CE), span(0x400, 0x45F)]
    pairs = [first + second for alphabet in cased for first in alphabet for second in alphabet]
    widths = drawn_widths(cased[0] + cased[1] + pairs)
    return letters + shapes + [pair for pair in pairs if widths[pair] > widths[pair[0]] + widths[pair[1]] + 0.005]


def check_each_width():
    """Eight of one character begin a line, and narrow ones fill it to the brim. So it spills out of
    its column if that character is even a little wider than the program thinks."""
    samples = [text * 8 + "'" * 80 for text in [*characters(), *combinations()]]
    words = ["ABABABABABAB", "AC", "AD", "AE", "AF", "AG", "AH"]
    documents = []
    for at in range(0, len(samples), 6 * len(words)):
        clues = {word: " ".join(["x"] + samples[at + 6 * n:][:6]) for n, word in enumerate(words)}
        documents.append(made(clues)[0])
    spilled = []
    for sheet in measured(documents):
        assert sum(line.kind == "label" for line in sheet.lines) == len(words)
        assert sheet.paper.right < 750  # So it has three columns.
        pitch = (sheet.panel.right - sheet.panel.left + GUTTER) / 3
        for line in sheet.lines:
            column = (line.left + GUTTER / 2 - sheet.panel.left) // pitch
            if line.kind == "body" and line.right > sheet.panel.left + pitch * (column + 1) - GUTTER + ROUNDING:
                spilled.append(line.text[0])
    assert not spilled, f"{len(spilled)} are wider than they're measured: {''.join(spilled)!r}"


def visible(text):
    return "".join(character for character in text.replace("\xa0", " ") if unicodedata.category(character) != "Cf")


def read(documents):
    return [[Reading(kind, visible(stored), visible(seen), *edges) for kind, stored, seen, *edges in sheet]
            for sheet in reported(READ, documents)]


def puzzle_pages(clues, *options):
    return [page for page in made(clues, *options) if "Answer key" not in page]


def check_order_of_examples():
    title, tea = "מסיבה של IBM בחיפה!", "שתייה חמה, מתוקה, ריחנית, וטעימה"
    for print_size in [[], ["--large-print"]]:
        sheets = read(puzzle_pages({"Thank you": "English for شكرا", "Tea": tea}, "--title", title, *print_size))
        for sheet in sheets:
            assert [line.seen for line in sheet if line.kind == "title"] == [title[::-1].replace("MBI", "IBM")], sheet
        thanks, *rows = [line.seen for sheet in sheets for line in sheet if line.kind == "body"]
        assert thanks == f"English for {'شكرا'[::-1]} (5, 3)", thanks
        assert len(rows) > 1 and " ".join(reversed(rows)) == f"(3) {tea[::-1]}", rows


def expected_from_left(line, whole):
    """A line runs the way of its whole text's first letter. Within it, each stretch of words that go
    the other way is turned around, and numbers always read from the left."""
    def turned(stretch):
        return re.sub(stretch, lambda found: found[0][::-1], line)

    if unicodedata.bidirectional(next(filter(str.isalpha, whole))) == "L":
        return turned(r"[\u05d0-\u07ea]([^A-Za-z]*[\u05d0-\u07ea])?")
    return turned(r"[A-Za-z]([^\u05d0-\u07ea]*[A-Za-z])?|\(?\d([\d, ]*[\d,)])?")[::-1]


def mixed_text(rng, most_words):
    """It may end with a mark that sets a direction, as pasted text can."""
    alphabets = rng.choices(["abcdeIBM", "אבגדהושת", "بتسشكمهي", "ߊߋߌߍߓߕ"], k=2)
    words = ["".join(rng.choices(rng.choice(alphabets), k=rng.randint(1, 7))) for _ in range(rng.randint(1, most_words))]
    text = "".join(word + rng.choice([" ", " ", ", ", "! ", " - "]) for word in words[:-1]) + words[-1]
    return rng.choice(["", "", "1984 ", "...", "\u200f"]) + text + rng.choice(["", "", *"!?.\u200e\u200f\u202b\u202e\u2067"])


def check_order():
    """Each clue and title reads as it was typed, and a clue's lines all start beside its number."""
    rng, cases = random.Random(1), []
    for print_size in [[], ["--large-print"]] * 60:
        lengths = [rng.randint(2, 12) for _ in range(rng.choice([1, 2, 3, 16]))]
        title, clue = mixed_text(rng, 8), mixed_text(rng, 16)
        pages = puzzle_pages({" ".join("A" * length for length in lengths): clue}, "--title", title, *print_size)
        [page] = [page for page in pages if 'class="body"' in page]
        cases.append((page, {"title": title, "body": f"{clue} ({', '.join(map(str, lengths))})"}))
    for sheet, (_, typed) in zip(read([page for page, _ in cases]), cases):
        for kind, whole in typed.items():
            lines = [line for line in sheet if line.kind == kind]
            assert " ".join(line.stored for line in lines) == visible(whole), (whole, lines)
            for line in lines:
                assert line.seen == expected_from_left(line.stored, whole), (whole, line)
        [label] = [line for line in sheet if line.kind == "label"]
        assert all(2 < line.left - label.right < 10 for line in sheet if line.kind == "body"), sheet


def printed(document, name="sheet.svg"):
    """Returns the PDF that the browser prints, with none of its settings changed."""
    sheet, pdf = pathlib.Path(name).resolve(), pathlib.Path("sheet.pdf").resolve()
    sheet.write_text(document, "utf-8")
    pdf.unlink(missing_ok=True)
    browse(sheet, f"--print-to-pdf={pdf}")
    return pdf.read_bytes()


def printed_scales(pdf):
    """Returns the points on paper for each unit of the SVG, page by page. A page's drawing starts by
    scaling to the printer's dots, and then to those units."""
    streams = re.findall(rb"/FlateDecode[^>]*>> stream\n(.*?)\nendstream", pdf, re.S)
    drawings = [stream for stream in map(zlib.decompress, streams) if b" cm\n" in stream]
    factors = [re.findall(rb"^(\S+) 0 0 \S+ \S+ \S+ cm$", drawing, re.M)[:2] for drawing in drawings]
    return [float(to_dots) * float(to_units) for to_dots, to_units in factors]


def check_printing():
    """Every sheet prints as one page of the paper that was asked for, at the size that it states."""
    small, shrunk = {"Tea": "A drink", "Cat": "A pet"}, {"T" * 40: "A long line", "Cat": "A pet"}
    for paper, (width, height) in PAPERS.items():
        for document in made(small, "--paper", paper) + made(shrunk, "--paper", paper, "--fill-in"):
            pdf = printed(document)
            pages = re.findall(rb"/MediaBox \[0 0 (\S+) (\S+)\]", pdf)
            assert len(pages) == 1, (paper, pages)
            assert abs(float(pages[0][0]) - width) < 1 and abs(float(pages[0][1]) - height) < 1, (paper, pages)
            printed_width = printed_scales(pdf)[0] * float(re.search(r'viewBox="0 0 (\S+)', document)[1])
            assert abs(printed_width - width) < 1, f"{paper} is printed {printed_width:.0f} points wide, not {width}"


def check_printing_large():
    """large-puzzle.html prints each of the puzzle's pages on one sheet, at full size."""
    clues = {"T" * 40: "A long line " * 200, "Cat": "A pet " * 2000}
    for paper, (width, height) in PAPERS.items():
        count = sum("Answer key" not in page for page in made(clues, "--large-print", "--paper", paper))
        pdf = printed(pathlib.Path("sheets/large-puzzle.html").read_text("utf-8"), "alone.html")
        pages, scales = re.findall(rb"/MediaBox \[0 0 (\S+) (\S+)\]", pdf), printed_scales(pdf)
        assert len(pages) == len(scales) == count > 8, (paper, pages, count)
        assert all(abs(float(across) - width) < 1 and abs(float(down) - height) < 1 for across, down in pages), pages
        assert all(abs(scale - 1) < 0.001 for scale in scales), (paper, scales)


if not BROWSER:
    pathlib.Path(os.environ["SKIP_FILE"]).write_text("it needs Chromium to measure the text")
    sys.exit()
check_order_of_examples()
check_order()
check_printing()
check_each_width()
check_room_is_used()
check_whole_sheets()
check_printing_large()
check_large_print()
