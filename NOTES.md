# Notes

## Open questions about the spec
- **May a fill-in have no starter letters?** The spec asks for "just enough", and the words' lengths
  and crossings often settle a grid by themselves. Such a fill-in gets none.
- **Is É the same letter as E?** Languages disagree, so accents are kept and É crosses only É. To
  let it cross an E, type the answer without its accent.
- **Is it a failure when an answer can't be placed?** Here it isn't: the puzzle is still made, the
  answer is named, and the exit code is 0.
- **Do the numbers in the squares count as small print?** Here they don't. They're about 6 points
  even on a party's puzzle, so the warning is only about the clues or the list of words. The numbers
  can fall to about 4 points before it's given, and the key's print is never warned about.
- **Should answers lie side by side?** Here two only touch where they cross. So of AB, CD, AC and BD
  two are left out, though all four would make a square. It only matters if many answers are short.

## Rules that must always hold
1. Every run of two or more letters, across or down, is one of my answers, and none is there twice.
2. The grid is one connected piece.
3. Each clue has the number of the square where its answer starts, and the numbers count up from 1
   in reading order.
4. The fill-in has exactly one solution. It has no starter letter that it could do without, unless
   I'm told that fewer might do.
5. Each of my answers is either in the grid or named as left out.
6. Every clue is on the page in full, and no text runs into other text or off the paper.
7. The key is for the puzzle that's beside it.

## Other rules that a user would notice
- A square holds one digit, or one capital letter in any script but Hebrew and Arabic.
  ß and ẞ become SS.
- The punctuation that gets no square is dashes, quotation marks, apostrophes (Hawaiʻi's too) and
  . … , ! ? ¡ ¿ ( ).
- A line ends at a line feed, a carriage return or both. Any other kind of break counts as a space.
- A list is refused, with the line, for an answer of one letter, a repeated answer, a missing clue,
  or a character that can't have a square, such as & + / ; or an accent that can't join its letter.
- It's also refused for a row whose cells would be misread: one with no answer before its tab, a
  colon inside its answer, or a quotation mark that opens a cell and isn't closed on that line. So a
  line can only be indented with a tab if no line has a tab in its middle.
- A line's number may be indented, and any kind of space may follow it, such as a no-break space.
  What follows a number is never a comment.
- The invisible characters that an answer ignores are left off the key, and don't fill a cell or hide
  a line's number or the headings. A clue keeps them.
- Placing one more answer always beats a tighter grid. The grid is never taller than it's wide.
- Each clue ends with the lengths of its answer's words, as in (4, 5).
- A fill-in has no numbers, and its list has only the words that were placed.
- The puzzle and the key are one page each. What doesn't fit is shrunk, never cut, and the program
  says so if the puzzle's clues or words would be under 7 points.
- A browser prints a sheet at full size on the paper that was chosen, with no margin of its own.
- A clue with stacked accents, or in a script such as Arabic, has its lines further apart. A grid
  that shows a letter beyond A to Z has all its letters a little smaller.
- Saving replaces any puzzle.svg and key.svg in the folder. If it fails, the old key may be gone.
