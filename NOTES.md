# Notes

## Open questions about the spec
- **Is a line that has only invisible characters blank?** Here it isn't, since they're only ignored
  in an answer. It's refused by its line, as too short.
- **Should other scripts that run right to left be refused?** Here only Hebrew and Arabic are, so an
  answer in Syriac, Thaana or N'Ko runs backwards across the grid.

## Rules that must always hold
1. Every run of two or more letters, across or down, is one of my answers, and none is there twice.
2. The grid is one connected piece.
3. Each clue has the number of the square where its answer starts, and the numbers count up from 1
   in reading order.
4. The fill-in has exactly one solution. It has no starter letter that it could do without, unless
   I'm told that fewer might do.
5. Each of my answers is either in the grid or named as left out.
6. Every clue is on the page in full, and no text runs into other text or off the paper. The one
   exception is that a pile of accents, or a symbol as tall as │, may touch the next line.
7. The key is for the puzzle that's beside it.
8. Numbering my answers changes nothing in the puzzle or its key.
9. Each line that isn't blank or a comment becomes one answer, or the list is refused with a line's
   number.

## Other rules that a user would notice
- A square holds one digit, or one capital letter in any script but Hebrew and Arabic.
  ß and ẞ become SS.
- Accents are kept, so É crosses only É.
- The punctuation that gets no square is dashes, quotation marks, apostrophes (Hawaiʻi's too) and
  . … , ! ? ¡ ¿ ( ).
- A line ends at a line feed, a carriage return or both. Any other kind of break counts as a space.
- A list is refused, with the line, for an answer of one letter, a repeated answer, a missing clue,
  or a character that can't have a square, such as & + / ; or an accent that can't join its letter.
- It's also refused for a row whose cells would be misread: one with no answer before its tab, a
  colon inside its answer, or a quotation mark that opens a cell and isn't closed on that line. So a
  line can only be indented with a tab if no line has a tab in its middle.
- A line's number may be indented, and any kind of space may follow it, such as a no-break space.
  What follows a number is never a comment.
- The invisible characters that an answer ignores are left off the key, and don't fill a cell or hide
  a line's number or the headings. A clue keeps them.
- Answers touch only where they cross, and never lie side by side.
- If an answer can't be placed, the puzzle is still made, and the exit code is 0.
- Placing one more answer always beats a tighter grid. The grid is never taller than it's wide.
- Each clue ends with the lengths of its answer's words, as in (4, 5).
- A fill-in has no numbers, and its list has only the words that were placed. It has no starter
  letters if the words' lengths and crossings settle it.
- The puzzle and the key are one page each. What doesn't fit is shrunk, never cut, and the program
  says so if the puzzle's clues or words would be under 7 points. It doesn't warn about the numbers in
  the squares, or about the key.
- A browser prints a sheet at full size on the paper that was chosen, with no margin of its own.
- A clue with stacked accents, or in a script such as Arabic, has its lines further apart. A grid
  that shows a letter beyond A to Z has all its letters a little smaller.
- Saving replaces any puzzle.svg and key.svg in the folder. If it fails, the old key may be gone.
