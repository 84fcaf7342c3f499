# Notes

## Open questions about the spec
None.

## Rules that must always hold
1. Every run of two or more letters, across or down, is one of my answers, and none is there twice.
2. The grid is one connected piece.
3. Each clue has the number of the square where its answer starts, and the numbers count up from 1
   in reading order.
4. The fill-in has exactly one solution. It has no starter letter that it could do without, unless
   I'm told that fewer might do. Both count on the letters of any answer that I give.
5. Each of my answers is either in the grid or named as left out.
6. Each square, each letter that's shown, and each clue or word is on my puzzle's pages exactly once,
   in full, in either size of print. A clue reads in the order I typed it, and ends with its lengths,
   each number whole. No text runs into other text or off the paper. The one exception is that a pile
   of accents, or a symbol as tall as │, may touch the next line.
7. All the sheets in my folder come from one run, so the key is for the puzzle that's beside it.
8. Numbering my answers changes nothing in the puzzle or its key.
9. Each line that isn't blank or a comment becomes one answer, or the list is refused with a line's
   number. The one exception is a list that isn't UTF-8, which is refused without a number.
10. In large print, squares are at least 8 mm, their numbers 9 points and their letters 11. All other
    text is at least 16 points, and margins are at least 10 mm, however long my list or its clues.
11. The answer that I give is on the fill-in in full, in the squares where the key has it. Giving it
    changes neither the grid, the key nor the word list.

## Other rules that a user would notice
- A square holds one digit, or one capital letter in any script but Hebrew and Arabic.
  ß and ẞ become SS.
- Accents are kept, so É crosses only É.
- The punctuation that gets no square is dashes, quotation marks, apostrophes (Hawaiʻi's too) and
  . … , ! ? ¡ ¿ ( ).
- A line ends at a line feed, a carriage return or both. Any other kind of break counts as a space.
- A list is refused, with the line, for an answer of one letter, a repeated answer, a missing clue,
  or a character that can't have a square, such as & + / ; or an accent that can't join its letter.
- It's also refused for a row whose cells would be misread: one with no answer before its tab, a
  colon inside its answer, or a quotation mark that opens a cell and isn't closed on that line. So a
  line can only be indented with a tab if no line has a tab in its middle.
- A line's number may be indented, and any kind of space may follow it, such as a no-break space.
  What follows a number is never a comment.
- The invisible characters that an answer ignores are left off the key, and don't fill a cell or hide
  a line's number or the headings. A clue keeps them.
- Placing one more answer always beats a tighter grid.
- A clue's lengths share a line with its last word if a line has room for both. Otherwise they start
  a line, and only break after their commas.
- A clue or a title with no letter runs from the left. Digits, punctuation and invisible marks before
  its first letter don't set its direction. A listed answer runs the way of its first letter too.
- A fill-in has no numbers.
- Starter letters are chosen with the given answer already in place, so they may be in other squares
  than without it.
- --give ignores the invisible characters that an answer does, but it doesn't drop a line's number or
  a clue. If it's repeated, the last one counts, as for any option.
- There's no warning of small print for the numbers in the squares, or for the key.
- A browser adds no margin of its own when it prints a sheet.
- A clue with stacked accents, or in a script such as Arabic, has its lines further apart. A grid
  that shows a letter beyond A to Z has all its letters a little smaller.
- Emoji or letters that are joined into one symbol stay on one line, unless they're too wide for it.
  An accent always stays on its letter.
- In large print, a small grid gets bigger squares, up to 17 mm. A number of five digits is drawn
  narrower, at its full height, to stay in its square.
- Large-print text is in two columns, or in one if that keeps a fill-in's word or a key's answer on
  one line. A key's answer that's wider than the page breaks at its spaces, and has a hyphen wherever
  a word is broken. A word in a clue gets no hyphen.
- Each large-print column keeps its first line for a heading. A clue that's taller than the rest of a
  whole column starts straight after the clue before it, and has its number only once.
- Each page of a large-print fill-in repeats its instructions.
- If a save fails, the folder may have only some of the old sheets, or only some of the new.
- A link that has a sheet's name is removed, and what it leads to is left alone. A folder that has
  one is never removed, and the save fails if it needs that name.
