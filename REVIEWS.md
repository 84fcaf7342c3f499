# Reviews

## 2027-01-07, of commit 88d0331

### What I tried
- 200 small random fill-ins with `--give`, read back from the SVG. In the 183 whose answer was placed,
  a separate solver found one solution and no spare starter, the key was unchanged, and large print
  showed the same letters. The other 17 were rightly refused.
- Odd lists, titles and `--give` texts: accents, ß, other scripts, invisible and control characters,
  markup, numbering, headings, a list twice over or cut short, and the program's own output.
- Saving through links, over links, a pipe and a folder with a sheet's name, and four runs at once.
- Fill-ins of up to 1,000 words or numbers, a large-print crossword of 10,000, and a few sheets in
  Chromium.

I found nothing wrong with a grid, its numbers, a fill-in's solution or `--give`.

### Bugs, worst first
1. **A clue or title that mixes English with Hebrew or Arabic is printed out of order.** README.md
   allows those letters in both. Seen in Chromium.
   - Input: the line `Thank you: English for شكرا`, with `--out`, in either size of print.
   - Right: "English for", the Arabic word, and then "(5, 3)". NOTES.md says that each clue ends with
     its answer's lengths.
   - Got: from the left, "English for", then "(3 ,5)", then the Arabic word. So the lengths are in the
     middle of the clue, and seem to be 3 and 5.
   - Input: `--title 'מסיבה של IBM בחיפה!'`, which means "IBM's party in Haifa!".
   - Right: it reads from the right, in the order that it was typed.
   - Got: its first two words are at the far left, and its last word and the "!" at the far right. So
     from the right it reads "!in Haifa IBM party of". The clue in `Houston: העיר של NASA בטקסס` has
     NASA on the wrong side too. A clue of only Hebrew words is right.
2. **A length of 10 can be split over two lines, as 1 and 0.**
   - Input: the line `We wish you a long and happy retirement: Her achievement`, with `--out`.
   - Right: the clue ends "(2, 4, 3, 1, 4, 3, 5, 10)", with each number whole, as those are the
     lengths that the solver is to go by.
   - Got: one line is "achievement (2, 4, 3, 1, 4, 3, 5, 1", and the next is "0)".
   - The same happens with `--large-print`, if `Thank you for all of your dedication: Our
     congratulations` is added to examples/retirement.txt.
3. **A clue of only invisible characters is accepted, and is printed blank.**
   - Input: `printf 'Nap\t\xe2\x80\x8b\nPlan\tIdea\n' | tmp/main - --out tmp/party`, where Nap's clue
     is U+200B. A colon in place of the tab does the same.
   - Right: exit 1 and "line 1: there's no clue", as for an empty cell. NOTES.md says that a missing
     clue is refused, and that these characters don't fill a cell.
   - Got: exit 0 and no warning. On the puzzle, Nap's clue is just "(3)".

### For the owner to decide
Each of these is a gap that README.md or NOTES.md names, or follows from one, and could hurt a user.
- **Should a save remove a file that it didn't make?** It goes by the name alone. With
  `--large-print`, my own key.svg and large-key-2024.svg were removed from the folder without a word.
- **Should more kinds of numbering and heading be dropped or refused?** `1.Apple`, `(1) Apple` and
  `1 Apple` all go in the grid as 1APPLE, and `a) Apple` as AAPPLE. The headings "Answers" and "Clues",
  or "Word" and "Definition", become an answer and its clue. There's no warning.
- **Should a fill-in warn of a line that it may have misread?** `Apple,A fruit` and `Apple - A fruit`
  become APPLEAFRUIT, and `Star Wars: A New Hope` becomes STARWARS.
- **Is "Fewer might do" good enough for many answers of one length?** 100 five-letter words got 17
  starters, and a separate solver found that 8 of those were enough. 1,000 such words got 855 starters
  and took over five minutes, where 1,000 of mixed lengths got 51 in half a minute. The search also
  gave up on one of four seeds for just 40 five-digit numbers.
- **Should Syriac, Thaana and N'Ko answers be refused,** as Hebrew and Arabic ones are? A Syriac
  answer was accepted, and its letters were put in from the left.
- **Should a Turkish i keep its dot?** `İzmir` gets the squares İZMIR, so `--give İZMİR`, which is how
  Turkish writes it in capitals, "isn't in the list".
