# Reviews

The bugs below have since been fixed, but for the second review's 4 and 6, which README.md gives as
limits. On the questions, the owner chose to leave the program as it is.

## 2027-01-07, of commit 88d0331

### What I tried
- 200 small random fill-ins with `--give`, read back from the SVG. In the 183 whose answer was placed,
  a separate solver found one solution and no spare starter, the key was unchanged, and large print
  showed the same letters. The other 17 were rightly refused.
- Odd lists, titles and `--give` texts: accents, ß, other scripts, invisible and control characters,
  markup, numbering, headings, a list twice over or cut short, and the program's own output.
- Saving through links, over links, a pipe and a folder with a sheet's name, and four runs at once.
- Fill-ins of up to 1,000 words or numbers, a large-print crossword of 10,000, and a few sheets in
  Chromium.

I found nothing wrong with a grid, its numbers, a fill-in's solution or `--give`.

### Bugs, worst first
1. **A clue or title that mixes English with Hebrew or Arabic is printed out of order.** README.md
   allows those letters in both. Seen in Chromium.
   - Input: the line `Thank you: English for شكرا`, with `--out`, in either size of print.
   - Right: "English for", the Arabic word, and then "(5, 3)". NOTES.md says that each clue ends with
     its answer's lengths.
   - Got: from the left, "English for", then "(3 ,5)", then the Arabic word. So the lengths are in the
     middle of the clue, and seem to be 3 and 5.
   - Input: `--title 'מסיבה של IBM בחיפה!'`, which means "IBM's party in Haifa!".
   - Right: it reads from the right, in the order that it was typed.
   - Got: its first two words are at the far left, and its last word and the "!" at the far right. So
     from the right it reads "!in Haifa IBM party of". The clue in `Houston: העיר של NASA בטקסס` has
     NASA on the wrong side too. A clue of only Hebrew words is right.
2. **A length of 10 can be split over two lines, as 1 and 0.**
   - Input: the line `We wish you a long and happy retirement: Her achievement`, with `--out`.
   - Right: the clue ends "(2, 4, 3, 1, 4, 3, 5, 10)", with each number whole, as those are the
     lengths that the solver is to go by.
   - Got: one line is "achievement (2, 4, 3, 1, 4, 3, 5, 1", and the next is "0)".
   - The same happens with `--large-print`, if `Thank you for all of your dedication: Our
     congratulations` is added to examples/retirement.txt.
3. **A clue of only invisible characters is accepted, and is printed blank.**
   - Input: `printf 'Nap\t\xe2\x80\x8b\nPlan\tIdea\n' | tmp/main - --out tmp/party`, where Nap's clue
     is U+200B. A colon in place of the tab does the same.
   - Right: exit 1 and "line 1: there's no clue", as for an empty cell. NOTES.md says that a missing
     clue is refused, and that these characters don't fill a cell.
   - Got: exit 0 and no warning. On the puzzle, Nap's clue is just "(3)".

### For the owner to decide
Each of these is a gap that README.md or NOTES.md names, or follows from one, and could hurt a user.
- **Should a save remove a file that it didn't make?** It goes by the name alone. With
  `--large-print`, my own key.svg and large-key-2024.svg were removed from the folder without a word.
- **Should more kinds of numbering and heading be dropped or refused?** `1.Apple`, `(1) Apple` and
  `1 Apple` all go in the grid as 1APPLE, and `a) Apple` as AAPPLE. The headings "Answers" and "Clues",
  or "Word" and "Definition", become an answer and its clue. There's no warning.
- **Should a fill-in warn of a line that it may have misread?** `Apple,A fruit` and `Apple - A fruit`
  become APPLEAFRUIT, and `Star Wars: A New Hope` becomes STARWARS.
- **Is "Fewer might do" good enough for many answers of one length?** 100 five-letter words got 17
  starters, and a separate solver found that 8 of those were enough. 1,000 such words got 855 starters
  and took over five minutes, where 1,000 of mixed lengths got 51 in half a minute. The search also
  gave up on one of four seeds for just 40 five-digit numbers.
- **Should Syriac, Thaana and N'Ko answers be refused,** as Hebrew and Arabic ones are? A Syriac
  answer was accepted, and its letters were put in from the left.
- **Should a Turkish i keep its dot?** `İzmir` gets the squares İZMIR, so `--give İZMİR`, which is how
  Turkish writes it in capitals, "isn't in the list".

## 2027-01-07, a second look, of commit 30acfdd

### What I tried
- 5,600 lists of four to eight names or short words. Wherever an answer was left out, a separate search
  looked for a grid that holds more.
- The default search's time on long phrases, numbers, and answers that share few letters. Fill-ins of
  years and other runs of numbers, and very long answers and clues.
- Russian, Greek, Hebrew, Arabic and Chinese clues and titles, some of them in Chromium, and Chinese and
  Japanese grids in the terminal.
- 400 untidy lists, with and without numbers and with each kind of line end. Numbering changed nothing.
- Odd ways to give options, odd file and folder names, a file size limit, a full standard output,
  signals during the search, and one, two and four cores. I found nothing there that would hurt a user.

### Bugs, worst first
The three above are still open.

1. **An answer is left out of a list of five that all fit, whatever the seed or the tries.**
   - Input: `printf 'Ann\nSue\nGreg\nSusan\nMary\n' | tmp/main - --fill-in`
   - Right: all five. NOTES.md says that placing one more answer always beats a tighter grid, and this
     grid keeps every rule:

         . . . . . M A R Y
         . . . . . . N . .
         . . S U S A N . .
         . . U . . . . . .
         G R E G . . . . .

   - Got: "Placed 4 of 5 answers in 5 by 4 squares" and "Couldn't place: Mary". So `--give Mary` is
     refused too. Seeds 1 to 100, `--tries 10000000` and all 120 orders of the list each left one out.
     No search can promise the best grid for a long list, but here the user has no way to get it.
   - It's rare: I saw it in 11 of 5,000 lists of first names. Fred, Keith, Susan, Ray, Scott and Peter
     also all fit, and seeds 1 to 8 each place five.
2. **A large-print title that fits on two lines is refused, if it's in Hebrew, Arabic or Russian.**
   - Input: `--large-print --title 'מזל טוב למרגלית היקרה לרגל הפרישה לגמלאות, מכל החברים במשרד'`, which
     has 59 characters, with any list.
   - Right: it's accepted. README.md refuses a title only "if it needs more than three lines", and says
     that those hold about 130 characters. At 24 points in the sheet's font, Chromium fits this one in
     under a line and a half.
   - Got: exit 2 and "the title needs more than three lines in large print (shorten it)".
   - The same happens to an Arabic title of 63 characters, and with `--paper a4` to `Поздравляем нашу
     дорогую Маргариту Петровну с выходом на заслуженную пенсию!`, which has 76. Each fits on two lines.
3. **Russian, Greek and Hebrew words are cut in two, with no hyphen, where they'd fit their column.**
   - Input: the line `Museum: Главная достопримечательность нашего города`, with `--out`, in either size
     of print.
   - Right: the long word stays whole, as an English word of its width does.
   - Got: the lines "Главная", "достопримечательно", "сть" and "нашего города (6)". In Chromium, about a
     third of the column is empty beside the cut.
   - On the ordinary key, 13 letters are enough: the answer `Благодарность` is listed as "Благодарност"
     and "ь". A Hebrew clue's `באוניברסיטאות` is cut with half of its column empty.
4. **The default search takes over a minute for a few thousand long answers.**
   - Input: the 2,943 phrases that this prints, with no options.

         import random
         r = random.Random(1)
         w = "happy golden garden summer travel morning coffee holiday family friend".split()
         for x in sorted({" ".join(r.choices(w, k=5)) for _ in range(3000)}): print(x + ": Clue")

   - Right: README.md says "a few seconds for up to a few thousand answers", and about as long on an
     awkward list as on a usual one.
   - Got: 88 seconds on four cores, where 3,000 single words took under 6. On a similar list,
     `--tries 1` still took 60. 1,000 five-word phrases took 16 to 20 seconds, and 3,000 of three words
     took 29.
5. **Punctuation is at the wrong end of a line that's all in Hebrew.** This adds to the first review's
   bug 1, which found such a clue right. Seen in Chromium.
   - Input: `--title 'מזל טוב!'` and the line `Tea: שתייה חמה, מתוקה, ריחנית, וטעימה`, with `--out`.
   - Right: the "!" and each comma come after their word, which is on its left.
   - Got: the "!" is at the far right, before the first word. So is each comma that ends a line of the
     clue.
6. **In the terminal, the columns of a Chinese or Japanese grid don't line up.**
   - Input: `printf 'さくら\nくるま\nまつり\n' | tmp/main - --fill-in`
   - Right: る and ま are straight below く. NOTES.md allows these scripts, and README.md has the user
     choose a seed by this picture.
   - Got: the rows `さ く ら .`, `. る . .` and `. ま つ り`. A terminal draws each of those letters twice as
     wide as a dot, so a letter moves one place right for each letter before it in its row. The SVG
     isn't affected.

### For the owner to decide
- **Should a spreadsheet's quoting be taken off a clue?** A file that's saved with tabs can hold the
  cell `"She calls it ""research"""`. The clue is printed just so, with all six marks and no warning.
- **Should dots between words part their lengths?** `Ready...set...go` has the length (10), and not
  (5, 3, 2).
- **Should an answer with a colon or a minus sign be refused?** `10:30: Coffee time` goes in the grid as
  10, with the clue "30: Coffee time", and `-40` goes in as 40. There's no warning.
- **Should Greek ΐ have a square?** The everyday word `Μαΐου`, "of May", is refused.
- **Should a list that isn't UTF-8 be refused with a line's number,** as rule 9 of NOTES.md says? One é
  from an older Windows file gets only "the list isn't UTF-8 text".
