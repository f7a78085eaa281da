# A String of Pearls

This program makes loop puzzles with no numbers in the grid, of the kind known as Masyu. It puts them in a booklet that's ready to print, with the answers at the back. It can also draw a single puzzle as an SVG picture, and its answer as a necklace.

To solve a puzzle, draw a single closed string through the centers of squares so that it threads every pearl, and never branches or crosses itself.
- It goes straight through a **white** pearl, and turns in at least one of the two squares beside it.
- It turns on a **black** pearl, and goes straight through both squares beside it.

## Your first booklet

Run these two commands in the project's folder. The first builds the program, and the second makes a booklet of three easy puzzles and two hard ones.

    stet build
    tmp/main book gift.html easy:7x7:3 hard:10x10:2 --seed 1

The second command prints this:

    1. easy-7x7-1: page 2, answer on page 5
    2. easy-7x7-2: page 2, answer on page 5
    3. easy-7x7-3: page 2, answer on page 5
    4. hard-10x10-4: page 3, answer on page 5
    5. hard-10x10-5: page 3, answer on page 5
    5 pages

Open gift.html in a browser, and print it on both sides at 100%, with the browser's default margins. The same seed always gives the same puzzles, so leave out `--seed` to get fresh ones.

## Single puzzles and batches

    tmp/main puzzle --grade easy --seed 7 > puzzle.svg
    tmp/main necklace --grade easy --seed 7 > necklace.svg
    tmp/main steps --grade easy --seed 7
    tmp/main save puzzles --count 6 --grade hard --width 14 --height 10

`puzzle` prints a puzzle, `necklace` prints its answer, and `steps` lists the deductions that solve it. `save` writes several puzzles and their necklaces to a folder. The default is a medium puzzle of 10 by 10, from a fresh seed.

Each picture's caption has the grade, size and seed that make it again, in this version and every later one, so you can come back for the necklace of any puzzle that you've printed. Any of the pictures can be pasted together into one web page, and each looks as it does alone.

`save` goes up through the seeds until it has `--count` different puzzles, and skips a seed that gives a repeat or no puzzle. A small grid can run out: after 10 skips in a row, `save` keeps what it has, says how far it got and exits with 1.

A side is 3 to 60 squares, and a grid of more than 400 squares gets a warning that it may be slow. Depending on the machine, a 15 by 15 puzzle takes up to a few seconds, and a hard 20 by 20 from five to twenty. Expect one to four minutes for a hard 30 by 30, a medium 40 by 40 or an easy 60 by 60, and much longer beyond those.

## More about booklets

`book FILE SECTION...` writes one self-contained HTML file, and lists each puzzle with its page and its answer's. The book has a page of rules, the puzzles, a page that says "Answers", and the answers. `--paper` is `a4` (the default) or `letter`.

The file's name comes first. One that begins with `easy:`, `medium:` or `hard:` is taken for a section and refused, so write `./easy:1` if you do want such a name. `book` makes no folder, and says at once if the file is a folder, or if its folder is missing or may not be written to.

A section is `GRADE:WIDTHxHEIGHT:COUNT`, so `book` doesn't take `--width`, `--height` or `--grade`. A grid is 3 to 25 wide and 3 to 32 high, and a book holds at most 500 puzzles. Each section starts a new page, and uses the first of these that fits:

| Widest | Highest | Puzzles to a page |
|-|-|-|
| 12 | 9 | 6 |
| 12 | 15 | 4 |
| 25 | 15 | 2 |
| 25 | 32 | 1 |

Answers go 12 to a page, or 4 if any side in the book is above 15.

`--save-paper` leaves out the "Answers" page. Each answer is then one page earlier, and the first page of answers says "Answers" at its foot. But no answer may face its puzzle or be on the back of it. So if a puzzle on the last page of puzzles has its answer on the first page of answers, the page stays, and the book is just as it is without the option. That's so for any book with only one page of answers, and never for one of 18 puzzles or more.

The seeds go up from `--seed`, or from a fresh one, and run on from one section into the next. A book skips and gives up as `save` does, but one that gives up writes nothing. It lists nothing until it's done, which can be long: 500 easy puzzles of 12 by 16 take about a minute, and each hard 25 by 32 about two.

A book of more than 2,000 squares (width times height times count, over all its sections) gets a warning that it may be slow. One with a grid of more than 400 squares gets that grid's warning alone. This goes by size only, and doesn't measure time. So an easy book may warn and be done in a second, while `hard:20x20:5`, at exactly 2,000, can be silent for a minute.

## Grades

The maker reshapes a random loop until pearls on all of its sites pin it down, and then removes every pearl that isn't needed to solve it at its grade. Its solver only turns to a harder deduction when the easier ones are stuck, and the hardest that it uses is the grade.

| Grade | Deductions |
|-|-|
| easy | The rule for one pearl. The string can't branch or end, or close while a pearl is left out. |
| medium | Patterns: three whites in a row, two blacks that touch, or a black with two whites on its diagonals. Or a guess that's contradicted within 8 pencil marks. |
| hard | A guess that's contradicted within 40 marks. There's never a guess inside a guess. |

The solver follows a guess outward by easy deductions, nearest first. The guess and every mark after it count, whether or not the contradiction turns out to need them. So the line between medium and hard is rough, and a mirror image of a puzzle can fall on its other side.

Beware of tiny grids, such as 5 by 5. A turned or mirrored puzzle counts as a different one, so their batches and books hold such twins. And hard is often no harder than medium there.

## What is proved

`stet prove --thorough` proves these for every input. The proofs use the rules of the puzzle in src/rules.stet, and the easy rules and patterns in src/stuck.stet.

- **A puzzle** has no answer but its own, and has the size and grade that the maker was asked for. Its grade is that of its hardest listed deduction, and an easy one is solved with no guess. Without any one pearl, the solver can't finish it at that grade, though it might still have just one answer.
- **The solver** uses up the rules for one square or pearl before it tries a pattern, and the patterns before it guesses. By its own count, a medium guess is contradicted within 8 marks, and a hard one within 40. It isn't stuck until it has tried every pattern and guess that the grade allows.
- **A batch or a book** never repeats a puzzle, and each of its puzzles is the one that its grade, size and seed make. One that succeeds has as many as were asked for, and a book has its sections in order and at most 500 puzzles. Unless a file can't be written, `save` passes over no new puzzle, and only gives up at the largest seed or after 10 skips in a row.
- **Before any work,** the grid's sides are from 3 to 60, a book's file has passed its check, and there has been one warning if the grid or the book is large, and otherwise none.
- **A book is saved** at most once, after all of its puzzles are found and before its list is printed. It succeeds just when that save does.
- **In a book's planned layout,** the puzzles come in order and then the answers, and no answer shares a sheet with its puzzle or faces it. Saving paper moves no puzzle and never adds a page. The grids don't overlap, and are at least 12 mm from the edge. Their squares are square, and at least 7 mm in a puzzle and 3 mm in an answer.

That the answer is one closed loop which satisfies every pearl is checked for each puzzle as it's made. The check is proved to let nothing wrong through.

## What is only tested

`stet test --thorough --scripts` runs the tests. The scripts need the optimized build that `--thorough` makes.

- **The commands.** No proof covers how options are read, the words of messages and warnings, exit codes, file names, or which files the early check refuses. Nor does one say that a puzzle is found at all, that a search does stop at 10 skips, or which seeds end up in a book.
- **The steps and grades.** A separate referee (src/referee.tests) checks each step's reason, that no easier deduction was passed over, and the marks of each guess, though it takes their order from the solver. That the solver sees every loop that would close early, follows a guess to its limit and notices a finished loop is only tested too. Small puzzles are also compared with a search through every loop.
- **All that's drawn.** A small SVG viewer (src/viewer.tests) reads back the pictures and a book's pages, with their pearls, answers, cited pages and margins. It leaves out a necklace's beads, and estimates the width of text. If Chromium is installed, it also prints books and shows pasted pictures. No other browser has been tried.
- **That a caption keeps its puzzle.** About 1,800 puzzles are on record, but an edit that changes only a rare seed could get past them. After any edit to the maker, the loop's growth or the solver, also run `slow/captions.sh`, which checks the largest grids.
