# A String of Pearls

Makes loop puzzles with no numbers in the grid (the kind known as Masyu), prints them as SVG, and draws each answer as a necklace. It also makes booklets that are ready to print.

To solve one, draw a single closed string through the centers of squares so that it threads every pearl, and never branches or crosses itself.
- It goes straight through a **white** pearl, and turns in at least one of the two squares beside it.
- It turns on a **black** pearl, and goes straight through both squares beside it.

## Running it

    stet build
    tmp/main puzzle --grade easy --seed 7 > puzzle.svg
    tmp/main necklace --grade easy --seed 7 > necklace.svg
    tmp/main steps --grade easy --seed 7
    tmp/main save book --count 6 --grade hard --width 14 --height 10
    tmp/main book gift.html easy:7x7:6 hard:12x12:4

`steps` lists the deductions that solve the puzzle, and `save` writes each puzzle and its necklace to a folder. The default is a medium puzzle of 10 by 10, from a fresh seed. Each picture's caption has the grade, size and seed that make it again, in this version and every later one, so you can come back for the necklace of any puzzle that you've printed. Any of the pictures can be pasted together into one web page, and each looks as it does alone.

`save` goes up through the seeds until it has `--count` different puzzles, and skips a seed that gives a repeat or no puzzle. A small grid can run out: after 10 skips in a row, `save` keeps what it has, says how far it got and exits with 1.

A side is 3 to 60 squares, and a grid of more than 400 squares gets a warning that it may be slow. Depending on the machine, a 15 by 15 puzzle takes up to a few seconds, and a hard 20 by 20 from five to twenty. Expect one to four minutes for a hard 30 by 30, a medium 40 by 40 or an easy 60 by 60, and much longer beyond those.

## Booklets

`book FILE SECTION...` writes one self-contained HTML file, and lists each puzzle with its page and its answer's. The book has a page of rules, the puzzles, a page that says "Answers", and the answers. Open it in a browser, and print it on both sides at 100%, with the browser's default margins. `--paper` is `a4` (the default) or `letter`.

The file's name comes first. One that begins with `easy:`, `medium:` or `hard:` is taken for a section and refused, so write `./easy:1` if you do want such a name. `book` makes no folder, and says at once if the file is a folder, or if its folder is missing or may not be written to.

A section is `GRADE:WIDTHxHEIGHT:COUNT`, so `book` doesn't take `--width`, `--height` or `--grade`. A grid is 3 to 25 wide and 3 to 32 high, and a book holds at most 500 puzzles. Each section starts a new page, and uses the first of these that fits:

| Widest | Highest | Puzzles to a page |
|-|-|-|
| 12 | 9 | 6 |
| 12 | 15 | 4 |
| 25 | 15 | 2 |
| 25 | 32 | 1 |

Answers go 12 to a page, or 4 if any side in the book is above 15.

`--save-paper` leaves out the "Answers" page. Each answer is then one page earlier, and the first page of answers says "Answers" at its foot. But no answer may face its puzzle or be on the back of it. So if a puzzle on the last page of puzzles has its answer on the first page of answers, the page stays, and the book is just as it is without the option. That's so for any book with only one page of answers, and never for one of 18 puzzles or more.

The seeds go up from `--seed`, or from a fresh one, and run on from one section into the next. A book skips and gives up as `save` does, but one that gives up writes nothing. It lists nothing until it's done, which can be long: 500 easy puzzles of 12 by 16 take about a minute, and each hard 25 by 32 about two.

A book of more than 2,000 squares (width times height times count, over all its sections) gets a warning that it may be slow. One with a grid of more than 400 squares gets that grid's warning alone. This goes by size only, and doesn't measure time. So an easy book may warn and be done in a second, while `hard:20x20:5`, at exactly 2,000, can be silent for a minute.

## Grades

The maker reshapes a random loop until pearls on all of its sites pin it down, and then removes every pearl that isn't needed to solve it at its grade. Its solver only turns to a harder deduction when the easier ones are stuck, and the hardest that it uses is the grade.

| Grade | Deductions |
|-|-|
| easy | The rule for one pearl. The string can't branch or end, or close while a pearl is left out. |
| medium | Patterns: three whites in a row, two blacks that touch, or a black with two whites on its diagonals. Or a guess that's contradicted within 8 pencil marks. |
| hard | A guess that's contradicted within 40 marks. There's never a guess inside a guess. |

The solver follows a guess outward by easy deductions, nearest first. The guess and every mark after it count, whether or not the contradiction turns out to need them. So the line between medium and hard is rough, and a mirror image of a puzzle can fall on its other side.

Beware of tiny grids, such as 5 by 5. A turned or mirrored puzzle counts as a different one, so their books hold such twins. And hard is often no harder than medium there.

## How sure it is

Proved of every puzzle that's made, by the rules in src/rules.stet:
- No loop but its answer satisfies all the pearls.
- It has the size and grade that the maker was asked for. The grade is that of the hardest deduction listed for it.
- An easy puzzle is solved without trying any guess.
- Take away any one pearl, and the solver can't finish it at that grade. It might still have just one answer.

Proved of the solver, on any puzzle, by the easy rules and patterns in src/stuck.stet:
- It does all that the rule for one square or one pearl allows before it uses a pattern, guesses or gives up. That it also sees every loop that would close early is only tested.
- It uses up the three patterns before it guesses, and only names a pattern where the pearls really form one.
- A medium guess is contradicted within 8 marks, and a hard one within 40, by the solver's own count.
- It only gives up at medium or hard when no pattern is left, and it has guessed both "string" and "no string" at every undecided place.

That it counts a guess's marks rightly, and follows each guess all the way to the limit, is only tested.

Proved of the commands:
- A run of `save` never saves the same puzzle twice, and each is the one that its grade, size and seed make.
- If `save` succeeds, it has saved exactly `--count` puzzles.
- Unless a file can't be written, `save` passes over no new puzzle, and only gives up at the largest seed or after 10 skips in a row. That it does stop at 10 is only tested.
- No work starts on a grid with a side outside 3 to 60.
- One warning comes before any work on a grid of more than 400 squares, on a book that has one, or on a book of more than 2,000 squares. Other runs get none. Which warning it is, is only tested.
- `book` gives no warning and looks for no puzzle until its file has passed a check. That the check refuses the right files, and leaves nothing behind, is only tested.

Proved of a book:
- It never repeats a puzzle, unless turned or mirrored, and each puzzle and its answer are the ones that their grade, size and seed make.
- It has the puzzles that each section asks for, in the order of the sections, and at most 500 in all. Which seeds it skips, and when it gives up, is only tested.
- It's saved at most once, to the file that was named, and only after all of its puzzles were found. Its list is only printed after that.
- It succeeds if that save does, and otherwise fails. So a list that can't be printed is reported, but doesn't fail the book.

Proved of the layout that's worked out for a book:
- No answer shares a sheet with its puzzle or faces it, with `--save-paper` or without.
- The puzzles come in order, then any "Answers" page, and then the answers in order, starting on a new page.
- Saving paper never makes a book longer, or moves a puzzle. It drops the "Answers" page and moves each answer up one page. But if an answer would then share a sheet with its puzzle or face it, nothing changes.
- Each grid has its own share of a page, which overlaps no other and is at least 12 mm from the edge.
- A grid isn't stretched, and is as large as fits below its label. Its squares are at least 7 mm in a puzzle, and 3 mm in an answer.

These proofs don't cover how your options are read, or what's drawn and written. So it's only tested that the printed book follows this layout, that the pages cited and listed are right, and that the captions, file names and messages are right. The same goes for the size of each paper, and for where the words go on a page.

Checked for every puzzle as it's made, by checks that are proved to let nothing wrong through:
- The answer is one closed loop that never branches or crosses itself, and it satisfies every pearl.

Only tested:
- A puzzle is found at all, and a run with no seed makes a new one.
- A caption still gives the same pearls and answer. About 1,800 puzzles are on record, at every grade, on square and oblong grids (test/captions.txt and src/captions.tests). An edit that changes only a rare seed could still get past them, so treat any edit to the maker, the loop's growth or the solver with suspicion, and run `slow/captions.sh` after it, which checks the largest grids.
- Each listed step follows from the marks before it, for the reason that it gives, and a hard guess only comes when there's no medium one. A referee that shares no reasoning with the solver (src/referee.tests) replays the steps. It checks the marks of each guess too, but takes their order from the solver.
- Easy deductions don't solve a medium or hard puzzle, or an easy one that lacks a pearl. The referee works those out by itself. That medium deductions don't solve a hard puzzle, or that a medium or hard one needs each pearl, also rests on the solver's way of following a guess.
- The solver notices when its marks have finished the loop.
- `steps` gives each deduction's row, column, direction and reason.
- The pictures show each pearl in its square and its color, the necklace's thread along the answer, and the grid and caption within the page. A small SVG viewer (src/viewer.tests) judges that, and not a browser. It leaves out the beads on the thread, and estimates the width of text.
- Pictures that share a web page look as they do alone. The same viewer judges that, and test/paste.sh compares the pixels in Chromium, if it's installed.
- A book's pages. The tests read them back with the same viewer (src/reader.tests), and check that each numbered answer solves the puzzle of that number, that each cited page is right, and the margins, colors, text sizes and overlaps. The number of grids to a page is compared with pages that are dealt out by hand.
- A browser prints a book on the right number of pages, of the right size. test/print.sh tries that in Chromium, if it's installed, and no other browser has been tried.
- Reading the command line, the exit codes and messages, and the names and contents of the saved files.

The tests also compare small puzzles with a search through every possible loop.
