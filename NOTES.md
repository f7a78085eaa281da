# Notes

## Rules that must always hold
1. My puzzle has an answer, and only one.
2. The answer is one closed string through the centers of the squares. It never branches or crosses itself.
3. The string goes straight through each white pearl and turns in at least one square beside it. It turns on each black pearl and goes straight through both squares beside it.
4. The grade is that of the hardest deduction used, and I get the grade that I asked for. A harder deduction is only used when the easier ones are stuck.
5. An easy puzzle never makes me follow a guess to a contradiction.
6. Every pearl is needed, meaning that the puzzle can't be solved at its grade without it.
7. A picture shows my puzzle, whatever other pictures share its page: the whole grid, each pearl in its square and its color, and the necklace along the answer.
8. Each listed step follows from the ones before it, at the place and for the reason that it gives.
9. A batch or a book never has the same puzzle twice. If it succeeds, it has exactly as many as I asked for, in every section that I typed.
10. A caption, in a book or on a picture, always remakes the puzzle that it labels and its answer, in this version and every later one. So captions and file names have no version.
11. In a book, no answer shares a sheet with its own puzzle, or faces it. It's printed on both sides and stapled on the left, so pages 1 and 2 share a sheet, and 2 faces 3.
12. In a book, each numbered answer solves the puzzle of that number, and every page that's cited or listed is right, with `--save-paper` or without it.
13. Saving paper never makes a book longer, and never changes or moves a puzzle.
14. A book that fails leaves my files as they were. So one that has been saved has succeeded: if its list then can't be printed, it says so on standard error and exits with 0.

## Other rules
These are the ones that neither SPEC.md nor README.md gives.

### Puzzles
- The limit on a side also holds for a caption that was printed before there was a limit.
- If 2,000 loops give no puzzle of the grade, the seed has none. `puzzle`, `necklace` and `steps` then say so and exit with 1, and never try another seed or an easier grade. That happens to medium and hard on tiny grids, such as 4 by 4, and doesn't mean that no such puzzle exists.
- "The rule for one pearl" is all that the rule decides, given the marks in that pearl's square and the four beside it. So the string can't cross a white pearl between two squares that have no room to turn.
- A loop needn't cover any set share of the grid.
- One seed gives unrelated loops at different grades.

### Going through the seeds
- A repeat has the same size and pearls as an earlier puzzle of this run, whatever its section or grade. Files from earlier runs don't count. A skipped seed prints nothing and writes nothing.
- A batch or a book also gives up when skipping has used up the largest seed. A count that would pass that seed even with no skips is a wrong option.
- One that gives up suggests a larger grid. `save` says "saved 15 of 30". `book` counts over the whole book, as in "found 17 of 32", and names the section that it couldn't fill.

### Refusals and warnings
- A wrong option exits with 2, and a file that can't be saved with 1. No failure of `book` prints on standard output.
- `book` reports a wrong option first, then a file that it can't save, and only then gives any warning. `save` warns first, and then checks its count against the largest seed, and then its folder and first file. All of that comes before any puzzle is looked for.
- A warning is one line on standard error, and the run then goes on.
- A book needs at least one section. A section is in lower case and plain digits, with a count of at least 1, and the first wrong one is quoted. So is a section in place of FILE, even if nothing follows it.
- `book` refuses `--width`, `--height` and `--grade` even with their default values. `--save-paper` takes no value, and is a wrong option for any other command.

### Files
- `save` makes its folder, and writes and lists each puzzle as it's found. It names the files `GRADE-WIDTHxHEIGHT-SEED-puzzle.svg` and `…-necklace.svg`, with that puzzle's own seed, and replaces files that have those names. They hold what `puzzle` and `necklace` print for that seed. If it fails partway, what it has saved stays.
- A book that succeeds replaces its file. The early check also refuses a file that may not be replaced, or whose folder is really a file, and gives the path. It leaves nothing behind, so a book that's interrupted while it looks for puzzles changes no file.
- A full disk, or a device or stream in /dev that refuses the book, is only noticed at the end.

### A book's pages
- Pages count from 1, each shows its number, and each is read across and then down. Puzzles are numbered from 1, in the order of the sections.
- Each puzzle has its number, its caption and the page of its answer.
- Answers run on across sections. Each has its number and the page of its puzzle, and shows the string as a plain dark line that passes behind the pearls.
- With `--save-paper`, an answer keeps its place on its page, and the word "Answers" stands beside the page's number. A book that has to keep the "Answers" page says nothing about it.
- A book is black and gray on white, and its text is at least 8 points. Nothing overlaps, or comes within 12 mm of the paper's edge.
- A grid is never turned, and its share of the page is the same on a page that isn't full.
