# Notes

## Open questions
- Is it right that a book whose list can't be printed exits with 0? The list is printed after the file is replaced, so exiting with 1 would break rule 16, and putting the old file back would throw away all the work. The loss is reported on standard error, but a script that only looks at the exit code won't see it.

## Rules that must always hold
1. My puzzle has an answer, and only one.
2. The answer is one closed string through the centers of the squares. It never branches or crosses itself.
3. The string goes straight through each white pearl and turns in at least one square beside it. It turns on each black pearl and goes straight through both squares beside it.
4. The grade is that of the hardest deduction used, and I get the grade that I asked for. A harder deduction is only used when the easier ones are stuck.
5. An easy puzzle never makes me follow a guess to a contradiction.
6. Every pearl is needed, meaning that the puzzle can't be solved at its grade without it.
7. The pictures show my puzzle: the whole grid, each pearl in its square and its color, and the necklace along the answer.
8. Each listed step follows from the ones before it, at the place and for the reason that it gives.
9. A batch never has the same puzzle twice, and if it succeeds it has exactly as many as I asked for.
10. A caption always remakes its puzzle and its answer, in this version and every later one. A grade, a size and a seed give the same pearls and the same answer for good, so captions and file names have no version.
11. In a book, no answer shares a sheet with its own puzzle, or faces it. It's printed on both sides and stapled on the left, so pages 1 and 2 share a sheet, and 2 faces 3.
12. In a book, each numbered answer solves the puzzle of that number, and every page that's cited or listed is right, with `--save-paper` or without it.
13. A book never repeats a puzzle, and each caption in it remakes the puzzle that it labels.
14. Saving paper never makes a book longer, and never changes or moves a puzzle.
15. A picture shows its own puzzle and its own answer, whatever other pictures share its page.
16. A book that succeeds has every section that I typed, and one that fails leaves my files as they were.

## Other rules
- A side is 3 to 60 squares, and anything else is a wrong option. Three is the least that fits a black pearl. The limit also holds for a caption that was printed before there was one.
- For a grid of more than 400 squares, every command first writes one line to standard error, once in a run, saying that a grid this large may take minutes or much longer. It then goes on. A book does so if any of its sections has such a grid, unless its options or its file are refused.
- Any other book of more than 2,000 squares, counting width times height times count over all its sections, gets a line that says the same of a book this large. So no run has two warnings.
- If 2,000 loops give no puzzle of the grade, the seed has none. `puzzle`, `necklace` and `steps` say so and exit with 1, and no command offers an easier one. That happens to medium and hard on tiny grids, such as 4 by 4, and doesn't mean that no such puzzle exists.
- A wrong option exits with 2, and a file that can't be saved with 1.
- "The rule for one pearl" is all that the rule decides, given the marks in that pearl's square and the four beside it. So the string can't cross a white pearl between two squares that have no room to turn.
- Not closing the loop early is an easy deduction, and not a guess.
- A guess's length counts every mark that the solver makes, with the puzzle the way up that it's printed.
- A loop needn't cover any set share of the grid.
- One seed gives unrelated loops at different grades.
- `save` goes up through the seeds until it has saved `--count` puzzles. It skips a seed that gives no puzzle, and one whose puzzle this run has already saved, meaning the same colors in the same squares. A turned or mirrored puzzle is a different one, and files from earlier runs don't count. A skipped seed prints nothing and writes nothing. `puzzle`, `necklace` and `steps` never skip a seed.
- After 10 skipped seeds in a row, of either kind, or when skipping has used up the largest seed, `save` gives up and exits with 1. It says how far it got, as in "saved 15 of 30", and suggests a larger grid. A `--count` that would pass the largest seed even with no skips is a wrong option.
- Each saved puzzle has its own seed in its line, its file names and its captions, and its two files are what `puzzle` and `necklace` print for that seed.
- `save` names its files `GRADE-WIDTHxHEIGHT-SEED-puzzle.svg` and `…-necklace.svg`, and replaces files that have those names. If it fails partway, what it has saved stays.
- A book's section is `GRADE:WIDTHxHEIGHT:COUNT`, in lower case and plain digits. Its grid is 3 to 25 wide and 3 to 32 high, its count is at least 1, and a book holds at most 500 puzzles, numbered from 1 in the order of the sections.
- `book` goes up through the seeds, running on from one section into the next, and skips and gives up as `save` does. A repeat has the same size and pearls as any earlier puzzle in the book, whatever its section or grade.
- A book that gives up exits with 1, names the section that it couldn't fill, and counts over the whole book, as in "found 17 of 32". It writes nothing, and leaves any old file as it was. A book that succeeds replaces the file, but doesn't make its folder. No failure of `book` prints on standard output.
- A book that has been saved has succeeded. If its list then can't be printed, it says so on standard error, and exits with 0.
- After any wrong option, and before any warning or puzzle, `book` checks that it can save FILE. If that's a folder or may not be replaced, or its folder is missing, isn't a folder or may not be written to, it says so with the path and exits with 1. The check leaves nothing behind, so a book that's interrupted while it looks for puzzles changes no file. `save` checks its first file in the same way, after its warning. A full disk, or a device or stream in /dev that refuses the book, is only noticed at the end.
- These are wrong options for `book`, refused before any work: a FILE that begins with `easy:`, `medium:` or `hard:` (it's quoted, even if nothing follows it), no section, a section that's malformed or out of range (the first one is quoted), more than 500 puzzles, a total that would pass the largest seed even with no skips, a paper other than `a4` or `letter`, and `--width`, `--height` or `--grade`, even with its default value.
- A book's pages are the title and rules, the puzzles, one that says "Answers", and the answers. They count from 1, each shows its number, and each is read across and then down.
- `--save-paper` leaves out the "Answers" page, unless that would break rule 11. Each answer is then one page earlier, in the same place on its page, and the first page of answers says "Answers" at its foot, beside its number. A book that has to keep the page is exactly as it is without the option, and says nothing about it. The option takes no value, and is a wrong option for any other command.
- Each section starts a new page, and uses the first of these that fits: 6 puzzles to a page up to 12 wide and 9 high, 4 up to 12 by 15, 2 up to 25 by 15, or else 1. Each has its number, its caption and the page of its answer.
- Answers run on across sections, 12 to a page if no side in the book is above 15, and else 4. Each has its number and the page of its puzzle, and shows the string as a plain dark line that passes behind the pearls.
- A book is black and gray on white, at least 12 mm from the paper's edge, and nothing overlaps. A puzzle's squares are at least 7 mm, an answer's at least 3 mm, and text at least 8 points.
- A grid is never turned or stretched, and grows to fill its share of the page. That share is the same on a page that isn't full.
