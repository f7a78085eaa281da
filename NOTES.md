# Notes

## Open questions
None.

## Rules that must always hold
1. My puzzle has an answer, and only one.
2. The answer is one closed string through the centers of the squares. It never branches or crosses itself.
3. The string goes straight through each white pearl and turns in at least one square beside it. It turns on each black pearl and goes straight through both squares beside it.
4. The grade is that of the hardest deduction used, and I get the grade that I asked for. A harder deduction is only used when the easier ones are stuck.
5. An easy puzzle never makes me follow a guess to a contradiction.
6. Every pearl is needed, meaning that the puzzle can't be solved at its grade without it.
7. The pictures show my puzzle: the whole grid, each pearl in its square and its color, and the necklace along the answer.
8. Each listed step follows from the ones before it, at the place and for the reason that it gives.
9. A batch never has the same puzzle twice, and if it succeeds it has exactly as many as I asked for.
10. A caption always remakes its puzzle and its answer, in this version and every later one. A grade, a size and a seed give the same pearls and the same answer for good, so captions and file names have no version.

## Other rules
- A side is 3 to 60 squares, and anything else is a wrong option. Three is the least that fits a black pearl. The limit also holds for a caption that was printed before there was one.
- For a grid of more than 400 squares, every command first writes one line to standard error, once in a run, saying that a grid this large may take minutes or much longer. It then goes on.
- If 2,000 loops give no puzzle of the grade, the seed has none. `puzzle`, `necklace` and `steps` say so and exit with 1, and no command offers an easier one. That happens to medium and hard on tiny grids, such as 4 by 4, and doesn't mean that no such puzzle exists.
- A wrong option exits with 2, and a file that can't be saved with 1.
- "The rule for one pearl" is all that the rule decides, given the marks in that pearl's square and the four beside it. So the string can't cross a white pearl between two squares that have no room to turn.
- Not closing the loop early is an easy deduction, and not a guess.
- A guess's length counts every mark that the solver makes, with the puzzle the way up that it's printed.
- A loop needn't cover any set share of the grid.
- One seed gives unrelated loops at different grades.
- `save` goes up through the seeds until it has saved `--count` puzzles. It skips a seed that gives no puzzle, and one whose puzzle this run has already saved, meaning the same colors in the same squares. A turned or mirrored puzzle is a different one, and files from earlier runs don't count. A skipped seed prints nothing and writes nothing. `puzzle`, `necklace` and `steps` never skip a seed.
- After 10 skipped seeds in a row, of either kind, or when skipping has used up the largest seed, `save` gives up and exits with 1. It says how far it got, as in "saved 15 of 30", and suggests a larger grid. A `--count` that would pass the largest seed even with no skips is a wrong option.
- Each saved puzzle has its own seed in its line, its file names and its captions, and its two files are what `puzzle` and `necklace` print for that seed.
- `save` names its files `GRADE-WIDTHxHEIGHT-SEED-puzzle.svg` and `…-necklace.svg`, and replaces files that have those names. If it fails partway, what it has saved stays.
