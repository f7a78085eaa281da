# Notes

## Open questions
- **When is a pearl "not needed"?** Taking away every pearl that uniqueness can spare would leave almost no easy puzzles. So a pearl counts as needed if the puzzle can't be solved at its grade without it. An easy puzzle may therefore hold a pearl that an expert could do without.
- **Is "don't close the loop early" a guess?** It's taken to be a direct deduction, allowed in easy puzzles, since a solver sees it by looking at string that's already drawn.
- **Which marks count toward a guess's length?** All that the solver makes before it meets the contradiction, as README.md says, and not the fewest that would do. A person who picks just the right marks can be quicker: at least 22 of 200 hard puzzles of 10 by 10 could be done with guesses of 8 marks. Counting the fewest would take a search inside each guess, and would regrade many seeds.

## Rules that must always hold
1. My puzzle has an answer, and only one.
2. The answer is one closed string through the centers of the squares. It never branches or crosses itself.
3. The string goes straight through each white pearl and turns in at least one square beside it. It turns on each black pearl and goes straight through both squares beside it.
4. The grade is that of the hardest deduction used, and I get the grade that I asked for. A harder deduction is only used when the easier ones are stuck.
5. An easy puzzle never makes me follow a guess to a contradiction.
6. Every pearl is needed.
7. The pictures show my puzzle: the whole grid, each pearl in its square and its color, and the necklace along the answer.
8. Each listed step follows from the ones before it, at the place and for the reason that it gives.

## Other rules
- A side is at least 3 squares, the least that fits a black pearl. The upper limit of a million only keeps arithmetic in range. SPEC.md gives no largest size, so a grid that's thousands of squares each way isn't refused, and runs out of time or memory.
- If 2,000 loops give no puzzle of the grade, the command says so and exits with 1, and never offers an easier one. That happens to medium and hard on tiny grids, such as 4 by 4.
- A wrong option exits with 2, and a file that can't be saved with 1.
- "The rule for one pearl" is all that the rule decides, given the marks in that pearl's square and the four beside it. So the string can't cross a white pearl between two squares that have no room to turn.
- A seed repeats its puzzle within one version of the program. A change to the solver can give it another.
- One seed gives unrelated loops at different grades.
- `save` uses consecutive seeds, names its files `GRADE-WIDTHxHEIGHT-SEED-puzzle.svg` and `…-necklace.svg`, and replaces files that have those names. If it fails partway, what it has saved stays.
