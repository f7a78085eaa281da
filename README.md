# A String of Pearls

Makes loop puzzles with no numbers in the grid (the kind known as Masyu), prints them as SVG, and draws each answer as a necklace.

To solve one, draw a single closed string through the centers of squares so that it threads every pearl, and never branches or crosses itself.
- It goes straight through a **white** pearl, and turns in at least one of the two squares beside it.
- It turns on a **black** pearl, and goes straight through both squares beside it.

## Running it

    stet build
    tmp/main puzzle --grade easy --seed 7 > puzzle.svg
    tmp/main necklace --grade easy --seed 7 > necklace.svg
    tmp/main steps --grade easy --seed 7
    tmp/main save book --count 6 --grade hard --width 14 --height 10

`steps` lists the deductions that solve the puzzle, and `save` writes each puzzle and its necklace to a folder. The default is a medium puzzle of 10 by 10, from a fresh seed. Each picture's caption has the grade, size and seed that make it again.

A 15 by 15 puzzle takes about half a second or less, and a hard 20 by 20 about five. Expect around a minute for a hard 30 by 30, a medium 40 by 40 or an easy 70 by 70.

## Grades

The maker reshapes a random loop until pearls on all of its sites pin it down, and then removes every pearl that it can. Its solver only turns to a harder deduction when the easier ones are stuck, and the hardest that it uses is the grade.

| Grade | Deductions |
|-|-|
| easy | The rule for one pearl. The string can't branch or end, or close while a pearl is left out. |
| medium | Patterns: three whites in a row, two blacks that touch, or a black with two whites on its diagonals. Or a guess that's contradicted within 8 pencil marks. |
| hard | A guess that's contradicted within 40 marks. There's never a guess inside a guess. |

## How sure it is

Proved, for every puzzle that's made, against the rules as src/rules.stet states them:
- No loop but its answer satisfies all the pearls.
- The hardest deduction listed for it has the grade that you asked for.
- An easy puzzle is solved without trying any guess.
- Without any one of its pearls, the solver can't finish it at that grade.

Checked for every puzzle as it's made, by checks that are proved to let nothing wrong through:
- The answer is one closed loop that never branches or crosses itself, and it satisfies every pearl.

Only tested:
- A puzzle is found at all, of the size that you asked for, and its seed repeats it.
- Each deduction is listed under the right name, and a medium or hard puzzle can't be solved by an easier grade's deductions.
- The pictures, the wording of the steps, and the command line.

The tests also compare small puzzles with a search through every possible loop.
