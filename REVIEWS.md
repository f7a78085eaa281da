# Reviews

## 2027-01-08, after `--save-paper` (bc74de7)

**No bug found.**

### What was tried
- **Puzzles.** A separate checker replayed `steps` for 1,464 puzzles, at every grade, with sides of 3 to 12 and a few up to 60, and seeds up to the largest. It compared `puzzle` with `necklace`, and checked each step's reason, the grade, that no easy deduction or pattern was passed over, and that easy deductions can't do without any pearl. It checked that each guess ends in a contradiction, but didn't count its marks.
- **Books.** 300 random books, with `--save-paper` and without, were read back against `puzzle`, `necklace` and a separate page count. 189 lost the "Answers" page, and the other 111 had to keep it and were unchanged.
- **Printing.** Chromium measured and printed five books, which between them have every layout, both papers, 19-digit seeds and 626 pages. Nothing overlapped or came within 12 mm of the edge, and the page counts were right. No other browser or real printer was tried.
- **Options and files.** The edges of the limits, malformed sections, odd file names, links, a pipe, a full device, four runs writing the same files at once, and an interrupted run.
- **Time.** Tiny, thin and large grids, up to a hard 25 by 32 (3 minutes) and an easy 60 by 60 (1 minute).

### For the owner to decide
None of these breaks a rule, but each could cost someone time or paper.
1. **A wrong folder is only noticed after all the work.** `book nodir/x.html hard:25x32:1 --seed 1` works for nearly 3 minutes, says "no such file or folder", and keeps nothing. Ten such puzzles would lose about half an hour. Should `book` look at the folder first, as `save` does?
2. **If FILE is forgotten, the first section is taken for it.** `book easy:7x7:6 hard:8x8:4 --seed 1` exits with 0, and writes a book of four puzzles to a file named `easy:7x7:6`. Should a name that reads as a section be refused?
3. **`--save-paper` can do nothing, and not say so.** `book q.html easy:7x7:12 --save-paper --seed 1` is still 5 pages, on three sheets. This is the open question in NOTES.md.
4. **On small grids, a book has the same puzzle turned or mirrored, even at two grades.** The 60 puzzles of `book m.html medium:5x5:30 hard:5x5:30 --seed 1` are only 35 once turns and mirrors are set aside, and have only 24 answers. Number 25 (medium) and number 39 (hard) are such a pair. NOTES.md allows this, but a reader may notice it.

## 2027-01-08, a second look, where the first didn't go (486df94)

**No bug found.** One way of using the pictures shows a wrong answer, and it's the first question below.

### What was tried
- **Guesses.** The marks of all 2,211 guesses in 600 medium and hard puzzles were recounted, by a copy of the solver's rules and order. Medium ones took 3 to 8 and hard ones 9 to 40, and no hard guess passed over a shorter one. A checker built from the rules of the puzzle alone also contradicted each within its limit.
- **One answer, and spare pearls.** A separate search found just one answer to each of 180 puzzles of 7 by 7. Some pearl could go without letting in a second answer in 41 of the 60 easy ones, 22 of the medium and 10 of the hard. The owner has already allowed that.
- **Captions.** 200 random captions gave the same necklace and steps from `stet build`, from `stet release`, and from the program as it was when its puzzles were declared final (4ecc71c).
- **Sizes.** One seed at every size of up to 400 squares for easy and medium, and at a large sample for hard, made 2,538 runs. None panicked, and the slowest took 35 seconds on a busy machine. Only medium and hard grids of up to 4 by 4 gave no puzzle.
- **Pictures.** Single puzzles and necklaces were looked at in Chromium, with their beads, on narrow grids and with the largest seed. A book of 104 pages with 19-digit seeds kept its margins and had no overlaps in a wide font (DejaVu Serif), on both papers. There's still no other browser to try, and no Georgia.
- **Failed writes.** A write cut short, a closed output, a folder moved during `save`, and a folder or a link in the place of one of its files. Each said what was wrong, and a book that was cut short left the old one whole.

### For the owner to decide
The four questions above are still open. These break no rule either.
1. **Necklaces pasted into one web page all show the first one's string.** Run `necklace --grade easy --width 6` with `--seed 1` and then `--seed 2`, and put both outputs in one HTML file. Chromium draws seed 1's string under seed 2's pearls and caption, so it misses a pearl and turns on a white one. Each file is right alone or through `<img>`, and books don't use these pictures. Nothing promises that they can be pasted in, but the answer is wrong with no warning. Should they be safe to paste?
2. **Many small hard puzzles are only hard by marks that don't matter.** `steps --grade hard --width 7 --seed 5` has one guess, at row 4, column 2, which it calls "a long chain". The solver counts 10 marks, but 5 are enough, and medium allows 8. No guess needed more than 8 in 39 of 60 hard puzzles of 5 by 5, 32 of 100 of 7 by 7, and 10 of 100 of 10 by 10. The owner chose this way of counting, and changing it would change what captions make. Should README.md say that hard means little on a small grid?
3. **A book can take very long with no warning.** The warning goes by the size of one grid. `book h.html hard:25x15:6 --seed 1` has grids of 375 squares, and is silent for 56 seconds. At that rate 100 would take a quarter of an hour, and 500 over an hour. Should a long book warn too, or show its progress?
