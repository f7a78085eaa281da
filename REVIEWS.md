# Reviews

## 2027-01-08, after `--save-paper` (bc74de7)

**No bug found.**

### What was tried
- **Puzzles.** A separate checker replayed `steps` for 1,464 puzzles, at every grade, with sides of 3 to 12 and a few up to 60, and seeds up to the largest. It compared `puzzle` with `necklace`, and checked each step's reason, the grade, that no easy deduction or pattern was passed over, and that easy deductions can't do without any pearl. It checked that each guess ends in a contradiction, but didn't count its marks.
- **Books.** 300 random books, with `--save-paper` and without, were read back against `puzzle`, `necklace` and a separate page count. 189 lost the "Answers" page, and the other 111 had to keep it and were unchanged.
- **Printing.** Chromium measured and printed five books, which between them have every layout, both papers, 19-digit seeds and 626 pages. Nothing overlapped or came within 12 mm of the edge, and the page counts were right. No other browser or real printer was tried.
- **Options and files.** The edges of the limits, malformed sections, odd file names, links, a pipe, a full device, four runs writing the same files at once, and an interrupted run.
- **Time.** Tiny, thin and large grids, up to a hard 25 by 32 (3 minutes) and an easy 60 by 60 (1 minute).

### For the owner to decide
None of these breaks a rule, but each could cost someone time or paper.
1. **A wrong folder is only noticed after all the work.** `book nodir/x.html hard:25x32:1 --seed 1` works for nearly 3 minutes, says "no such file or folder", and keeps nothing. Ten such puzzles would lose about half an hour. Should `book` look at the folder first, as `save` does?
2. **If FILE is forgotten, the first section is taken for it.** `book easy:7x7:6 hard:8x8:4 --seed 1` exits with 0, and writes a book of four puzzles to a file named `easy:7x7:6`. Should a name that reads as a section be refused?
3. **`--save-paper` can do nothing, and not say so.** `book q.html easy:7x7:12 --save-paper --seed 1` is still 5 pages, on three sheets. This is the open question in NOTES.md.
4. **On small grids, a book has the same puzzle turned or mirrored, even at two grades.** The 60 puzzles of `book m.html medium:5x5:30 hard:5x5:30 --seed 1` are only 35 once turns and mirrors are set aside, and have only 24 answers. Number 25 (medium) and number 39 (hard) are such a pair. NOTES.md allows this, but a reader may notice it.
