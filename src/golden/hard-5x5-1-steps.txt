hard · 5 × 5 · seed 1
Deductions: 38 easy, 1 medium, 1 hard
[easy] row 1, column 1: string to the east, as the string turns on a black pearl
[easy] row 1, column 2: string to the east, as the string runs straight on both sides of a black pearl
[easy] row 1, column 1: string to the south, as the string turns on a black pearl
[easy] row 2, column 1: string to the south, as the string runs straight on both sides of a black pearl
[easy] row 1, column 2: no string to the south, as the string can't branch
[easy] row 2, column 1: no string to the east, as the string can't branch
[easy] row 5, column 3: string to the north, as the string turns on a black pearl
[easy] row 4, column 3: string to the north, as the string runs straight on both sides of a black pearl
[easy] row 4, column 3: no string to the east, as the string can't branch
[easy] row 4, column 3: no string to the west, as the string can't branch
[easy] row 4, column 4: string to the north, as the string runs straight through a white pearl
[easy] row 4, column 4: string to the south, as the string runs straight through a white pearl
[easy] row 4, column 4: no string to the east, as the string can't branch
[easy] row 5, column 3: no string to the east, as the string runs straight on both sides of a black pearl
[easy] row 5, column 3: string to the west, as the string turns on a black pearl
[easy] row 5, column 2: string to the west, as the string runs straight on both sides of a black pearl
[easy] row 5, column 4: string to the east, as the string can't end
[easy] row 5, column 2: no string to the north, as the string can't branch
[easy] row 5, column 1: string to the north, as the string can't end
[easy] row 5, column 5: string to the north, as the string can't end
[easy] row 4, column 5: string to the north, as the string can't end
[easy] row 3, column 5: no string to the west, as closing the loop here would leave a pearl out
[easy] row 3, column 5: string to the north, as the string can't end
[hard] row 3, column 2: no string to the south, as guessing the opposite ends in a contradiction after a long chain
[easy] row 4, column 2: no string to the west, as the string can't end
[easy] row 4, column 1: string to the north, as the string can't end
[easy] row 3, column 1: no string to the east, as the string can't branch
[medium] row 1, column 3: string to the east, as guessing the opposite soon ends in a contradiction
[easy] row 1, column 3: no string to the south, as the string can't branch
[easy] row 2, column 3: string to the east, as the string runs straight through a white pearl
[easy] row 2, column 3: string to the west, as the string runs straight through a white pearl
[easy] row 2, column 3: no string to the south, as the string can't branch
[easy] row 2, column 2: string to the south, as the string can't end
[easy] row 3, column 2: string to the east, as the string can't end
[easy] row 1, column 4: no string to the south, as closing the loop here would leave a pearl out
[easy] row 3, column 3: no string to the east, as the string can't branch
[easy] row 1, column 4: string to the east, as the string can't end
[easy] row 3, column 4: string to the north, as the string can't end
[easy] row 1, column 5: string to the south, as the string can't end
[easy] row 2, column 4: no string to the east, as the string can't branch
