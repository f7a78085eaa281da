# Puzzles that people have on paper. Rows may be added, but NEVER change one: if it stops matching,
# the edit to the program has to go (NOTES.md, rule 10).
# grade, width, height, first seed, count of seeds, and the fingerprint that captions.sh works out
easy    3  3                   0  50 2cc015793912c7ab
easy    4  4                   0  50 fe34fc300e46b180
easy    5  5                   0 100 a42940d709ac2066
easy    6  6                   0 100 176e6dd1e6b7e386
easy    8  8                   0 100 a457479d8fe74145
easy   10 10                   0 100 b1cec30636addc28
easy   15 15                   0  20 b3d934c1af77e9d5
easy   30 30                   0   1 3bb29b7d52eede7d
easy    4  7                   0  50 f0d263793e8927c2
easy    9  6                   0  50 bcf4d356329e5880
easy   14 10                   0  30 b44abcb5b55a2940
easy    3 15                   0  30 25d847be081980aa
easy   15  3                   0  30 d31882e74d8a6398
easy   21 20                   0   3 33419c3648c2cbb3
easy    7 60                   0   2 2f45e9171c3a7a5e
easy   60  4                   0   2 aee195acf99c3150
easy    7  7           999999990  10 c456e5bd3b05f7f7
easy    7  7 9223372036854775798  10 03747ab5b675d2d4
medium  5  5                   0 100 528230ac77691394
medium  6  6                   0 100 c52b727e65d65d65
medium  8  8                   0 100 3570cadfaf7e5ef8
medium 10 10                   0 100 7e1f8cedda740fc5
medium 15 15                   0   5 7bae286d3863ecbe
medium  3  5                   0  30 49b1593a1e373563
medium  4  7                   0  50 97d4cf9cb769dd63
medium  9  6                   0  50 b9d7faf34bbe2221
medium 14 10                   0  15 aa3f5399bda4b3eb
medium  3 15                   0  20 e29d54f0be8bd6ae
medium 15  3                   0  20 d3b2823660cc682c
medium 21 20                   0   1 ab6154ceb0df2d28
medium  4 60                   0   1 24ec7fa936b57b9f
medium 60  4                   0   1 7cd2e9b82fb440a9
medium  7  7           999999990  10 78112ef17a5d802d
medium  7  7 9223372036854775798  10 b9aced7b14c68a7b
hard    5  5                   0  30 7e42f41545837407
hard    6  6                   0 100 55158270b868dd03
hard    8  8                   0  50 331fedb78290d7c8
hard   10 10                   0  30 a172e546cd5e48a7
hard   15 15                   0   2 93cb8bb96db290c5
hard    3  5                   0   3 a60be53a7f82ce48
hard    4  7                   0  30 ddb99f8e8f6ec593
hard    9  6                   0  30 e26b45e3bde66f26
hard   14 10                   0   5 ca20562353602575
hard    3 15                   0   5 7d562e1b1eb68e6b
hard   15  3                   0   5 fca53ec8a2344ed7
hard   60  4                   0   1 ab535b6599a3b653
hard    7  7           999999990  10 b74b7e04dfc462a7
hard    7  7 9223372036854775798  10 cefaf9b0f0db7557

# Some edits change only one puzzle in hundreds. These depend on the pattern of two blacks,
medium 10 10                 610   1 47a1639e301ab339
medium 10 10                 624   1 a6bced71097a4036
# on the order of the deductions at one square,
medium 15 15                 240   1 91e69abd5646591e
# on a guess of exactly 40 marks,
hard    7  7                 193   1 1d919df03c2d184b
hard    7  7                 466   1 c593c47f4183b7ab
hard   10 10                 141   1 d97ad678c91c2f9e
# and on which of two equally long guesses is used.
hard   10 10                 260   1 620b47608e607329
hard   12 12                 187   1 545e3d98877b0b46
