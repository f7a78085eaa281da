# The largest grids of the record. The columns and the rule are those of test/captions.txt.
easy   60 60                   1   1 1f31f395a1a1c59b
easy   40 40                   1   1 fac617dfc00a8e68
easy   60 25                   1   1 226b498fe354ef5d
medium 40 40                   1   1 b1debf8f09cd5df5
medium 25 25                   1   1 1d0db9243e79d9dd
medium 12 60                   1   1 f197510ea9644aae
hard   30 30                   1   1 a21291ec8d695388
hard   20 20                   1   1 60cd067b7faf3af0
hard    3 60                   1   1 a0f12d33a354fe80
hard   26 16                   1   1 424e8bd9d4fea623
