
2121731297 4270 10 2 1975
