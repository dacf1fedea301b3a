
3296655207 2425 6 2 1784
