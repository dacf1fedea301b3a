
2605709363 3655 9 2 1894
