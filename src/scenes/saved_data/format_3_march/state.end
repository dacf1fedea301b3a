
1993013709 2823 7 2 1784
