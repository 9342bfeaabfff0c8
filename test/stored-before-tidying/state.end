
1739978855 15136 22 2 10392
