
1210698331 24307 38 2 10062
