# The half of skiff.txt where y is 0 or more. It's open along y = 0, where its image meets it.
# The transom and the deck
0 0 0   0 0 60   0 80 60
0 0 60   400 0 60   0 80 60
# The side
0 0 0   0 80 60   300 0 0
300 0 0   0 80 60   400 0 60
