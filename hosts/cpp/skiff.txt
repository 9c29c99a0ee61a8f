# A skiff that's 400 long, 160 wide and 60 deep, with a V bottom. Each line is a triangle's corners.
# The transom and the deck
0 0 0   0 -80 60   0 80 60
0 -80 60   400 0 60   0 80 60
# The two sides
0 0 0   300 0 0   0 -80 60
300 0 0   400 0 60   0 -80 60
0 0 0   0 80 60   300 0 0
300 0 0   0 80 60   400 0 60
