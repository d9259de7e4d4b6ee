# A cove
start 1 1
dye a 3

c.ac
BbaC
.abB
