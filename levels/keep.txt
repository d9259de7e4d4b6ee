# A keep whose walls need two dips, on a map that's short of red.
start 1 1
dye r 3

ygrrbyg..
rbgyrgbr.
gyBBBBygb
brBrgBrry
ygByrBgbg
rbBBBBybr
.gyrgbrgy
..rbyygrb
