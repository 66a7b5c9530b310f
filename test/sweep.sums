1 2 1297736122 653
3 6 1096838427 801
4 8 2069667956 875
5 30 3914570476 3771
6 48 2581344644 6285
7 126 4129769277 25206
8 224 1948468301 62216
9 504 3785664268 255048
10 960 3226198888 813366
11 2046 2813650698 3341955
12 3960 1127809258 11620077
