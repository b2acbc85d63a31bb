name,first,second,alternative,alpha
Seedling heights,12.1 13.4 11.8 12.9 13.0,14.2 15.1 13.8 14.9 13.2,less,0.05
Reaction times,0.31 0.28 0.35,0.41 0.39 0.44,two-sided,0.05
Quiz scores,6 3 5 6 7,9 6 7 6 6 7,less,0.05
Eggs per nest,9 8 8,7 1 4 4,two-sided,0.05
Taste ratings,5 4 5 7,7 5 9 7,two-sided,0.05
Hours of sleep,6 7 9 6 9 4,5 5 5,greater,0.05
Overnight lows,-2.5 0 1.5 -1,0.0 2 -0.5 3,two-sided,0.10
