name,first,second,alternative,alpha
Eggs,2 2,1 3 3,less,0.2
Quiz scores,6 3 5 6 7,9 6 7 6 6 7,less,0.05
Too few,3 4,1 2,greater,0.05
All equal,7 7,7.0,two-sided,0.05
Spellings,1e2,+2.50 .5 -0 0.00 -1.50 25e-1,greater,0.14286
Thirty-one,1 2 4 6 9,3 5 7 8 10 11,two-sided,0.05
Thirty,29,1 2 3 4 5 6 7 8 9 10 11 12 13 14 15 16 17 18 19 20 21 22 23 24 25 26 27 28 30,greater,0.1
