name,first,second,alternative,alpha
Forms,1E3 +2.50 -0,007 .5 -1.50 25e-2,greater,0.2
Wide,0.2500000,1e6 3,less,0.5
Prices," 2.50  3.00 2.50 ",3 4.0 4.0 2.5,two-sided,0.1
Swapped,3 4.0 4.0 2.5,2.50 3.00 2.50,two-sided,0.1
