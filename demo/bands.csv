stage,min_percent,max_percent
1,8,12
2,8,12
3,10,15
