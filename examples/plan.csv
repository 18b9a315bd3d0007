,1,2,3,4,5,6,7,8,9,10,11,12
A,BSA 1:1,BSA 1:1,WT 0h,WT 0h,WT 0h,mutant 0h,mutant 0h,mutant 0h,fraction 1,fraction 9,high control,-
B,BSA 1:2,BSA 1:2,WT 1h,WT 1h,WT 1h,mutant 1h,mutant 1h,mutant 1h,fraction 2,fraction 10,high control,-
C,BSA 1:4,BSA 1:4,WT 2h,WT 2h,WT 2h,mutant 2h,mutant 2h,mutant 2h,fraction 3,fraction 11,blank,-
D,BSA 1:8,BSA 1:8,WT 3h,WT 3h,WT 3h,mutant 3h,mutant 3h,mutant 3h,fraction 4,fraction 12,blank,-
E,BSA 1:16,BSA 1:16,WT 4h,WT 4h,WT 4h,mutant 4h,mutant 4h,mutant 4h,fraction 5,fraction 13,-,-
F,BSA 1:32,BSA 1:32,WT 5h,WT 5h,WT 5h,mutant 5h,mutant 5h,mutant 5h,fraction 6,fraction 14,-,-
G,BSA 1:64,BSA 1:64,WT 6h,WT 6h,WT 6h,mutant 6h,mutant 6h,mutant 6h,fraction 7,fraction 15,-,-
H,blank,blank,WT 7h,WT 7h,WT 7h,mutant 7h,mutant 7h,mutant 7h,fraction 8,fraction 16,-,-
