,1,2,3,4,5
A,std 400 pg/mL,std 400 pg/mL,WT,WT,WT
B,std 200 pg/mL,std 200 pg/mL,mutant,mutant,mutant
C,std 100 pg/mL,std 100 pg/mL,rescue,rescue,rescue
D,std 50 pg/mL,std 50 pg/mL,serum 1:100,serum 1:100,serum 1:100
E,std 0 pg/mL,std 0 pg/mL,high control,blank,blank
