symbol,mass,valence,min,max,plus1,plus2
C,12,4,1,200,1.0816,0
H,1.00782503223,1,0,400,0.0115,0
N,14.00307400443,3,0,30,0.3653,0
O,15.99491461957,2,0,60,0.0381,0.2055
P,30.97376199842,3,0,5,0,0
S,31.9720711744,2,0,5,0.7896,4.4742
F,18.99840316273,1,0,10,0,0
Cl,34.968852682,1,0,5,0,31.9958
Br,78.9183376,1,0,3,0,97.2775
Si,27.97692653465,4,0,3,5.0801,3.3527
