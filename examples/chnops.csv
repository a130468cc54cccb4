symbol,mass,valence,min,max
C,12,4,1,80
H,1.00782503223,1,0,160
N,14.00307400443,3,0,10
O,15.99491461957,2,0,30
P,30.97376199842,3,0,2
S,31.9720711744,2,0,2
