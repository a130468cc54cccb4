symbol,mass,valence,min,max,plus1,plus2
C,12,4,1,80,1.0816,0
H,1.00782503223,1,0,160,0.0115,0
N,14.00307400443,3,0,10,0.3653,0
O,15.99491461957,2,0,30,0.0381,0.2055
P,30.97376199842,3,0,2,0,0
S,31.9720711744,2,0,2,0.7896,4.4742
