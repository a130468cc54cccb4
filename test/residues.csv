symbol,mass,valence,min,max
G,57.02146,2,0,20
A,71.03711,2,0,20
S,87.03203,2,0,20
P,97.05276,2,0,20
V,99.06841,2,0,20
T,101.04768,2,0,20
C,103.00918,2,0,20
L,113.08406,2,0,20
N,114.04293,2,0,20
D,115.02694,2,0,20
Q,128.05858,2,0,20
K,128.09496,2,0,20
E,129.04259,2,0,20
M,131.04049,2,0,20
H,137.05891,2,0,20
F,147.06841,2,0,20
R,156.10111,2,0,20
Y,163.06333,2,0,20
W,186.07931,2,0,20
