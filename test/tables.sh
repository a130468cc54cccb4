# Writes the tables that the scripts about speed share.
printf '%s\n' symbol,mass,valence,min,max C,12,4,1,200 H,1.00782503223,1,0,400 \
  N,14.00307400443,3,0,30 O,15.99491461957,2,0,60 P,30.97376199842,3,0,5 S,31.9720711744,2,0,5 \
  F,18.99840316273,1,0,10 Cl,34.968852682,1,0,5 Br,78.9183376,1,0,3 Si,27.97692653465,4,0,3 > ten.csv

echo symbol,mass,valence,min,max > residues.csv
printf '%s,%s,2,0,20\n' G 57.02146 A 71.03711 S 87.03203 P 97.05276 V 99.06841 T 101.04768 \
  C 103.00918 L 113.08406 N 114.04293 D 115.02694 Q 128.05858 K 128.09496 E 129.04259 \
  M 131.04049 H 137.05891 F 147.06841 R 156.10111 Y 163.06333 W 186.07931 >> residues.csv
