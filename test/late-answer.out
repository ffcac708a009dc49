   0.000s  collector  files T1 r1 (0,0 to 10,10) for gas
   0.000s  collector  asks gas about T1 r1
   0.010s  gas        finds T1 r1 free
   0.010s  gas        sends T1 r1 free
   0.500s  network    settles
   0.500s  collector  files T1 r2 (0,0 to 30,10) for gas
   0.500s  collector  asks gas about T1 r2
   0.510s  gas        starts marking for T1 r2
   1.000s  collector  crashes
   2.000s  collector  restarts
   2.000s  collector  asks gas about T1 r2
   3.000s  collector  asks gas about T1 r2
   3.010s  collector  ignores T1 r1 free from gas: that isn't the current revision
   4.510s  gas        finds T1 r2 marked
   4.510s  gas        sends T1 r2 marked
   4.520s  collector  counts T1 r2 marked from gas
   4.520s  collector  CLEARS T1 r2

T1 r2 (0,0 to 30,10) CLEARED: gas marked
