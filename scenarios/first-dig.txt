# A gas main runs through the dig, and the water company has nothing there.
owner gas marking 500ms
owner water
line gas 5,-50 5,50
at 0s open T1 0,0 9,9 gas water
