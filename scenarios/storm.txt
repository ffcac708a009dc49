# Three digs, two of them redrawn, while messages are lost and nodes crash. All clear in the end.
owner gas marking 6s
owner water marking 3s
owner power marking 2s
line gas 20,-50 20,50
line water -40,5 60,8
line power 100,100 140,60

at 0s  network drop 30% repeat 20% delay 10ms..4s
at 0s  crashes every 2s..10s for 500ms..6s
at 0s  open garden 0,0 10,10 gas water
at 2s  open pool 110,70 125,95 power water
at 3s  redraw garden 0,0 30,10
at 10s open fence -30,20 15,21 gas
at 25s redraw fence -30,20 120,80 gas water power
at 30s redraw garden 0,0 30,4
at 1m  settle
