# The gas company says that the garden is free, but its answer is slow. Meanwhile the dig is
# redrawn across the gas main, and the collector crashes. The old answer must not clear the ticket.
owner gas marking 4s
line gas 20,-50 20,50

at 0s    open T1 0,0 10,10 gas
at 5ms   link gas delay 3s
at 500ms settle
at 500ms redraw T1 0,0 30,10
at 1s    crash collector
at 2s    restart collector
