#!/bin/sh
# Plays large scenarios through the built program.
set -eu
. "$(dirname "$0")/helpers.sh"

# storm -v owners=N -v tickets=N -v owners_per_ticket=N
# Prints a stormy scenario, in which each ticket is redrawn while the collector is down.
storm() {
  awk "$@" 'BEGIN {
    for (o = 0; o < owners; o++) {
      print "owner o" o
      print "line o" o, o ",0", o ",1000"
    }
    print "at 0s network drop 30% repeat 20% delay 10ms..8s"
    print "at 0s crashes every 1s..3s for 1s..5s"
    for (t = 0; t < tickets; t++) {
      printf "at 1s open t%d 0,0 10,10", t
      for (o = 0; o < owners_per_ticket; o++) printf " o%d", (t + o) % owners
      print ""
    }
    print "at 10s crash collector"
    for (t = 0; t < tickets; t++) print "at 11s redraw t" t, "0,0 30,10"
    print "at 12s restart collector"
    print "at 1m settle"
  }'
}

# Each dig crosses the lines of 31 owners and lists only 5, so they all clear with a warning.
storm -v owners=100 -v tickets=10000 -v owners_per_ticket=5 | expect_exit 5 run - --quiet
expect_count 10000 ' r2 (0,0 to 30,10) CLEARED'

# Each dig waits for 1000 owners.
storm -v owners=1000 -v tickets=2 -v owners_per_ticket=1000 | expect_exit 0 run - --quiet
expect_count 2 ' r2 (0,0 to 30,10) CLEARED'

# Each redraw adds one owner to a dig that crosses all 1000, and only the last owner is left out.
awk 'BEGIN {
  for (o = 0; o < 1000; o++) print "owner o" o "\nline o" o, o ",0", o ",1000"
  for (o = 0; o < 999; o++) print "at 0s", (o ? "redraw" : "open"), "T1 0,0 1000,10 o" o
}' | expect_exit 5 run - --quiet
expect_count 999 ' marked'
expect_count 1 ' marked; WARNING: unlisted owners have lines here: o999$'

# The longest run that a scenario can ask for, with an owner who is down for all of it.
printf 'owner gas\nat 0s crash gas\nat 0s open T1 0,0 1,1 gas\nat 365d restart gas\n' > year
expect_exit 0 run year --quiet
expect_text out 'CLEARED: gas free'

# Of 30,000 tickets, a third are renewed in time, a third are cancelled and a third expire.
awk 'BEGIN {
  print "valid 1m\nowner gas"
  for (t = 0; t < 30000; t++) print "at 0s open t" t, "0,0 1,1 gas"
  for (t = 0; t < 20000; t++) print "at 50s", (t % 2 ? "renew" : "cancel"), "t" t
  print "at 90s end"
}' > thirds
expect_exit 1 run thirds --quiet
for ending in 'valid until 110.000s' 'CANCELLED' 'expired at 60.000s'; do
  expect_count 10000 "$ending\$"
done

# 100,000 renewals expire while they wait for the collector, and one more then clears.
awk 'BEGIN {
  print "valid 1d\nowner gas\nat 0s open T1 0,0 1,1 gas\nat 1s crash collector"
  for (r = 0; r < 100000; r++) print "at 2s renew T1"
  print "at 2d renew T1\nat 2d restart collector"
}' | expect_exit 0 run - --quiet
expect_line 'T1 r100002 (0,0 to 1,1) CLEARED: gas free; valid until 259200.000s'

# An owner's link loses its answers to 100,000 tickets, and a call clears each of them.
awk 'BEGIN {
  print "owner gas"
  for (t = 0; t < 100000; t++) print "at 0s open t" t, "0,0 1,1 gas"
  print "at 5ms link gas drop 100%"
  for (t = 0; t < 100000; t++) print "at 500ms phone t" t, "gas"
}' | expect_exit 0 run - --quiet
expect_count 100000 ') CLEARED: gas free$'
