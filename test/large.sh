#!/bin/sh
# Plays large scenarios through the built program, $PROGRAM. It runs in an empty folder.
set -eu

# Prints a stormy scenario with $1 owners and $2 tickets. Each ticket lists $3 owners, and is
# redrawn while the collector is down.
make_scenario() {
  awk -v owners="$1" -v tickets="$2" -v listed="$3" 'BEGIN {
    for (o = 0; o < owners; o++) {
      print "owner o" o
      print "line o" o, o ",0", o ",1000"
    }
    print "at 0s network drop 30% repeat 20% delay 10ms..8s"
    print "at 0s crashes every 1s..3s for 1s..5s"
    for (t = 0; t < tickets; t++) {
      printf "at 1s open t%d 0,0 10,10", t
      for (o = 0; o < listed; o++) printf " o%d", (t + o) % owners
      print ""
    }
    print "at 10s crash collector"
    for (t = 0; t < tickets; t++) print "at 11s redraw t" t, "0,0 30,10"
    print "at 12s restart collector"
    print "at 1m settle"
  }'
}

# The exit code has to be $4.
expect_all_cleared() {
  code=0
  make_scenario "$@" | "$PROGRAM" run - --quiet > out || code=$?
  [ "$code" -eq "$4" ] || { echo "expected exit code $4, but got $code"; exit 1; }
  cleared=$(grep -c ' r2 (0,0 to 30,10) CLEARED' out)
  [ "$cleared" = "$2" ] || { echo "only $cleared of $2 tickets cleared"; exit 1; }
}

expect_all_cleared 100 10000 5 5  # Each dig crosses the lines of 31 owners, and lists only 5.
expect_all_cleared 1000 2 1000 0

# Each redraw adds one owner to a dig that crosses all 1000, and only the last owner is left out.
code=0
awk 'BEGIN {
  for (o = 0; o < 1000; o++) print "owner o" o "\nline o" o, o ",0", o ",1000"
  for (o = 0; o < 999; o++) print "at 0s", (o ? "redraw" : "open"), "T1 0,0 1000,10 o" o
}' | "$PROGRAM" run - --quiet > out || code=$?
[ "$code" -eq 5 ]
[ "$(grep -o ' marked' out | wc -l)" -eq 999 ]
grep -q ' marked; WARNING: unlisted owners have lines here: o999$' out

# The longest run that a scenario can ask for, with an owner who is down for all of it.
printf 'owner gas\nat 0s crash gas\nat 0s open T1 0,0 1,1 gas\nat 365d restart gas\n' > year
"$PROGRAM" run year --quiet > out
grep -q 'CLEARED: gas free' out

# Of 30,000 tickets, a third are renewed in time, a third are cancelled and a third expire.
awk 'BEGIN {
  print "valid 1m\nowner gas"
  for (t = 0; t < 30000; t++) print "at 0s open t" t, "0,0 1,1 gas"
  for (t = 0; t < 20000; t++) print "at 50s", (t % 2 ? "renew" : "cancel"), "t" t
  print "at 90s end"
}' > thirds
code=0
"$PROGRAM" run thirds --quiet > out || code=$?
[ "$code" -eq 1 ]
for ending in 'valid until 110.000s' 'CANCELLED' 'expired at 60.000s'; do
  [ "$(grep -c "$ending\$" out)" -eq 10000 ]
done

# 100,000 renewals expire while they wait for the collector, and one more then clears.
awk 'BEGIN {
  print "valid 1d\nowner gas\nat 0s open T1 0,0 1,1 gas\nat 1s crash collector"
  for (r = 0; r < 100000; r++) print "at 2s renew T1"
  print "at 2d renew T1\nat 2d restart collector"
}' | "$PROGRAM" run - --quiet > out
grep -qxF 'T1 r100002 (0,0 to 1,1) CLEARED: gas free; valid until 259200.000s' out

# An owner's link loses its answers to 100,000 tickets, and a call clears each of them.
awk 'BEGIN {
  print "owner gas"
  for (t = 0; t < 100000; t++) print "at 0s open t" t, "0,0 1,1 gas"
  print "at 5ms link gas drop 100%"
  for (t = 0; t < 100000; t++) print "at 500ms phone t" t, "gas"
}' | "$PROGRAM" run - --quiet > out
[ "$(grep -c ') CLEARED: gas free$' out)" -eq 100000 ]
