#!/bin/sh
# Checks that what's over and done with doesn't slow down the crashes of the built program.
set -eu
. "$(dirname "$0")/helpers.sh"

storm='crashes every 2s..10s for 500ms..6s'

# expect_quick CODE LINE ARGUMENT...
# Runs the program, and expects this exit code and this line. Each case takes a second or two, so
# it's stopped after 20s of processor time.
expect_quick() (
  ulimit -t 20
  exit_code=$1 line=$2
  shift 2
  expect_exit "$exit_code" "$@"
  expect_line "$line"
)

# A year of tickets, of which hardly more than one is ever waiting.
awk 'BEGIN {
  for (o = 0; o < 5; o++) print "owner o" o
  print "at 0s crashes every 1h for 1m"
  for (t = 0; t < 30000; t++) print "at " t * 1000 "s open T" t, "0,0 9,9 o0 o1 o2 o3 o4"
}' | expect_quick 0 'messages: 311104 sent, 0 repeated, 0 dropped' sweep - --seeds 1

# One ticket that's renewed twice a day for a year.
awk -v storm="$storm" 'BEGIN {
  print "owner gas\nat 0s open T1 0,0 9,9 gas\nat 0s", storm
  for (h = 12; h <= 8760; h += 12) print "at " h "h renew T1"
}' | expect_quick 0 'T1 r731 (0,0 to 9,9) CLEARED: gas free' run - --quiet

# expect_quick_after CODE SETUP STEPS
# Plays the setup's lines, and then the steps for each %d up to 30,000. A month of crashes follows,
# after which a last ticket has to clear.
expect_quick_after() {
  awk -v setup="$2" -v steps="$3" -v storm="$storm" 'BEGIN {
    print "owner gas\n" setup
    for (n = 1; n <= 30000; n++) printf steps "\n", n, n, n, n
    print "at 1d restart collector\nat 1d", storm
    print "at 31d settle\nat 32d restart gas\nat 32d open last -9,-9 -1,-1 gas\nat 32d1s end"
  }' > history
  echo "crashes after: $2; $3"
  expect_quick "$1" 'rules broken: 0' sweep history --seeds 1
  expect_line 'latest clearance: 2764800.020s, with seed 1'
}

# Tickets that cleared, at once or after marking, and whose clearance stands or has expired.
open='at %ds open t%d 0,0 9,9 gas'
expect_quick_after 0 '' "$open"
expect_quick_after 0 'line gas 5,0 5,9' "$open"
expect_quick_after 1 'valid 1m' "$open"

# Tickets that were cancelled or expired before they could clear.
for hindrance in 'at 0s crash gas' 'at 0s crash collector' 'line gas 5,0 5,9'; do
  expect_quick_after 0 "$hindrance" "$open\nat %ds cancel t%d"
  expect_quick_after 1 "valid 2s\n$hindrance" "$open"
done

# The old revisions of a ticket that has cleared, and of one that's waiting through all the crashes.
for step in 'renew T1' 'redraw T1 0,0 9,%d'; do
  expect_quick_after 0 'at 0s open T1 0,0 9,9 gas' "at %ds $step"
  expect_quick_after 0 'owner water\nat 0s link water drop 100%\nat 0s open T1 0,0 9,9 gas water' \
    "at %ds $step"
done

# Prints a map of 100,000 gas lines that are all east of 100.
big_map() {
  awk 'BEGIN { for (x = 100; x < 100100; x++) print "line gas", x ",0", x ",9" }'
}

# One ticket that clears at once, and two hours of crashes for each of 1000 seeds.
{
  printf 'owner gas\nat 0s open T1 0,0 9,9 gas\nat 0s %s\nat 2h end\n' "$storm"
  big_map
} | expect_quick 0 'crashes: 1097409' sweep -

# Two months of crashes, wherever the ticket has got to. Only the map's last line is in the boundary,
# and the crashes undo the longer marking again and again.
for marking in 1ms 1h; do
  for link in 'drop 0%' 'drop 99%'; do
    echo "crashes with a big map: marking $marking, $link"
    {
      printf 'owner gas marking %s\nat 0s link gas %s\n' "$marking" "$link"
      printf 'at 0s open T1 0,0 9,9 gas\nat 0s %s\nat 60d settle\n' "$storm"
      big_map
      echo 'line gas 5,0 5,9'
    } | expect_quick 0 'T1 r1 (0,0 to 9,9) CLEARED: gas marked' run - --quiet
  done
done
