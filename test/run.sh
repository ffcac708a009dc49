#!/bin/sh
# Tests the output and exit codes of the built program.
set -eu
. "$(dirname "$0")/helpers.sh"
project=$(dirname "$0")/..

expect_exit 0 run "$project/scenarios/late-answer.txt"
diff "$project/test/late-answer.out" out

expect_exit 0 sweep "$project/scenarios/storm.txt" --seeds 2000
expect_text out 'runs that cleared every ticket: 2000 of 2000'

expect_exit 2 run missing
expect_text err 'no such file or folder'

expect_exit 0 --help
expect_text out usage
