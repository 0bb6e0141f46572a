#!/bin/sh
# Runs large recalls through the built program, and compares what it rechecks with a plain search.
set -e

# Prints each instrument that the file `records` traces back to $1, once.
trace_back() {
  awk -v standard="$1" '
    { calibrated[$1, ++count[$1]] = $3 }
    END {
      queue[size = 1] = standard
      seen[standard] = 1
      for (at = 1; at <= size; at++) {
        print queue[at]
        for (n = 1; n <= count[queue[at]]; n++) {
          found = calibrated[queue[at], n]
          if (!seen[found]++) queue[++size] = found
        }
      }
    }' records
}

# Takes the standard, and then any options. No recall here needs more than a few seconds of CPU.
check_recall() {
  (ulimit -t 30; exec "$PROGRAM" run records "$@") > report
  tail -n 1 report | grep "^${1%/*} announced completion"
  trace_back "$1" | sort > expected
  awk 'NF == 2 { print $2 }' report | sort | cmp - expected
}

echo "A tangle"
"$PROGRAM" invent --labs 1000 --instruments 50 --calibrations 100000 > records
check_recall lab1/gauge1
test "$(wc -l < expected)" -gt 10000

echo "One long loop"
awk 'BEGIN { for (n = 0; n < 5000; n++) print "lab" n "/x -> lab" (n + 1) % 5000 "/x" }' > records
check_recall lab17/x

echo "One standard with many customers"
awk 'BEGIN { for (n = 0; n < 20000; n++) print "hub/x -> lab" n "/x" }' > records
check_recall hub/x

echo "One customer with many instruments, whose notice is retried until they're all rechecked"
awk 'BEGIN { for (n = 0; n < 500000; n++) print "maker/x -> fleet/meter" n }' > records
check_recall maker/x

echo "The same, with thousands of copies that arrive after the notice is acknowledged"
check_recall maker/x --delay 200h --calm-after 200h --crash 0

echo "The same, with an urgent instrument in the middle of the queue"
check_recall maker/x --urgent fleet/meter250000
sed -n 3p report | grep ' fleet/meter250000$'
