#!/bin/sh
# Runs large recalls with --since through the built program, and compares its list with a plain model.
set -e

# For awk: the nth of some real days, in order.
day='function day(n) { return sprintf("%04d-%02d-%02d", 2000 + int(n / 336), int(n / 28) % 12 + 1, n % 28 + 1) }'

# Applies each line of the file `records` until nothing changes, with a/std suspect from the day $1.
model() {
  awk -v first="$1" '
    { reference[NR] = $1; instrument[NR] = $3; dated[NR] = $5 }
    END {
      since["a/std"] = first
      do {
        changed = 0
        for (n = 1; n <= NR; n++) {
          if (!(reference[n] in since)) continue
          day = dated[n] == "" ? since[reference[n]] : dated[n]
          if (day < since[reference[n]]) continue
          if (instrument[n] in since && since[instrument[n]] <= day) continue
          since[instrument[n]] = day
          changed = 1
        }
      } while (changed)
      for (name in since) print name " since " since[name]
    }' records | LC_ALL=C sort -t / -k 1,1 -k 2
}

# Takes the day, and then any options. No recall here needs more than a few seconds of CPU.
cpu_seconds=30
check_recall() {
  (ulimit -t $cpu_seconds; exec "$PROGRAM" run records a/std --since "$@" --list) > list
  model "$1" | cmp - list
  test "$(wc -l < list)" -gt 10000
}

echo "A tangle, in which half of the calibrations have a day"
"$PROGRAM" invent --labs 1000 --instruments 20 --calibrations 100000 | awk "$day"'
  BEGIN { for (n = 1; n <= 20; n++) print "a/std -> lab" n "/gauge1 on " day(n * 150) }
  { print $0 (NR % 2 ? " on " day(NR * 7919 % 3360) : "") }' > records
check_recall 2003-01-01

# Prints a spare, and $1 working standards that are $2 days apart, each of which serves one lab.
working_standards() {
  awk -v count="$1" -v gap="$2" "$day"' BEGIN {
    for (n = 1; n <= count; n++) {
      print "a/std -> a/w" n " on " day(n * gap)
      print "a/w" n " -> lab" n "/gauge1"
    }
    print "a/std -> a/spare on " day(0)
  }'
}

echo "A year of daily standards that lead into an undated tangle"
"$PROGRAM" invent --labs 1000 --instruments 20 --calibrations 100000 > tangle
{ cat tangle; working_standards 365 1; } > records
check_recall 2000-01-01

echo "Ten years of weekly standards"
{ cat tangle; working_standards 520 7; } > records
check_recall 2000-01-01 --seed 2

echo "The daily standards, with half of the tangle dated within that year"
awk "$day"' { print $0 (NR % 2 ? " on " day(NR * 7919 % 365) : "") }' tangle > records
working_standards 365 1 >> records
check_recall 2000-01-01

echo "One customer with many instruments, each with its own day"
awk "$day"' BEGIN {
  for (n = 0; n < 500000; n++) print "a/std -> fleet/meter" n " on " day(500000 - n)
}' > records
check_recall 2500-01-01

# Prints a chain in the lab $1, each of whose instruments gives hub/x a still earlier day.
ever_earlier() {
  awk -v lab="$1" "$day"' BEGIN {
    print "a/std -> " lab "/step0"
    for (n = 0; n < 20000; n++) {
      print lab "/step" n " -> " lab "/step" (n + 1)
      print lab "/step" n " -> hub/x on " day(20000 - n)
    }
  }'
}

echo "Ever earlier days, each of which reaches a few more of a customer's instruments"
ever_earlier chain > records
awk "$day"' BEGIN {
  for (n = 0; n < 200000; n++) print "hub/x -> fleet/meter" n " on " day(n % 20000)
}' >> records
check_recall 2000-01-01

chain_from_x() {
  echo "hub/x -> hub/link0"
  awk 'BEGIN { for (n = 0; n < 20000; n++) print "hub/link" n " -> hub/link" (n + 1) }'
}

echo "Ever earlier days, all of which reach a long undated chain in the same lab"
{ ever_earlier hub; chain_from_x; } > records
check_recall 2000-01-01

echo "The same, with an urgent instrument at the chain's end, which those days mustn't be hurried for"
echo "hub/link20000 -> hub/balance on 2100-01-01" >> records
check_recall 2000-01-01 --urgent hub/balance

# The rest take a small part of a second, unless each day runs down the whole chain.
cpu_seconds=5

echo "The same, with an urgent instrument that those days can't reach"
{ ever_earlier hub; chain_from_x; } > records
echo "a/std -> hub/w on 2100-01-02" >> records
echo "hub/w -> hub/balance on 2100-01-01" >> records
check_recall 2000-01-01 --urgent hub/balance

echo "The same, with days from another lab and a chain that leads to the urgent instrument"
{ ever_earlier chain; chain_from_x; } > records
echo "a/std -> hub/w on 2100-01-02" >> records
echo "hub/link20000 -> hub/w on 1999-01-01" >> records
echo "hub/w -> hub/balance on 2100-01-01" >> records
check_recall 2000-01-01 --urgent hub/balance
