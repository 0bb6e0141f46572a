#!/bin/sh
# Runs large recalls with --since through the built program, and compares its list with a plain model.
# The helpers come first. Each case then writes its own records, and needs no other case.
set -e

# For awk: the nth of some real days, in order.
day='function day(n) { return sprintf("%04d-%02d-%02d", 2000 + int(n / 336), int(n / 28) % 12 + 1, n % 28 + 1) }'

# Applies each line of the file `records` until nothing changes, with a/std suspect from the day $1.
model() {
  awk -v first="$1" '
    { reference[NR] = $1; instrument[NR] = $3; dated[NR] = $5 }
    END {
      since["a/std"] = first
      do {
        changed = 0
        for (n = 1; n <= NR; n++) {
          if (!(reference[n] in since)) continue
          day = dated[n] == "" ? since[reference[n]] : dated[n]
          if (day < since[reference[n]]) continue
          if (instrument[n] in since && since[instrument[n]] <= day) continue
          since[instrument[n]] = day
          changed = 1
        }
      } while (changed)
      for (name in since) print name " since " since[name]
    }' records | LC_ALL=C sort -t / -k 1,1 -k 2
}

# Recalls a/std in the file `records`. Takes the most seconds of CPU that it may use, the day, and
# then any options.
check_recall() {
  cpu_seconds=$1
  shift
  (ulimit -t "$cpu_seconds"; exec "$PROGRAM" run records a/std --since "$@" --list) > list
  model "$1" | cmp - list
  test "$(wc -l < list)" -gt 10000
}

# Prints 100,000 undated calibrations among 1,000 labs, whose paths merge and loop.
tangle() {
  "$PROGRAM" invent --labs 1000 --instruments 20 --calibrations 100000
}

# Copies its input, and gives every other line one of the first $1 days.
date_half() {
  awk -v days="$1" "$day"' { print $0 (NR % 2 ? " on " day(NR * 7919 % days) : "") }'
}

# Prints a spare, and $1 working standards that are $2 days apart, each of which serves one lab.
working_standards() {
  awk -v count="$1" -v gap="$2" "$day"' BEGIN {
    for (n = 1; n <= count; n++) {
      print "a/std -> a/w" n " on " day(n * gap)
      print "a/w" n " -> lab" n "/gauge1"
    }
    print "a/std -> a/spare on " day(0)
  }'
}

# Prints a chain of 20,000 steps in the lab $1, each of which gives hub/x a still earlier day.
ever_earlier() {
  awk -v lab="$1" "$day"' BEGIN {
    print "a/std -> " lab "/step0"
    for (n = 0; n < 20000; n++) {
      print lab "/step" n " -> " lab "/step" (n + 1)
      print lab "/step" n " -> hub/x on " day(20000 - n)
    }
  }'
}

# Prints an undated chain in the lab hub, from hub/x to hub/link20000.
chain_from_x() {
  echo "hub/x -> hub/link0"
  awk 'BEGIN { for (n = 0; n < 20000; n++) print "hub/link" n " -> hub/link" (n + 1) }'
}

# Guards that each instrument ends with its earliest day, among many paths that merge and loop.
echo "A tangle, in which half of the calibrations have a day within ten years"
{
  awk "$day"' BEGIN { for (n = 1; n <= 20; n++) print "a/std -> lab" n "/gauge1 on " day(n * 150) }'
  tangle | date_half 3360
} > records
check_recall 30 2003-01-01

# Guards that a lab rechecks its earliest days first. Otherwise each day runs through the tangle.
echo "A year of daily standards that lead into an undated tangle"
{ tangle; working_standards 365 1; } > records
check_recall 30 2000-01-01

# Guards that the earliest days still go first with more of them, and under another seed.
echo "Ten years of weekly standards that lead into an undated tangle"
{ tangle; working_standards 520 7; } > records
check_recall 30 2000-01-01 --seed 2

# Guards that few days are passed on when the tangle brings days of its own.
echo "A year of daily standards that lead into a tangle, half of which is dated within that year"
{ tangle | date_half 365; working_standards 365 1; } > records
check_recall 30 2000-01-01

# Guards that a long queue is kept in order of days without being searched for each recheck.
echo "One customer with 500,000 instruments, each with its own day"
awk "$day"' BEGIN {
  for (n = 0; n < 500000; n++) print "a/std -> fleet/meter" n " on " day(500000 - n)
}' > records
check_recall 30 2500-01-01

# Guards that an earlier day looks up only the dated calibrations for which it's news.
echo "Ever earlier days, each of which reaches a few more of a customer's 200,000 instruments"
{
  ever_earlier chain
  awk "$day"' BEGIN {
    for (n = 0; n < 200000; n++) print "hub/x -> fleet/meter" n " on " day(n % 20000)
  }'
} > records
check_recall 30 2000-01-01

# Guards that earlier days wait for a lab's rechecks. Otherwise each runs down the whole chain.
echo "Ever earlier days, all of which reach a long undated chain in the same lab"
{ ever_earlier hub; chain_from_x; } > records
check_recall 30 2000-01-01

# Guards that a day isn't hurried just because its instrument leads to the urgent one.
echo "Ever earlier days in one lab, and a long chain that ends at its urgent instrument"
{
  ever_earlier hub
  chain_from_x
  echo "hub/link20000 -> hub/balance on 2100-01-01"
} > records
check_recall 30 2000-01-01 --urgent hub/balance

# Guards that a day isn't hurried if its instrument doesn't lead to the urgent one. This takes a
# small part of a second, unless each day runs down the whole chain.
echo "Ever earlier days in one lab, a long chain, and an urgent instrument that they can't reach"
{
  ever_earlier hub
  chain_from_x
  echo "a/std -> hub/w on 2100-01-02"
  echo "hub/w -> hub/balance on 2100-01-01"
} > records
check_recall 5 2000-01-01 --urgent hub/balance

# Guards that a day isn't hurried unless it moves back past a date on the way to the urgent
# instrument. This takes a small part of a second, unless each day runs down the whole chain.
echo "Ever earlier days from another lab, and a long chain that leads to the urgent instrument"
{
  ever_earlier chain
  chain_from_x
  echo "a/std -> hub/w on 2100-01-02"
  echo "hub/link20000 -> hub/w on 1999-01-01"
  echo "hub/w -> hub/balance on 2100-01-01"
} > records
check_recall 5 2000-01-01 --urgent hub/balance
