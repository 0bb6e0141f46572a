# Reviews

## 2027-01-06, at 27fd11c
No bug found.

### What was tried
- 20,000 random runs of the built program against a separate model, with loops, tied days, the years
  0001 and 9999, `--since`, `--urgent`, `--list` and faults from 0 to 100%. Every list, day and
  message total was right. No trace had an early announcement, a second recheck, a needless notice
  or a recheck that overtook the urgent one.
- Odd records: a byte order mark, UTF-16, NULs, lone CRs, a 10 MB name, names such as `on` and
  `-a/x`, bad days, files joined or cut short, a link, a pipe, and the program's own summary.
- The options at their limits, and `--urgent` empty, unknown or given twice. Nothing panicked.
- Size: 493,200 calibrations over ten years took about 1 s or less among 1 or 20 labs, and 3 to 13 s
  among 2,000. A chain of 20,000 labs took 3 s.

### For the owner to decide
README.md or NOTES.md names each of these gaps, but they could hurt a user.

1. **An urgent instrument can still be rechecked last, behind its own lab's reference.** Calibrate
   `p/first`, `p/weights` and 198 pipettes of `p` from `n/kg`, in that order, and add
   `p/weights -> p/balance`. With `--urgent p/balance`, the balance is last, at 70.355s, much as in
   the ticket's complaint. This is the open question in NOTES.md.

2. **It can also be last because an earlier day waits for a lab's queue.** Take these records, and
   `p/std -> p/pipette1` to `p/std -> p/pipette199`:

       p/std -> p/w on 2026-06-01
       p/std -> q/y
       q/y -> p/w on 2026-02-01

   Recall `p/std` with `--since 2026-01-01 --loss 0 --crash 0`, and with the balance urgent:

   | Lines added | The balance is rechecked at |
   |-|-|
   | `p/w -> p/balance on 2026-03-01` | 1.464s |
   | `p/w -> p/m on 2026-03-01` and `p/m -> p/balance` | 56.757s, last |
   | `p/w -> r/balance on 2026-03-01` | 55.053s, last, though `r` has nothing else to do |

   NOTES.md and README.md's rule 7 say that a day doesn't wait if it "might recall" the lab's urgent
   instrument, which a reader could take to cover the second row. It isn't counted as a bug, since
   both also say that references aren't hurried. Either hurry that day or narrow those words.

3. **Damaged records give a short recall, with no warning.** The first 8 lines of examples/mass.txt
   give "Rechecked 5 of 5" and completion, without the pharmacy's pipette. `a/x -> b/Balance` with
   `b/balance -> c/pipette` misses the pipette. `b/SN # 1` and `b/SN # 2` are one instrument. A
   comment hides a calibration that follows U+0085 or U+2028, or that's joined on from another file
   with no line end. The ticket for `--since` accepted this way of reading.

4. **Ever earlier days are slow, and `--urgent` can bring that on.** In the last case of
   test/large_since.sh, replace the balance's line with `a/std -> hub/w on 2100-01-02` and
   `hub/w -> hub/balance on 2100-01-01`. Records of that shape took 0.06 s without
   `--urgent hub/balance` and 27 s with it, though the balance isn't recalled. The time grows with
   about the square of the size. Without `--urgent`, 3,650 such days that each reach 2,000 customers
   took 29 s and 800 MB. Both inputs are contrived.

5. **A restart resends every unanswered notice, which is costly at a very large hub.** One standard
   with 300,000 customer labs took 40 s for 22 million messages, against 3.5 s with `--crash 0`.
   With `--crash 50 --calm-after 10m` it was stopped after 150 s. With 20,000 customers, it took 1 s
   by default and 6 s with those options.

## 2027-01-06, a second review, at ccfc4c5
One bug, of time and memory. No wrong answer or panic was found.

### Bug: `--since` takes minutes and gigabytes on a year of dated calibrations
A maker calibrates one working standard a day for a year, each of which serves one lab. The other
labs' records have no days. The maker also has a spare, from which nothing was calibrated.

    tmp/main invent --labs 1000 --instruments 20 --calibrations 100000 > records
    for n in $(seq 365); do
      echo "maker/std -> maker/w$n on $(date -u -d "2026-01-01 + $n days" +%F)"
      echo "maker/w$n -> lab$n/gauge1"
    done >> records
    echo "maker/std -> maker/spare on 2026-01-01" >> records
    tmp/main run records maker/std --since 2026-01-01

**What it should do:** finish in seconds. Without the spare's line it does, and gives each of the
other 20,230 instruments the same day. The records are a fifth of the size that README.md says is
tested.

**What it did:** it took a hundred times as long.

| Run | Time | Memory | Messages sent |
|-|-|-|-|
| As above | 199 s | 3,189 MB | 55,433,670 |
| Without the spare's line | 2 s | 53 MB | 383,363 |
| Without `--since` | 1 s | 52 MB | 349,418 |
| With `--seed 2` | 202 s | 3,271 MB | 57,458,286 |
| With no failures (`--calm-after 0`) | 232 s | 4,218 MB | 67,465,685 |
| With a random day of that year on half of the invented lines | 82 s | 1,353 MB | 22,547,224 |

With a day on all of the invented lines, it recalled 7,670 instruments in 0.2 s. Similar records
with ten years of weekly lots were stopped after 250 s, at 4,691 MB.

NOTES.md warns of days that come "each earlier than the last", and the first review's fourth gap
called such input contrived. It counts as a bug now because nobody has to arrange the days that way.
These records are ordinary, and nothing in them tells a user that one unused spare will cost minutes.

### What else was tried
- 5,000 random sets of records and options, against earlier builds. The trace and the summary were
  the same, byte for byte, as before `--urgent` (c556296), and without days as before `--since`
  (dafbd70). Making the standard urgent changed nothing, and nor did doubling and shuffling the
  lines change the list.
- The timing rules, in 15,000 of those traces. Every retry came when it was due, also after a
  restart. Outages lasted 0.1 to 3 s, no fault struck after `--calm-after`, and an interrupted
  recheck was taken up next, behind only the urgent one.
- Records from a folder, a closed standard input, /dev/stdin and a file whose name isn't UTF-8. Other
  ways to write `--since`, the longest `--delay`, a year of 100% loss or crashes, and `invent` at its
  limits.
- Other large shapes, without days: 3 million calibrations in one lab, 600,000 between two labs or
  among 300,000, and one line 2 million times. Each took under 8 s, about as long as at c556296.
