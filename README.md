# recall

Laboratories calibrate their instruments against better ones, which often belong to other labs. The
instrument that another was calibrated from is its *reference*, and a *standard* is a reference that
others are traced back to, such as a national kilogram. When a standard turns out to be wrong,
everything that was calibrated from it, directly or through other instruments, is suspect. A
*recall* finds those instruments and has each of them rechecked once.

No lab knows the whole chain, since each has only its own records. So each lab rechecks its own
instruments and notifies the labs that relied on them. The lab that began the recall may announce
that it's complete only when all of that work has ended.

This program has the rules that each lab follows. It runs them on a simulated network that loses,
delays and repeats messages, while labs crash and restart. SPEC.md has the brief, and NOTES.md has
the rules that must always hold and the finer points that this page leaves out.

## Running a recall
`stet build` writes the program to tmp/main. Give it a file of calibration records, or `-` for
standard input, and the standard to recall. Each line of the records names a reference and an
instrument that was calibrated from it, as in `national/kilogram -> north/weights`. The part of a
name before the slash is the lab.

    $ tmp/main run examples/mass.txt national/kilogram
    Rechecked 7 of 9 on record:
       0.284s  national/kilogram
       0.884s  south/weights
       0.910s  north/weights
       1.084s  south/comparator
       1.509s  pharmacy/balance
       1.687s  national/check-weight
       1.845s  pharmacy/pipette
    Messages: 14 sent, 4 retried, 3 lost, 0 repeated
    Crashes: 0, of which 0 interrupted a recheck
    national announced completion at 2.716s

The summary gives the time at which each recheck finished. The other two instruments on record don't
trace back to the kilogram, so they were left alone. `--list` prints just the rechecked instruments
in place of the summary, sorted by lab and then by name.

### Recalling from a given day
If you know when the standard went wrong, `--since DAY` makes it suspect only from that day on. For
this, a calibration may give its day.

    $ cat examples/dated.txt
    national/kilogram -> east/weights on 2026-02-28
    national/kilogram -> south/weights on 2026-06-10
    south/weights -> dairy/scale on 2026-06-09
    south/weights -> mill/scale on 2026-07-01
    mill/scale -> mill/hopper

    $ tmp/main run examples/dated.txt national/kilogram --since 2026-03-01 --list
    mill/hopper since 2026-07-01
    mill/scale since 2026-07-01
    national/kilogram since 2026-03-01
    south/weights since 2026-06-10

A dated calibration passes the recall on only if its reference is suspect from that day or an
earlier one, and its instrument is then suspect from the calibration's day. That's why east's
weights and the dairy's scale are spared. An undated calibration always passes the recall on, with
its reference's day, as it does to the hopper. If an instrument is reached in several ways, the
earliest day counts.

Each instrument that's listed ends with ` since DAY`, and so does each trace line about a message.
Without `--since`, days limit nothing and aren't printed.

### Hurrying one instrument
`--urgent LAB/NAME` names one instrument that can't wait. Another instrument *leads to* it if a
chain of calibrations that stays within their lab runs from that one to it, whatever the days. Until
the urgent instrument is rechecked, its lab takes it first, then those that lead to it, and only
then the rest, even after a crash.

The standard still comes first, a recheck that's under way isn't broken off, and leading to the
urgent instrument recalls nothing. Other labs aren't hurried, so it can still be late if the recall
reaches it through a busy one. If the option is given twice, the last counts, and a name that the
records don't mention is refused.

### Changing the simulation
Time is simulated, a seed always gives the same run, and failures stop after 60 s unless you set
`--calm-after`. These commands list the options, show a rougher run event by event, and recall
through larger records that are made up:

    tmp/main run --help
    tmp/main run examples/mass.txt national/kilogram --loss 50 --crash 20 --seed 7 --trace
    tmp/main invent --labs 50 --calibrations 500 | tmp/main run - lab1/gauge1

## Writing the records
Each line is `LAB/REFERENCE -> LAB/INSTRUMENT`, unless it's blank or a comment. A calibration may
give its day before any comment, as in `a/x -> b/y on 2026-03-14 # yearly`. That has to be a real
day in the years 0001 to 9999, written as YYYY-MM-DD.

A line that begins with `#`, after any spaces, is a comment. So is the rest of a line after a `#`
that stands alone, even in `b/SN # 123`, which names the instrument `b/SN`. Any other `#` is
refused, as in `b/SN#123` or `b/SN #123`, since it may be meant as part of a name.

Only a letter, a digit or a space may touch the arrow, so `a/x-->b/y` is refused too. For an
instrument named `x-`, write `a/x- -> b/y`.

A refusal gives the line's number, and the first of these reasons that applies: a lone carriage
return, a `#` that doesn't begin a comment, a mark that touches the arrow, and a bad day or name.

## Records that are slow
With `--since`, each earlier day that's passed on goes down the instrument's undated calibrations
again. Labs recheck their earliest days first, so there are usually few. But a run's time and memory
grow with the days times those calibrations if hundreds of days reach an idle lab one after another,
each earlier than the last. That takes records in which the earlier a day is, the later the recall
finds it, as when every step of a long chain at one lab calibrates the same instrument at another,
a day earlier than the step before.

`--urgent` can bring that cost to a busy lab too, if hundreds of dated calibrations among the
instruments that lead to the urgent one haven't passed the recall on, and the earlier days move past
their dates one by one. The lab doesn't hold such a day back, since it might recall one of those.

## The rules that a lab follows
Each lab runs a *node*, whose rules are in src/node.stet. There are two messages: a *notice* that an
instrument is suspect from some day, and its *acknowledgement*. A lab's *parent* is the lab whose
notice set it working. An *earlier day* is news that an instrument has been suspect for longer than
its lab knew.

A node saves its parent, its waiting and finished rechecks with their days, the earlier days that it
has still to pass on, the earliest day that it has heard for each reference, its own notices that
are unanswered, and which of its instruments is urgent, if any, with those that lead to it. It
always saves before it sends.

1. On a notice, queue each of your instruments that it passes the recall on to, unless it's already
   recalled. If that or rule 3 sets you working, the sender is your parent, and you hold that
   notice. Acknowledge any other at once.
2. Recheck one instrument at a time. After each, queue your own instruments that it passes the
   recall on to, and notify the other labs that have any.
3. If an earlier day comes for a waiting instrument, keep that day. If it comes for a rechecked one,
   pass it on as in rule 2, to those for whom it's news. Each day's notice has its own
   acknowledgement.
4. Retry an unanswered notice after 1 s, doubling the wait up to 16 s, and never give up.
5. When no recheck, earlier day or unanswered notice is left, acknowledge your parent. The
   originating lab announces completion instead.
6. After a restart, resend the unanswered notices and carry on with the queue.
7. When you start a recheck, choose your urgent instrument, or else one that leads to it, or else
   any other, and among those the earliest day. Rule 3's passing on waits until the queue is empty,
   unless the day might recall the urgent instrument or one that leads to it.

Without `--since`, the labs follow the same rules, on records whose days have been dropped.
src/scope.stet has all that differs.

## What's proved
`stet prove` checks these statements for every input, where a test tries only some.

**The recall** is proved in src/guarantees.stet and src/cluster.stet. These hold for any records and
any number of labs, with the steps in any order, and with each message delivered late, many times or
never.

- Completion is never announced while a recheck is unfinished, a notice is unacknowledged or an
  earlier day is still to be passed on.
- An instrument is recalled only if it traces back to the standard, by calibrations that each pass
  the recall on. When completion is announced, all of those have been rechecked, and each has the
  earliest day that any such chain gives it.
- No instrument has two finished rechecks.
- A lab is sent a notice only if the notice is true, and passes the recall on to one of that lab's
  instruments.
- The labs never all wait for each other. Until completion, some lab has a useful step to take: a
  recheck, an earlier day to pass on, or a notice to retry that its receiver isn't holding.
- A recall needs at most 3n(d + 1) + 1 useful steps, for n calibrations of which d have a day. A
  retry counts only if the notice and any answer arrive. That labs go on taking these steps, so that
  completion does come, is only tested.
- A lab looks a notice up in its records only once, however many copies arrive.
- A lab holds just the calibrations that it took part in. It never changes what another lab has
  saved, or sends a message in another lab's name.

**A crashed lab** is covered by the claims on `Simulation.step`. From its crash until it restarts,
its saved state doesn't change, and it isn't seen to receive, send, retry, recheck or announce
anything. That it does restart, and that a message which reaches it meanwhile is reported as lost,
is only tested.

**The urgent order** is stated by `Cluster.would_overtake_urgent`, and is proved wherever
`Simulation.schedule` starts a recheck.

- A lab never forgets which of its instruments is urgent.
- It never starts another recheck while that one is in its queue.
- Until that one is rechecked, it starts none of the rest while one that leads to it is in its
  queue.
- Both hold too if the instrument isn't in the queue yet, but an earlier day that the lab is holding
  back would put it there, with no further recheck or message.
- The instruments that a lab counts as leading to its urgent one are exactly those that do.

The urgent instrument can still be rechecked last, since other labs aren't hurried. That the
standard still comes first, and that a recheck under way isn't broken off, is only tested.

**Reading the records** is proved in src/register.stet, against the format in src/reading.stet.

- A text is accepted exactly when each line is a calibration, a comment or blank, and none has a
  carriage return in the middle.
- No line's calibration is left out, none is made up, and each has the day that its line gives.
- One name is always the same instrument, two names never are, and an instrument's name is given
  back as it was written.

That YYYY-MM-DD is read as the right day is only tested, though on every day of the years
0001 to 9999.

### Where the proofs stop
- The proofs take the records as given. A misspelled name, or a file that's cut short, can leave
  instruments out of a recall with no warning.
- They treat a crash as a pause that loses messages. So they assume that a save is all or nothing,
  comes before its messages, and survives. The simulation is built that way, and keeps the saved
  state in memory.
- Starting a run is only tested: reading and decoding the file, dropping the days without `--since`,
  and handing the records, the standard, `--since` and `--urgent` to the recall.
- What's printed is only tested: that the rechecks, days and announcement match what the labs saved,
  and that a refusal gives the right line and reason.

## What's checked at run time
The program panics if the simulation delivers a message that wasn't sent, finishes a recheck that
wasn't waiting, passes on a day that wasn't waiting or ends without completion, or if a calibration
names a lab that has no node.

## What's only tested
`stet test --scripts` runs these tests.

- Completion does come once failures stop, which takes working timers and restarts. The tests finish
  small recalls from every state that they can reach, and hold simulated runs with crashes and
  restarts to a deadline.
- Retries, rechecks and outages take as long as they should, a lab rechecks one instrument at a
  time, and each copy of a message is received or lost. src/onlookers.tests checks these at every
  step of those runs.
- Other tests cover how often each fault strikes, how long messages take, making up records, the
  trace, the summary, the list and the exit codes. The examples above that show their output are
  compared with what the program prints.
- A lab's other rechecks come out in the right order, with days or without them. Few days are passed
  on, with or without `--urgent`, and src/effort.tests counts those.
- The built program copes with large records. test/large.sh and test/large_since.sh compare recalls
  over as many as 500,000 calibrations with a plain model, and limit their time.
