# Notes

## Open questions
None.

## What must always hold
1. Completion is never announced while a recheck is unfinished, a notice is unacknowledged or an
   earlier day is still to be passed on.
2. No instrument is recalled unless the records trace it back to the standard, by calibrations that
   each pass the recall on. Without `--since`, they all do. With it, an undated one does, and a
   dated one does if its reference is suspect from that day or an earlier one.
3. By the time completion is announced, every instrument that traces back has been rechecked, and
   has the earliest day that any such chain gives it.
4. No instrument is rechecked twice, however paths merge or loop, whatever is repeated and however
   late an earlier day comes.
5. Once failures stop, completion comes.
6. A lab acts only on its own records and the messages that reach it.
7. A crashed lab does nothing until it restarts.
8. The records are read as they're written, or refused. Two names never become one instrument.
9. A lab gets a notice about an instrument only if one of its calibrations from that instrument
   passes the recall on.
10. Until its urgent instrument is rechecked, a lab starts no other recheck while that one is
    waiting, and none of the rest while one that leads to it is waiting. An instrument also counts
    as waiting if an earlier day that the lab holds back would recall it. This holds whatever the
    seed, the failures or the order of the records.

## Other rules
### The recall
- A run has one recall, of one standard, which is rechecked first. A standard that the records don't
  mention is refused, ahead of an unknown urgent instrument.
- A calibration is on file at both labs that took part, and their copies agree.
- A recheck has no verdict, and has happened when the node has saved it. One that a crash interrupts
  is taken up after the restart, and counts once.
- A lab's queue isn't first come, first served. With `--since`, instruments with the same day go in
  a mixed order that the seed doesn't change. Without it, the first in line goes next, and whenever
  one leaves the line, the last takes its place.
- Only the last `--urgent` is looked up in the records. An instrument that's on record but doesn't
  trace back is accepted, and isn't rechecked. Those that lead to it are hurried even if the days
  keep the recall from ever reaching it. Any that are waiting when it's rechecked keep their places,
  and no more are hurried.
- An earlier day goes ahead of a lab's rechecks only if the urgent instrument isn't recalled yet,
  the day's own instrument leads to it, and the day moves back past the date of a calibration among
  those that hasn't yet passed the recall on. Passing a day on takes no time. A customer for whom it
  isn't news isn't told, so its last notice may not give the instrument's earliest day.

### The simulation
- A message takes 5 to 50 ms besides any delay, a recheck 50 to 500 ms, and a restart 0.1 to 3 s.
- A message that reaches a crashed lab counts as lost, and so does one that a lab crashes on before
  saving.
- A notice that's being held is retried like a lost one, so in a chain of labs the retries grow with
  the square of its length. A restart resends at once, and the waits begin again at 1 s.
- The announcement is part of the origin's saved state, so a crash neither loses nor repeats it.
- A run goes on after completion until the last message has arrived, and the totals include that.

### The records and the command
- Names are case-sensitive, and have only ASCII letters, digits, `-`, `_` and `.`.
- Only LF or CR LF ends a line, so in a comment a form feed, a vertical tab, U+0085 and U+2028 are
  just text. A lone CR inside a line is refused, even in a comment. One at either end is a space.
- Beside a line's first `->`, anything but an ASCII letter, a digit or a space is a mark, even `é`.
- `on` is in lower case, and tabs set it off as spaces do. All that follows it, up to a comment, has
  to be the day. A line with both a bad name and a bad day is refused for its day.
- Bad options or records exit with 2, and output that can't be written with 1, or with 101 for
  `--help`. A closed pipe, as with `| head`, ends the program quietly with 141.
