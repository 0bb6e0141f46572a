# Notes

## Open questions
None.

## What must always hold
1. Completion is never announced while a recheck is unfinished, a notice is unacknowledged or an
   earlier day is still to be passed on.
2. No instrument is recalled unless the records trace it back to the standard, by calibrations that
   each pass the recall on. Without `--since`, they all do. With it, an undated one does, and a
   dated one does if its reference is suspect from that day or an earlier one.
3. By the time completion is announced, every instrument that traces back has been rechecked, and
   has the earliest day that any such chain gives it.
4. No instrument is rechecked twice, however paths merge or loop, whatever is repeated and however
   late an earlier day comes.
5. Once failures stop, completion comes.
6. A lab acts only on its own records and the messages that reach it.
7. A crashed lab does nothing until it restarts.
8. The records are read as they're written, or refused. Two names never become one instrument.
9. A lab gets a notice about an instrument only if one of its calibrations from that instrument
   passes the recall on.
10. A lab never starts another recheck while its urgent instrument is waiting for one, whatever the
    seed, the failures or the order of the records. Nor does it while it holds back an earlier day
    that would recall that instrument.
11. Until its urgent instrument is rechecked, a lab starts none of the rest while one that leads to
    it is waiting, or while it holds back an earlier day that would recall one.

## Other rules
- A run has one recall, of one standard. A standard that the records don't mention is refused.
- The standard is always rechecked, first and once, even if a loop of calibrations leads back to it.
- A recheck has no verdict, and has happened when the node has saved it. One that a crash interrupts
  is taken up after the restart, and counts once.
- A calibration is on file at both labs that took part, and their copies agree.
- A lab rechecks one instrument at a time, and passes the recall on from it once that's saved. Its
  queue isn't first come, first served. With `--since`, the earliest day goes first, and instruments
  with the same day go in a mixed order that the seed doesn't change.
- Being urgent doesn't recall an instrument. One that's on record but doesn't trace back is
  accepted, and isn't rechecked.
- Those that lead to the urgent instrument are hurried even if the days keep the recall from ever
  reaching it. Any that are waiting when it's rechecked keep their places, and no more are hurried.
- Only the last `--urgent` is looked up in the records, and an unknown standard is reported first.
- An earlier day for a rechecked instrument is passed on once the lab has no recheck waiting, or at
  once if it might recall the lab's urgent instrument or one that leads to it. That takes no time. A
  customer is notified again only if the day is news for its calibrations, so its last notice may
  not give the instrument's earliest day.
- A day counts as one that might do so if its own instrument leads to the urgent one, and it moves
  back past the date of a calibration among those that hasn't yet passed the recall on. No day is
  hurried once the urgent instrument is recalled.
- With `--since`, the trace lines about a recheck or about taking a parent give no day.
- A notice that's being held is retried like a lost one, so in a chain of labs the retries grow with
  the square of its length.
- The announcement is part of the origin's saved state, so a crash neither loses nor repeats it.
- A run goes on after completion until the last message has arrived, and the totals include that.
- A message that reaches a crashed lab counts as lost, and so does one that a lab crashes on before
  saving.
- A restart resends the unanswered notices at once, and their waits begin again at 1 s.
- A message takes 5 to 50 ms besides any delay, a recheck 50 to 500 ms, and a restart 0.1 to 3 s.
- Names are case-sensitive, and have only ASCII letters, digits, `-`, `_` and `.`.
- Lines end with LF or CR LF. A line with a lone CR inside it is refused, even if it's a comment.
  One at either end of a line is just a space, and is never the reason for a refusal.
  In a comment, a form feed, a vertical tab, U+0085 and U+2028 are just text.
- Beside a line's first `->`, anything but an ASCII letter, a digit or a space is a mark, even `é`.
- In `b/SN # 123` the number is a comment, so `b/SN # 456` is the same instrument.
- The records needn't show that they're whole. A file that's cut short is accepted if its last line
  still reads as a calibration, and a misspelled name is another instrument.
- `on` is in lower case, and tabs set it off as spaces do. All that follows it, up to a comment, has
  to be the day. A line with both a bad name and a bad day is refused for its day.
- Bad options or records exit with 2, and output that can't be written with 1, or with 101 for
  `--help`. A closed pipe, as with `| head`, ends the program quietly with 141.
