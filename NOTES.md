# Notes

## Open questions
- **Is the standard itself rechecked?** SPEC.md doesn't say. It is, first and once, even if a loop
  of calibrations leads back to it.
- **Does a recheck that a crash interrupts count towards "once"?** It doesn't. A recheck has
  happened when the node has saved it, and one that was interrupted is taken up after the restart.
- **Do dates or a recheck's outcome limit the recall?** They don't. SPEC.md says that everything
  calibrated from the standard is suspect, so records have no dates and rechecks have no verdicts.
- **Is `a/x -> b/SN #123` a calibration with a comment?** It's refused, since reading it so could
  merge two instruments. A comment after a calibration needs a `#` that stands alone. So in
  `b/SN # 123` the number is a comment, and `b/SN # 456` is the same instrument.
- **Is `a/x-->b/y` a long arrow, or an instrument named `x-`?** It's refused, since a wrong guess
  would leave instruments out of the recall.
- **Should the records have to show that they're whole?** They don't. A file that's cut short is
  accepted if its last line still reads as a calibration, and a misspelled name is another
  instrument. Either can leave instruments out with no warning. Catching that would take an end
  marker or a list of instruments.
- **Should rarer line breaks be refused, as a lone CR is?** In a comment, a form feed, a vertical
  tab, U+0085 and U+2028 are just text. So a calibration that follows one is part of the comment.
- **Should a lab stop retrying a notice that's being held?** It can't tell that from a lost one, so
  it goes on. In a chain of labs the retries grow with the square of its length, and 50,000 labs
  make 26 million. Avoiding that would take a third kind of message.

## What must always hold
1. Completion is never announced while a recheck is unfinished or a notice is unacknowledged.
2. No instrument is recalled unless the records trace it back to the standard.
3. By the time completion is announced, every instrument that traces back has been rechecked.
4. No instrument is rechecked twice, however paths merge or loop and whatever is repeated.
5. Once failures stop, completion comes.
6. A lab acts only on its own records and the messages that reach it.
7. A crashed lab does nothing until it restarts.
8. The records are read as they're written, or refused. Two names never become one instrument.

## Other rules
- A run has one recall, of one standard. A standard that the records don't mention is refused.
- A calibration is on file at both labs that took part, and their copies agree.
- A lab rechecks one instrument at a time, and passes the recall on from it once that's saved. Its
  queue isn't first come, first served.
- The announcement is part of the origin's saved state, so a crash neither loses nor repeats it.
- A run goes on after completion until the last message has arrived, and the totals include that.
- A message that reaches a crashed lab counts as lost, and so does one that a lab crashes on before
  saving.
- A restart resends the unanswered notices at once, and their waits begin again at 1 s.
- A message takes 5 to 50 ms besides any delay, a recheck 50 to 500 ms, and a restart 0.1 to 3 s.
- Names are case-sensitive, and have only ASCII letters, digits, `-`, `_` and `.`.
- Lines end with LF or CR LF. A line with a lone CR inside it is refused, even if it's a comment.
- Bad options or records exit with 2, and output that can't be written with 1, or with 101 for
  `--help`. A closed pipe, as with `| head`, ends the program quietly with 141.
