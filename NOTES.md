# Notes

## Open questions
- **Is the standard itself rechecked?** SPEC.md doesn't say. It is, first and once, even if a loop
  of calibrations leads back to it.
- **Does a recheck that a crash interrupts count towards "once"?** It doesn't. A recheck has
  happened when the node has saved it, and one that was interrupted is taken up after the restart.
- **Do dates or a recheck's outcome limit the recall?** They don't. SPEC.md says that everything
  calibrated from the standard is suspect, so records have no dates and rechecks have no verdicts.

## What must always hold
1. Completion is never announced while a recheck is unfinished or a notice is unacknowledged.
2. No instrument is recalled unless the records trace it back to the standard.
3. By the time completion is announced, every instrument that traces back has been rechecked.
4. No instrument is rechecked twice, however paths merge or loop and whatever is repeated.
5. Once failures stop, completion comes.
6. A lab acts only on its own records and the messages that reach it.
