# Notes

## Open questions about the spec
None.

## Rules that must always hold
1. Silence is never failure. A timeout, a "not found" or the passing of time settles nothing.
2. Nobody pays twice. Another attempt is allowed only when every earlier one is known to have failed
   or been reversed.
3. Duplicate or reordered messages or rulings never change the result.
4. Conflicting authoritative reports always go to a person, whatever message arrives later. A ruling
   covers only what it names, so any other conflict still does, even if it arrives after the ruling.
5. Only a participant that the table names for a step can settle that step. Overruling one answer
   never supplies the other.
6. Nobody is refunded twice, or for a payment that arrived. A reversal is advised only when the debit
   is known to have succeeded and the credit to have failed, and no reversal has begun, even one whose
   reports are overruled.
7. No payment is forgotten. While its outcome is unknown, an inquiry or an escalation is always due.
8. No row of an accepted file is passed over.
9. The text names every attempt that's listed and isn't paid, failed, reversed or closed, and never
   offers a retry or says `done` while there is one.
10. Once a reversal's start has passed, it gets the table's whole time from that start, and no more,
    whatever the order of the messages and however often they're repeated.
11. One person alone changes no standing and no advice.
12. While a `close` is in force, its attempt is never advised to be reversed, and its payment is never
    retried.
13. A ruling is refused unless it matches what the messages show before any ruling.
14. `--since` only chooses which payments are printed. Every row is still checked, and a payment that's
    printed has exactly the lines that it has without the option. Without it, every payment is printed.
15. A payment with any message dated at `--since` or later is always printed, and so is one that's open.
16. In the text, the payments printed and the count of those left out add up to all the payments.
17. The library holds no payment under an id that a file couldn't give.
18. A reversal that has begun and has no answer reaches a person by its deadline, whatever else is
    unknown, unless its debit failed or its attempt is closed.

## Other rules
- One authority's answer is enough. The library doesn't wait for the others, and if one of them
  disagrees later, that's a conflict.
- An authority that changes its own answer is in conflict with itself, whatever the times say. That
  includes a reversal that failed and is later reported as succeeded.
- Both answers of a disputed step count towards other contradictions, so a disputed credit is also
  listed against a refund or another attempt's credit. A contradiction says what was reported, and
  not which report is true.
- A report from anyone else is hearsay. It's shown in the JSON, and is never a contradiction.
- An overruled report still starts its step's clock, as any hearsay does.
- A ruling's words are in lower case, with any number of spaces or tabs between them. A bad value
  anywhere in the rulings is reported ahead of the first row that matches nothing.
- If `--rulings` is given more than once, every file counts.
- A ruling that awaits a second person doesn't keep an old payment that has ended from being left out.
- `--since` may be later than `--now`. Times are compared to the microsecond, and finer digits are dropped.
- The library checks a ruling once, against the messages so far and the table that's given with it. It
  stays in force if the payment is later assessed under another table.
- A failed debit ends an attempt without a report on the credit, unless the credit was requested or
  anyone called it succeeded, pending or timed out. Then an authority has to answer first.
- A reversal has begun once it's requested, or anyone reports anything but `not_found` about it. A
  paid attempt stays open until such a reversal is known to have failed.
- An escalation for silence ends when the answer arrives. No inquiries are planned meanwhile.
- If the attempt numbers have a gap, the first missing attempt is listed as unknown.
- With several attempts, the most urgent speaks for the payment: a conflict, then `escalate`,
  `reverse`, `inquire`, `wait`, `done` and `retry`. Ties go to the one that's due first, and then to
  the latest attempt. A failed reversal has no due time, so it's compared by its number alone with
  the overdue attempt that was due first.
- Every message counts as evidence, even if it's dated after `now`. If a step has no message to count
  from that's dated `now` or earlier, an inquiry is due at once, and recording it starts the clock.
- In a file, spaces around a cell and extra columns are ignored, but no two columns may have the same name.
- A line break in a cell is an LF or a CR between its quotes, even at its edge. It's reported ahead of
  a bad value or a short row anywhere in that file. A quote that's never closed, a quote in the middle
  of a cell and a lone CR outside quotes each have an error of their own.
- A file that has rows is refused for a `row in the header` only if the header reads as a shorter one with
  rows joined to it: a valid `attempt`, and `at` or `ruling`, stand just where the first row's would. The
  first column isn't looked at. Otherwise its extra columns may be named by numbers, times or rulings.
- A file with no line end after its last row is refused if it stops in a `payment`, an `attempt`, the
  `authorities`, one of the table's delays, a ruling's `by` or a time zone such as `+05`, since that cell
  may have been cut short. A delay gets that error even if what's left of it isn't a valid one.
