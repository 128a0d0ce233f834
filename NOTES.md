# Notes

## Open questions about the spec
None.

## Rules that must always hold
1. Silence is never failure. Only an answer from a participant that the table names for a step can settle
   that step. A timeout, a "not found" or the passing of time settles nothing, and overruling one answer
   never supplies the other.
2. Nobody pays twice. Another attempt is allowed only when every earlier one is known to have failed
   or been reversed, and no `close` is in force on any of them.
3. Nobody is refunded twice, or for a payment that arrived. A reversal is advised only when the debit
   is known to have succeeded and the credit to have failed, no `close` is in force on the attempt, and no
   reversal has begun, even one whose reports are overruled.
4. Duplicate or reordered messages or rulings never change the result.
5. Conflicting authoritative reports always go to a person, whatever message arrives later. A ruling
   covers only what it names, so any other conflict still does, even if it arrives after the ruling.
6. A ruling is refused unless it matches what the messages show before any ruling, and one person alone
   changes no standing and no advice.
7. No payment is forgotten. While its outcome is unknown, an inquiry or an escalation is always due. Once
   a reversal's start has passed, it gets the table's whole time from that start, and no more. If it has no
   answer by then, it reaches a person, whatever else is unknown, unless its debit failed or its attempt
   is closed.
8. The text names every attempt that's listed and isn't paid, failed, reversed or closed, and never
   offers a retry or says `done` while there is one.
9. `--since` only chooses which payments are printed. Every row is checked, and a payment that's open, or
   has any message dated at that time or later, is always printed. Each payment either has exactly the
   lines that it has without the option, or is in the text's count of those left out.
10. No row of an accepted file is passed over.
11. The library holds no payment under an id that a file couldn't give.

## Other rules
### Evidence
- One authority's answer is enough. The library doesn't wait for the others, and if one of them
  disagrees later, that's a conflict.
- An authority that changes its own answer is in conflict with itself, whatever the times say.
- Both answers of a disputed step count towards other contradictions, so a disputed credit is also
  listed against a refund. A contradiction says what was reported, and not which report is true.
- Every message counts as evidence, even if it's dated after `now`.

### Advice
- A failed debit ends an attempt without a report on the credit, unless the credit was requested or
  anyone called it succeeded, pending or timed out. Then an authority has to answer first.
- An attempt that paid stays open once a reversal has begun, until that's known to have failed.
- If a step has no message to count from that's dated `now` or earlier, an inquiry is due at once.
- An escalation for silence ends when the answer arrives. No inquiries are planned meanwhile.
- With several attempts, the most urgent speaks for the payment: a conflict, then `escalate`,
  `reverse`, `inquire`, `wait`, `done` and `retry`. Ties go to the one that's due first, and then to
  the latest attempt. A failed reversal has no due time, so it's compared by its number alone with
  the overdue attempt that was due first.
- `--since` may be later than `--now`. Times are compared to the microsecond, and finer digits are dropped.

### Rulings
- A ruling's words are in lower case, with any number of spaces or tabs between them. A bad value
  anywhere in a file of rulings is reported ahead of its first row that matches nothing.
- If `--rulings` is given more than once, every file counts.
- The library checks a ruling once, against the messages so far and the table that's given with it. It
  stays in force if the payment is later assessed under another table.

### Files
- Spaces around a cell are ignored, and no two columns may have the same name.
- A line break in a cell is an LF or a CR between its quotes, even at its edge. It's reported ahead of
  a bad value or a short row anywhere in that file. A quote that's never closed, a quote in the middle
  of a cell and a lone CR outside quotes each have an error of their own.
- A file that has rows is refused for a `row in the header` only if the header reads as a shorter one with
  rows joined to it: a valid `attempt`, and `at` or `ruling`, stand just where the first row's would. The
  first column isn't looked at.
- A file with no line end after its last row is refused as `cut short` if it stops in one of the table's
  delays or in a ruling's `by`. So is any file that stops in a column called `payment`, `attempt` or
  `authorities`, or in an `at` that ends like `+05`, even if that's an extra column. A bad value in that cell
  is reported first, unless it's a delay.
