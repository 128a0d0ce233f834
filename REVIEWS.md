# Reviews

## 2027-01-07, of 69f888d

**No bug found.**

### What was tried
- 180,000 random payments through the built program, under 60 random tables, against a model written for
  this review. They had several attempts, gaps, ties, future dates, rulings, repeats and shuffled rows.
  Each attempt's standing, contradictions and due times agreed, as did the payment's action and what
  `--since` printed and counted, in the text and the JSON.
- Odd files: empty, cut short, joined together, with a BOM, CRs, NULs, Latin-1, stray quotes or extra cells,
  from a pipe, and the program's own output. Odd times, zones, delays, ids and attempt numbers.
- The library from a separate project, with README.md's sample and a message between two people's rulings.
- Four million messages about a million payments: 3.6 s as text, 4.5 s as JSON, 1.4 s with `--since`, 625 MB.

### Gaps for the owner to decide
Each was seen in the program, with example/table.csv. None breaks SPEC.md, README.md or NOTES.md.
Those that could cost most come first.

1. **`--since` can hide a retry that nobody has seen.** The debit succeeded and the credit failed on 4
   January. Today's settlement file says that the reversal succeeded, also on the 4th. With `--since` today,
   the output is just `(1 left out)`, so the payee goes unpaid. This is an open question in NOTES.md.
2. **A `close` hides money that turns out to be astray.** Each of these prints `closed done`, and so can be
   left out by `--since`. README.md states the rule behind all three.
   - Two attempts paid, and `paid_twice` is closed on both. Then the reversal of attempt 2 fails.
   - The same close, and then attempt 1's credit is disputed and its `succeeded` overruled. If attempt 2's
     money was taken back, the payer is debited and the payee has nothing.
   - `reversal_failed` is closed after a refund by hand. Then settlement says that the credit succeeded, and
     people overrule the bank's `failed`. The payer and the payee both have the money.
3. **A file that's cut between rows can allow a second payment.** With a failed debit, and the row for a
   settled credit lost, the answer is `failed retry`. So it is if the cut is inside a last, extra column.
4. **One person can pass for two by a slip.** `op1` and `op1.` put a ruling in force.
5. **Some payments never reach a person.** A year on, an owed reversal still says `reverse`, and a missing
   attempt still says `inquire`, with an escalation that's always two hours from `--now`.
6. **A reversal of a failed debit isn't followed up.** With the debit `failed`, and a reversal `requested`
   and `pending`, the answer is `failed retry`. Nobody is told to ask about a refund of money that never
   left, though a paid attempt would stay open for it. README.md and NOTES.md don't name this case.
7. **A wrong date delays the follow-up.** An inquiry logged in Indian time but marked `Z` stops all
   further inquiries until the escalation. A reversal that's escalated from a three-day-old `not_found`,
   while its `requested` is dated in the future, goes back to `wait` once that date has passed.
8. **A table that's cut in its last delay can be accepted.** If it ended with `1h30m`, and is cut to `1h`
   with no line end, the reversal is escalated 30 minutes early, with no warning. NOTES.md's list of cells
   that may be cut short leaves out the delays.

One slow case needs input that no real user would have. With 40,000 attempts on one payment, and 20,000
people who each close `paid_twice` on the last two in turn, a run took 13 s. With a quarter of each, 0.6 s.
