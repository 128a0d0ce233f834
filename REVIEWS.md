# Reviews

## 2027-01-07, of 69f888d

**No bug found.**

### What was tried
- 180,000 random payments through the built program, under 60 random tables, against a model written for
  this review. They had several attempts, gaps, ties, future dates, rulings, repeats and shuffled rows.
  Each attempt's standing, contradictions and due times agreed, as did the payment's action and what
  `--since` printed and counted, in the text and the JSON.
- Odd files: empty, cut short, joined together, with a BOM, CRs, NULs, Latin-1, stray quotes or extra cells,
  from a pipe, and the program's own output. Odd times, zones, delays, ids and attempt numbers.
- The library from a separate project, with README.md's sample and a message between two people's rulings.
- Four million messages about a million payments: 3.6 s as text, 4.5 s as JSON, 1.4 s with `--since`, 625 MB.

### Gaps for the owner to decide
Each was seen in the program, with example/table.csv. None breaks SPEC.md, README.md or NOTES.md.
Those that could cost most come first.

1. **`--since` can hide a retry that nobody has seen.** The debit succeeded and the credit failed on 4
   January. Today's settlement file says that the reversal succeeded, also on the 4th. With `--since` today,
   the output is just `(1 left out)`, so the payee goes unpaid. This is an open question in NOTES.md.
2. **A `close` hides money that turns out to be astray.** Each of these prints `closed done`, and so can be
   left out by `--since`. README.md states the rule behind all three.
   - Two attempts paid, and `paid_twice` is closed on both. Then the reversal of attempt 2 fails.
   - The same close, and then attempt 1's credit is disputed and its `succeeded` overruled. If attempt 2's
     money was taken back, the payer is debited and the payee has nothing.
   - `reversal_failed` is closed after a refund by hand. Then settlement says that the credit succeeded, and
     people overrule the bank's `failed`. The payer and the payee both have the money.
3. **A file that's cut between rows can allow a second payment.** With a failed debit, and the row for a
   settled credit lost, the answer is `failed retry`. So it is if the cut is inside a last, extra column.
4. **One person can pass for two by a slip.** `op1` and `op1.` put a ruling in force.
5. **Some payments never reach a person.** A year on, an owed reversal still says `reverse`, and a missing
   attempt still says `inquire`, with an escalation that's always two hours from `--now`.
6. **A reversal of a failed debit isn't followed up.** With the debit `failed`, and a reversal `requested`
   and `pending`, the answer is `failed retry`. Nobody is told to ask about a refund of money that never
   left, though a paid attempt would stay open for it. README.md and NOTES.md don't name this case.
7. **A wrong date delays the follow-up.** An inquiry logged in Indian time but marked `Z` stops all
   further inquiries until the escalation. A reversal that's escalated from a three-day-old `not_found`,
   while its `requested` is dated in the future, goes back to `wait` once that date has passed.
8. **A table that's cut in its last delay can be accepted.** If it ended with `1h30m`, and is cut to `1h`
   with no line end, the reversal is escalated 30 minutes early, with no warning. NOTES.md's list of cells
   that may be cut short leaves out the delays.

One slow case needs input that no real user would have. With 40,000 attempts on one payment, and 20,000
people who each close `paid_twice` on the last two in turn, a run took 13 s. With a quarter of each, 0.6 s.

## 2027-01-08, of c3b6620

**One bug found.** It delays an escalation, and moves no money.

### The bug: a reversal runs past its deadline while the credit or the debit is unknown
**Input.** Take example/table.csv, and raise the credit's `escalate_after` to `72h`, as for a settlement
file that comes after a weekend. The reversal keeps its `24h`. Run with `--now 2027-01-09T10:05:00Z` on:

    payment,attempt,from,step,status,at
    P1,1,sending_bank,debit,succeeded,2027-01-07T10:00:00Z
    P1,1,network,credit,timeout,2027-01-07T10:01:00Z
    P1,1,sending_bank,reversal,pending,2027-01-07T10:05:00Z
    P1,1,us,credit,inquired,2027-01-09T10:05:00Z

**The right answer** is `escalate`, since 2027-01-08T10:05:00Z. The reversal began 48 hours ago and has no
answer. Rule 10 of NOTES.md, in the owner's own words, gives it "the table's whole time from that start,
and no more". README.md calls `escalate_after` the time from a step's start "until a person has to look".

**The program** says to wait another day, and nobody is told to ask about the reversal:

    P1 credit_unknown wait: credit of attempt 1, ask receiving_bank and settlement at 2027-01-09T10:20:00.000Z, escalate at 2027-01-10T10:00:00.000Z

Add either answer about the credit, and it says that a person has been needed since the day before. An
unknown debit with `72h` hides the deadline too. It takes a table that gives the reversal less time than
one of the other steps, so example/table.csv doesn't show it. "What's proved" is still true, since it speaks
only of a reversal "that's awaited". If that's all that the owner meant, rule 10 promises too much.

### What was tried
- 20,000 payments with real balances, and a caller who followed the printed advice for 399 runs. Reports were
  late, lost or repeated, and the network's were random. Nobody paid twice or was wrongly refunded, no false
  conflict arose, and every payment was paid or reached a person.
- 100,000 message files, most of them damaged, against a strict parser written for this review. They had
  shuffled columns, long quoted cells, doubled BOMs and Unicode line separators. Every refusal agreed, as did
  the reports and the order for the 21,691 that were accepted.
- Other shapes of large input: a 4.5 GB file whose last row makes a conflict (8 s), 40,000 files, 16,384 columns,
  500,000 scattered attempt numbers and two million long, similar ids (each under 4 s). Fifteen million payments
  took 25 s and 6.5 GB.
- What changes between runs: the table, old files dropping out, a step that's sent again, and opposite rulings.
- A full disk, a link, a folder and repeated options. In the library, a copied ledger, and odd or unknown ids.

### More gaps for the owner to decide
Each was seen in the program or the library. Those that could cost most come first.

1. **Dropping old files can advise a second refund.** The last ticket says that each run gets weeks of files.
   A reversal succeeds on the 7th, and settlement reports the debit and the failed credit on the 8th. Once the
   7th's rows are dropped, the answer is `reversal_due reverse`. README.md does ask for all of a payment's
   messages. Once a payment's last row is dropped, a ruling that's left on it stops the whole run, with exit 2.
2. **A step that's sent again under the same attempt number is ignored.** After a failed credit come our
   `requested`, the bank's `pending` and the network's `succeeded`. The answer is still `reversal_due reverse`.
   A failed debit that's requested again, and is pending, is still `failed retry`.
3. **An id that's written two ways hides a conflict.** The bank says that the debit of `001234` failed, and a
   settlement file that has lost its zeros says that `1234` paid. That gives `failed retry` and `paid done`.
   So do `P1` and `p1`. `Ledger.record` also takes an id with a space after it as another payment, and one with
   a line break, which `as_text` prints as it is.
4. **An overruled authority that insists leaves no trace.** Settlement's `credit succeeded` is overruled, and it
   says so again two days later. The answer is still `reverse`. README.md gives this limit.
5. **One person can end a conflict by editing the table.** Take `settlement` off the credit's authorities, and
   a conflict like the example's P5 becomes `reversal_due reverse`. The text shows no sign of the settled credit.
6. **A reversal that was lost on its way can't be closed.** We record `requested`, and the bank says `not_found`.
   It's escalated after 24 hours, but if people then refund by hand, `close reversal_failed` matches nothing.
   It stays `escalate` until an authority answers.
7. **A failed reversal isn't named while the debit is unknown.** With the credit and the reversal both `failed`,
   the text says `debit_unknown wait`, and after two hours sends a person to look at the debit alone.
8. **A lone row can vanish into the header.** If the header ends in an extra column with no line end, and one row
   is appended, the file is accepted as having no rows. A settled credit for P4 was lost so, leaving `failed retry`.
