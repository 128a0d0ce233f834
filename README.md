# Uncertain Payment Status

When a payment times out, the money may have moved or it may not, and the banks' reports on it can arrive
late or disagree. This program is for the operations engineers who have to act on those reports. It says
where each payment stands, and whether to wait, inquire, reverse the debit, try again or call a person.
It only advises, and sends nothing. It's a [library](#the-library), with a small command that reads CSV files.

## An example

Each try at a payment is an *attempt*, with up to three *steps*. The *debit* takes the money from the payer,
the *credit* gives it to the payee, and a *reversal* returns it to the payer.

You give the command a *table*, which names the *authorities* on each step, whose word settles it, and says
how long to wait for them. This is example/table.csv:

    step,authorities,inquire_after,inquire_every,escalate_after
    debit,sending_bank settlement,90s,15m,2h
    credit,receiving_bank settlement,90s,15m,2h
    reversal,sending_bank settlement,5m,1h,24h

You also give it *messages*. Each says what a participant reported about a step, or what your own company,
which is called `us`, did about it. This is example/messages.csv:

    payment,attempt,from,step,status,at
    P1,1,us,debit,requested,2027-01-07T10:00:00Z
    P1,1,receiving_bank,credit,succeeded,2027-01-07T10:00:03Z
    P1,1,sending_bank,debit,succeeded,2027-01-07T10:00:01Z
    P2,1,sending_bank,debit,succeeded,2027-01-07T10:01:00Z
    P2,1,network,credit,timeout,2027-01-07T10:01:30Z
    P3,1,sending_bank,debit,succeeded,2027-01-07T10:02:00Z
    P3,1,receiving_bank,credit,failed,2027-01-07T10:02:02Z
    P4,1,sending_bank,debit,failed,2027-01-07T10:03:00Z
    P5,1,sending_bank,debit,succeeded,2027-01-07T09:00:00Z
    P5,1,receiving_bank,credit,failed,2027-01-07T09:00:02Z
    P6,1,us,debit,requested,2027-01-07T10:09:00Z
    P7,1,network,debit,timeout,2027-01-07T07:00:00Z

A settlement file holds more messages. This is example/settlement.csv:

    payment,attempt,from,step,status,at
    P5,1,settlement,credit,succeeded,2027-01-07T10:00:00Z

In this folder, build the command with `stet build`, and then ask how things stood at 10:10:

    tmp/main example/table.csv example/messages.csv example/settlement.csv --now 2027-01-07T10:10:00Z

It prints each payment's *standing*, and then the *action* to take:

    P1 paid done: attempt 1 reached the payee
    P2 credit_unknown inquire: credit of attempt 1, ask receiving_bank and settlement at 2027-01-07T10:02:30.000Z, escalate at 2027-01-07T12:01:00.000Z
    P3 reversal_due reverse: return the debit of attempt 1 to the payer
    P4 failed retry: attempt 2 may be sent
    P5 conflict escalate: a person must look at attempt 1
      attempt 1: the credit is reported as both succeeded and failed
      attempt 1 reports: sending_bank debit succeeded, receiving_bank credit failed, settlement credit succeeded
    P6 debit_unknown wait: debit of attempt 1, ask sending_bank and settlement at 2027-01-07T10:10:30.000Z, escalate at 2027-01-07T12:09:00.000Z
    P7 debit_unknown escalate: a person must look at the debit of attempt 1, since 2027-01-07T09:00:00.000Z

P2's credit timed out, which proves nothing, so it's time to ask about it. P4 may be tried again, because its
bank says that the debit failed. Two authorities disagree about P5's credit, so that goes to a person.

## The command

    tmp/main TABLE MESSAGES... [--rulings FILE] [--now TIME] [--since TIME] [--json]

| Option | What it does |
|-|-|
| `--rulings FILE` | It reads [what people have ruled](#rulings) about conflicts and failed reversals. |
| `--now TIME` | It decides at this time, in RFC 3339, and not at the clock's. |
| `--since TIME` | It [leaves out old payments](#leaving-out-old-payments) that have ended. |
| `--json` | It prints a line of JSON for each payment, with each attempt and who said what. |

The command keeps nothing between runs, so give it all of a payment's messages and rulings, in any order.

| Exit code | What it means |
|-|-|
| 0 | The advice was printed, whatever it says. |
| 2 | The command line, a file or a row was bad, so nothing was decided. |
| 3 | The advice couldn't all be written, as on a full disk, so the output is incomplete. |
| 141 | The program that was reading the output closed it early. |

## The files

A file's columns may be in any order, and extra ones are ignored.

### The table

The table has a row each for `debit`, `credit` and `reversal`.

| Column | Meaning |
|-|-|
| `step` | The step that the row is about |
| `authorities` | Who can settle it: any of `sending_bank`, `network`, `receiving_bank` and `settlement`, with spaces between |
| `inquire_after` | The time from its start to the first inquiry, such as `90s` |
| `inquire_every` | The time from one inquiry to the next |
| `escalate_after` | The time from its start until a person has to look |

### Messages

A message has the columns `payment`, `attempt` (from 1), `from`, `step`, `status` and `at` (RFC 3339).

- From a participant, the status is `succeeded`, `failed`, `pending`, `timeout` or `not_found`. Only the first
  two are *answers*. A report from anyone who isn't an authority on its step is *hearsay*. That's shown in the
  JSON, but it settles nothing and is never a contradiction.
- From `us`, it's `requested` or `inquired`. **Record what you do, or the advice repeats.** Before
  you send an attempt, record `requested` for its debit, and before a reversal, for its reversal.
  Record `inquired` when you ask about a step.

### Damaged files

One bad row refuses the whole run, since it might be the report that money moved. The command and the library
also refuse three kinds of damage that would pass for CSV.

- **End every file with a line end.** One that stops in a cell whose rest may be missing is refused, as
  `cut short` or for a bad value. That includes a table that stops in its authorities or in a delay, since `1h`
  may have been `1h30m`.
- No cell may hold a line break, in any column or the header of any file, since two stray quotes would
  otherwise swallow the rows between them. The error gives the file and the line on which that row starts.
  A quoted cell may hold commas and doubled quotes.
- A row that's appended to a header with no line end would pass for more columns. So a file of messages or
  rulings that has no rows is refused, with `row in the header`, if any name in its header would be a valid
  `attempt`, `at` or `ruling`. One that has rows is refused only if its header's names line up as a joined row.

## The advice

| Standing | Meaning | Action |
|-|-|-|
| `debit_unknown`, `credit_unknown`, `reversal_unknown` | No authority has answered about that step | `wait`, `inquire` or `escalate`, by the table's times |
| `paid` | Debited and credited | `done` |
| `failed` | The debit failed | `retry` |
| `reversal_due` | Debited, but the credit failed | `reverse` |
| `reversed` | The credit failed, and the payer has the money back | `retry` |
| `reversal_failed` | The credit failed, and so did the reversal | `escalate` |
| `conflict` | Authoritative reports can't all be right, or two attempts both paid | `escalate` |
| `closed` | Two people say that it was put right by hand | `done` |

The command prints a line for each payment, sorted by id, which is about its most urgent attempt. Each
contradiction has a line below that. An attempt's contradictions are followed by its authorities' answers that
aren't overruled, by step and then by participant, in the order that they're listed under [The table](#the-table).

After those, each other attempt that needs something has a line of its own, in order of number, whether or
not the payment is escalated:

      also reversal_due reverse: return the debit of attempt 2 to the payer

That includes the first attempt that's missing from the numbers. One that's paid, failed, reversed,
closed or in conflict has no such line.

### When a step is followed up

The debit and the credit start at the attempt's earliest message. A reversal starts at the earliest
message which shows that it has begun: our `requested`, or anyone's report but `not_found`. An inquiry
from before that start doesn't count towards when to ask next, and one at the same moment does.

While a reversal's start is still in the future, it's timed from the earliest message of any kind about
it, and every inquiry counts, so that a wrong date can't keep it from a person. **Its deadline may
therefore move once, when the start passes,** even if it has been escalated by then.

While an attempt is `debit_unknown` or `credit_unknown`, an *open reversal* is followed up too, by its own
clock. That's one which has begun and has no authority's answer, unless the debit is known to have failed.
The more urgent of the two is the attempt's action and follow-up: `escalate`, then `inquire`, then `wait`.
Ties go to the one that's due first, and then to the debit or the credit. The standing stays as it is:

    P1 credit_unknown escalate: a person must look at the reversal of attempt 1, since 2027-01-08T10:05:00.000Z

The credit is followed up only while the standing is `credit_unknown`, and not while it's `debit_unknown`.

### Leaving out old payments

`--since TIME` leaves out old payments that have ended. With `--since 2027-01-07T10:05:00Z`, the example
prints neither P1 nor P4, and ends with a line that counts them:

    (2 left out)

A payment is old if all of its messages are dated before TIME, which is written as for `--now`. Any one
message at TIME or later makes it recent, even a repeat, but a ruling doesn't. **An old payment is left
out only if its action is `done` or `retry`.** One that's still open, such as P5, is printed however old it
is. What's printed keeps its lines and its order, and every row is still checked. The JSON leaves out the
same payments and has no count, and nor has the text if none is left out.

## Rulings

People end a conflict or a failed reversal by ruling on it. Say that two of them find that P5's payee did
get the money. Each adds a row to [a file of rulings](example/rulings.csv):

    payment,attempt,ruling,by
    P5,1,overrule receiving_bank credit failed,op1
    P5,1,overrule receiving_bank credit failed,op2

With `--rulings example/rulings.csv`, the example prints these lines for P5:

    P5 paid done: attempt 1 reached the payee
      attempt 1 ruling: overrule receiving_bank credit failed, by op1 and op2

A ruling is in force once two different people have made it for the same attempt. Until then, its line
ends with `awaits a second person`. A name has the form of a payment's id, but its case doesn't matter.
To withdraw a ruling, take out its rows.

- **`overrule PARTICIPANT STEP STATUS`** says that an authority's `succeeded` or `failed` was wrong. That
  report then counts only as hearsay, so overruling one answer never supplies the other. A failed
  reversal that's resent by hand and succeeds is a conflict, until its `failed` is overruled. A second
  reversal is never advised.
- **`close TROUBLE`** says that it really happened, and was put right by hand. TROUBLE is `paid_twice`,
  `credited_and_reversed`, `credited_without_debit`, `reversed_without_debit` or `reversal_failed`. The
  attempt is then a `conflict` while it has another contradiction, and otherwise `closed`, whatever else
  is unknown or overruled. Close `paid_twice` on each attempt that paid.

Every row has to match what the messages show before any ruling. An `overrule` needs that very report,
from an authority on the step. A `close` needs that contradiction on that attempt, or for
`reversal_failed`, authorities' reports that the debit succeeded and the credit and the reversal failed.
Otherwise the command gives the file, the line and `matches nothing`, and exits with 2.

In the JSON, an attempt that has rulings ends with `rulings`, each with `ruling`, `by` and `in_force`.
Its `reports` still has what was overruled. Its findings and contradictions are those after the rulings.

## Limits

- A reversed attempt isn't retried while its credit is unknown. If the credit did land, a retry would
  pay the payee twice, so an authority has to say that it failed.
- Ids are compared exactly, so `P1` and `p1`, or `001234` and `1234`, are different payments.
- A step that's sent again under the same attempt number counts as a repeat. **A new try needs a new number.**
- Dropping only some of a payment's rows can advise a second refund. **Drop a payment whole, with its rulings.**
- A reversal of a failed debit isn't followed up, since there's nothing to return. If an authority says that
  it succeeded, that's a conflict.
- A reversal that was lost on its way can't be closed until an authority says that it failed.
- Messages have no amounts, so a partial credit or reversal can't be expressed.
- An owed reversal stays `reverse`, however old, since a late report mustn't stop a refund. A missing
  attempt stays `inquire` until the inquiry is recorded. Neither reaches a person if nobody acts on it.
- A time in the future is accepted, and an inquiry dated so holds back the next one, though never the
  escalation. One that's logged in Indian time but marked `Z` does that for 5½ hours.
- A file that's cut between two rows can't be told from a whole one. A lost report of a credit can allow
  a retry, so **give it only files that are complete.**
- A row that's joined to the header and also damaged may pass for a column's name, as in `...,at,noteP4`.
  The file is then accepted without that row.
- `--since` goes by the messages' dates, and not by when they arrived. If a ruling or a late file ends an
  old payment, it's left out from then on, even if it may now be retried. Run without `--since` to see it.
- Names are taken on trust. Anyone who can write to the file of rulings can pass for two people.
- An overruled report stays overruled if its sender insists, since that can't be told from a repeat.
- A reversal that fails after a `close` doesn't reopen the attempt. A ruling has no date, so that can't be
  told from a failed refund which people then paid by hand. **Close only once the money is back.**

[NOTES.md](NOTES.md) has the rules that must always hold, and the finer ones.

## The library

[payment_status.stet](payment_status.stet) lists what it offers. It uses no files and no clock. Add it
to a Stet project with `stet add THIS_FOLDER ops/payment_status`, and then:

```stet
import ops/payment_status { Ledger, Message }

pub fn next_attempt(table_csv: Str, now: Moment) -> Int? {
  policy = payment_status.read_policy(table_csv)
  var ledger = Ledger.new()
  ledger.record("P1", Message { attempt: 1, step: :debit, event: :reported(:sending_bank, :failed), at: now })

  assessment = ledger.assess("P1", policy, now)
  if assessment.action == :retry { assessment.attempt } else { none }
}
```

An id has to be one that a file could give: printable ASCII, with no spaces, and not empty. **Check an id
from outside with `payment_status.PaymentId.of(text)`,** which gives `none` for any other, and trims nothing.
Given such an id, `ledger.record` fails with `InvalidId`, which you can `catch`, and records nothing.
`ledger.assess`, `as_text` and `as_json` fail in the same way, and `ledger.rule` with `MatchesNothing`.
A refused message may be the one that says that money moved, so mend its id before you act on any advice.

`assessment.action` is for the most urgent attempt, and each of `assessment.attempts` has its own. An
attempt's own `retry` or `done` only says that it has ended, so take those two from the payment alone.

`ledger.rule(id, Vote { attempt, ruling, by }, policy)` records one person's ruling, such as
`:close(:paid_twice)`, and `read_rulings` reads them from CSV. Record the messages first, or it fails with
`MatchesNothing`. `Person.of(name)` checks a name from outside, and `assessment.rulings` lists what has
been ruled. To withdraw a ruling, build the ledger again without it.

`ledger.ids_since(since, policy, now)` lists the payments that the command would print with `--since`.
`ledger.ids()` lists them all, and `ledger.size()` counts them all.

A ledger has one owner. If several workers act on its advice, have each record its `requested` message
in the same turn as its `assess`.

## What's proved

A test tries some inputs, but a proof covers them all. These things are proved about the library's advice:

- **Silence is never taken for failure.** Only an authority's `succeeded` or `failed` settles a step.
- **A retry is advised only when every earlier attempt is known to have failed or been reversed.**
- **A reversal is advised only when the debit is known to have succeeded and the credit to have failed,** and no
  message shows that a reversal has already begun.
- **When authorities contradict each other, the payment goes to a person,** until two people have ruled on it.
- **The order of a payment's messages, and any repeats, don't change its advice.**
- **A step that an attempt is still waiting for at its deadline goes to a person.** A deadline needs a message
  to count from. For a payment that has rulings, part of this is only tested.

The proofs take the messages as given, so they can't tell that a bank was wrong or that a report never arrived.
**Reading the files and printing the advice are only tested.** So are the times of inquiries, the ledger's
recording of a ruling, and [a few other things](#whats-only-tested).

### The full list

These hold for any table, messages and rulings, for each call of the library that returns, except where
a rule says otherwise. Here, an overruled answer isn't an authority's, and a closed trouble isn't a
conflict. A `closed` attempt has ended: it waits for no step, and no reversal of it is owed or has failed.

**Evidence and conflicts**

- A step is settled only by a `succeeded` or `failed` from one of its authorities. A report is evidence
  only about its own payment, attempt and step.
- A `Payment` that's given the same messages, in any order and with any repeats, has the same assessment.
  With the same rulings in force as well, it has the same standings and advice. That the printed output
  and the list of rulings don't depend on order is only tested.
- Conflicting authoritative reports are escalated, and so are two attempts that both paid. No later
  message clears an attempt's conflicting reports, or takes a contradiction off its list.
- Each of two attempts that both paid lists that contradiction, even if its credit is disputed.

**Retrying, reversing and finishing**

- A retry is allowed only if an authority says, of every earlier attempt, that the debit failed, or
  that the credit failed and the reversal succeeded. It's never allowed if an authority on the credit
  has said that any attempt paid the payee, and its number is one that no message has used.
- A retry is allowed whenever every attempt has ended in one of those ways, with no gap in the numbers,
  no conflict, no `close` in force, and no unanswered sign that a credit went out.
- A reversal is advised only for an attempt whose debit is known to have succeeded and credit to have
  failed, and whose reversal nobody has requested or reported as tried.
- A reversal that's owed is advised, unless the payment is escalated. If it fails, that's escalated.
- A payment is `done` only if an attempt is known to be paid or is closed, and every attempt has ended.
  It's `done` whenever that's so, unless there's a conflict or a gap in the numbers.
- A payment stands as `failed` or `reversed` only when a retry is allowed, and as `paid` or `closed`
  only when it's `done`. It's never `done` or retried while any attempt that's listed is open.
- Whatever the other attempts need, an attempt's own action is `reverse` exactly when it's owed a
  reversal. It's `escalate` if that reversal has failed, or if an open reversal or the step that it's
  waiting for is past its deadline. The rest of an attempt's own advice is only tested.

**Waiting and escalating**

- A payment is escalated only for a conflict, a failed reversal or a step that's past its deadline. That
  holds until the year 20237, where Stet's times stop.
- A payment's `wait` ends in the future, no further off than the step's `escalate_after`, and no later
  than any attempt's deadline.
- A payment's `wait` or `inquire` names an attempt, the step that it's waiting for or its open reversal,
  and that step's authorities.
- A reversal that has begun and has no answer has its payment escalated `escalate_after` from its start,
  whatever else is unknown, unless its debit failed or its attempt is closed.

The next three are proved for payments with no rulings. It's also proved that a ruling moves no step's start.

- If the step that an attempt is waiting for stays unknown, the payment is escalated `escalate_after`
  from the step's start. For a debit or a credit, no other message and no later run puts that off.
- Once a reversal has started, the deadline that's given for it is exactly `escalate_after` from that
  start, however the messages are ordered or repeated. While an open reversal's start is in the future,
  any message about it sets a deadline.
- Once every `escalate_after` has passed since an attempt's last message, the attempt has ended or is
  owed a reversal, or else the payment is escalated.

A deadline needs a message to count from. So an attempt that's missing from the numbers has none, and
one whose messages are all dated in the future has a late one, until you record the inquiry that's
advised. A reversal that's owed has no deadline until it has begun.

**Rulings**

- A ruling is refused exactly when it doesn't match what the messages show before any ruling, and then
  nothing changes.
- An attempt is judged under a ruling exactly when two people, whose names differ by more than case,
  have made that ruling on that attempt. Any other conflict goes to a person, whenever it arrives.
- Rulings that only one person has made change no standing and no advice.
- While a `close` is in force, its attempt is `closed` or a `conflict` and is never advised to be
  reversed, and its payment is never retried.
- Whatever is overruled, a reversal that has begun isn't advised again.

What a ruling does is proved for a `Payment`. The command goes through a `Ledger`, which is proved to
refuse the same rulings and to leave other payments alone. **That the ledger records an accepted ruling
just as it was given, and changes nothing else in that payment, is only tested.**

**Listing payments**

- The ledger records a message exactly when its id is printable ASCII, with no spaces, and not empty.
  Otherwise nothing changes, so it holds no payment under any other id.
- The ledger lists every payment that has a message, and no other.
- A payment is recent exactly when one of its own messages is dated at the given time or later, whatever
  is ruled.
- `ids_since` leaves a payment out exactly when it isn't recent and its action is `done` or `retry`.
  So it never leaves out a payment with an open attempt.

`Payment.assess` is also proved to end and never to panic, unless memory runs out.

The proofs stop at the `Message`, `Vote` and `Policy` values that go in, and the `Assessment` that comes
out.

## What's only tested

- A slow model gives one exact answer for when an inquiry is due, each attempt's findings, contradictions
  and advice, which of its two follow-ups is given, and which attempt speaks for the payment. The library has
  to agree on generated messages, on every three attempts from a list that has each standing, and on
  every three messages from a list about a reversal. It's proved that the ranking of attempts picks one of
  the most urgent, and that none of those is due sooner. How it breaks other ties, and that an escalation
  names the attempt that it picked, are only tested.
- It has to agree under every set of rulings on one attempt too, and under generated ones. The lists of
  reports and of rulings, with their order and their names, are only tested.
- A caller who follows the advice and records it has to be brought to a person or to an end, in the
  table's time, even if an attempt is missing or a message is dated in the future. If a reversal's start
  passes meanwhile, the time counts from then.
- A report that's resent with a later time has to leave the assessment as it was.
- The text and the JSON are given in full for payments with several attempts. On generated
  messages, the JSON has to show the decision, every contradiction and every report, and the text has
  to name every open attempt, with the model's advice for it.
- Tests cover reading CSV, the order of the output and the exit codes. On generated files, however the rows
  are split, reordered or repeated, the command has to print what the library decides. A file that's cut
  at any byte has to be refused, or give the whole table, or only rows that were written.
  With stray quotes in any column, or any line ends lost, it has to be refused, or give every row.
- `as_text` and `as_json` have to refuse just the ids that a file couldn't give.
- With `--since`, the command has to print each payment once, in full and in order, or else count it.

## Size

The command holds all payments in memory, even with `--since`. These were measured on 2027-01-08. The last
three rows use the files that test/large.sh makes with `PAYMENTS=1000000`.

| Input | Time | Memory |
|-|-|-|
| Four million messages about a million payments | 1.0 s | 660 MB |
| Four million, where one more payment has a million attempts | 1.2 s | 930 MB |
| The same, with `--json` | 1.9 s | 1.8 GB |
| Six million messages, with 3.5 million rows of rulings | 3.9 s | 2.1 GB |

## Changing it

`stet prove --thorough` checks the proofs, and `stet test --thorough --scripts` runs the tests.

| In src/ | What's there |
|-|-|
| messages, policy, rulings, ids | The values that go in |
| input, damage | Reading the files, and finding damage in them |
| evidence, attempts | What's known about a step, and where an attempt stands |
| schedule, actions, advice, ranking | When to follow up, what to do about an attempt, and which attempt leads |
| payments, ledger, proofs/ | Recording and assessing one payment or many, and the longer proofs |
| output, main | Printing the advice, and the command |
| command/, model.tests, samples.tests | The command's tests by subject, the slow model, and the tests' shared helpers |
