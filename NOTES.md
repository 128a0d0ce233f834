# Notes

## Open questions about the spec
- **May a reversed attempt be retried while its credit is still unknown?** The spec allows a retry
  "only once" an attempt has failed or been reversed, and also says that silence isn't failure. If
  the credit did land, a retry would pay the payee twice. So the retry also waits for an authority
  to say that the credit failed.
- **How does a person close a conflict?** The spec doesn't say, so no message does. A conflict stays
  escalated for good, and the person's ruling is kept outside this library.
- **Should amounts be compared?** The spec speaks only of steps, so messages carry no amount, and a
  partial credit or reversal can't be expressed.

## Rules that must always hold
1. Silence is never failure. A timeout, a "not found" or the passing of time settles nothing.
2. Nobody pays twice. Another attempt is allowed only when every earlier one is known to have failed
   or been reversed.
3. Duplicate or reordered messages never change the result.
4. Conflicting authoritative reports always go to a person, whatever arrives later.
5. Only a participant that the table names for a step can settle that step.
6. Nobody is refunded twice, or for a payment that arrived. A reversal is advised only when the debit
   is known to have succeeded and the credit to have failed, and no reversal has begun.
7. No payment is forgotten. While its outcome is unknown, an inquiry or an escalation is always due.
