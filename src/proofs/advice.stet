// The proof that each attempt's own advice is safe to follow, whichever one speaks for the payment.
part of payments

pub proof fn each_attempt_is_advised(
  payment: Payment,
  summary: AttemptSummary,
  policy: Policy,
  now: Moment,
) {
  require payment.assess(policy, now) returns _
  require payment.assess(policy, now).attempts.has(summary)

  spec attempt = payment.attempt(summary.number)

  // No other attempt can hide a refund that's owed, or bring about one that isn't.
  claim (summary.action == :reverse) == attempt.is_refundable(policy)

  // Nor can it hide a failed reversal or a missed deadline.
  claim if attempt.is_reversal_failed(policy) or is_overdue(attempt, policy, now) {
    summary.action == :escalate
  }

  // The payment isn't let go while any attempt that's listed is open, even one that's missing.
  claim if payment.assess(policy, now).action is :done | :retry {
    summary.standing is :paid | :failed | :reversed | :closed
  }

  prove summary == summarize(summary.number, attempt, payment.is_paid_twice(policy), policy, now)
}
