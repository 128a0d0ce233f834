// The proof that the person who's called is shown every contradiction.
part of payments

pub proof fn contradictions_are_listed(
  payment: Payment,
  number: AttemptNumber,
  contradiction: Contradiction,
  policy: Policy,
  now: Moment,
) {
  require payment.attempts.has(number)
  claim payment.assess(policy, now).attempts.any(summary => summary.number == number)
  claim every summary in payment.assess(policy, now).attempts {
    if summary.number == number {
      summary.contradictions.has(contradiction) == payment.shows(number, contradiction, policy)
    }
  }

  spec attempt = payment.attempt(number)
  spec listed = summarize(number, attempt, payment.is_paid_twice(policy), policy, now)
  prove every summary in payment.summaries(policy, now) {
    if summary.number == number { summary == listed }
  }

  prove listed.contradictions.has(contradiction)
    == if contradiction == :paid_twice {
      payment.is_paid_twice(policy) and attempt.is_credited(policy)
    } else {
      attempt.findings(policy).shows(contradiction)
    }

  prove listed.contradictions.has(contradiction) == payment.shows(number, contradiction, policy)
}

spec fn Payment.shows(
  self,
  number: AttemptNumber,
  contradiction: Contradiction,
  policy: Policy,
) -> Bool {
  if contradiction == :paid_twice {
    @attempt(number).knows(policy, :credit, :succeeded) and any other, attempt in @attempts {
      other != number and attempt.knows(policy, :credit, :succeeded)
    }
  } else {
    @attempt(number).findings(policy).shows(contradiction)
  }
}
