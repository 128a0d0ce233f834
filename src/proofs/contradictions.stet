// The proof that the person who's called is shown every contradiction that isn't closed.
part of payments

pub proof fn contradictions_are_listed(
  payment: Payment,
  number: AttemptNumber,
  contradiction: Contradiction,
  policy: Policy,
  now: Moment,
) {
  require payment.attempts.has(number)
  claim payment.assess(policy, now).attempts.any(summary => summary.number == number)
  claim every summary in payment.assess(policy, now).attempts {
    if summary.number == number {
      summary.contradictions.has(contradiction)
        == payment.has_unclosed(number, contradiction, policy)
    }
  }

  spec attempt = payment.attempt(number)
  spec listed = summarize(number, attempt, payment.is_paid_twice(policy), policy, now)
  prove every summary in payment.summaries(policy, now) {
    if summary.number == number { summary == listed }
  }

  // Taking the attempt's own list first keeps the proof quick.
  prove attempt.contradictions(policy).has(contradiction)
    == (attempt.findings(policy).shows_even_if_closed(contradiction)
      and not is_put_right(attempt, contradiction))

  prove listed.contradictions.has(contradiction)
    == if contradiction == :paid_twice {
      has_unclosed_paid_twice(attempt, payment.is_paid_twice(policy), policy)
    } else {
      attempt.findings(policy).shows_even_if_closed(contradiction)
        and not is_put_right(attempt, contradiction)
    }

  prove listed.contradictions.has(contradiction)
    == payment.has_unclosed(number, contradiction, policy)
}

spec fn Payment.has_unclosed(
  self,
  number: AttemptNumber,
  contradiction: Contradiction,
  policy: Policy,
) -> Bool {
  if is_put_right(@attempt(number), contradiction) { return false }
  if contradiction == :paid_twice {
    @attempt(number).knows(policy, :credit, :succeeded) and any other, attempt in @attempts {
      other != number and attempt.knows(policy, :credit, :succeeded)
    }
  } else {
    @attempt(number).findings(policy).shows_even_if_closed(contradiction)
  }
}

spec fn is_put_right(attempt: Attempt, contradiction: Contradiction) -> Bool {
  match contradiction {
    :debit_disputed | :credit_disputed | :reversal_disputed => false
    :credited_without_debit => attempt.has_close(:credited_without_debit)
    :reversed_without_debit => attempt.has_close(:reversed_without_debit)
    :credited_and_reversed => attempt.has_close(:credited_and_reversed)
    :paid_twice => attempt.has_close(:paid_twice)
  }
}
