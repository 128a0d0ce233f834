// The proofs that rulings do no harm.
part of payments

// Whatever the order in which messages and votes were recorded, and however often, only the rulings
// that are in force count.
pub proof fn only_rulings_in_force_count(a: Payment, b: Payment, policy: Policy, now: Moment) {
  require a.assess(policy, now) returns _, b.assess(policy, now) returns _
  require a.has_heard_the_same(b)
  require every number: AttemptNumber {
    every ruling: Ruling {
      a.votes.is_in_force(number, ruling) == b.votes.is_in_force(number, ruling)
    }
  }

  claim is_same_advice(a.assess(policy, now), b.assess(policy, now))

  prove every number: AttemptNumber { a.attempts.get(number) == b.attempts.get(number) } by {
    attempts.is_its_messages_and_rulings(a.attempt(number), b.attempt(number))
  }

  same_evidence_same_assessment(a, b, policy, now)
}

// Many people may have voted, so long as no two have made the same ruling on the same attempt.
pub proof fn one_person_changes_nothing(
  payment: Payment,
  messages: [Message],
  policy: Policy,
  now: Moment,
) {
  require payment.assess(policy, now) returns _, Payment.of(messages).assess(policy, now) returns _
  require payment.has_heard_the_same(Payment.of(messages))
  require every number: AttemptNumber {
    every ruling: Ruling {
      every one: Text {
        every other: Text {
          if payment.votes.has(number, ruling, one) and payment.votes.has(number, ruling, other) {
            one == other
          }
        }
      }
    }
  }

  claim is_same_advice(payment.assess(policy, now), Payment.of(messages).assess(policy, now))

  only_rulings_in_force_count(payment, Payment.of(messages), policy, now)
}

pub proof fn a_close_moves_no_more_money(
  payment: Payment,
  number: AttemptNumber,
  trouble: Trouble,
  policy: Policy,
  now: Moment,
) {
  require payment.assess(policy, now) returns _
  require payment.votes.is_in_force(number, :close(trouble))

  spec assessment = payment.assess(policy, now)
  claim assessment.action != :retry
  claim assessment.action != :reverse or assessment.attempt != number
  claim every summary in assessment.attempts {
    if summary.number == number {
      summary.action != :reverse and summary.standing is :closed | :conflict
    }
  }

  spec attempt = payment.attempt(number)
  prove attempt.has_any_close()
  prove every summary in payment.summaries(policy, now) {
    if summary.number == number {
      summary == summarize(number, attempt, payment.is_paid_twice(policy), policy, now)
    }
  }
}

// Whatever is overruled, nobody is refunded twice.
pub proof fn no_second_reversal(
  payment: Payment,
  summary: AttemptSummary,
  policy: Policy,
  now: Moment,
) {
  require payment.assess(policy, now) returns _
  require payment.assess(policy, now).attempts.has(summary)
  require payment.attempt(summary.number).before_rulings().reversal.has_begun()
  claim summary.action != :reverse

  each_attempt_is_advised(payment, summary, policy, now)
}

spec fn Payment.has_heard_the_same(self, other: Payment) -> Bool {
  every number: AttemptNumber {
    @attempts.has(number) == other.attempts.has(number)
      and @attempt(number).before_rulings() == other.attempt(number).before_rulings()
  }
}

// What may be ruled, going straight to the reports.
pub spec fn Payment.allows(self, vote: Vote, policy: Policy) -> Bool {
  heard = @attempt(vote.attempt).before_rulings()
  is_credited = heard.knows(policy, :credit, :succeeded)
  is_refunded = heard.knows(policy, :reversal, :succeeded)
  never_left = heard.knows(policy, :debit, :failed)
  match vote.ruling {
    :overrule(from, step, answer) =>
      policy.for_step(step).authorities.has(from) and heard.evidence(step).has_report(from, answer)
    :close(:credited_and_reversed) => is_credited and is_refunded
    :close(:credited_without_debit) => is_credited and never_left
    :close(:reversed_without_debit) => is_refunded and never_left
    :close(:reversal_failed) => heard.knows(policy, :debit, :succeeded)
      and heard.knows(policy, :credit, :failed)
      and heard.knows(policy, :reversal, :failed)
    :close(:paid_twice) => is_credited and any number, other in @attempts {
      number != vote.attempt and other.before_rulings().knows(policy, :credit, :succeeded)
    }
  }
}
