// The evidence for many payments. This is where a user of the library starts.
//
// `record` and `assess` take any text as an id, and check it. Code that already has a `PaymentId`
// calls their `_checked` forms, which can't fail.
import ./ids { InvalidId, PaymentId, checked_id }
import ./messages { AttemptNumber, Message }
import ./payments { Assessment, Payment }
import ./policy { Policy }
import ./rulings { MatchesNothing, Vote }

pub type Ledger { payments: Map<PaymentId, Payment> = Map() }

pub fn Ledger.new() -> Ledger {
  claim every id: PaymentId { not result.has(id) }

  Ledger {}
}

// Messages may come in any order, and any number of times.
pub fn Ledger.record(edit self, id: Str, message: Message) fails InvalidId {
  // Just the ids that a file could give are taken, and a refusal records nothing.
  claim succeeds == (id.size > 0 and every byte in id.bytes { ' ' < byte < 127 })
  claim if fails { identical(self, old self) }
  claim if succeeds { @is_after(old self, id, message) }

  @record_checked(checked_id(id), message)
}

internal fn Ledger.record_checked(edit self, id: PaymentId, message: Message) {
  claim @is_after(old self, id, message)

  @payments.get_or_insert(id, Payment.new()).record(message)
}

spec fn Ledger.is_after(self, earlier: Ledger, id: Str, message: Message) -> Bool {
  // A message is evidence about its own attempt of its own payment, and no other.
  has_evidence = every other: PaymentId {
    every number: AttemptNumber {
      @payment(other).attempt(number)
        == if other == id and number == message.attempt {
          earlier.payment(other).attempt(number).after(message)
        } else {
          earlier.payment(other).attempt(number)
        }
    }
  }

  // Any message makes its own payment recent, up to its date, and no other.
  has_date = every other: PaymentId {
    every since: Moment {
      @payment(other).is_recent(since)
        == (other == id and message.at >= since or earlier.payment(other).is_recent(since))
    }
  }

  // A payment that has been heard of stays on the list.
  has_ids = every other: PaymentId { @has(other) == (other == id or earlier.has(other)) }
  has_evidence and has_date and has_ids
}

// Votes may come in any order, and any number of times, but only after the messages that they're
// about. To withdraw one, build the ledger again without it. An invalid id matches nothing.
pub fn Ledger.rule(edit self, id: Str, vote: Vote, policy: Policy) fails MatchesNothing {
  claim succeeds == (old self).payment(id).allows(vote, policy)

  // A vote is about its own payment, and adds none to the list.
  claim every other: PaymentId {
    @has(other) == (old self).has(other)
      and (succeeds and other == id or identical(@payment(other), (old self).payment(other)))
  }

  // It has no date, so it makes no payment recent or old.
  claim every since: Moment {
    @payment(id).is_recent(since) == (old self).payment(id).is_recent(since)
  }

  edit payment = @payments.get(id)
    else fail MatchesNothing { attempt: vote.attempt, ruling: vote.ruling }
  payment.rule(vote, policy)
}

// Lists the payments that have a message, sorted so that the order of arrival doesn't show.
pub fn Ledger.ids(self) -> List<PaymentId> {
  claim every id: PaymentId { result.has(id) == @has(id) }

  @payments.keys().sorted()
}

// Lists the payments that the command prints with `--since`, in the order of `ids`. An old payment
// is left out only once it has ended, since one that's open still needs somebody to act.
pub fn Ledger.ids_since(self, since: Moment, policy: Policy, now: Moment) -> List<PaymentId> {
  claim every id: PaymentId {
    result.has(id)
      == (@has(id)
        and (@payment(id).is_recent(since)
          or @payment(id).assess(policy, now).action is not :done | :retry))
  }

  var ids = List<PaymentId>()
  for id, payment in @payments {
    if payment.is_recent(since) or payment.assess(policy, now).action is not :done | :retry {
      ids.push(id)
    }
  }

  ids.sorted()
}

// How many payments have a message.
pub fn Ledger.size(self) -> Size { @payments.size }

// A payment with no messages is unknown, as any silent payment is.
pub fn Ledger.assess(self, id: Str, policy: Policy, now: Moment) -> Assessment fails InvalidId {
  claim succeeds == (PaymentId.of(id) is not none)
  claim if succeeds { result == @payment(id).assess(policy, now) }

  @assess_checked(checked_id(id), policy, now)
}

internal fn Ledger.assess_checked(self, id: PaymentId, policy: Policy, now: Moment) -> Assessment {
  claim result == @payment(id).assess(policy, now)

  match @payments.get(id) {
    some(payment) => payment.assess(policy, now)
    none => Payment.new().assess(policy, now)
  }
}

pub spec fn Ledger.payment(self, id: Str) -> Payment { @payments.get(id) else Payment.new() }

pub spec fn Ledger.has(self, id: PaymentId) -> Bool { @payments.has(id) }

// Leaving a payment out hides no conflict, no unknown outcome and no refund that's still owed.
pub proof fn nothing_open_is_left_out(
  ledger: Ledger,
  id: PaymentId,
  since: Moment,
  policy: Policy,
  now: Moment,
) {
  require ledger.ids_since(since, policy, now) returns _
  require ledger.has(id), not ledger.ids_since(since, policy, now).has(id)

  spec payment = ledger.payment(id)
  claim every summary in payment.assess(policy, now).attempts {
    summary.standing is :paid | :failed | :reversed | :closed
  } by {
    payments.each_attempt_is_advised(payment, summary, policy, now)
  }
}
