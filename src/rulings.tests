import ./attempts { Standing }
import ./messages { Message }
import ./payments { Action, Payment }
import ./samples { agreed, credit, debit, logged, minute, reversal, said, sample_policy }

fn ruled(messages: [Message], votes: [Vote]) -> Payment {
  var payment = Payment.of(messages)
  for vote in votes { payment.rule(vote, sample_policy()) }
  payment
}

fn verdict(payment: Payment) -> (Standing, Action, Int) {
  assessment = payment.assess(sample_policy(), minute(0))
  (assessment.standing, assessment.action, assessment.attempt)
}

const not_refused: Ruling = :overrule(:receiving_bank, :credit, :failed)
const not_settled: Ruling = :overrule(:settlement, :credit, :succeeded)

fn disputed() -> List<Message> {
  [debit(:succeeded), credit(:failed), said(:settlement, :credit, :succeeded)]
}

test "two people can overrule either answer, and overruling both leaves the step unknown" {
  expect verdict(ruled(disputed(), agreed(not_refused))) == (:paid, :done, 1)
  expect verdict(ruled(disputed(), agreed(not_settled))) == (:reversal_due, :reverse, 1)
  expect verdict(ruled(disputed(), agreed(not_refused) + agreed(not_settled)))
    == (:credit_unknown, :wait, 1)
}

test "a second vote counts only from another person, for the same ruling and attempt" {
  first = Vote { attempt: 1, ruling: not_refused, by: "op1" }
  second = each(
    first,
    Vote { ..first, by: "OP1" },
    Vote { ..first, by: "op2", ruling: not_settled },
    Vote { ..first, by: "op2", attempt: 2 },
  )
  expect verdict(ruled(disputed() + [credit(:failed, attempt: 2)], [first, second]))
    == (:conflict, :escalate, 1)
}

test "a name can't be empty, or hold anything that can't be seen" {
  expect Person.of(each("", "op1 ", "op1\u{200b}", "op\n1")) is none
}

test "a report stays overruled if it's repeated, but another authority's is a new conflict" {
  var payment = ruled(disputed(), agreed(not_settled))
  payment.record(said(:settlement, :credit, :succeeded, at: each(-5, 900)))
  expect verdict(payment) == (:reversal_due, :reverse, 1)
  payment.record(credit(:succeeded))
  expect verdict(payment) == (:conflict, :escalate, 1)
}

test "overruling a failed reversal never brings about a second one" {
  failed = [debit(:succeeded), credit(:failed), reversal(:failed)]
  votes = agreed(:overrule(:sending_bank, :reversal, :failed))
  expect verdict(ruled(failed, votes)) == (:reversal_unknown, :wait, 1)

  resent = failed[..] + [logged(:reversal, :requested), reversal(:succeeded)]
  expect verdict(ruled(resent, [])) == (:conflict, :escalate, 1)
  expect verdict(ruled(resent, votes)) == (:reversed, :retry, 2)
}

test "an overruled credit still holds back a retry" {
  messages = [debit(:failed), said(:settlement, :credit, :succeeded)]
  expect verdict(ruled(messages, agreed(not_settled))) == (:credit_unknown, :wait, 1)
}

test "an overrule needs that very report, from an authority" {
  vote = each(
    Vote { attempt: 1, ruling: :overrule(:receiving_bank, :credit, :succeeded), by: "op1" },
    Vote { attempt: 1, ruling: :overrule(:settlement, :debit, :succeeded), by: "op1" },
    Vote { attempt: 1, ruling: :overrule(:network, :credit, :failed), by: "op1" },
    Vote { attempt: 2, ruling: not_refused, by: "op1" },
  )
  expect ruled(disputed() + [said(:network, :credit, :failed)], [vote]) fails MatchesNothing { .. }
}
