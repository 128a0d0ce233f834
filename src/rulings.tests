import ./messages { Message }
import ./samples { agreed, assessed, credit, debit, logged, reversal, said, verdict }

const not_refused: Ruling = :overrule(:receiving_bank, :credit, :failed)
const not_settled: Ruling = :overrule(:settlement, :credit, :succeeded)

fn disputed() -> List<Message> {
  [debit(:succeeded), credit(:failed), said(:settlement, :credit, :succeeded)]
}

test "two people can overrule either answer, and overruling both leaves the step unknown" {
  expect verdict(disputed(), votes: agreed(not_refused)) == (:paid, :done, 1)
  expect verdict(disputed(), votes: agreed(not_settled)) == (:reversal_due, :reverse, 1)
  expect verdict(disputed(), votes: agreed(not_refused) + agreed(not_settled))
    == (:credit_unknown, :wait, 1)
}

test "a second vote counts only from another person, for the same ruling and attempt" {
  first = Vote { attempt: 1, ruling: not_refused, by: "op1" }
  second = each(
    first,
    Vote { ..first, by: "OP1" },
    Vote { ..first, by: "op2", ruling: not_settled },
    Vote { ..first, by: "op2", attempt: 2 },
  )
  expect verdict(disputed() + [credit(:failed, attempt: 2)], votes: [first, second])
    == (:conflict, :escalate, 1)
}

test "a name can't be empty, or hold anything that can't be seen" {
  expect Person.of(each("", "op1 ", "op1\u{200b}", "op\n1")) is none
}

test "a report stays overruled if it's repeated, but another authority's is a new conflict" {
  votes = agreed(not_settled)
  repeat = said(:settlement, :credit, :succeeded, at: each(-5, 900))
  expect verdict(disputed(), votes: votes, later: [repeat]) == (:reversal_due, :reverse, 1)
  expect verdict(disputed(), votes: votes, later: [repeat, credit(:succeeded)])
    == (:conflict, :escalate, 1)
}

test "overruling a failed reversal never brings about a second one" {
  failed = [debit(:succeeded), credit(:failed), reversal(:failed)]
  votes = agreed(:overrule(:sending_bank, :reversal, :failed))
  expect verdict(failed, votes: votes) == (:reversal_unknown, :wait, 1)

  resent = failed[..] + [logged(:reversal, :requested), reversal(:succeeded)]
  expect verdict(resent) == (:conflict, :escalate, 1)
  expect verdict(resent, votes: votes) == (:reversed, :retry, 2)
}

test "an overruled credit still holds back a retry" {
  messages = [debit(:failed), said(:settlement, :credit, :succeeded)]
  expect verdict(messages, votes: agreed(not_settled)) == (:credit_unknown, :wait, 1)
}

test "an overrule needs that very report, from an authority" {
  vote = each(
    Vote { attempt: 1, ruling: :overrule(:receiving_bank, :credit, :succeeded), by: "op1" },
    Vote { attempt: 1, ruling: :overrule(:settlement, :debit, :succeeded), by: "op1" },
    Vote { attempt: 1, ruling: :overrule(:network, :credit, :failed), by: "op1" },
    Vote { attempt: 2, ruling: not_refused, by: "op1" },
  )
  messages = disputed() + [said(:network, :credit, :failed)]
  expect assessed(messages, votes: [vote]) fails MatchesNothing { .. }
}

fn paid(attempt: AttemptNumber) -> List<Message> {
  [debit(:succeeded, 0, attempt), credit(:succeeded, 0, attempt)]
}

// The fewest messages that show a trouble on attempt 1.
fn showing(trouble: Trouble) -> List<Message> {
  match trouble {
    :paid_twice => [credit(:succeeded), credit(:succeeded, attempt: 2)]
    :credited_and_reversed => [credit(:succeeded), reversal(:succeeded)]
    :credited_without_debit => [debit(:failed), credit(:succeeded)]
    :reversed_without_debit => [debit(:failed), reversal(:succeeded)]
    :reversal_failed => [debit(:succeeded), credit(:failed), reversal(:failed)]
  }
}

test "a close ends its attempt, whatever else is unknown" {
  trouble = each(Trouble.all.filter(one => one != :paid_twice))
  expect verdict(showing(trouble), votes: agreed(:close(trouble))) == (:closed, :done, 1)
}

test "a close needs its own trouble, and every report that shows it" {
  trouble = each(Trouble.all)
  votes = agreed(:close(trouble))
  for other in Trouble.all.filter(one => one != trouble) {
    expect assessed(showing(other), votes: votes) fails MatchesNothing { .. }
  }

  for at, message in showing(trouble) {
    :reported(_, status) = message.event else panic("it's a report")
    var messages = showing(trouble)
    messages[at].event = :reported(:network, status)
    expect assessed(messages, votes: votes) fails MatchesNothing { .. }
  }
}

test "paid_twice has to be closed on each attempt, even one that's reported later" {
  messages = paid(1) + paid(2)
  on_second = agreed(:close(:paid_twice), attempt: 2)
  on_both = on_second + agreed(:close(:paid_twice))
  expect verdict(messages, votes: on_second) == (:conflict, :escalate, 1)
  expect verdict(messages, votes: on_both) == (:closed, :done, 2)
  expect verdict(messages, votes: on_both, later: [credit(:succeeded, attempt: 3)])
    == (:conflict, :escalate, 3)
}

test "another contradiction reopens a closed attempt" {
  votes = agreed(:close(:reversal_failed))
  report = each(debit(:failed), credit(:succeeded), reversal(:succeeded))
  expect verdict(showing(:reversal_failed), votes: votes, later: [report])
    == (:conflict, :escalate, 1)
}

test "a close stops a refund and a retry, even if what it's about is overruled first" {
  votes = agreed(:overrule(:receiving_bank, :credit, :succeeded)) + agreed(:close(:paid_twice))
  expect assessed(paid(1) + paid(2) + [credit(:failed)], votes: votes).attempts
      .map(attempt => attempt.standing)
    == [:closed, :paid]

  messages = showing(:reversal_failed) + [debit(:failed, attempt: 2)]
  expect verdict(messages, votes: agreed(:close(:reversal_failed))) == (:closed, :done, 1)
}

test "a close doesn't hide another attempt that's open or missing" {
  messages = showing(:reversal_failed) + [debit(:failed, attempt: 3)]
  expect verdict(messages, votes: agreed(:close(:reversal_failed))) == (:debit_unknown, :inquire, 2)
}
