import ./samples { credit, debit, logged, reversal, said, sample_policy }

fn attempt_after(messages: [Message]) -> Attempt {
  var attempt = Attempt {}
  for message in messages { attempt.record(message) }
  attempt
}

fn standing_after(messages: [Message]) -> Standing {
  attempt_after(messages).standing(sample_policy())
}

fn expect_conflict(messages: [Message], contradiction: Contradiction) {
  expect standing_after(messages) == :conflict
  findings = attempt_after(messages).findings(sample_policy())
  expect Contradiction.all.filter(one => findings.shows_even_if_closed(one)) == [contradiction]
  expect attempt_after(messages).contradictions(sample_policy()) == [contradiction]
}

test "a payment goes from unknown to paid" {
  expect standing_after([]) == :debit_unknown
  expect standing_after([debit(:succeeded)]) == :credit_unknown
  expect standing_after([credit(:succeeded)]) == :debit_unknown
  expect standing_after([debit(:succeeded), credit(:succeeded)]) == :paid
}

test "a failed credit leads to a reversal" {
  owed = [debit(:succeeded), credit(:failed)]
  expect standing_after(owed) == :reversal_due
  expect standing_after(owed + [logged(:reversal, :requested)]) == :reversal_unknown
  expect standing_after(owed + [said(:network, :reversal, :failed)]) == :reversal_unknown
  expect standing_after(owed + [reversal(:not_found)]) == :reversal_due
  expect standing_after(owed + [reversal(:failed)]) == :reversal_failed
  expect standing_after(owed + [reversal(:succeeded)]) == :reversed
}

test "a failed credit doesn't say whether the payer was debited" {
  expect standing_after([credit(:failed)]) == :debit_unknown
  expect standing_after([credit(:failed), reversal(:succeeded)]) == :reversed
}

test "a refund doesn't say whether the payee was credited" {
  expect standing_after([debit(:succeeded), reversal(:succeeded)]) == :credit_unknown
}

test "a failed debit ends the attempt, unless the credit may have gone out" {
  expect standing_after([debit(:failed)]) == :failed
  expect standing_after([debit(:failed), said(:network, :credit, each(:failed, :not_found))])
    == :failed

  sign = said(:network, :credit, each(:succeeded, :pending, :timeout))
  expect standing_after([debit(:failed), sign]) == :credit_unknown
  expect standing_after([debit(:failed), sign, credit(:failed)]) == :failed
}

test "a paid attempt stays open while a reversal is under way" {
  paid = [debit(:succeeded), credit(:succeeded)]
  expect standing_after(paid + [reversal(:pending)]) == :reversal_unknown
  expect standing_after(paid + [reversal(:pending), reversal(:failed)]) == :paid
}

test "hearsay can't dispute an authority's answer" {
  expect standing_after([debit(:succeeded), credit(:succeeded), said(:network, :credit, :failed)])
    == :paid
}

test "each contradiction is a conflict" {
  expect_conflict([debit(:succeeded), said(:settlement, :debit, :failed)], :debit_disputed)
  expect_conflict([credit(:failed), said(:settlement, :credit, :succeeded)], :credit_disputed)
  expect_conflict([reversal(:failed), reversal(:succeeded)], :reversal_disputed)
  expect_conflict([debit(:failed), credit(:succeeded)], :credited_without_debit)
  expect_conflict([debit(:failed), reversal(:succeeded)], :reversed_without_debit)
  expect_conflict([credit(:succeeded), reversal(:succeeded)], :credited_and_reversed)
}
