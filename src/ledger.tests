import ./samples { credit, debit, minute, sample_policy }

test "each payment has its own evidence" {
  var ledger = Ledger.new()
  ledger.record("P2", debit(:succeeded))
  ledger.record("P1", debit(:failed))
  ledger.record("P2", credit(:succeeded))
  expect ledger.ids() == ["P1", "P2"]
  expect ledger.assess("P1", sample_policy(), minute(0)).action == :retry
  expect ledger.assess("P2", sample_policy(), minute(0)).action == :done
}

test "a payment that isn't in the ledger can't be retried" {
  assessment = Ledger.new().assess("P1", sample_policy(), minute(0))
  expect assessment.standing == :debit_unknown and assessment.action == :inquire
}
