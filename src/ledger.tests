import ./samples { agreed, credit, debit, logged, minute, reversal, said, sample_policy }

test "each payment has its own evidence" {
  var ledger = Ledger.new()
  ledger.record("P2", debit(:succeeded))
  ledger.record("P1", debit(:failed))
  ledger.record("P2", credit(:succeeded))
  expect ledger.ids() == ["P1", "P2"]
  expect ledger.assess("P1", sample_policy(), minute(0)).action == :retry
  expect ledger.assess("P2", sample_policy(), minute(0)).action == :done
}

test "a payment that isn't in the ledger can't be retried" {
  assessment = Ledger.new().assess("P1", sample_policy(), minute(0))
  expect assessment.standing == :debit_unknown and assessment.action == :inquire
}

fn ledger_of(messages: [Message]) -> Ledger {
  var ledger = Ledger.new()
  for message in messages { ledger.record("P1", message) }
  ledger
}

test "an old payment that has ended is left out, until any message makes it recent" {
  ended: List<Message> = each(
    [debit(:failed)],
    [debit(:succeeded), credit(:succeeded)],
    [debit(:succeeded), credit(:failed), reversal(:succeeded)],
  )
  at = each(9, 10, 11, 9_000_000)
  news = each(
    Message { ..ended[0], at: minute(at) },
    said(:network, :credit, :not_found, at),
    logged(:reversal, :inquired, at),
    debit(:failed, at, attempt: 2),
  )
  expected: List<PaymentId> = if at == 9 { [] } else { ["P1"] }
  for messages in [ended + [news], [news] + ended] {
    expect ledger_of(messages).ids_since(minute(10), sample_policy(), minute(20)) == expected
  }
}

test "a payment that's open is never left out, however old" {
  owed = [debit(:succeeded), credit(:failed)]
  paid = [debit(:succeeded), credit(:succeeded)]
  open: List<Message> = each(
    [debit(:timeout)],
    [debit(:succeeded)],
    owed,
    owed + [reversal(:pending)],
    owed + [reversal(:failed)],
    owed + [credit(:succeeded)],
    [debit(:failed, attempt: 2)],
    paid + [debit(:pending, attempt: 2)],
    paid + [debit(:succeeded, attempt: 2), credit(:succeeded, attempt: 2)],
  )
  now = minute(each(0, 5, 9000))
  expect ledger_of(open).ids_since(minute(10), sample_policy(), now) == ["P1"]
}

test "two people's ruling can end an old payment, or open it again, and one person's can't" {
  policy = sample_policy()
  var not_returned = ledger_of([debit(:succeeded), credit(:failed), reversal(:failed)])
  for vote in agreed(:close(:reversal_failed)) {
    expect not_returned.ids_since(minute(10), policy, minute(20)) == ["P1"]
    not_returned.rule("P1", vote, policy)
  }

  expect not_returned.ids_since(minute(10), policy, minute(20)).is_empty()

  var paid = ledger_of([debit(:succeeded), credit(:succeeded)])
  for vote in agreed(:overrule(:receiving_bank, :credit, :succeeded)) {
    expect paid.ids_since(minute(10), policy, minute(20)).is_empty()
    paid.rule("P1", vote, policy)
  }

  expect paid.ids_since(minute(10), policy, minute(20)) == ["P1"]
}
