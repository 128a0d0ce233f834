import ./samples {
  Drawn, Minutes, assessed, credit, debit, logged, minute, reversal, said, sample_policy, verdict,
}

test "silence leads to an inquiry and then to a person, but never to a retry" {
  messages = [logged(:debit, :requested), said(:network, :debit, :timeout)]
  expect verdict(messages, now: 0) == (:debit_unknown, :wait, 1)
  expect verdict(messages, now: 1) == (:debit_unknown, :inquire, 1)
  expect verdict(messages + [logged(:debit, :inquired, at: 1)], now: 1)
    == (:debit_unknown, :wait, 1)
  expect verdict(messages, now: each(60, 50_000_000)) == (:debit_unknown, :escalate, 1)
}

test "a late answer ends an escalation for silence" {
  expect verdict([debit(:succeeded)], now: 900) == (:credit_unknown, :escalate, 1)
  expect verdict([debit(:succeeded), credit(:succeeded, at: 900)], now: 900) == (:paid, :done, 1)
}

test "a payment that nobody has mentioned is unknown" {
  expect verdict([]) == (:debit_unknown, :inquire, 1)
}

test "a reversal is advised once, and a retry when it has succeeded" {
  owed = [debit(:succeeded), credit(:failed)]
  expect verdict(owed) == (:reversal_due, :reverse, 1)
  expect verdict(owed + [logged(:reversal, :requested)]) == (:reversal_unknown, :wait, 1)
  expect verdict(owed + [reversal(:failed)]) == (:reversal_failed, :escalate, 1)
  expect verdict(owed + [reversal(:succeeded)]) == (:reversed, :retry, 2)
}

test "a reversal is advised until it has begun, and its clock doesn't run before then" {
  asked = [debit(:succeeded), credit(:failed), reversal(:not_found, at: 10)]
  expect verdict(asked, now: 900) == (:reversal_due, :reverse, 1)

  begun = asked[..] + [logged(:reversal, :requested, at: 900)]
  expect verdict(begun, now: 900) == (:reversal_unknown, :wait, 1)
  expect verdict(begun, now: 1079) == (:reversal_unknown, :inquire, 1)
  expect verdict(begun, now: 1080) == (:reversal_unknown, :escalate, 1)
}

test "a start in the future can't keep a reversal from a person, and moves its deadline once" {
  messages = [debit(:succeeded), credit(:failed), logged(:reversal, :requested, at: 500)]
  expect follow_advice(messages, from: 10, until: 900) == 190
  expect follow_advice(messages, from: each(400, 499), until: 900) == 680

  asked = messages[..] + [logged(:reversal, :inquired, at: 10)]
  expect verdict(asked, now: 499) == (:reversal_unknown, :escalate, 1)
  expect verdict(asked, now: 500) == (:reversal_unknown, :wait, 1)
}

test "sending the retry uses it up" {
  retried = [debit(:failed), logged(:debit, :requested, attempt: 2)]
  expect verdict([debit(:failed)]) == (:failed, :retry, 2)
  expect verdict(retried) == (:debit_unknown, :wait, 2)
  expect verdict(retried + [debit(:failed, attempt: 2)]) == (:failed, :retry, 3)
  expect verdict(retried + [debit(:succeeded, attempt: 2), credit(:succeeded, attempt: 2)])
    == (:paid, :done, 2)
}

test "an attempt that's missing from the numbers blocks a retry" {
  later = each(2, 3, Int.max_value())
  expect verdict([debit(:failed, attempt: later)]) == (:debit_unknown, :inquire, 1)
  expect verdict([debit(:failed), debit(:failed, attempt: 3)]) == (:debit_unknown, :inquire, 2)
}

test "a late report that a failed attempt was credited goes to a person" {
  messages = [
    debit(:failed),
    debit(:succeeded, attempt: 2),
    credit(:succeeded, attempt: 2),
    said(:settlement, :credit, :succeeded, at: 900),
  ]
  expect verdict(messages, now: 900) == (:conflict, :escalate, 2)
  expect assessed(messages, 900).attempts.map(attempt => attempt.contradictions)
    == [[:credited_without_debit, :paid_twice], [:paid_twice]]
}

test "a late report that a reversed attempt was credited shows the refund and the second payment" {
  messages = [
    debit(:succeeded),
    credit(:failed),
    reversal(:succeeded),
    debit(:succeeded, attempt: 2),
    credit(:succeeded, attempt: 2),
    said(:settlement, :credit, :succeeded, at: 900),
  ]
  expect assessed(messages, 900).attempts.map(attempt => attempt.contradictions)
    == [[:credit_disputed, :credited_and_reversed, :paid_twice], [:paid_twice]]
}

test "two attempts that both paid go to a person" {
  messages = [credit(:succeeded), debit(:failed, attempt: 2), credit(:succeeded, attempt: 3)]
  expect verdict(messages) == (:conflict, :escalate, 3)
  expect assessed(messages, 0).attempts.map(attempt => attempt.contradictions)
    == [[:paid_twice], [], [:paid_twice]]
}

// Does what's advised and records it, while nobody ever answers. Returns the minute at which a
// person is called or nothing is left to do, or none if that isn't so by the minute `until`.
fn follow_advice(messages: [Message], from: Int, until: Int) -> Int? {
  var payment = Payment.of(messages), now = from
  for _ in 0..1000 {
    if now > until { return none }
    advice = payment.assess(sample_policy(), minute(now))
    match (advice.action, advice.follow_up) {
      (:escalate | :done | :retry, _) => return now
      (:reverse, _) => payment.record(logged(:reversal, :requested, now, advice.attempt))
      (:inquire, some(next)) => payment.record(logged(next.step, :inquired, now, advice.attempt))
      (:wait, some(next)) => now = next.due_at().seconds() / 60
      (:wait | :inquire, none) => panic("there's no follow-up")
    }
  }

  panic("the advice repeats, although it was followed")
}

test "a step with no believable start reaches a person, if its inquiries are recorded" {
  missing = [debit(:failed, attempt: 2)]
  far_future = [debit(:pending, at: 50_000_000)]
  expect follow_advice(each([], missing, far_future), from: 9, until: 900) == 69
}

test "a reversal that's owed and never answered reaches a person" {
  expect follow_advice([debit(:succeeded), credit(:failed)], from: 500, until: 900) == 680
}

test "following the advice ends any payment, or brings it to a person, in the table's time" (
  drawn: List<Drawn>,
  from: Minutes,
) {
  // A reversal whose start passes meanwhile has the table's time from that start.
  var latest_start = from
  for attempt in 1..=3 {
    signs = drawn.filter(
      one => one.attempt == attempt
        and one.step == :reversal
        and one.event is not :inquired | :reported(_, :not_found)
    )
    if signs.map(one => one.at).min() is some(start) and start <= from + 180 {
      latest_start = max(latest_start, start)
    }
  }

  expect follow_advice(drawn.map(one => one.message()), from, until: latest_start + 180) is not none
}
