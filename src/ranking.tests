import ./messages { AttemptNumber, Message }
import ./samples { assessed, credit, debit, logged, minute, reversal, verdict }

test "a later attempt's success doesn't hide a refund that's owed" {
  paid = [debit(:succeeded, attempt: 2), credit(:succeeded, attempt: 2)]
  expect verdict(paid + [debit(:succeeded), credit(:failed)]) == (:reversal_due, :reverse, 1)
}

test "of two attempts that are waiting, the one that's due first leads" {
  expect verdict([debit(:pending), debit(:succeeded, attempt: 2)]) == (:debit_unknown, :wait, 1)
  expect verdict([debit(:succeeded), debit(:pending, attempt: 2)]) == (:debit_unknown, :wait, 2)
}

fn overdue(attempt: AttemptNumber, started: Int) -> List<Message> {
  [logged(:debit, :requested, started, attempt)]
}

fn not_returned(attempt: AttemptNumber) -> List<Message> {
  [debit(:succeeded, 0, attempt), credit(:failed, 0, attempt), reversal(:failed, 0, attempt)]
}

test "of two attempts that are overdue, the one that was due first leads, with its follow-up" {
  (first, second) = each((1, 2), (2, 1))
  assessment = assessed(overdue(first, started: 10) + overdue(second, started: 20), now: 900)
  expect assessment.action == :escalate and assessment.attempt == first
  expect assessment.follow_up.map(next => next.escalate_at) == minute(70)
}

test "a failed reversal doesn't let an attempt lead that was due later than another" {
  expect verdict(overdue(1, started: 10) + not_returned(2) + overdue(3, started: 20), now: 900)
    == (:reversal_failed, :escalate, 2)
  expect verdict(not_returned(1) + overdue(2, started: 10) + overdue(3, started: 20), now: 900)
    == (:debit_unknown, :escalate, 2)
  expect verdict(overdue(1, started: 20) + not_returned(2) + overdue(3, started: 10), now: 900)
    == (:debit_unknown, :escalate, 3)
}
