import ./messages { Message }
import ./samples { credit, debit, logged, minute, sample_policy }

// Returns the times of the next inquiry and the escalation, in minutes.
fn times(messages: [Message], step: Step, now: Int) -> (Int?, Int) {
  var attempt = Attempt {}
  for message in messages { attempt.record(message) }
  next = follow_up(attempt, step, sample_policy(), minute(now))
  (next.inquire_at.map(at => at.seconds() / 60), next.escalate_at.seconds() / 60)
}

test "the debit and the credit are timed from the attempt's earliest message" {
  messages = [credit(:pending, at: 12), logged(:debit, :requested, at: 10)]
  expect times(messages, :debit, now: 12) == (11, 70)
  expect times(messages, :credit, now: 12) == (12, 130)
}

test "a reversal has its own clock" {
  expect times([debit(:succeeded), logged(:reversal, :requested, at: 500)], :reversal, now: 500)
    == (503, 680)
}

test "a word about the reversal starts the debit's and the credit's clocks, though not its own" {
  early = each(logged(:reversal, :inquired), logged(:reversal, :reported(:network, :not_found)))
  messages = [early, debit(:pending, at: 10), logged(:reversal, :requested, at: 20)]
  expect times(messages, :debit, now: 20) == (1, 60)
  expect times(messages, :credit, now: 20) == (2, 120)
  expect times(messages, :reversal, now: 20) == (23, 200)
}

test "an inquiry puts off the next one about its step, but not the escalation" {
  messages = [debit(:timeout), logged(:debit, :inquired, at: 7), debit(:pending, at: 8)]
  expect times(messages, :debit, now: 8) == (12, 60)
  expect times(messages, :credit, now: 8) == (2, 120)
}

test "no inquiry is planned once the escalation is next" {
  expect times([debit(:timeout), logged(:debit, :inquired, at: 54)], :debit, now: 54) == (59, 60)
  expect times([debit(:timeout), logged(:debit, :inquired, at: 55)], :debit, now: 55) == (none, 60)
  expect times([debit(:timeout)], :debit, now: 60) == (none, 60)
}

test "with no believable start, the inquiry is due at once, and starts the clock" {
  far_future = debit(:pending, at: 50_000_000)
  expect times([], :debit, now: 9) == (9, 69)
  expect times([far_future], :debit, now: 9) == (9, 69)
  expect times([far_future, logged(:debit, :inquired, at: 9)], :debit, now: 10) == (14, 69)
}

test "an inquiry that's dated far in the future can't put off the escalation" {
  expect times([debit(:timeout), logged(:debit, :inquired, at: 50_000_000)], :debit, now: 9)
    == (none, 60)
}
