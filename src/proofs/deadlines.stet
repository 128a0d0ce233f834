// The proof that a step which stays unknown reaches a person, stated from the messages themselves.
part of payments

// Any one message sets a deadline, which no other message and no later run can put off. It may be
// our own inquiry, which is how a step with no start gets one. But once a reversal's start has
// passed, only a message which shows that it has begun sets one.
pub proof fn silence_reaches_a_person(
  messages: [Message],
  message: Message,
  step: Step,
  policy: Policy,
  now: Moment,
) {
  require Payment.of(messages).assess(policy, now) returns _
  require messages.has(message), starts_clock(message.step, step)
  require step != :reversal
    or begins_reversal(message, message.attempt)
    or every other in messages {
      if begins_reversal(other, message.attempt) { other.at > now }
    }

  require Payment.of(messages).attempt(message.attempt).follows_up(policy, step)
  require now >= message.at + policy.for_step(step).escalate_after
  claim Payment.of(messages).assess(policy, now).action == :escalate

  spec payment = Payment.of(messages)
  spec attempt = payment.attempt(message.attempt)
  clock_has_started(messages, message)
  reversal_starts_at_its_first_sign(messages, message.attempt)
  prove payment.attempts.get(message.attempt) == attempt
  prove is_late(attempt, step, policy, now)
}

// Once a reversal's start has passed, it has the table's whole time from that start, and no more.
pub proof fn reversal_has_its_whole_time(
  messages: [Message],
  start: Message,
  summary: AttemptSummary,
  policy: Policy,
  now: Moment,
) {
  require messages.has(start), begins_reversal(start, summary.number), start.at <= now
  require every message in messages {
    if begins_reversal(message, summary.number) { start.at <= message.at }
  }

  require Payment.of(messages).assess(policy, now) returns _
  require Payment.of(messages).assess(policy, now).attempts.has(summary)
  require summary.standing == :reversal_unknown or summary.follow_up?.step == :reversal

  spec deadline = start.at + policy.reversal.escalate_after
  claim summary.follow_up is some(next) and next.escalate_at == deadline
  claim (summary.action == :escalate) == (now >= deadline)

  spec payment = Payment.of(messages)
  spec attempt = payment.attempt(summary.number)
  reversal_starts_at_its_first_sign(messages, summary.number)
  prove attempt.reversal.began_at == start.at
  prove summary == summarize(summary.number, attempt, payment.is_paid_twice(policy), policy, now)
}

// A reversal that has begun and has no answer reaches a person by its deadline, whatever else is
// unknown and whatever is ruled, unless its debit failed or its attempt is closed.
pub proof fn no_reversal_is_forgotten(
  payment: Payment,
  messages: [Message],
  start: Message,
  policy: Policy,
  now: Moment,
) {
  require payment.assess(policy, now) returns _
  require payment.has_heard_the_same(Payment.of(messages))
  require messages.has(start), begins_reversal(start, start.attempt)
  require now >= start.at + policy.reversal.escalate_after

  spec attempt = payment.attempt(start.attempt)
  claim payment.assess(policy, now).action == :escalate
    or attempt.is_answered(policy, :reversal)
    or attempt.knows(policy, :debit, :failed)
    or attempt.is_closed(policy)

  reversal_starts_at_its_first_sign(messages, start.attempt)
  reversal_begins_with_a_message(messages, start.attempt)
  prove attempt.before_rulings() == Payment.of(messages).attempt(start.attempt).before_rulings()
  prove payment.attempts.get(start.attempt) == attempt
  prove attempt.reversal.has_begun()
  prove is_late(attempt, :reversal, policy, now)
}

spec fn begins_reversal(message: Message, number: AttemptNumber) -> Bool {
  message.attempt == number
    and message.step == :reversal
    and message.event is not :inquired | :reported(_, :not_found)
}

// This doesn't depend on which step is chased. Once all of the table's times have passed since an
// attempt's last message, it has ended, it's owed a reversal, or a person has the payment.
pub proof fn no_attempt_is_forgotten(
  messages: [Message],
  number: AttemptNumber,
  policy: Policy,
  now: Moment,
) {
  require Payment.of(messages).assess(policy, now) returns _
  require any message in messages { message.attempt == number }
  require every message in messages {
    every step: Step {
      message.attempt != number or now >= message.at + policy.for_step(step).escalate_after
    }
  }

  spec attempt = Payment.of(messages).attempt(number)
  claim attempt.is_paid(policy)
    or attempt.is_retryable(policy)
    or attempt.is_refundable(policy)
    or Payment.of(messages).assess(policy, now).action == :escalate

  prove every trouble: Trouble { not attempt.obeys(:close(trouble)) }
  prove not attempt.has_any_close()
  reversal_begins_with_a_message(messages, number)
  spec step: Step = if attempt.awaits(policy, :debit) {
    :debit
  } else if attempt.awaits(policy, :credit) {
    :credit
  } else {
    :reversal
  }

  if attempt.awaits(policy, step) {
    at = messages.find_where(one => if step == :reversal {
      begins_reversal(one, number)
    } else {
      one.attempt == number
    }) else 0

    silence_reaches_a_person(messages, messages[at], step, policy, now)
  }
}

proof fn reversal_begins_with_a_message(messages: [Message], number: AttemptNumber) {
  claim (replayed(none, number, messages) is some(attempt) and attempt.reversal.has_begun())
    == any message in messages { begins_reversal(message, number) }

  if not messages.is_empty() {
    reversal_begins_with_a_message(messages[..messages.size - 1], number)
  }
}

proof fn reversal_starts_at_its_first_sign(messages: [Message], number: AttemptNumber) {
  spec began_at = (replayed(none, number, messages) else Attempt {}).reversal.began_at
  claim every message in messages {
    if begins_reversal(message, number) { began_at is some(start) and start <= message.at }
  }

  claim if began_at is some(start) {
    any message in messages { begins_reversal(message, number) and message.at == start }
  }

  if not messages.is_empty() {
    reversal_starts_at_its_first_sign(messages[..messages.size - 1], number)
  }
}

proof fn clock_has_started(messages: [Message], message: Message) {
  require messages.has(message)
  claim replayed(none, message.attempt, messages) is some(attempt)
    and attempt.evidence(message.step).first_heard is some(heard)
    and heard <= message.at

  if messages[messages.size - 1] != message {
    clock_has_started(messages[..messages.size - 1], message)
  }
}
