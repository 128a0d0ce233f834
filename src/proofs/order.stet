// The proof that duplicate or reordered messages never change the result.
part of payments

// The two lists may differ in order, and in how often each message appears.
pub proof fn order_and_duplicates_are_ignored(
  a: [Message],
  b: [Message],
  policy: Policy,
  now: Moment,
) {
  require every message in a { b.has(message) }
  require every message in b { a.has(message) }

  require Payment.of(a).assess(policy, now) returns _, Payment.of(b).assess(policy, now) returns _
  claim Payment.of(a).assess(policy, now) == Payment.of(b).assess(policy, now)

  // Replaying both lists gives what either gives alone, whichever goes first.
  prove every number: AttemptNumber { replayed(none, number, a) == replayed(none, number, b) } by {
    replays_commute(none, number, a, b)
    known_messages_add_nothing(none, number, a, b)
    known_messages_add_nothing(none, number, b, a)  // The same argument, the other way round.
  }

  same_evidence_same_assessment(Payment.of(a), Payment.of(b), policy, now)
}

proof fn messages_commute(attempt: Attempt?, number: AttemptNumber, one: Message, other: Message) {
  claim applied(applied(attempt, number, one), number, other)
    == applied(applied(attempt, number, other), number, one)

  if one.step == other.step {
    events_commute((attempt else Attempt {}).evidence(one.step), one, other)
  }
}

proof fn events_commute(evidence: Evidence, one: Message, other: Message) {
  claim evidence.after(one.event, one.at).after(other.event, other.at)
    == evidence.after(other.event, other.at).after(one.event, one.at)
}

proof fn repeat_adds_nothing(attempt: Attempt?, number: AttemptNumber, message: Message) {
  claim applied(applied(attempt, number, message), number, message)
    == applied(attempt, number, message)
}

proof fn message_moves_last(
  attempt: Attempt?,
  number: AttemptNumber,
  message: Message,
  others: [Message],
) {
  claim replayed(applied(attempt, number, message), number, others)
    == applied(replayed(attempt, number, others), number, message)

  if others.last() is some(last) {
    rest = others[..others.size - 1]
    message_moves_last(attempt, number, message, rest)
    messages_commute(replayed(attempt, number, rest), number, message, last)
  }
}

proof fn replays_commute(attempt: Attempt?, number: AttemptNumber, a: [Message], b: [Message]) {
  claim replayed(replayed(attempt, number, a), number, b)
    == replayed(replayed(attempt, number, b), number, a)

  if a.last() is some(last) {
    rest = a[..a.size - 1]
    replays_commute(attempt, number, rest, b)
    message_moves_last(replayed(attempt, number, rest), number, last, b)
  }
}

proof fn known_message_adds_nothing(
  attempt: Attempt?,
  number: AttemptNumber,
  known: [Message],
  message: Message,
) {
  require known.has(message)
  claim applied(replayed(attempt, number, known), number, message)
    == replayed(attempt, number, known)

  last = known[known.size - 1]
  rest = known[..known.size - 1]
  if last == message {
    // This is where duplicates drop out. The other branch only moves the message back past `last`.
    repeat_adds_nothing(replayed(attempt, number, rest), number, message)
  } else {
    known_message_adds_nothing(attempt, number, rest, message)
    messages_commute(replayed(attempt, number, rest), number, message, last)
  }
}

proof fn known_messages_add_nothing(
  attempt: Attempt?,
  number: AttemptNumber,
  known: [Message],
  more: [Message],
) {
  require every message in more { known.has(message) }
  claim replayed(replayed(attempt, number, known), number, more) == replayed(attempt, number, known)

  if more.last() is some(last) {
    known_messages_add_nothing(attempt, number, known, more[..more.size - 1])
    known_message_adds_nothing(attempt, number, known, last)
  }
}

// The order in which a payment's attempts were first heard of doesn't show in its assessment.
proof fn same_evidence_same_assessment(a: Payment, b: Payment, policy: Policy, now: Moment) {
  require every number: AttemptNumber { a.attempts.get(number) == b.attempts.get(number) }
  require a.assess(policy, now) returns _, b.assess(policy, now) returns _
  claim is_same_advice(a.assess(policy, now), b.assess(policy, now))
  claim if identical(a.votes, b.votes) { a.assess(policy, now) == b.assess(policy, now) }

  prove a.first_unused() == b.first_unused()
  prove a.has_gap() == b.has_gap()

  same_members_sorted(a.numbers(), b.numbers(), (x, y) => x < y)
  prove a.is_paid_twice(policy) == b.is_paid_twice(policy)
  prove every number: AttemptNumber { a.attempt(number) == b.attempt(number) }
  prove a.summaries(policy, now) == b.summaries(policy, now)
}

// They differ at most in their lists of rulings.
spec fn is_same_advice(a: Assessment, b: Assessment) -> Bool {
  a == Assessment { ..b, rulings: a.rulings }
}
