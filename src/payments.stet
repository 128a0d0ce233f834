// One payment: the messages and votes that it has recorded, and the assessment that's put together
// from its attempts' own advice.
part proofs/advice, proofs/contradictions, proofs/deadlines, proofs/order, proofs/votes

import ./actions { Action }
import ./advice { AttemptSummary, has_unclosed_paid_twice, summarize }
import ./attempts { Attempt, Contradiction, Standing }
import ./evidence { Evidence }
import ./messages { AttemptNumber, Message, Step }
import ./policy { Policy }
import ./ranking { is_more_pressing, most_urgent }
import ./rulings { MatchesNothing, Ruling, RulingSummary, Trouble, Vote, Votes }
import ./schedule { FollowUp, is_late, is_overdue, starts_clock }

pub type Payment {
  attempts: Map<AttemptNumber, Attempt> = Map(),
  votes: Votes = Votes.new(),
  last_heard: Moment? = none,            // The latest date on any message, even a repeat.
  last_credit_found: AttemptNumber = 1,  // Only a hint, which `other_credit` checks.
}
  // An attempt is judged under every ruling that two people have made on it, and no other.
  claim every number: AttemptNumber {
    every ruling: Ruling {
      (@attempts.get(number) else Attempt {}).obeys(ruling) == @votes.is_in_force(number, ruling)
    }
  }

pub data Assessment {
  standing: Standing,
  action: Action,
  attempt: AttemptNumber,  // The attempt that the action is for. For `retry`, that's the new one.
  follow_up: FollowUp?,
  attempts: List<AttemptSummary>,
  rulings: List<RulingSummary> = [],  // By attempt, and then alphabetically.
}

pub fn Payment.new() -> Payment { Payment {} }

pub fn Payment.of(messages: [Message]) -> Payment {
  claim every number: AttemptNumber {
    result.attempts.get(number) == replayed(none, number, messages)
  }

  claim identical(result.votes, Votes.new())
  claim every since: Moment {
    result.is_recent(since) == any message in messages { message.at >= since }
  }

  var payment = Payment.new()
  for message in messages { payment.record(message) }

  payment
}

pub fn Payment.record(edit self, message: Message) {
  // A message is evidence about its own attempt, and no other.
  claim every number: AttemptNumber {
    @attempts.get(number) == applied((old @attempts).get(number), number, message)
  }

  claim identical(@votes, old @votes)
  claim every since: Moment {
    @is_recent(since) == (message.at >= since or (old self).is_recent(since))
  }

  @attempts.get_or_insert(message.attempt, Attempt {}).record(message)
  @last_heard = max(@last_heard else message.at, message.at)
}

// Whether any message is dated at this time or later.
pub fn Payment.is_recent(self, since: Moment) -> Bool { @last_heard is some(at) and at >= since }

// A ruling has to match the messages so far, so that a slip can't hide a report that's yet to come.
pub fn Payment.rule(edit self, vote: Vote, policy: Policy) fails MatchesNothing {
  claim succeeds == (old self).allows(vote, policy)
  claim if fails { identical(self, old self) }
  claim @has_heard_the_same(old self)
  claim if succeeds { @votes.is_after(old @votes, vote) }
  claim @last_heard == old @last_heard

  refusal = MatchesNothing { attempt: vote.attempt, ruling: vote.ruling }
  if not @attempt(vote.attempt).matches(vote.ruling, policy) { fail refusal }
  if vote.ruling == :close(:paid_twice) {
    @last_credit_found = @other_credit(vote.attempt, policy) else fail refusal
  }

  @votes.add(vote)
  if @votes.is_in_force(vote.attempt, vote.ruling) {
    edit attempt = @attempts.get(vote.attempt) else panic("an attempt that matches has a message")
    attempt.enforce(vote.ruling)
  }
}

// Finds another attempt that was credited, before any ruling. Trying the last one found first
// keeps a `close` on each of many attempts from taking quadratic time.
fn Payment.other_credit(self, number: AttemptNumber, policy: Policy) -> AttemptNumber? {
  claim (result is not none) == any other, attempt in @attempts {
    other != number and attempt.before_rulings().is_credited(policy)
  }

  hint = @last_credit_found
  if hint != number and @attempt(hint).before_rulings().is_credited(policy) { return hint }
  for other, attempt in @attempts {
    if other != number and attempt.before_rulings().is_credited(policy) { return other }
  }

  none
}

// What the attempt with this number becomes after a message, which may be about another attempt.
spec fn applied(attempt: Attempt?, number: AttemptNumber, message: Message) -> Attempt? {
  if message.attempt == number { (attempt else Attempt {}).after(message) } else { attempt }
}

spec fn replayed(attempt: Attempt?, number: AttemptNumber, messages: [Message]) -> Attempt? {
  last = messages.last() else return attempt
  applied(replayed(attempt, number, messages[..messages.size - 1]), number, last)
}

pub fn Payment.assess(self, policy: Policy, now: Moment) -> Assessment {
  // Every payment gets an answer, so none slips past the claims below by ending the call.
  claim never panics
  claim terminates

  // A retry needs every earlier attempt to be known to have failed, or to have been reversed.
  claim if result.action == :retry {
    result.attempt >= 2
      and every number in 1..result.attempt { @attempt(number).is_retryable(policy) }
  }

  // And nothing else holds a retry back.
  claim if not @has_gap() and every _, attempt in @attempts { attempt.is_retryable(policy) } {
    result.action == :retry
  }

  // Nobody pays twice: no authority has said that the payee has the money, and the new attempt
  // hasn't been sent already.
  claim if result.action == :retry {
    every number, attempt in @attempts {
      number < result.attempt and not attempt.knows(policy, :credit, :succeeded)
    }
  }

  // Conflicting authoritative reports always go to a person.
  claim if any _, attempt in @attempts { attempt.is_contradicted(policy) } {
    result.standing == :conflict and result.action == :escalate
  }

  // So do two attempts that both paid, until that's closed on each of them.
  claim every first, one in @attempts {
    every second, other in @attempts {
      if first != second
          and one.knows(policy, :credit, :succeeded)
          and other.knows(policy, :credit, :succeeded)
          and not one.has_close(:paid_twice) {
        result.standing == :conflict and result.action == :escalate
      }
    }
  }

  // A payment is never let go while any attempt is unknown, or still owes a refund.
  claim if result.action is :done | :retry {
    every _, attempt in @attempts { attempt.has_ended(policy) }
  }

  claim if result.action == :reverse { @attempt(result.attempt).is_refundable(policy) }

  claim if result.standing == :paid { @attempt(result.attempt).is_paid(policy) }
  claim if result.standing == :closed { @attempt(result.attempt).is_closed(policy) }

  // People act on the standing too, so it never calls a payment failed or paid any sooner.
  claim (result.standing is :failed | :reversed) == (result.action == :retry)
  claim (result.standing is :paid | :closed) == (result.action == :done)

  claim if result.action == :wait {
    result.follow_up is some(next)
      and now < next.due_at() <= now + policy.for_step(next.step).escalate_after
  }

  // Nor does a wait run past the deadline of any attempt, whichever one it's for.
  claim if result.action == :wait and result.follow_up is some(next) {
    every _, attempt in @attempts { not is_overdue(attempt, policy, next.due_at() - 1us) }
  }

  // The follow-up asks the authorities on the step that the named attempt is waiting for, or on
  // its open reversal.
  claim if result.action is :wait | :inquire {
    result.follow_up is some(next)
      and @attempt(result.attempt).follows_up(policy, next.step)
      and next.ask == policy.for_step(next.step).authorities
  }

  // A step that's still unknown at its deadline goes to a person, and so does a failed reversal.
  claim if @needs_person(policy, now) { result.action == :escalate }

  // A reversal that's owed is advised, unless a person has the payment.
  claim if any _, attempt in @attempts { attempt.is_refundable(policy) } {
    result.action is :reverse | :escalate
  }

  // That's no way out of advising: nothing else is escalated. Time stops in the year 20237, where
  // every deadline has passed.
  claim if result.action == :escalate and now < now + 1us { @needs_person(policy, now) }

  claim if not @has_gap()
      and not @needs_person(policy, now)
      and every _, attempt in @attempts { attempt.has_ended(policy) } {
    result.action is :done | :retry
  }

  attempts = @summaries(policy, now)
  lead = most_urgent(attempts)
  action = lead.action

  // No attempt is left out of the comparison.
  prove every number, attempt in @attempts {
    attempts.has(summarize(number, attempt, @is_paid_twice(policy), policy, now))
  } by {
    prove @numbers().has(number)
  }

  prove lead == summarize(lead.number, @attempt(lead.number), @is_paid_twice(policy), policy, now)

  // No attempt ranks above the lead. Saying so keeps the proof quick.
  prove every number, attempt in @attempts {
    summary = summarize(number, attempt, @is_paid_twice(policy), policy, now)
    summary.action.urgency <= action.urgency
      and (summary.standing != :conflict or lead.standing == :conflict)
      and not is_more_pressing(summary, lead)
  }

  // And so does this, which follows from it.
  prove if action is :done | :retry {
    every _, attempt in @attempts {
      attempt.standing(policy) is :paid | :failed | :reversed | :closed
    }
  }

  // The first missing attempt is unknown, so a payment with a gap is never finished.
  prove if @has_gap() { action is not :retry | :done } by {
    prove @numbers().has(@first_unused())
    prove @attempt(@first_unused()).standing(policy) == :debit_unknown
  }

  Assessment {
    standing: lead.standing,
    action,
    attempt: if action == :retry { @first_unused() } else { lead.number },
    follow_up: lead.follow_up,
    attempts,
    rulings: @votes.summaries(),
  }
}

spec fn Payment.needs_person(self, policy: Policy, now: Moment) -> Bool {
  any _, attempt in @attempts {
    has_unclosed_paid_twice(attempt, @is_paid_twice(policy), policy)
      or attempt.is_contradicted(policy)
      or attempt.is_reversal_failed(policy)
      or is_overdue(attempt, policy, now)
  }
}

// An attempt that nobody has mentioned has no evidence.
pub fn Payment.attempt(self, number: AttemptNumber) -> Attempt {
  @attempts.get(number) else Attempt {}
}

fn Payment.first_unused(self) -> AttemptNumber {
  claim not @attempts.has(result) and every number in 1..result { @attempts.has(number) }

  var number: AttemptNumber = 1
  while @attempts.has(number) {
    decreases @attempts.size + 1 - number

    // The numbers up to this one are all keys, so there can't be more of them than attempts.
    proof pigeonhole(range_list(1, number + 1), used => used, @attempts.keys())
    number += 1
  }

  number
}

// Lists the attempts in order. If there's a gap in the numbers, the first attempt that's missing is
// listed too, since it must have been made. A payment with no messages is missing its first.
fn Payment.numbers(self) -> List<AttemptNumber> {
  claim not result.is_empty()
  claim result.strictly_sorted((a, b) => a < b)
  claim every number: AttemptNumber {
    result.has(number) == (@attempts.has(number) or number == @first_unused() and @has_gap())
  }

  var numbers = @attempts.keys()
  if @has_gap() { numbers.push(@first_unused()) }
  numbers.sorted()
}

fn Payment.has_gap(self) -> Bool {
  claim result == (not @attempts.has(1) or any number, _ in @attempts { number > @first_unused() })

  unused = @first_unused()
  unused == 1 or @attempts.any((number, _) => number > unused)
}

fn Payment.is_paid_twice(self, policy: Policy) -> Bool {
  claim result == any first, one in @attempts {
    any second, other in @attempts {
      first != second and one.is_credited(policy) and other.is_credited(policy)
    }
  }

  var credited: AttemptNumber? = none
  for number, attempt in @attempts {
    invariant every seen, earlier in @attempts {
      if not _rest.has(seen) and earlier.is_credited(policy) { credited == seen }
    }

    invariant if credited is some(seen) {
      not _rest.has(seen) and @attempts.get(seen) is some(earlier) and earlier.is_credited(policy)
    }

    if not attempt.is_credited(policy) { continue }
    if credited is not none { return true }
    credited = number
  }

  false
}

fn Payment.summaries(self, policy: Policy, now: Moment) -> List<AttemptSummary> {
  claim result.size == @numbers().size
  claim every at, number in @numbers() {
    result[at] == summarize(number, @attempt(number), @is_paid_twice(policy), policy, now)
  }

  is_paid_twice = @is_paid_twice(policy)
  @numbers().map(number => summarize(number, @attempt(number), is_paid_twice, policy, now))
}
