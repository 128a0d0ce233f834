// When to ask about a step whose outcome is unknown, and when to hand it to a person.
import ./attempts { Attempt }
import ./messages { Step }
import ./policy { Authorities, Policy }

pub data FollowUp {
  step: Step,
  ask: Authorities,
  inquire_at: Moment?,  // None if the escalation comes first, or is already due.
  escalate_at: Moment,
}

pub fn FollowUp.due_at(self) -> Moment { @inquire_at else @escalate_at }

// Whether a message about one step starts the clock of another.
pub spec fn starts_clock(about: Step, step: Step) -> Bool { step != :reversal or about == step }

// Whether this is a reversal whose start passes between two moments, which may move its deadline.
pub spec fn starts_between(attempt: Attempt, step: Step, from: Moment, to: Moment) -> Bool {
  step == :reversal and attempt.reversal.began_at is some(start) and from < start <= to
}

// Whether the table's time for this step is up by a given moment, counting from the messages alone.
pub spec fn is_late(attempt: Attempt, step: Step, policy: Policy, moment: Moment) -> Bool {
  if step == :reversal and attempt.reversal.began_at is some(start) and start <= moment {
    return start + policy.reversal.escalate_after <= moment
  }

  any about: Step {
    starts_clock(about, step)
      and attempt.evidence(about).first_heard is some(heard)
      and heard + policy.for_step(step).escalate_after <= moment
  }
}

pub spec fn is_overdue(attempt: Attempt, policy: Policy, moment: Moment) -> Bool {
  any step: Step {
    attempt.follows_up(policy, step) and is_late(attempt, step, policy, moment)
  }
}

pub fn follow_up(attempt: Attempt, step: Step, policy: Policy, now: Moment) -> FollowUp {
  claim result.step == step and result.ask == policy.for_step(step).authorities

  // However a message is dated, the escalation is never further off than the table allows.
  claim result.due_at() <= result.escalate_at <= now + policy.for_step(step).escalate_after

  // Nor can it move on from one run to the next, past a deadline that the messages have set, except
  // when a reversal's start passes.
  claim every moment: Moment {
    if is_late(attempt, step, policy, moment) {
      result.escalate_at <= moment or starts_between(attempt, step, moment, now)
    }
  }

  // It isn't due before the table says, either.
  claim if result.escalate_at <= now < now + 1us { is_late(attempt, step, policy, now) }

  timing = policy.for_step(step)
  var inquire_at = now, escalate_at = now + timing.escalate_after

  // With no start, or one in the future, there's nothing to count from, so the inquiry is due at
  // once. Recording that inquiry starts the clock.
  if start_of(attempt, step, now) is some(start) and start <= now {
    escalate_at = start + timing.escalate_after
    inquire_at = match attempt.evidence(step).last_inquiry {
      some(last) if last >= start => last + timing.inquire_every
      else => start + timing.inquire_after
    }
  }

  is_worth_asking = max(inquire_at, now) < escalate_at
  FollowUp {
    step,
    ask: timing.authorities,
    inquire_at: if is_worth_asking { inquire_at } else { none },
    escalate_at,
  }
}

// The debit and the credit start with the attempt. A reversal is a later job, with its own clock.
fn start_of(attempt: Attempt, step: Step, now: Moment) -> Moment? {
  if step == :reversal {
    if attempt.reversal.began_at is some(start) and start <= now { return start }

    // A start in the future may be a wrong date, which mustn't keep the reversal from a person.
    return attempt.reversal.first_heard
  }

  earlier(
    attempt.debit.first_heard,
    earlier(attempt.credit.first_heard, attempt.reversal.first_heard),
  )
}

fn earlier(one: Moment?, other: Moment?) -> Moment? {
  moment = one else return other
  min(moment, other else moment)
}
