// What to do about one attempt, as if it were the payment's only one.
import ./actions { Action, Priority }
import ./attempts { Attempt, Contradiction, Findings, Report, Standing }
import ./messages { AttemptNumber, Step }
import ./policy { Policy }
import ./schedule { FollowUp, follow_up, is_overdue, starts_between }

pub data AttemptSummary {
  number: AttemptNumber,
  standing: Standing,
  action: Action,  // As if it were the only attempt. Only the payment's action allows a retry.
  evidence: Attempt,
  findings: Findings,
  contradictions: List<Contradiction>,
  reports: List<Report> = [],  // The authorities' answers, if there's a contradiction.
  follow_up: FollowUp?,        // Present while a step's outcome is unknown.
}

internal fn AttemptSummary.priority(self) -> Priority {
  Priority { action: @action, due_at: @follow_up.map(next => next.due_at()) }
}

pub fn summarize(
  number: AttemptNumber,
  attempt: Attempt,
  is_paid_twice: Bool,
  policy: Policy,
  now: Moment,
) -> AttemptSummary {
  claim result.number == number
  claim result.standing
    == if has_unclosed_paid_twice(attempt, is_paid_twice, policy) {
      :conflict
    } else {
      attempt.standing(policy)
    }

  claim (result.follow_up is none) == (unknown_step(result.standing) is none)
  claim if result.follow_up is some(next) {
    attempt.follows_up(policy, next.step)
      and next.due_at() <= now + policy.for_step(next.step).escalate_after
  }

  claim if is_overdue(attempt, policy, now) { result.action == :escalate }
  claim every moment: Moment {
    if is_overdue(attempt, policy, moment) {
      result.standing == :conflict
        or result.follow_up is some(next)
          and (next.due_at() <= moment
            or attempt.follows_up(policy, :reversal)
              and starts_between(attempt, :reversal, moment, now))
    }
  }

  claim if result.follow_up is some(next) and next.escalate_at <= now < now + 1us {
    is_overdue(attempt, policy, now)
  }

  var standing = attempt.standing(policy), contradictions = attempt.contradictions(policy)
  if has_unclosed_paid_twice(attempt, is_paid_twice, policy) {
    standing = :conflict
    contradictions.push(:paid_twice)
  }

  next = unknown_step(standing).map(step => most_urgent_follow_up(attempt, step, policy, now))
  AttemptSummary {
    number,
    standing,
    action: action_for(standing, next, now),
    evidence: attempt,
    findings: attempt.findings(policy),
    contradictions,
    reports: if standing == :conflict { attempt.reports(policy) } else { [] },
    follow_up: next,
  }
}

pub fn has_unclosed_paid_twice(attempt: Attempt, is_paid_twice: Bool, policy: Policy) -> Bool {
  claim result
    == (is_paid_twice
      and attempt.knows(policy, :credit, :succeeded)
      and not attempt.obeys(:close(:paid_twice)))

  is_paid_twice and attempt.is_credited(policy) and not attempt.has_close(:paid_twice)
}

table unknown_step(standing: Standing) -> Step? {
  :debit_unknown    => :debit
  :credit_unknown   => :credit
  :reversal_unknown => :reversal
  else              => none
}

// Chooses between the step that the attempt is waiting for and any reversal that's open beside it.
fn most_urgent_follow_up(attempt: Attempt, step: Step, policy: Policy, now: Moment) -> FollowUp {
  awaited = follow_up(attempt, step, policy, now)
  if step == :reversal or not attempt.has_open_reversal(policy) { return awaited }

  reversal = follow_up(attempt, :reversal, policy, now)
  if priority_of(reversal, now).comes_before(priority_of(awaited, now)) {
    reversal
  } else {
    awaited
  }
}

fn priority_of(next: FollowUp, now: Moment) -> Priority {
  Priority { action: action_due(next, now), due_at: next.due_at() }
}

fn action_for(standing: Standing, chase: FollowUp?, now: Moment) -> Action {
  match standing {
    :conflict | :reversal_failed => :escalate
    :reversal_due => :reverse
    :paid | :closed => :done
    :failed | :reversed => :retry
    :debit_unknown | :credit_unknown | :reversal_unknown =>
      action_due(chase else panic("an unknown step has a follow-up"), now)
  }
}

fn action_due(next: FollowUp, now: Moment) -> Action {
  if now >= next.escalate_at { :escalate } else if now >= next.due_at() { :inquire } else { :wait }
}
