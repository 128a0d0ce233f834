// Which of a payment's attempts speaks for it.
import ./advice { AttemptSummary }

pub fn most_urgent(attempts: [AttemptSummary]) -> AttemptSummary {
  require not attempts.is_empty()
  proved require every attempt in attempts {
    if attempt.standing == :conflict { attempt.action == :escalate }
  }

  claim attempts.has(result)
  claim every attempt in attempts { attempt.action.urgency <= result.action.urgency }
  claim every attempt in attempts {
    if attempt.standing == :conflict { result.standing == :conflict }
  }

  claim every attempt in attempts { not is_more_pressing(attempt, result) }

  // Those with a due time are compared first. A failed reversal has none, so in a single pass it
  // could displace the attempt that's due first, and then give way to one that's due later.
  var lead = attempts.first_where(attempt => attempt.follow_up is not none) else attempts[0]
  for at, attempt in attempts {
    invariant lead.follow_up is not none or every other in attempts { other.follow_up is none }
    invariant every seen in attempts[..at] {
      seen.follow_up is none or not is_more_pressing(seen, lead)
    }

    if attempt.follow_up is not none and outranks(attempt, lead) { lead = attempt }
  }

  for at, attempt in attempts {
    invariant every index, other in attempts {
      if index < at or other.follow_up is not none { not is_more_pressing(other, lead) }
    }

    if attempt.follow_up is none and outranks(attempt, lead) { lead = attempt }
  }

  lead
}

// Whether one attempt, and not the other, should speak for the payment.
fn outranks(one: AttemptSummary, other: AttemptSummary) -> Bool {
  if (one.standing == :conflict) != (other.standing == :conflict) {
    return one.standing == :conflict
  }

  if one.priority().comes_before(other.priority()) { return true }
  if other.priority().comes_before(one.priority()) { return false }
  one.number > other.number
}

// Unlike `outranks`, this leaves ties unbroken.
pub spec fn is_more_pressing(one: AttemptSummary, other: AttemptSummary) -> Bool {
  if one.standing == :conflict or other.standing == :conflict {
    other.standing != :conflict
  } else if one.action != other.action {
    one.action.urgency > other.action.urgency
  } else {
    one.follow_up is some(mine)
      and other.follow_up is some(theirs)
      and mine.due_at() < theirs.due_at()
  }
}
