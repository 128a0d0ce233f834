// What can be advised, and which of two things to do first.

// When attempts call for different actions, the payment takes the most urgent. So `retry`, which is
// the least urgent, needs every attempt to agree.
pub table Action | urgency: Int {
  retry          | 0
  done           | 1
  wait           | 2
  inquire        | 3
  reverse        | 4
  escalate       | 5
}

// Only an action that follows up an unknown step has a due time.
pub data Priority { action: Action, due_at: Moment? }

// The more urgent action comes first, and then the one that's due sooner. In a tie, neither does.
pub fn Priority.comes_before(self, other: Priority) -> Bool {
  if @action != other.action { return @action.urgency > other.action.urgency }
  @due_at is some(mine) and other.due_at is some(theirs) and mine < theirs
}
