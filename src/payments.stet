// One payment: all of its attempts together, and what to do about it next.
import ./attempts { Attempt, Contradiction, Findings, Standing }
import ./messages { AttemptNumber, Message, Step }
import ./policy { Policy }
import ./schedule { FollowUp, follow_up }

pub type Payment { attempts: Map<AttemptNumber, Attempt> = Map() }

// When attempts call for different actions, the payment takes the most urgent. So `retry`, which is
// the least urgent, needs every attempt to agree.
pub table Action | urgency: Int {
  retry          | 0
  done           | 1
  wait           | 2
  inquire        | 3
  reverse        | 4
  escalate       | 5
}

pub data AttemptSummary {
  number: AttemptNumber,
  standing: Standing,
  evidence: Attempt,
  findings: Findings,
  contradictions: List<Contradiction>,
  follow_up: FollowUp?,  // Present while a step's outcome is unknown.
}

pub data Assessment {
  standing: Standing,
  action: Action,
  attempt: AttemptNumber,  // The attempt that the action is for. For `retry`, that's the new one.
  follow_up: FollowUp?,
  attempts: List<AttemptSummary>,
}

pub fn Payment.new() -> Payment { Payment {} }

pub fn Payment.record(edit self, message: Message) {
  @attempts.get_or_insert(message.attempt, Attempt {}).record(message)
}

pub fn Payment.assess(self, policy: Policy, now: Moment) -> Assessment {
  var attempts = @numbers().map(number => summarize(number, @attempt(number), policy, now))
  if attempts.count(attempt => attempt.is_credited()) > 1 {
    attempts = attempts.map(attempt => attempt.marked_paid_twice())
  }

  decide(attempts, now)
}

// An attempt that nobody has mentioned has no evidence.
pub fn Payment.attempt(self, number: AttemptNumber) -> Attempt {
  @attempts.get(number) else Attempt {}
}

// Lists the attempts in order. If there's a gap in the numbers, the first attempt that's missing is
// listed too, since it must have been made. A payment with no messages is missing its first.
fn Payment.numbers(self) -> List<AttemptNumber> {
  var numbers = @attempts.keys()
  if @first_missing() is some(number) { numbers.push(number) }
  numbers.sorted()
}

fn Payment.first_missing(self) -> AttemptNumber? {
  for number in 1..=max(@attempts.size, 1) {
    if not @attempts.has(number) { return number }
  }

  none
}

fn summarize(
  number: AttemptNumber,
  attempt: Attempt,
  policy: Policy,
  now: Moment,
) -> AttemptSummary {
  standing = attempt.standing(policy)
  findings = attempt.findings(policy)
  AttemptSummary {
    number,
    standing,
    evidence: attempt,
    findings,
    contradictions: findings.contradictions(),
    follow_up: unknown_step(standing).map(step => follow_up(attempt, step, policy, now)),
  }
}

table unknown_step(standing: Standing) -> Step? {
  :debit_unknown    => :debit
  :credit_unknown   => :credit
  :reversal_unknown => :reversal
  else              => none
}

fn AttemptSummary.is_credited(self) -> Bool { @findings.credit == :succeeded }

fn AttemptSummary.marked_paid_twice(self) -> AttemptSummary {
  if not @is_credited() { return self }
  AttemptSummary {
    ..self,
    standing: :conflict,
    contradictions: @contradictions + [:paid_twice],
    follow_up: none,
  }
}

// What this attempt would call for if it were the payment's only one.
fn AttemptSummary.action(self, now: Moment) -> Action {
  match @standing {
    :conflict | :reversal_failed => :escalate
    :reversal_due => :reverse
    :paid => :done
    :failed | :reversed => :retry
    :debit_unknown | :credit_unknown | :reversal_unknown => {
      next = @follow_up else panic("an unknown step has a follow-up")
      if now >= next.escalate_at {
        :escalate
      } else if now >= next.due_at() {
        :inquire
      } else {
        :wait
      }
    }
  }
}

// Whether this attempt, and not the other, should speak for the payment.
fn AttemptSummary.outranks(self, other: AttemptSummary, now: Moment) -> Bool {
  if (@standing == :conflict) != (other.standing == :conflict) { return @standing == :conflict }
  urgency = @action(now).urgency
  other_urgency = other.action(now).urgency
  if urgency != other_urgency { return urgency > other_urgency }
  if @follow_up is some(mine)
      and other.follow_up is some(theirs)
      and mine.due_at() != theirs.due_at() {
    return mine.due_at() < theirs.due_at()
  }

  @number > other.number
}

fn decide(take attempts: List<AttemptSummary>, now: Moment) -> Assessment {
  require not attempts.is_empty()

  var lead = attempts[0]
  for attempt in attempts {
    if attempt.outranks(lead, now) { lead = attempt }
  }

  action = lead.action(now)
  Assessment {
    standing: lead.standing,
    action,
    attempt: if action == :retry { attempts.size + 1 } else { lead.number },
    follow_up: lead.follow_up,
    attempts,
  }
}
