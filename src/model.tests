// Compares the library with a slow model that searches the raw messages for every fact.
import random
import ./attempts { Standing }
import ./messages { AttemptNumber, Event, Message, Participant, Status, Step }
import ./payments { Action, Assessment, Payment }
import ./policy { Policy, StepPolicy }
import ./samples { minute, sample_policy }

// There are few attempts and times, so that messages often meet and tie.
type SmallNumber = Int where 1 <= it <= 3
type Minutes = Int where 0 <= it <= 200
data Drawn { attempt: SmallNumber, step: Step, event: Event, at: Minutes }

data DrawnTable {
  debit: (Participant, Participant),
  credit: (Participant, Participant),
  reversal: Participant,
}

fn Drawn.message(self) -> Message {
  Message { attempt: @attempt, step: @step, event: @event, at: minute(@at) }
}

fn DrawnTable.policy(self) -> Policy {
  sample = sample_policy()
  Policy {
    debit: StepPolicy { ..sample.debit, authorities: [@debit.0, @debit.1] },
    credit: StepPolicy { ..sample.credit, authorities: [@credit.0, @credit.1] },
    reversal: StepPolicy { ..sample.reversal, authorities: [@reversal] },
  }
}

fn assessed(messages: [Message], policy: Policy, now: Moment) -> Assessment {
  var payment = Payment.new()
  for message in messages { payment.record(message) }
  payment.assess(policy, now)
}

// The model of one attempt.
data Story { messages: List<Message>, policy: Policy }

fn Story.timing(self, step: Step) -> StepPolicy {
  if step == :debit {
    @policy.debit
  } else if step == :credit {
    @policy.credit
  } else {
    @policy.reversal
  }
}

fn Story.knows(self, step: Step, status: Status) -> Bool {
  @timing(step).authorities.any(
    from => @messages.any(
      message => message.step == step and message.event == :reported(from, status)
    )
  )
}

fn Story.is_open(self, step: Step) -> Bool {
  not @knows(step, :succeeded) and not @knows(step, :failed)
}

fn Story.hints(self, step: Step, statuses: [Status]) -> Bool {
  @messages.any(
    message => message.step == step and match message.event {
      :reported(_, status) => statuses.has(status)
      :requested => true
      :inquired => false
    }
  )
}

fn Story.standing(self) -> Standing {
  credited = @knows(:credit, :succeeded)
  refunded = @knows(:reversal, :succeeded)
  not_debited = @knows(:debit, :failed)
  if Step.all.any(step => @knows(step, :succeeded) and @knows(step, :failed)) { return :conflict }
  if [credited, refunded, not_debited].count(is_so => is_so) > 1 { return :conflict }
  if not_debited {
    is_in_flight = @is_open(:credit) and @hints(:credit, [:succeeded, :pending, :timeout])
    return if is_in_flight { :credit_unknown } else { :failed }
  }

  if refunded {
    return if @is_open(:credit) { :credit_unknown } else { :reversed }
  }

  if @is_open(:debit) { return :debit_unknown }
  if @is_open(:credit) { return :credit_unknown }
  if @is_open(:reversal) and @hints(:reversal, [:succeeded, :failed, :pending, :timeout]) {
    return :reversal_unknown
  }

  if credited { :paid } else if @is_open(:reversal) { :reversal_due } else { :reversal_failed }
}

// Returns what silence about a step calls for, and when that's next due.
fn Story.chase(self, step: Step, now: Moment) -> (Action, Moment) {
  timing = @timing(step)
  counted =
    @messages.filter(message => message.at <= now and (step != :reversal or message.step == step))
  start = counted.map(message => message.at).min() else return (:inquire, now)
  deadline = start + timing.escalate_after
  if deadline <= now { return (:escalate, deadline) }
  inquiries = @messages.filter(message => message.step == step and message.event == :inquired)
  next = inquiries.map(message => message.at + timing.inquire_every).max()
    else (start + timing.inquire_after)
  if next <= now { (:inquire, next) } else { (:wait, min(next, deadline)) }
}

fn expect_agreement(messages: [Message], policy: Policy, now: Moment) {
  assessment = assessed(messages, policy, now)
  latest = messages.map(message => message.attempt).max() else 1
  var stories = List<(Int, Story)>(), has_gap = false
  for number in 1..=latest {
    story = Story { messages: messages.filter(message => message.attempt == number), policy }
    if story.messages.is_empty() and has_gap { continue }
    if story.messages.is_empty() { has_gap = true }
    stories.push((number, story))
  }

  // A credit that's disputed is a conflict already, and doesn't count as a second payment.
  paid = stories
    .filter(((_, story)) => story.knows(:credit, :succeeded) and not story.knows(:credit, :failed))
    .map(((number, _)) => number)
  var standings = List<(Int, Standing)>()
  var calls = List<(Action, Int)>()
  var due = List<(Action, Moment)>()
  for (number, story) in stories {
    standing: Standing = if paid.size > 1 and paid.has(number) {
      :conflict
    } else {
      story.standing()
    }

    standings.push((number, standing))
    step: Step = match standing {
      :debit_unknown => :debit
      :credit_unknown => :credit
      :reversal_unknown => :reversal
      :conflict | :reversal_failed => {
        calls.push((:escalate, number))
        continue
      }
      :reversal_due => {
        calls.push((:reverse, number))
        continue
      }
      :paid => {
        calls.push((:done, number))
        continue
      }
      :failed | :reversed => {
        calls.push((:retry, latest + 1))
        continue
      }
    }

    chase = story.chase(step, now)
    calls.push((chase.0, number))
    due.push(chase)
  }

  expect assessment.attempts.map(attempt => (Int(attempt.number), attempt.standing)) == standings
  by_urgency: List<Action> = [:escalate, :reverse, :inquire, :wait, :done, :retry]
  action =
    by_urgency.first_where(wanted => calls.any(call => call.0 == wanted)) else panic("no attempts")
  expect assessment.action == action
  expect calls.has((action, assessment.attempt))
  expect standings.has((min(assessment.attempt, latest), assessment.standing))
  expect (assessment.standing == :conflict) == standings.any(each_one => each_one.1 == :conflict)
  if action is :wait | :inquire {
    soonest = due.filter(chase => chase.0 == action).map(chase => chase.1).min()
    expect assessment.follow_up.map(next => next.due_at()) == soonest
  }
}

test "any messages, under any table, agree with the model" (
  drawn: List<Drawn>,
  drawn_table: DrawnTable,
  now: Minutes,
) {
  messages = drawn.map(one => one.message())
  for count in 0..=messages.size {
    expect_agreement(messages[..count], drawn_table.policy(), minute(now))
  }
}

// Random messages seldom settle every step, so this lists what can be heard about each one.
fn cases(attempt: AttemptNumber, step: Step) -> List<List<Message>> {
  authority: Participant = if step == :credit { :receiving_bank } else { :sending_bank }
  events: List<List<Event>> = [
    [],
    [:requested],
    [:reported(:network, :failed)],
    [:reported(authority, :succeeded)],
    [:reported(authority, :failed)],
    [:reported(authority, :failed), :reported(authority, :succeeded)],
  ]
  events.map(list => list.map(event => Message { attempt, step, event, at: minute(attempt) }))
}

fn histories(attempt: AttemptNumber) -> List<List<Message>> {
  var all = List<List<Message>>()
  for debit in cases(attempt, :debit) {
    for credit in cases(attempt, :credit) {
      for reversal in cases(attempt, :reversal) { all.push(debit + credit + reversal) }
    }
  }

  all
}

test "every pair of attempts agrees with the model" {
  set_time_limit(120s)
  policy = sample_policy()
  now = minute(each(2, 100))
  seconds = histories(2)
  for first in histories(1) {
    for second in seconds { expect_agreement(first + second, policy, now) }
  }
}

test "shuffling and repeating messages, even with a later time, changes nothing" (
  drawn: List<Drawn>,
  drawn_table: DrawnTable,
  now: Minutes,
  seed: u64,
) {
  messages = drawn.map(one => one.message())

  // A second inquiry at a later time is a new fact, and not a duplicate.
  resent = messages
    .filter(message => message.event != :inquired)
    .map(message => Message { ..message, at: message.at + 7m })
  var rng = random.new(seed), noisy = messages + messages + resent
  rng.shuffle(edit noisy)
  expect assessed(noisy, drawn_table.policy(), minute(now))
    == assessed(messages, drawn_table.policy(), minute(now))
}
