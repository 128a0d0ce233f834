// Compares the library with a slow model that searches the raw messages for every fact.
import random
import ./actions { Action }
import ./attempts { Contradiction, Findings, Report, Standing }
import ./evidence { Finding }
import ./ledger { Ledger }
import ./messages { Answer, AttemptNumber, Event, Message, Participant, Status, Step }
import ./output { as_text }
import ./payments { Assessment, Payment }
import ./policy { Policy, StepPolicy }
import ./rulings { Ruling, Trouble, Vote }
import ./samples {
  Drawn, Minutes, agreed, assessed, credit, debit, every_ruling, logged, minute, reversal,
  sample_policy,
}
import ./schedule { FollowUp }

data DrawnTable {
  debit: (Participant, Participant),
  credit: (Participant, Participant),
  reversal: Participant,
  reversal_time: Minutes,  // It may be shorter or longer than the other steps'.
}

fn DrawnTable.policy(self) -> Policy {
  sample = sample_policy()
  Policy {
    debit: StepPolicy { ..sample.debit, authorities: [@debit.0, @debit.1] },
    credit: StepPolicy { ..sample.credit, authorities: [@credit.0, @credit.1] },
    reversal: StepPolicy {
      ..sample.reversal,
      authorities: [@reversal],
      escalate_after: (@reversal_time + 1) * 1m,
    },
  }
}

// The model of one attempt.
data Story { messages: List<Message>, policy: Policy, in_force: List<Ruling> = [] }

fn Story.timing(self, step: Step) -> StepPolicy {
  if step == :debit {
    @policy.debit
  } else if step == :credit {
    @policy.credit
  } else {
    @policy.reversal
  }
}

fn Story.knows(self, step: Step, answer: Answer) -> Bool {
  @timing(step).authorities.any(
    from => not @in_force.has(:overrule(from, step, answer))
      and @messages.any(
        message => message.step == step and message.event == :reported(from, answer)
      )
  )
}

fn Story.is_open(self, step: Step) -> Bool {
  not @knows(step, :succeeded) and not @knows(step, :failed)
}

fn Story.hints(self, step: Step, statuses: [Status]) -> Bool {
  @messages.any(
    message => message.step == step and match message.event {
      :reported(_, status) => statuses.has(status)
      :requested => true
      :inquired => false
    }
  )
}

fn Story.standing(self) -> Standing {
  credited = @knows(:credit, :succeeded)
  refunded = @knows(:reversal, :succeeded)
  not_debited = @knows(:debit, :failed)
  if Step.all.any(step => @knows(step, :succeeded) and @knows(step, :failed)) { return :conflict }
  if [credited, refunded, not_debited].count(is_so => is_so) > 1 { return :conflict }
  if not_debited {
    is_in_flight = @is_open(:credit) and @hints(:credit, [:succeeded, :pending, :timeout])
    return if is_in_flight { :credit_unknown } else { :failed }
  }

  if refunded {
    return if @is_open(:credit) { :credit_unknown } else { :reversed }
  }

  if @is_open(:debit) { return :debit_unknown }
  if @is_open(:credit) { return :credit_unknown }
  if @is_open(:reversal) and @hints(:reversal, [:succeeded, :failed, :pending, :timeout]) {
    return :reversal_unknown
  }

  if credited { :paid } else if @is_open(:reversal) { :reversal_due } else { :reversal_failed }
}

fn Story.finding(self, step: Step) -> Finding {
  if @is_open(step) { return :unknown }
  if not @knows(step, :failed) { return :succeeded }
  if @knows(step, :succeeded) { :disputed } else { :failed }
}

fn Story.contradictions(self, is_paid_twice: Bool) -> List<Contradiction> {
  credited = @knows(:credit, :succeeded)
  refunded = @knows(:reversal, :succeeded)
  not_debited = @knows(:debit, :failed)
  var found = List<Contradiction>()
  if @finding(:debit) == :disputed { found.push(:debit_disputed) }
  if @finding(:credit) == :disputed { found.push(:credit_disputed) }
  if @finding(:reversal) == :disputed { found.push(:reversal_disputed) }
  if credited and not_debited { found.push(:credited_without_debit) }
  if refunded and not_debited { found.push(:reversed_without_debit) }
  if credited and refunded { found.push(:credited_and_reversed) }
  if credited and is_paid_twice { found.push(:paid_twice) }
  found.filter(
    one => not @in_force.any(ruling => ruling is :close(trouble) and trouble.name == one.name)
  )
}

fn Story.reports(self) -> List<Report> {
  var found = List<Report>()
  for message in @messages {
    if message.event is :reported(from, answer)
        and answer is :succeeded | :failed
        and @timing(message.step).authorities.has(from)
        and not @in_force.has(:overrule(from, message.step, answer)) {
      found.push_unique(Report { from, step: message.step, answer })
    }
  }

  found.sorted_by(report => (Int(report.step), Int(report.from), report.answer == :failed))
}

// Lists all that may be ruled on this attempt, in a story that has no rulings.
fn Story.allowed_rulings(self, is_paid_twice: Bool) -> List<Ruling> {
  var allowed = @reports().map(report => Ruling.overrule(report.from, report.step, report.answer))
  for contradiction in @contradictions(is_paid_twice) {
    if Trouble.from_name(contradiction.name) is some(trouble) { allowed.push(:close(trouble)) }
  }

  if @knows(:debit, :succeeded) and @knows(:credit, :failed) and @knows(:reversal, :failed) {
    allowed.push(:close(:reversal_failed))
  }

  allowed
}

fn shows_a_try(event: Event) -> Bool {
  event is :requested | :reported(_, :succeeded | :failed | :pending | :timeout)
}

// What one attempt calls for, and when that's due.
data Call { action: Action, due_at: Moment? = none, follow_up: FollowUp? = none }

fn Story.chase(self, step: Step, now: Moment) -> Call {
  timing = @timing(step)
  plan = FollowUp {
    step,
    ask: timing.authorities,
    inquire_at: now,
    escalate_at: now + timing.escalate_after,
  }

  // Once a reversal has begun, all that's dated earlier is left out.
  began = @messages
    .filter(message => step == :reversal and message.step == step and shows_a_try(message.event))
    .map(message => message.at)
    .filter(at => at <= now)
    .min()
  current = @messages.filter(message => message.at >= (began else message.at))

  counted =
    current.filter(message => message.at <= now and (step != :reversal or message.step == step))
  start = counted.map(message => message.at).min()
    else return Call { action: :inquire, due_at: now, follow_up: plan }
  deadline = start + timing.escalate_after
  inquiries = current.filter(message => message.step == step and message.event == :inquired)
  next = inquiries.map(message => message.at + timing.inquire_every).max()
    else (start + timing.inquire_after)
  if deadline <= now or deadline <= next {
    return Call {
      action: if deadline <= now { :escalate } else { :wait },
      due_at: deadline,
      follow_up: FollowUp { ..plan, inquire_at: none, escalate_at: deadline },
    }
  }

  Call {
    action: if next <= now { :inquire } else { :wait },
    due_at: next,
    follow_up: FollowUp { ..plan, inquire_at: next, escalate_at: deadline },
  }
}

fn Story.chase_with_reversal(self, step: Step, now: Moment) -> Call {
  var calls: List<Call> = [@chase(step, now)]
  if @messages.any(message => message.step == :reversal and shows_a_try(message.event))
      and @is_open(:reversal)
      and not @knows(:debit, :failed) {
    calls.push(@chase(:reversal, now))
  }

  // The sort is stable, so a full tie goes to the debit or the credit.
  calls.sort_by(
    call => (
      call.action != :escalate,
      call.action != :inquire,
      call.due_at else panic("a chase is due"),
    )
  )
  calls[0]
}

data Verdict {
  number: Int,
  standing: Standing,
  findings: Findings,
  contradictions: List<Contradiction>,
  reports: List<Report>,
  call: Call,
}

fn Story.verdict(self, number: Int, is_paid_twice: Bool, now: Moment) -> Verdict {
  contradictions = @contradictions(is_paid_twice)
  var standing: Standing = if contradictions.has(:paid_twice) { :conflict } else { @standing() }
  if @in_force.any(ruling => ruling is :close(_)) {
    standing = if contradictions.is_empty() { :closed } else { :conflict }
  }

  findings = Findings {
    debit: @finding(:debit),
    credit: @finding(:credit),
    reversal: @finding(:reversal),
  }

  call = match standing {
    :debit_unknown => @chase_with_reversal(:debit, now)
    :credit_unknown => @chase_with_reversal(:credit, now)
    :reversal_unknown => @chase(:reversal, now)
    :conflict | :reversal_failed => Call { action: :escalate }
    :reversal_due => Call { action: :reverse }
    :paid | :closed => Call { action: :done }
    :failed | :reversed => Call { action: :retry }
  }

  reports: List<Report> = if contradictions.is_empty() { [] } else { @reports() }
  Verdict { number, standing, findings, contradictions, reports, call }
}

// Narrows the attempts down to the one that speaks for the payment, a rule at a time.
fn lead_of(verdicts: [Verdict]) -> Verdict {
  if verdicts.last_where(one => one.standing == :conflict) is some(conflict) { return conflict }
  by_urgency: List<Action> = [:escalate, :reverse, :inquire, :wait, :done, :retry]
  action = by_urgency.first_where(wanted => verdicts.any(one => one.call.action == wanted))
  tied = verdicts.filter(one => one.call.action == action)
  soonest = tied.filter_map(one => one.call.due_at).min()
  tied.last_where(one => one.call.due_at is none or one.call.due_at == soonest)
    else panic("no attempts")
}

fn is_seconded(vote: Vote, votes: [Vote]) -> Bool {
  votes.any(
    other => other.attempt == vote.attempt
      and other.ruling == vote.ruling
      and not other.by.equals_no_case_ascii(vote.by)
  )
}

fn story_of(number: Int, messages: [Message], policy: Policy, votes: [Vote] = []) -> Story {
  Story {
    messages: messages.filter(message => message.attempt == number),
    policy,
    in_force: votes
      .filter(vote => vote.attempt == number and is_seconded(vote, votes))
      .map(vote => vote.ruling),
  }
}

fn verdicts_on(messages: [Message], policy: Policy, now: Moment, votes: [Vote]) -> List<Verdict> {
  latest = messages.map(message => message.attempt).max() else 1
  var stories = List<(Int, Story)>(), has_gap = false
  for number in 1..=latest {
    story = story_of(number, messages, policy, votes)
    if story.messages.is_empty() and has_gap { continue }
    if story.messages.is_empty() { has_gap = true }
    stories.push((number, story))
  }

  is_paid_twice = stories.count(((_, story)) => story.knows(:credit, :succeeded)) > 1
  stories.map(((number, story)) => story.verdict(number, is_paid_twice, now))
}

fn expect_agreement(messages: [Message], policy: Policy, now: Int, votes: [Vote] = []) {
  latest = messages.map(message => message.attempt).max() else 1
  verdicts = verdicts_on(messages, policy, minute(now), votes)
  assessment = assessed(messages, now, votes, policy: policy)
  expect assessment.attempts.size == verdicts.size
  for at, verdict in verdicts {
    attempt = assessment.attempts[at]
    expect attempt.number == verdict.number
    expect attempt.standing == verdict.standing
    expect attempt.action == verdict.call.action
    expect attempt.findings == verdict.findings
    expect attempt.contradictions == verdict.contradictions
    expect attempt.reports == verdict.reports
    expect attempt.follow_up == verdict.call.follow_up
  }

  lead = lead_of(verdicts)
  expect assessment.action == lead.call.action
  expect assessment.attempt == if lead.call.action == :retry { latest + 1 } else { lead.number }
  expect assessment.standing == lead.standing
  expect assessment.follow_up == lead.call.follow_up
}

// Tries `--since` just before, at and just after each message.
fn expect_same_left_out(messages: [Message], policy: Policy, now: Int, votes: [Vote] = []) {
  var ledger = Ledger.new()
  for message in messages { ledger.record("P", message) }
  for vote in votes { ledger.rule("P", vote, policy) }

  is_open = verdicts_on(messages, policy, minute(now), votes)
    .any(one => one.standing is not :paid | :failed | :reversed | :closed)
  for since in messages.flat_map(message => [message.at - 1us, message.at, message.at + 1us]) {
    is_old = messages.all(message => message.at < since)
    expect ledger.ids_since(since, policy, minute(now)).is_empty() == (is_old and not is_open)
  }
}

test "any messages, under any table, agree with the model" (
  drawn: List<Drawn>,
  drawn_table: DrawnTable,
  now: Minutes,
) {
  messages = drawn.map(one => one.message())
  for count in 0..=messages.size {
    expect_agreement(messages[..count], drawn_table.policy(), now)
  }
}

// Random messages seldom settle every step, so this lists what can be heard about each one.
fn cases(attempt: AttemptNumber, step: Step) -> List<List<Message>> {
  authority: Participant = if step == :credit { :receiving_bank } else { :sending_bank }
  events: List<List<Event>> = [
    [],
    [:requested],
    [:reported(:network, :failed)],
    [:reported(authority, :succeeded)],
    [:reported(authority, :failed)],
    [:reported(authority, :failed), :reported(authority, :succeeded)],
  ]
  events.map(list => list.map(event => Message { attempt, step, event, at: minute(attempt) }))
}

fn histories(attempt: AttemptNumber) -> List<List<Message>> {
  var all = List<List<Message>>()
  for debit in cases(attempt, :debit) {
    for credit in cases(attempt, :credit) {
      for reversal in cases(attempt, :reversal) { all.push(debit + credit + reversal) }
    }
  }

  all
}

test "every pair of attempts agrees with the model" {
  set_time_limit(120s)
  policy = sample_policy()
  now = each(2, 100)
  seconds = histories(2)
  for first in histories(1) {
    for second in seconds { expect_agreement(first + second, policy, now) }
  }
}

// Random messages seldom leave a reversal unknown, either. The times tie, and lie on both sides of
// `now`, so that a reversal can start before, with or after an inquiry, or in the future.
test "every three messages about a reversal agree with the model" {
  policy = sample_policy()
  now = each(5, 10, 20, 30, 190, 200)
  events: List<Event> = [:requested, :inquired] + Status.all.map(one => :reported(:network, one))
  var heard = List<Message>()
  for event in events {
    for at in [10, 20, 195] { heard.push(logged(:reversal, event, at)) }
  }

  owed = [debit(:succeeded), credit(:failed)]
  for first in heard {
    for second in heard {
      for third in heard { expect_agreement(owed + [first, second, third], policy, now) }
    }
  }
}

// The reversal's deadline and its inquiries come before, with and after the other step's.
test "a reversal beside any debit and credit agrees with the model, whichever is due first" {
  var policy = sample_policy()
  policy.reversal.escalate_after = each(2m, 59m, 119m, 180m)
  now = each(0, 2, 3, 5, 20, 60, 61, 121, 200)
  var asked: List<List<Message>> = [[]]
  for step in Step.all {
    for at in [3, 58] { asked.push([logged(step, :inquired, at)]) }
  }

  for first in cases(1, :debit) {
    for second in cases(1, :credit) {
      for start in [-1, 0, 1, 2, 3, 30] {
        for inquiries in asked {
          expect_agreement(first + second + [reversal(:pending, start)] + inquiries, policy, now)
        }
      }
    }
  }
}

// One way to reach each standing, and none at all. Each unknown step is started at two times, so
// that attempts can be due together or in either order.
fn outcomes(attempt: AttemptNumber) -> List<List<Message>> {
  owed = [debit(:succeeded), credit(:failed)]
  var all: List<List<Message>> = [
    [],
    [debit(:failed)],
    [debit(:failed), debit(:succeeded)],
    [debit(:succeeded), credit(:succeeded)],
    owed,
    owed + [reversal(:failed)],
    owed + [reversal(:succeeded)],
  ]
  for at in [0, 1] {
    all.push([debit(:pending, at)])
    all.push([debit(:succeeded, at)])
    all.push(owed + [logged(:reversal, :requested, at)])
  }

  all.map(messages => messages.map(message => Message { ..message, attempt }))
}

// A ranking can be right for every pair and still go round in a circle, which takes three to show.
test "every three attempts agree with the model" {
  policy = sample_policy()
  now = each(0, 1, 2, 60, 121, 900)
  for first in outcomes(1) {
    for second in outcomes(2) {
      for third in outcomes(3) { expect_agreement(first + second + third, policy, now) }
    }
  }
}

test "any three attempts are left out just when the model says" {
  policy = sample_policy()
  now = each(0, 2, 900)
  for first in outcomes(1) {
    for second in outcomes(2) {
      for third in outcomes(3) { expect_same_left_out(first + second + third, policy, now) }
    }
  }
}

// This is worded as the first line would be, if the attempt spoke for its payment. output.tests
// gives those in full.
fn Verdict.also_line(self) -> Text {
  "  " + as_text("also", Assessment {
    standing: @standing,
    action: @call.action,
    attempt: @number,
    follow_up: @call.follow_up,
    attempts: [],
  })
}

fn expect_nothing_hidden(messages: [Message], policy: Policy, now: Int) {
  verdicts = verdicts_on(messages, policy, minute(now), [])
  text = as_text("P", assessed(messages, now, policy: policy))
  open = verdicts.filter(one => one.standing is not :paid | :failed | :reversed)
  for verdict in open {
    expect text.contains("attempt {verdict.number}")
    expect not text.contains("retry") and not text.contains("done")
  }

  lead = lead_of(verdicts)
  others = open.filter(one => one.number != lead.number and one.standing != :conflict)
  expect text.ends_with(others.map(one => one.also_line()).join(""))
  conflicts = verdicts.filter(one => one.standing == :conflict)
  expect text.lines().size == 1 + conflicts.sum(one => one.contradictions.size + 1) + others.size
}

test "the text hides no attempt that's open, for any messages under any table" (
  drawn: List<Drawn>,
  drawn_table: DrawnTable,
  now: Minutes,
) {
  expect_nothing_hidden(drawn.map(one => one.message()), drawn_table.policy(), now)
}

test "the text hides none of any three attempts" {
  policy = sample_policy()
  now = each(0, 2, 121, 900)
  for first in outcomes(1) {
    for second in outcomes(2) {
      for third in outcomes(3) { expect_nothing_hidden(first + second + third, policy, now) }
    }
  }
}

test "shuffling and repeating messages, even with a later time, changes nothing" (
  drawn: List<Drawn>,
  drawn_table: DrawnTable,
  now: Minutes,
  seed: u64,
) {
  messages = drawn.map(one => one.message())

  // A second inquiry at a later time is a new fact, and not a duplicate.
  resent = messages
    .filter(message => message.event != :inquired)
    .map(message => Message { ..message, at: message.at + 7m })
  var rng = random.new(seed), noisy = messages + messages + resent
  rng.shuffle(edit noisy)
  expect assessed(noisy, now, policy: drawn_table.policy())
    == assessed(messages, now, policy: drawn_table.policy())
}

fn allowed_rulings(messages: [Message], policy: Policy) -> List<(AttemptNumber, Ruling)> {
  numbers: List<AttemptNumber> = [1, 2, 3]
  credits = numbers.count(number => story_of(number, messages, policy).knows(:credit, :succeeded))
  var allowed = List<(AttemptNumber, Ruling)>()
  for number in numbers {
    for ruling in story_of(number, messages, policy).allowed_rulings(credits > 1) {
      allowed.push((number, ruling))
    }
  }

  allowed
}

fn expect_same_refusals(messages: [Message], policy: Policy) {
  allowed = allowed_rulings(messages, policy)
  var payment = Payment.of(messages)

  // The second round shows that no ruling in force changes what matches.
  for ruling in every_ruling() + every_ruling() {
    for vote in agreed(ruling, 1) + agreed(ruling, 2) + agreed(ruling, 3) {
      if allowed.has((vote.attempt, ruling)) {
        payment.rule(vote, policy)
      } else {
        expect payment.rule(vote, policy) fails rulings.MatchesNothing { .. }
      }
    }
  }
}

// Each ruling that's allowed gets up to three votes, which may all be one person's.
fn drawn_votes(messages: [Message], policy: Policy, edit rng: random.Rng) -> List<Vote> {
  names = ["ann", "ANN", "bo", "Cy"]
  var votes = List<Vote>()
  for (attempt, ruling) in allowed_rulings(messages, policy) {
    for _ in 0..rng.below(4) {
      votes.push(Vote { attempt, ruling, by: names[rng.below(4)] })
    }
  }

  votes
}

test "any rulings agree with the model, however they're shuffled and repeated" (
  drawn: List<Drawn>,
  drawn_table: DrawnTable,
  now: Minutes,
  seed: u64,
) {
  policy = drawn_table.policy()
  var rng = random.new(seed), messages = drawn.map(one => one.message())

  // Random messages seldom give anything to rule on, so this adds some answers.
  for _ in 0..rng.below(12) {
    step = Step.all[rng.below(3)]
    from = rng.choice(policy.for_step(step).authorities) else panic("a step has an authority")
    messages.push(samples.said(from, step, Status.all[rng.below(2)], 0, 1 + rng.below(3)))
  }

  votes = drawn_votes(messages, policy, edit rng)
  expect_same_refusals(messages, policy)
  expect_agreement(messages, policy, now, votes)
  expect_same_left_out(messages, policy, now, votes)

  var noisy = votes + votes
  rng.shuffle(edit noisy)
  expect assessed(messages.reversed(), now, noisy, policy: policy)
    == assessed(messages, now, votes, policy: policy)
}

test "every set of rulings on an attempt agrees with the model" {
  set_time_limit(120s)
  policy = sample_policy()
  second: List<Message> = each(
    [debit(:failed, attempt: 2)],
    [debit(:pending, attempt: 2)],
    [debit(:succeeded, attempt: 2), credit(:succeeded, attempt: 2)],
  )
  for first in histories(1) {
    messages = first + second
    expect_same_refusals(messages, policy)
    allowed = allowed_rulings(messages, policy).filter(((attempt, _)) => attempt == 1)
    for chosen in 0..1 << allowed.size {
      var votes = List<Vote>()
      for at, (_, ruling) in allowed {
        people = 1 + ((chosen >> at) & 1)
        votes.extend(agreed(ruling)[..people])
      }

      expect_agreement(messages, policy, 100, votes)
    }
  }
}
