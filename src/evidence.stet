// What has been heard about one step of one attempt.
//
// Evidence keeps only which things were said, the earliest time, when the step began and the latest
// inquiry. None of those depends on the order of the messages or on how often one was repeated.
import ./messages { Answer, Event, Participant, Status }

// What the authorities on a step have established.
pub type Finding = unknown | succeeded | failed | disputed

// A disputed step has both answers, and either of them may be the true one.
pub fn Finding.says_succeeded(self) -> Bool { self is :succeeded | :disputed }

pub fn Finding.says_failed(self) -> Bool { self is :failed | :disputed }

// The statuses that one participant has reported, indexed by Status.
type Statuses = [Bool; 5]

pub type Evidence {
  reports: [Statuses; 4] = [[false; 5]; 4],     // Indexed by Participant.
  overruled: [[Bool; 2]; 4] = [[false; 2]; 4],  // Indexed by Participant, and then by Answer.
  pub readonly was_requested: Bool = false,
  pub readonly first_heard: Moment? = none,
  pub readonly began_at: Moment? = none,  // The earliest message that shows the step was tried.
  pub readonly last_inquiry: Moment? = none,
}

pub fn Evidence.new() -> Evidence {
  claim every from: Participant {
    every status: Status { not result.has_report(from, status) }
  }

  Evidence {}
}

pub fn Evidence.has_report(self, from: Participant, status: Status) -> Bool {
  @reports[Int(from)][Int(status)]
}

pub fn Evidence.is_overruled(self, from: Participant, answer: Answer) -> Bool {
  @overruled[Int(from)][Int(answer)]
}

// Whether this answer was given, and hasn't been overruled.
pub fn Evidence.stands(self, from: Participant, answer: Answer) -> Bool {
  @has_report(from, answer) and not @is_overruled(from, answer)
}

// The report is kept, since as hearsay it's still a sign that the step was tried.
internal fn Evidence.overrule(edit self, from: Participant, answer: Answer) {
  @overruled[Int(from)][Int(answer)] = true
}

pub fn Evidence.before_rulings(self) -> Evidence { Evidence { ..self, overruled: [[false; 2]; 4] } }

pub proof fn is_its_messages_and_rulings(a: Evidence, b: Evidence) {
  require a.before_rulings() == b.before_rulings()
  require every from in Participant.all {
    a.is_overruled(from, :succeeded) == b.is_overruled(from, :succeeded)
      and a.is_overruled(from, :failed) == b.is_overruled(from, :failed)
  }

  claim a == b
}

pub fn Evidence.record(edit self, event: Event, at: Moment) {
  // A message adds its own report and no other, and no report is ever dropped.
  claim every from: Participant {
    every status: Status {
      @has_report(from, status)
        == ((old self).has_report(from, status) or event == :reported(from, status))
    }
  }

  claim @was_requested == (old @was_requested or event == :requested)

  // No later message can restart the clock.
  claim @first_heard == min(old @first_heard else at, at)

  @first_heard = min(@first_heard else at, at)
  if event is not :inquired | :reported(_, :not_found) { @began_at = min(@began_at else at, at) }
  match event {
    :reported(from, status) => @reports[Int(from)][Int(status)] = true
    :requested => @was_requested = true
    :inquired => @last_inquiry = max(@last_inquiry else at, at)
  }
}

// A claim can't call a method that edits, so this records the event in a copy.
pub fn Evidence.after(self, event: Event, at: Moment) -> Evidence {
  var evidence = self
  evidence.record(event, at)
  evidence
}

pub fn Evidence.finding(self, authorities: [Participant]) -> Finding {
  // Only an authority's definite answer counts, and neither answer outranks the other.
  claim (result is :succeeded | :disputed) == any from in authorities { @stands(from, :succeeded) }
  claim (result is :failed | :disputed) == any from in authorities { @stands(from, :failed) }

  has_succeeded = authorities.any(from => @stands(from, :succeeded))
  has_failed = authorities.any(from => @stands(from, :failed))
  match (has_succeeded, has_failed) {
    (false, false) => :unknown
    (true, false) => :succeeded
    (false, true) => :failed
    (true, true) => :disputed
  }
}

// Whether anyone at all, authoritative or not, has given a sign that this step may move money.
pub fn Evidence.may_have_moved(self) -> Bool {
  claim result
    == (@was_requested or any from: Participant {
      @has_report(from, :succeeded) or @has_report(from, :pending) or @has_report(from, :timeout)
    })

  @was_requested or @anyone_said(:succeeded) or @anyone_said(:pending) or @anyone_said(:timeout)
}

// Whether there's any sign that the step was tried, even without success.
pub fn Evidence.has_begun(self) -> Bool {
  claim result == (@may_have_moved() or any from: Participant { @has_report(from, :failed) })

  @may_have_moved() or @anyone_said(:failed)
}

fn Evidence.anyone_said(self, status: Status) -> Bool {
  Participant.all.any(from => @has_report(from, status))
}
