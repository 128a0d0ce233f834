// What people can decide about an attempt, and who has decided it.
import ./attempts { Contradiction }
import ./ids { Identifier }
import ./messages { Answer, AttemptNumber, Participant, Status, Step }

// A disputed step isn't among these, since only one of its answers can really have happened.
pub table Trouble        | contradiction: Contradiction? {
  paid_twice             | :paid_twice
  credited_and_reversed  | :credited_and_reversed
  credited_without_debit | :credited_without_debit
  reversed_without_debit | :reversed_without_debit
  reversal_failed        | none
}

pub type Ruling =
  | overrule(Participant, Step, Answer)  // That authority's answer was wrong.
  | close(Trouble)                       // It really happened, and was put right by hand.

Ruling is Shown {
  fn text(self) -> Text {
    match self {
      :overrule(from, step, answer) => "overrule {from} {step} {answer}"
      :close(trouble) => "close {trouble}"
    }
  }
}

pub fn parse_ruling(text: Str) -> Ruling? {
  match text.words().list() {
    ["overrule", from, step, status] => {
      answer = try Answer.of(try Status.from_name(status))
      :overrule(try Participant.from_name(from), try Step.from_name(step), answer)
    }
    ["close", trouble] => :close(try Trouble.from_name(trouble))
    else => none
  }
}

pub type Person = Identifier

// One person makes a ruling on one of a payment's attempts. The case of `by` doesn't matter.
pub data Vote { attempt: AttemptNumber, ruling: Ruling, by: Person }

// The ruling is about something that the messages don't show.
pub data MatchesNothing { attempt: AttemptNumber, ruling: Ruling }

MatchesNothing is Shown {
  fn text(self) -> Text {
    "\"{@ruling}\" matches nothing in the messages about attempt {@attempt}"
  }
}

pub data RulingSummary {
  attempt: AttemptNumber,
  ruling: Ruling,
  by: List<Text>,  // In lower case, and sorted.
  is_in_force: Bool,
}

// Who has made each ruling on one payment.
pub type Votes { names: Map<(AttemptNumber, Ruling), Set<Text>> = Map() }

pub fn Votes.new() -> Votes { Votes {} }

pub spec fn Votes.has(self, attempt: AttemptNumber, ruling: Ruling, name: Text) -> Bool {
  @names.get((attempt, ruling)) is some(names) and names.has(name)
}

// A vote counts for its own ruling, attempt and person, and none is ever dropped.
pub spec fn Votes.is_after(self, earlier: Votes, vote: Vote) -> Bool {
  every attempt: AttemptNumber {
    every ruling: Ruling {
      every name: Text {
        @has(attempt, ruling, name)
          == (earlier.has(attempt, ruling, name)
            or attempt == vote.attempt and ruling == vote.ruling and name == vote.by.lower_ascii())
      }
    }
  }
}

pub fn Votes.add(edit self, vote: Vote) {
  claim @is_after(old self, vote)

  @names.get_or_insert((vote.attempt, vote.ruling), Set()).add(vote.by.lower_ascii())
}

// A ruling moves money, so it takes two people.
pub fn Votes.is_in_force(self, attempt: AttemptNumber, ruling: Ruling) -> Bool {
  claim result == any one: Text {
    any other: Text {
      one != other and @has(attempt, ruling, one) and @has(attempt, ruling, other)
    }
  }

  names = @names.get((attempt, ruling)) else return false
  prove if names.size >= 2 {
    names.keys()[0] != names.keys()[1]
      and @has(attempt, ruling, names.keys()[0])
      and @has(attempt, ruling, names.keys()[1])
  }

  names.size >= 2
}

// Lists the distinct rulings by attempt, and then alphabetically.
pub fn Votes.summaries(self) -> List<RulingSummary> {
  var summaries = List<RulingSummary>()
  for (attempt, ruling), names in @names {
    by = names.keys().sorted()
    summaries.push(RulingSummary {
      attempt,
      ruling,
      by,
      is_in_force: @is_in_force(attempt, ruling),
    })
  }

  summaries.sort_by(summary => (summary.attempt, summary.ruling.text()))
  summaries
}
