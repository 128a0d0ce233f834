// Reads the table of authorities, the messages and the rulings from CSV.
//
// One bad row refuses the whole text. Skipping it could hide the one report that money moved.
import csv
import time
import ./damage { CutCell, Layout }
import ./ids { PaymentId }
import ./messages { AttemptNumber, Event, Message, Participant, Status, Step, parse_attempt }
import ./policy { Authorities, Delay, Policy, StepPolicy }
import ./rulings { Person, Ruling, Trouble, Vote, parse_ruling }

pub data InvalidInput { line: Int?, reason: Text }

InvalidInput is Shown {
  fn text(self) -> Text {
    if @line is some(line) { "line {line}: {@reason}" } else { @reason }
  }
}

pub data Entry { payment: PaymentId, message: Message }

// The line is kept for the error, in case the ruling turns out to match nothing.
pub data RulingEntry { payment: PaymentId, vote: Vote, line: Int }

// These count even where they're only extra columns.
const cuttable_in_any_file: List<Text> = ["payment", "attempt", "authorities", "at"]

const delay_columns: List<Text> = ["inquire_after", "inquire_every", "escalate_after"]

const policy_layout = Layout {
  columns: ["step", "authorities"] + delay_columns,
  telltales: [],  // A table that has lost a row is refused anyway, since each step needs one.
  cuttable: cuttable_in_any_file + delay_columns,
}

const messages_layout = Layout {
  columns: ["payment", "attempt", "from", "step", "status", "at"],
  telltales: [:attempt, :at],
  cuttable: cuttable_in_any_file,
}

const rulings_layout = Layout {
  columns: ["payment", "attempt", "ruling", "by"],
  telltales: [:attempt, :ruling],
  cuttable: cuttable_in_any_file + ["by"],
}

pub fn read_policy(text: Str) -> Policy {
  var steps = Map<Step, StepPolicy>()
  each_row(text, policy_layout, row => {
    step = row.step()
    if steps.has(step) { fail row.invalid("step", "a step that has no row yet") }
    steps[step] = StepPolicy {
      authorities: row.authorities(),
      inquire_after: row.delay("inquire_after"),
      inquire_every: row.delay("inquire_every"),
      escalate_after: row.delay("escalate_after"),
    }
  })

  Policy {
    debit: required_step(steps, :debit),
    credit: required_step(steps, :credit),
    reversal: required_step(steps, :reversal),
  }
}

fn required_step(steps: Map<Step, StepPolicy>, step: Step) -> StepPolicy {
  steps.get(step) else fail InvalidInput { line: none, reason: "there's no row for the {step}" }
}

pub fn read_messages(text: Str) -> List<Entry> {
  var entries = List<Entry>()
  each_row(text, messages_layout, row => {
    payment = row.payment()
    message = Message {
      attempt: row.attempt(),
      step: row.step(),
      event: row.event(),
      at: row.time(),
    }

    entries.push(Entry { payment, message })
  })

  entries
}

pub fn read_rulings(text: Str) -> List<RulingEntry> {
  var entries = List<RulingEntry>()
  each_row(text, rulings_layout, row => {
    payment = row.payment()
    vote = Vote { attempt: row.attempt(), ruling: row.ruling(), by: row.person() }
    entries.push(RulingEntry { payment, vote, line: row.reader.line })
  })

  entries
}

type Row { reader: read csv.Reader, cut: CutCell? }

fn each_row(text: Str, layout: Layout, handle: fn(Row) fails InvalidInput) {
  if damage.first_row_with_line_break(text) is some(line) {
    fail InvalidInput { line, reason: "a cell holds a line break, or a quote is stray" }
  }

  if damage.has_row_in_header(text, layout) {
    reason = "there's a row in the header, so a line end or the header itself is missing"
    fail InvalidInput { line: none, reason }
  }

  {
    var reader = csv.named_reader(text, ',')
    reader.rename_columns(name => name.trim())

    // This comes before the rows, or any lone line would pass for an empty file.
    if layout.columns.first_where(column => not reader.names.has(column)) is some(column) {
      fail InvalidInput { line: none, reason: "the header has no column called {column}" }
    }

    last_cell = damage.cut_cell(text, reader.names.last(), layout)
    while reader.next() {
      cut = if last_cell?.line == reader.line { last_cell } else { none }
      handle(Row { reader, cut })
      if cut is some(cell) { fail cut_short(cell) }
    }
  } catch csv.ParseError(e) {
    fail InvalidInput { line: e.line, reason: "{e.kind.message()}" }
  }
}

fn cut_short(cell: CutCell) -> InvalidInput {
  reason = "{cell.column} may be cut short, since the row has no line end"
  InvalidInput { line: cell.line, reason }
}

fn Row.cell(self, column: Str) -> Str {
  (@reader.get(column) else panic("the header was checked")).trim()
}

fn Row.invalid(self, column: Str, expected: Str) -> InvalidInput {
  InvalidInput {
    line: @reader.line,
    reason: "{column} is \"{@cell(column)}\", but should be {expected}",
  }
}

fn Row.step(self) -> Step {
  Step.from_name(@cell("step")) else fail @invalid("step", "debit, credit or reversal")
}

const participant_names = "sending_bank, network, receiving_bank or settlement"

fn Row.authorities(self) -> Authorities {
  expected = "one or more of {participant_names}, with spaces between"
  var authorities = List<Participant>()
  for name in @cell("authorities").words() {
    authorities.push_unique(Participant.from_name(name) else fail @invalid("authorities", expected))
  }

  if authorities.is_empty() { fail @invalid("authorities", expected) }
  authorities
}

fn Row.delay(self, column: Str) -> Delay {
  // This comes first, so that 1h30m gets the same error whether it's cut to 1h or to 1h3.
  if @cut is some(cell) and cell.column == column { fail cut_short(cell) }

  if time.parse_duration(@cell(column)) is some(delay) and delay > 0s { return delay }
  fail @invalid(column, "a time above zero, such as 90s, 15m or 24h")
}

fn Row.payment(self) -> PaymentId {
  PaymentId.of(@cell("payment"))
    else fail @invalid("payment", "an id made of ASCII letters, digits or punctuation")
}

fn Row.attempt(self) -> AttemptNumber {
  parse_attempt(@cell("attempt")) else fail @invalid("attempt", "a whole number from 1 up")
}

fn Row.event(self) -> Event {
  if @cell("from") == "us" {
    return match @cell("status") {
      "requested" => :requested
      "inquired" => :inquired
      else => fail @invalid("status", "requested or inquired, in a row from us")
    }
  }

  from = Participant.from_name(@cell("from")) else fail @invalid("from", "us, {participant_names}")
  status = Status.from_name(@cell("status"))
    else fail @invalid("status", "succeeded, failed, pending, timeout or not_found")
  :reported(from, status)
}

fn Row.time(self) -> Moment {
  time.parse(@cell("at")) else fail @invalid("at", "a time such as 2027-01-07T10:00:00+05:30")
}

fn Row.ruling(self) -> Ruling {
  parse_ruling(@cell("ruling")) else {
    troubles = Trouble.all.map(trouble => trouble.name).join(", ")
    fail @invalid(
      "ruling",
      "overrule with a participant, a step and succeeded or failed, or close with one of {troubles}",
    )
  }
}

fn Row.person(self) -> Person {
  Person.of(@cell("by"))
    else fail @invalid("by", "a name made of ASCII letters, digits or punctuation")
}
