// These go through the reader, since what matters is which files it refuses, and with which error.
import ./input {
  Entry, messages_error, policy_error, read_messages, read_policy, read_rulings, row_in_header,
  rulings_error, table_text, with_header,
}
import ./samples { logged, messages_header, rulings_header, sample_policy }

const rulings_text = """
  payment,attempt,ruling,by
  P12,12,overrule settlement credit succeeded,op12
  P345,105,close paid_twice,op1
  """

test "damaged text is read or refused, without a panic" (position: u16, byte: u8?) {
  sample = each(
    table_text,
    with_header("P1,1,network,debit,failed,2027-01-07T10:00:00+05:30\n"),
    rulings_text,
  )
  var damaged = copy sample.bytes
  index = Int(position) % damaged.size
  if byte is some(new_byte) { damaged[index] = new_byte } else { damaged.truncate(index) }
  _ = policy_error(damaged.utf8_lossy())
  _ = messages_error(damaged.utf8_lossy())
  _ = rulings_error(damaged.utf8_lossy())
}

// A reader that carried on past any of these would lose the report that the payee was credited.
test "a report can't be swallowed by a second column, a lost line end or an open quote" {
  failed = "P1,1,sending_bank,debit,failed,2027-01-07T10:00:00Z"
  credited = "P1,1,settlement,credit,succeeded,2027-01-07T10:00:00Z"
  expect messages_error("{messages_header}, status\n{failed},succeeded\n")
    == "line 1: two columns have the same name"
  expect messages_error(with_header("{failed},{credited}\n"))
    == "line 2: a row has a different number of cells than the header"
  expect messages_error("{messages_header},note\n{failed},\"late\n{credited},\n")
    == "line 2: a quote isn't closed"
}

// What an export may put in a free-text column, whether or not it knows how to quote.
table Note     | text: Str      | is_valid: Bool {
  empty        | ""             | true
  plain        | "UPI CR"       | true
  quoted_empty | `""`           | true
  quoted_comma | `"ACME, PUNE"` | true
  doubled      | `"""32"", TV"` | true
  opening      | `"ACME TV`     | false
  closing      | `SCREEN 32"`   | false
  inner        | `32" TV`       | false
  lone         | `"`            | false
}

// Writes a header and some rows, with a note in each. Either all are read, or the file is refused.
fn expect_every_row(notes: [Note], column: Size, line_end: Str) {
  var text = "", written = List<Entry>()
  for at, note in notes {
    line = if at == 0 { messages_header } else { "P{at},1,us,debit,requested,1970-01-01T00:00:00Z" }
    var cells = line.split(',').list()
    cells.insert(column, note.text)
    text.add(cells.join(",") + line_end)
    if at > 0 {
      written.push(Entry { payment: "P{at}", message: logged(:debit, :requested) })
    }
  }

  entries = read_messages(text) catch _ {
    expect notes.any(note => not note.is_valid)
    return
  }

  expect entries == written
}

test "no row of an accepted file is passed over, whatever its notes hold" (
  heading: Note,
  notes: List<Note>,
) {
  expect_every_row([heading] + notes, each(0, 3, 6), each("\n", "\r\n"))
}

// A long list of notes is nearly always refused, so this tries all the short ones.
test "no row is passed over between any two notes" {
  column: Size = each(0, 3, 6)
  line_end = each("\n", "\r\n")
  for first in Note.all {
    for last in Note.all {
      expect_every_row([first, :plain, last, :plain], column, line_end)
      expect_every_row([:plain, first, :plain, last], column, line_end)
    }
  }
}

const line_break = "a cell holds a line break, or a quote is stray"

test "a line break in any cell of either file is refused, at the line where its row starts" {
  row = "P1,1,us,debit,requested,1970-01-01T00:00:00Z\n"
  is_table = each(true, false)
  lines = (if is_table { table_text } else { with_header(row + row) }).lines()
  inside = each("\n", "\r\n", "\r", "\"\"\n\nx")
  (start, blank_lines) = each(("", 0), ("\u{feff}", 0), ("\n\r\n", 2))
  for broken_row in 0..lines.size {
    for broken_column in 0..=lines[0].count(",") + 1 {
      var text = copy start
      for at, line in lines {
        var cells = "{line},note".split(',').map(cell => copy cell)
        if at == broken_row { cells[broken_column] = "\"{cells[broken_column]}{inside}\"" }
        text.add(cells.join(",") + "\n")
      }

      error = if is_table { policy_error(text) } else { messages_error(text) }
      expect error == "line {blank_lines + broken_row + 1}: {line_break}"
    }
  }
}

test "a line break is named even if it leaves its row misshapen" {
  row = "P1,1,us,debit,requested,1970-01-01T00:00:00Z"
  later_notes = each(`32",x`, `32" TV,x`, `"ACME, PUNE",x`)
  expect messages_error("{messages_header},a,b\n{row},x,\"ACME\n{row},{later_notes}\n")
    == "line 2: {line_break}"
}

test "quotes in the middle of cells don't pass for a line break" {
  row = "P1,1,us,debit,requested,1970-01-01T00:00:00Z,32\" TV\n"
  expect messages_error("{messages_header},note\n{row}{row}")
    == "line 2: {csv.ErrorKind.bare_quote.message()}"
}

// Each column takes a turn at being first, since a lost line end spoils the cell that follows it.
// Bit n of `lost` says that line n has lost its end.
fn with_lost_line_ends(lines: [Text], first_column: Size, lost: Int) -> Text {
  var text = ""
  for at, line in lines {
    var cells = line.split(',').list()
    cells.swap(0, first_column)
    text.add(cells.join(","))
    if ((lost >> at) & 1) == 0 { text.add("\n") }
  }

  text
}

test "no message or ruling is passed over, whichever line ends are lost" {
  is_rulings = each(false, true)
  (heading, row) = if is_rulings {
    (rulings_header, "close paid_twice,op#")
  } else {
    (messages_header, "us,debit,requested,2027-01-07T10:00:0#Z")
  }

  // Rows that share no value can't be given away by two columns with the same name.
  other = row
    .replace("paid_twice", "reversal_failed")
    .replace("us,debit,requested", "network,credit,pending")
  (names, notes) = each(("", ""), (",note", ",n#"), (",", ","), (",a,b", ",n#,n#"))
  row_count = each(1..=5)
  var lines: List<Text> = [heading + names]
  for number in 1..=row_count {
    cells = if number == 1 { row } else { other[..] }
    lines.push("P#,#,{cells}{notes}".replace("#", "{number}"))
  }

  for first_column in 0..=lines[0].count(",") {
    for lost in 0..1 << lines.size {
      text = with_lost_line_ends(lines, first_column, lost)
      rows_read = (if is_rulings {
        read_rulings(text).size
      } else {
        read_messages(text).size
      }) catch _ {
        expect lost != 0
        continue
      }

      expect rows_read == row_count
    }
  }
}

test "a file with no rows is refused just if a name could be an attempt, a time or a ruling" {
  (names, expected) = each(
    (",1", row_in_header),
    (`, 2027 ,note`, row_in_header),
    (`,"2027-01-07T10:00:00+05:30"`, row_in_header),
    (",close  paid_twice", row_in_header),
    ("P1,1", row_in_header),
    (",1,1", row_in_header),
    (",note,0,-1,1.5,2027-01-07,close,succeeded,P1", "accepted"),
  )
  end = each("", "\n", "\r\n\n")
  expect messages_error(messages_header + names + end) == expected
  expect rulings_error(rulings_header + names + end) == expected
}

test "a file that has rows may name an extra column by a number, a time or a ruling" {
  names = each(",1", ",1,2,3,4,5,6,7", ",1,2027-01-07T10:00:00Z,close paid_twice")
  cells = ",".repeat(names.count(","))
  message = "P1,1,us,debit,requested,2027-01-07T10:00:00Z"
  expect read_messages("{messages_header}{names}\n{message}{cells}\n").size == 1
  expect read_rulings("{rulings_header}{names}\nP1,1,close paid_twice,op1{cells}\n").size == 1
}

test "a row in the header is refused even if the later rows are as wide" {
  joined = "{messages_header},noteP4,1,settlement,credit,succeeded,2027-01-07T10:05:00Z,ok\n"
  row = "P4,1,sending_bank,debit,failed,2027-01-07T10:00:00Z,late"
  expect messages_error("{joined}{row}{each(row, ",,,,,,")}\n") == row_in_header
}

// Writes the same rows with the chosen column last, since that's the one in which a cut can hide.
fn with_last_column(text: Str, column: Size, line_end: Str) -> Text {
  var moved = ""
  for line in text.lines() {
    var cells = line.split(',').list()
    cells.swap(column, cells.size - 1)
    moved.add(cells.join(",") + line_end)
  }

  moved
}

test "messages that are cut anywhere are refused, or give only rows that were written" {
  rows = "P12,12,sending_bank,debit,failed,2027-01-07T10:00:00.25+05:30\n"
    + "P345,105,us,reversal,requested,2027-01-07T10:00:00Z\n"
  written = read_messages(with_header(rows))
  text = with_last_column(with_header(rows), each(0..6), each("\n", "\r\n"))
  expect read_messages(text) == written
  for size in 0..text.size {
    entries = read_messages(text[..size]) catch _ { continue }
    expect entries == written[..entries.size]
  }
}

test "a table that's cut anywhere is refused, or is the one that was written" {
  whole = table_text.replace("sending_bank,3m,15m,3h", "sending_bank settlement,3m30s,15ms,3h 30m")
  written = read_policy(whole)
  text = with_last_column(whole, each(0..5), each("\n", "\r\n"))
  expect read_policy(text) == written
  for size in 0..text.size {
    policy = read_policy(text[..size]) catch _ { continue }
    expect policy == written
  }
}

test "a table that stops in any delay is cut short, whatever is left of it" {
  (column, name) = each((2, "inquire_after"), (3, "inquire_every"), (4, "escalate_after"))
  (start, _) = with_last_column(table_text, column, each("\n", "\r\n", "\n\n")).cut_last(',')
  expect policy_error("{start},{each("", "1", "1h", "1h ", "1h3", "1h30m")}")
    .ends_with(": {name} may be cut short, since the row has no line end")
}

test "no line end is needed after a table's step, or an extra column with a delay's name" {
  expect read_policy(with_last_column(table_text, 0, "\n").trim()) == sample_policy()

  row = "P1,1,us,debit,requested,1970-01-01T00:00:00Z"
  expect messages_error("{messages_header},escalate_after\n{row},1h") == "accepted"
}

fn cut_short_in(column: Str, line: Int) -> Text {
  "line {line}: {column} may be cut short, since the row has no line end"
}

test "an extra column counts as cut short if it's called payment, attempt, authorities or at" {
  column = each("payment", "attempt", "at")
  wider = table_text.trim().replace("after\n", "after,{column}\n").replace("h\n", "h,\n")
  expect policy_error("{wider},+05") == cut_short_in(column, 4)

  message = "P1,1,us,debit,requested,1970-01-01T00:00:00Z"
  expect messages_error("{messages_header},authorities\n{message},x")
    == cut_short_in("authorities", 2)

  ruled = "{rulings_header},at\nP1,1,close paid_twice,op1,10:00"
  expect rulings_error("{ruled}+05") == cut_short_in("at", 2)
  expect rulings_error("{ruled}+05:30") == "accepted"
}

test "a cut delay is reported in its turn among the row's bad values" {
  cut = with_last_column(table_text, 3, "\n").trim()
  expect policy_error(cut.replace("3m", "soon")).starts_with("line 4: inquire_after is")
  expect policy_error(cut.replace("3h", "soon")) == cut_short_in("inquire_every", 4)
}

// Otherwise op12, cut to op1, could pass for a second person.
test "rulings that are cut anywhere are refused, or give only rows that were written" {
  written = read_rulings("{rulings_text}\n")
  text = with_last_column(rulings_text, each(0..4), each("\n", "\r\n"))
  expect read_rulings(text) == written
  for size in 0..text.size {
    entries = read_rulings(text[..size]) catch _ { continue }
    expect entries == written[..entries.size]
  }
}

test "messages need no line end after an extra column called by" {
  expect messages_error("{messages_header},by\nP1,1,us,debit,requested,1970-01-01T00:00:00Z,op1")
    == "accepted"
}

test "the last row needs no line end if it ends in a whole time or an extra column" {
  row = "P1,1,us,debit,requested,1970-01-01T{each("00:00:00Z", "05:30:00+05:30")}"
  expect read_messages(each(with_header(row), "{messages_header},note\n{row},sent"))
    == [Entry { payment: "P1", message: logged(:debit, :requested) }]
}
