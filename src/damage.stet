// Finds the damage that a file can suffer and still pass for CSV: rows that stray quotes have
// swallowed, a row that's joined to the header, and a last cell that's cut short.
import csv
import time
import ./messages { parse_attempt }
import ./rulings { parse_ruling }

// Two stray quotes make one valid cell of all the rows between them, so no cell may span lines.
// Returns the line on which the first such row starts. This goes by the text, and not by the
// reader's cells, since such a row is often too misshapen for the reader to return.
pub fn first_row_with_line_break(text: Str) -> Int? {
  var rest = text.trim_prefix("\u{feff}")
  loop {
    // The reader refuses a quote that's never closed, or that opens in the middle of a cell.
    (before, some(opened)) = rest.cut('"') else return none
    (quoted, some(after)) = opened.cut('"') else return none
    if before.bytes.last() is some(byte) and byte is not ',' | '\n' { return none }

    if quoted.has('\n') or quoted.has('\r') {
      return 1 + text[..text.size - opened.size].count("\n")
    }

    rest = after
  }
}

// A row that's appended to a header with no line end passes for the names of extra columns. This
// reads the header as a plain row, since those names may repeat, or have spoiled one that's needed.
pub fn has_row_in_header(text: Str, columns: [Text]) -> Bool {
  var reader = csv.reader(text, ',')
  _ = reader.next() catch _ { return false }  // The reader reports text that isn't CSV.
  names = reader.row.map(name => copy name.trim())
  has_rows = reader.next() catch _ { return false }
  if has_rows { return lines_up_as_row(names, columns) }
  names.any(name => Telltale.all.any(column => column.accepts(name)))
}

// The columns whose values give a row away.
type Telltale = attempt | at | ruling

fn Telltale.accepts(self, text: Str) -> Bool {
  match self {
    :attempt => parse_attempt(text) is not none
    :at => time.parse(text) is not none
    :ruling => parse_ruling(text) is not none
  }
}

// Later rows are too short for such a header, unless they've been joined or padded too. Then one
// odd name isn't enough, and each value has to be where the header's own row would have it.
fn lines_up_as_row(names: [Text], columns: [Text]) -> Bool {
  telltales = Telltale.all.filter(column => columns.has(column.name))

  // Each row adds all of its cells but the first, which is lost in the name before it.
  for added in columns.size..=(names.size - 1) / 2 {
    if (names.size - 1) % added != 0 { continue }
    is_row = telltales.all(
      column => names[..=added].find(column.name) is some(at)
        and (at == 0 or column.accepts(names[at + added]))
    )
    if is_row { return true }
  }

  false
}

// Part of a file's last cell can pass for a whole one, as P1 can for P12, or +05 for +05:30.
// `Row.delay` checks its own.
pub fn may_be_cut_short(text: Str, last_column: Str, columns: [Text]) -> Bool {
  if text.ends_with("\n") { return false }
  match last_column {
    "payment" | "attempt" | "authorities" => true
    "by" => columns.has("by")  // In the other files, it's an extra column.
    "at" => text.last_bytes(3).bytes is ['+' | '-', _, _]
    else => false
  }
}
