// Finds the damage that a file can suffer and still pass for CSV: rows that stray quotes have
// swallowed, a row that's joined to the header, and a last cell that's cut short.
import csv
import time
import ./messages { parse_attempt }
import ./rulings { parse_ruling }

// The columns that one kind of file needs, and those in which to look for damage. If it has no
// telltales, its header isn't searched for a row.
pub data Layout {
  columns: List<Text>,
  telltales: List<Telltale>,  // Their values give away a row in the header.
  cuttable: List<Text>,       // Part of one of their values could pass for a whole one.
}

pub type Telltale = attempt | at | ruling

fn Telltale.accepts(self, text: Str) -> Bool {
  match self {
    :attempt => parse_attempt(text) is not none
    :at => time.parse(text) is not none
    :ruling => parse_ruling(text) is not none
  }
}

// Two stray quotes make one valid cell of all the rows between them, so no cell may span lines.
// Returns the line on which the first such row starts. This goes by the text, and not by the
// reader's cells, since such a row is often too misshapen for the reader to return.
pub fn first_row_with_line_break(text: Str) -> Int? {
  var rest = text.trim_prefix("\u{feff}")
  loop {
    // The reader refuses a quote that's never closed, or that opens in the middle of a cell.
    (before, some(opened)) = rest.cut('"') else return none
    (quoted, some(after)) = opened.cut('"') else return none
    if before.bytes.last() is some(byte) and byte is not ',' | '\n' { return none }

    if quoted.has('\n') or quoted.has('\r') {
      return 1 + text[..text.size - opened.size].count("\n")
    }

    rest = after
  }
}

// A row that's appended to a header with no line end passes for the names of extra columns. This
// reads the header as a plain row, since those names may repeat, or have spoiled one that's needed.
pub fn has_row_in_header(text: Str, layout: Layout) -> Bool {
  if layout.telltales.is_empty() { return false }

  var reader = csv.reader(text, ',')
  _ = reader.next() catch _ { return false }  // `input.each_row` reports text that isn't CSV.
  names = reader.row.map(name => copy name.trim())
  has_rows = reader.next() catch _ { return false }
  if has_rows { return splits_into_rows(names, layout) }
  names.any(name => Telltale.all.any(column => column.accepts(name)))
}

// Later rows are too short for such a header, unless they've been joined or padded too. Then one
// odd name isn't enough. The names have to split into a narrower header and whole rows, each of
// which shares its first cell with the end of the line before. With a width of 5:
//
//     names    payment,attempt,ruling,by,noteP4,1,close paid_twice,op1,ok
//     header   payment,attempt,ruling,by,noteP4
//     row                                noteP4,1,close paid_twice,op1,ok
fn splits_into_rows(names: [Text], layout: Layout) -> Bool {
  narrowest = layout.columns.size + 1  // The name that's spoiled has to be an extra column's.
  widest = (names.size + 1) / 2        // That leaves just one row.
  for width in narrowest..=widest {
    if (names.size - width) % (width - 1) != 0 { continue }
    header = names[..width]
    first_row = names[width - 1..][..width]
    if layout.telltales.all(column => column.lines_up(header, first_row)) { return true }
  }

  false
}

// Whether the row has a valid value in this column. Its spoiled first cell always passes.
fn Telltale.lines_up(self, header: [Text], row: [Text]) -> Bool {
  header.find(@name) is some(at) and (at == 0 or @accepts(row[at]))
}

pub data CutCell { line: Int, column: Text }

// Returns the file's last cell, if it has no line end and may be only part of what was written, as
// P1 may be of P12, or 1h of 1h30m.
pub fn cut_cell(text: Str, last_column: Str?, layout: Layout) -> CutCell? {
  if text.ends_with("\n") { return none }
  column = try layout.cuttable.first_where(name => name == last_column)

  // Part of a time is valid only if it stops in its zone, as +05 does in +05:30.
  if column == "at" and text.last_bytes(3).bytes is not ['+' | '-', _, _] { return none }
  CutCell { line: 1 + text.count("\n"), column }
}
