// Reads a timetable's rows from CSV.
part of timetable

Row is csv.Csv

// A cell or a heading runs over the end of this line, which is counted from 1.
pub data BrokenRow { line: Int }

BrokenRow is Shown {
  fn text(self) -> Text {
    "a quote isn't closed, on line {@line} (a row has to be one line, so write out any ditto marks)"
  }
}

// Two columns have this heading, which is one of those that are read.
pub data RepeatedColumn { name: Text, line: Int }

RepeatedColumn is Shown {
  fn text(self) -> Text { "{@name}: two columns have the same name, on line {@line}" }
}

// Reads CSV with the columns date, dawn and sunset, and ignores any others.
pub fn Timetable.read(text: Str, clock: WallClock) -> Timetable {
  if text.lines().find_where(line => ends_in_quotes(line)) is some(at) {
    fail BrokenRow { line: at + 1 }
  }

  refuse_repeated_columns(text)
  options = csv.Options {
    // Otherwise any repeated heading is refused, even the "jamaat" that a mosque prints after each
    // prayer. No heading that's read can be repeated by now, so its first column is its only one.
    header_rules: csv.HeaderRules { duplicate_names: :first },

    // A long cell in an ignored column is no reason to refuse a timetable. The usual limit of 1 MiB
    // wouldn't protect anything here, since the whole text is in memory already.
    max_row_bytes: system.no_limit,
  }

  rows = csv.decode_with<Row>(text, options, records: csv.RecordOptions { trim_cells: true })
  Timetable.new(rows, clock)
}

// CSV would take all that's between two ditto marks as one cell, and so join two dates' rows. A CR
// by itself counts as a line break too, since an editor may show it as one.
fn ends_in_quotes(line: Str) -> Bool {
  _ = csv.rows(line.cut('\r').0, ',') catch e { return e.kind == :unclosed_quote }
  false
}

// The columns that are ignored may share a heading.
fn refuse_repeated_columns(text: Str) {
  var header = csv.reader(text, ',')
  if not header.next() { return }
  for name in csv.column_names<Row>() {
    if header.row.count(heading => heading.trim() == name) > 1 {
      fail RepeatedColumn { name, line: header.line }
    }
  }
}
