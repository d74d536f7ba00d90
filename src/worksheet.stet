// The CSV sheet that goes to the translator, and comes back with the answers in it.
import csv
import ./bilingual { Pair, is_blank }

pub type Column = reference | item | sent_english | sent_welsh | english | welsh | fixed

// The item of a place's row. A passage's is the name of its topic.
pub const place_item = "place"

pub data Row { reference: Text, item: Text, sent: Pair, answer: Pair = Pair {}, fixed: Text = "" }

fn Row.cell(self, column: Column) -> edit Text {
  match column {
    :reference => @reference
    :item => @item
    :sent_english => @sent.english
    :sent_welsh => @sent.welsh
    :english => @answer.english
    :welsh => @answer.welsh
    :fixed => @fixed
  }
}

// Without this, a spreadsheet may not take the file for UTF-8.
const byte_order_mark = "\u{feff}"

// Wording that a spreadsheet would run as a formula, such as "- No parking", gets a ' before it.
pub fn write(rows: [Row]) -> Text {
  var writer = csv.Writer.for_people(',')
  writer.write_row(Column.all.map(column => "{column.name}"))
  for row in rows { writer.write_row(Column.all.map(column => row.cell(column))) }
  byte_order_mark + writer.take_text()
}

pub type BadReply =
  | missing
  | unreadable(Text)
  | not_utf8
  | not_csv(Text)
  | no_heading(Column)
  | heading_twice(Column)

// The kind of line ending never counts as a difference, so each one becomes LF.
pub fn with_plain_lines(text: Str) -> Text { text.replace("\r\n", "\n").replace("\r", "\n") }

pub fn read(reply: [u8]) -> List<Row> {
  text = with_plain_lines(reply.utf8() else fail BadReply.not_utf8)
  var reader = csv.reader(text, ',')
  headings: List<Text> = if next_row(edit reader) { reader.row } else { [] }
  positions = Column.all.map(column => (column, position(column, headings)))
  var rows = List<Row>()
  while next_row(edit reader) {
    // This is often the only sign that an answer was split at a comma, or was cut short.
    if reader.row.size != headings.size {
      fail BadReply.not_csv("a row doesn't have one cell for each heading, on line {reader.line}")
    }

    var row = Row { reference: "", item: "", sent: Pair {} }
    for (column, at) in positions { row.cell(column) = csv.unescape_formula(reader.row[at]) }
    if not Column.all.all(column => is_blank(row.cell(column))) { rows.push(row) }
  }

  rows
}

// Moves on to the next row that isn't blank, and returns whether there is one.
fn next_row(edit reader: csv.Reader) -> Bool {
  while reader.next() catch e { fail BadReply.not_csv("{e}") } {
    if not reader.row.all(cell => is_blank(cell)) { return true }
  }

  false
}

fn position(column: Column, headings: [Text]) -> Size {
  at = headings.find_where(heading => heading.trim() == column.name)
    else fail BadReply.no_heading(column)
  if headings[at + 1..].any(heading => heading.trim() == column.name) {
    fail BadReply.heading_twice(column)
  }

  at
}

pub fn BadReply.describe(self) -> Text {
  match self {
    :missing => "isn't in the closure's folder"
    :unreadable(reason) => "can't be read: {reason}"
    :not_utf8 => "isn't in UTF-8, so it needs to be saved again as CSV UTF-8"
    :not_csv(reason) => "isn't CSV: {reason}"
    :no_heading(column) => "has no heading '{column.name}'"
    :heading_twice(column) => "has the heading '{column.name}' twice"
  }
}
