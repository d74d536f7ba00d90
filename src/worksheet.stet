// The CSV sheet that goes to the translator.
import csv
import ./bilingual { Pair }

pub type Column = reference | item | sent_english | sent_welsh | english | welsh | fixed

// The item of a place's row. A passage's is the name of its topic.
pub const place_item = "place"

pub data Row { reference: Text, item: Text, sent: Pair, answer: Pair = Pair {}, fixed: Text = "" }

fn Row.cell(self, column: Column) -> edit Text {
  match column {
    :reference => @reference
    :item => @item
    :sent_english => @sent.english
    :sent_welsh => @sent.welsh
    :english => @answer.english
    :welsh => @answer.welsh
    :fixed => @fixed
  }
}

// Without this, a spreadsheet may not take the file for UTF-8.
const byte_order_mark = "\u{feff}"

// Wording that a spreadsheet would run as a formula, such as "- No parking", gets a ' before it.
pub fn write(rows: [Row]) -> Text {
  var writer = csv.Writer.for_people(',')
  writer.write_row(Column.all.map(column => "{column.name}"))
  for row in rows { writer.write_row(Column.all.map(column => row.cell(column))) }
  byte_order_mark + writer.take_text()
}
