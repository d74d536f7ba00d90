// The tables that come with the program, for other tests to use.
import ./tables { Sheet, Tables }

pub const table_files = embed "../tables/"

pub fn sheets() -> Map<Sheet, Text> {
  Map.of(Sheet.all, sheet => {
    file = table_files.first_where(((name, _)) => name == sheet.file_name())
      else panic("every sheet has a sample")
    (sheet, file.1.utf8_lossy())
  })
}

// Reads the sample tables, with more rows at the end of one sheet.
pub fn tables_with(sheet: Sheet, rows: Str) -> Tables {
  var files = sheets()
  files.get_or_insert(sheet, "").add(rows)
  tables.parse(files)
}

pub fn sample_tables() -> Tables { tables.parse(sheets()) }
