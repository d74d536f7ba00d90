// The tables that come with the program, and some closures and replies, for other tests to use.
import time { Date }
import ./bilingual { Pair }
import ./draft { Draft }
import ./passage { Passage }
import ./places { OwnPlace }
import ./tables { Sheet, Tables }

pub const table_files = embed "../tables/"

pub fn sheets() -> Map<Sheet, Text> {
  Map.of(Sheet.all, sheet => {
    file = table_files.first_where(((name, _)) => name == sheet.file_name())
      else panic("every sheet has a sample")
    (sheet, file.1.utf8_lossy())
  })
}

// Reads the sample tables, with more rows at the end of one sheet.
pub fn tables_with(sheet: Sheet, rows: Str) -> Tables {
  var files = sheets()
  files.get_or_insert(sheet, "").add(rows)
  tables.parse(files)
}

pub fn sample_tables() -> Tables { tables.parse(sheets()) }

pub fn reviewed(welsh: Str, english: Str) -> Passage {
  var written = Passage.new()
  written.write(:welsh, welsh)
  written.write(:english, english)
  expect written.review()
  written
}

// Any day that a closure may have, counted from 1/1/1900 to 31/12/2099.
pub type Day = Int where 0 <= it <= 73_048

pub fn date_of(day: Day) -> Date {
  Date.of(1900, 1, 1)?.plus_days(day) else panic("that's a date")
}

// A closure with just the facts that are required.
pub fn plain_draft() -> Draft {
  Draft {
    reference: "T1",
    streets: "Love Lane",
    town: "Bangor",
    start_date: "5/4/2027",
    end_date: "9/4/2027",
  }
}

pub fn sample_draft() -> Draft {
  Draft {
    reference: "2027/014",
    streets: "Love Lane, High Street, Mill Close",
    town: "Bangor",
    start_date: "5/4/2027",
    end_date: "9/4/2027",
    start_time: "9:30",
    end_time: "15:30",
    diversions: "Deiniol Road, the A5\nCollege Road, Allt Garth",
    phone: "01632 960123",
    reason: reviewed("Gwaith nwy.", "Gas works."),
  }
}

pub const gas_works = "Gas works at number 12."
pub const gwaith_nwy = "Gwaith nwy ger rhif 12."

// A closure with a street that isn't listed, and a reason in English alone.
pub fn untranslated_draft() -> Draft {
  var draft = Draft { ..plain_draft(), streets: "Love Lane, Farrar Road" }
  draft.reason.write(:english, gas_works)
  draft
}

// The lines of a reply for that closure. `farrar` is a place's row as far as its answer.
pub const headings = "reference,item,sent_english,sent_welsh,english,welsh,fixed"
pub const reason_row = "T1,reason,{gas_works},,{gas_works},{gwaith_nwy},"
pub const wrong_number_row = "T1,reason,{gas_works},,{gas_works},Gwaith nwy ger rhif 21.,"
pub const other_row = "T1,other,,,No buses.,Dim bysiau.,"
pub const farrar = "T1,place,Farrar Road,Farrar Road"
pub const place_row = "{farrar},Farrar Road,Ffordd Farrar,"

pub fn farrar_road(is_fixed: Bool = false) -> OwnPlace {
  OwnPlace { name: Pair { english: "Farrar Road", welsh: "Ffordd Farrar" }, is_fixed }
}

// That closure, once `reason_row` and `place_row` have been taken.
pub fn answered_draft() -> Draft {
  var answered = untranslated_draft()
  answered.reason.write(:welsh, gwaith_nwy)
  answered.own_places["farrar road"] = farrar_road()
  answered
}

pub const welsh_dates = "o ddydd Llun 5 Ebrill 2027 tan ddydd Gwener 9 Ebrill 2027."
pub const english_dates = "from Monday 5 April 2027 to Friday 9 April 2027."

// The short notices of `plain_draft`, as they are in their files.
pub const plain_short_notices: List<Text> = [
  "Cau ffordd T1: Lôn Cariadon ym Mangor, {welsh_dates}\n",
  "Road closure T1: Love Lane in Bangor, {english_dates}\n",
]
