import csv
import server/scenarios { read_file, wait, write_file }
import ./main { close_form, in_office, open_form }
import ./samples {
  headings, plain_draft, reviewed, sample_draft, sample_tables, tables_with, untranslated_draft,
}

test "the list has stale passages, missing ones and new places, each just once" {
  var draft = Draft { ..sample_draft(), streets: "Pool Street", diversions: "Pool Street, Bala" }
  draft.reason.write(:english, "Gas works.\nThey take 3 days.")
  draft.other.write(:welsh, "Ffoniwch 101.")
  expect list(draft, sample_tables()) == """
    For the translator: road closure 2027/014

    1. Reason: the Welsh is stale, as the English was edited.
       Welsh:       Gwaith nwy.
       English:     Gas works.
                    They take 3 days.
       English was: Gas works.
       Note:        only the English has '3'

    2. Other information: the English is missing.
       Welsh:       Ffoniwch 101.

    3. Place name: add 'Pool Street' to places.csv, in both languages.

    """
}

test "a passage's note gives the order of its times along with any other difference" {
  var draft = sample_draft()
  draft.other.write(:welsh, "Bws 5, 8yh-8yb.")
  draft.other.write(:english, "Buses, 8am-8pm.")
  expect list(draft, sample_tables()).ends_with(
    "the times are in a different order, or aren't given as often; only the Welsh has '5'\n"
  )
}

test "a template whose languages disagree is on the list" {
  expect list(sample_draft(), tables_with(:templates, "Act,Act 1984,Deddf 1948"))
    .contains("1. Act: only the Welsh has '1948'; only the English has '1984'.")
}

test "what an officer can mend isn't on the list" {
  expect list(Draft { streets: "Church Street", start_date: "soon" }, sample_tables())
    == "For the translator: road closure\n\nNothing needs a translator.\n"
}

// The sheet's lines, after its byte order mark and headings.
fn sheet(draft: Draft, tables: Tables = sample_tables()) -> List<Text> {
  written = worksheet.write(rows(draft, tables))
  expect written.starts_with("\u{feff}{headings}\r\n")
  written.lines()[1..].map(line => "{line}")
}

test "the sheet has a row for each passage that's waiting, and then for each new place" {
  expect sheet(untranslated_draft()) == [
    "T1,reason,Gas works at number 12.,,Gas works at number 12.,,",
    "T1,place,Farrar Road,Farrar Road,,,",
  ]

  expect sheet(sample_draft()) == []
}

test "a reviewed passage is on the sheet if its languages differ, even beside a stale one" {
  var draft = Draft { ..sample_draft(), other: reviewed("Rhif 21.", "Number 12.") }
  other = "2027/014,other,Number 12.,Rhif 21.,Number 12.,Rhif 21.,"
  expect sheet(draft) == [other]

  draft.reason.write(:welsh, "Nwy.")
  var files = samples.sheets()
  files[:templates] = "name,english,welsh\nBoth,\{reason} \{other},\{reason} \{other}\n"
  expect sheet(draft, tables.parse(files))
    == ["2027/014,reason,Gas works.,Nwy.,Gas works.,Nwy.,", other]
}

test "a new place has one row, however often and in whatever capitals it's typed" {
  draft = Draft {
    ..sample_draft(),
    streets: "Pool Street, Church Street",
    town: "Nefyn",
    diversions: "Bala, pool  street\nLôn Isaf",
  }

  expect rows(draft, sample_tables()).map(row => row.sent)
    == ["Pool Street", "Nefyn", "Lôn Isaf"].map(name => Pair.same(name))
}

test "a new place is on the list in each of its spellings, and on the sheet in the first" {
  draft = Draft { ..plain_draft(), streets: "Farrar Road", diversions: "farrar road" }
  expect list(draft, sample_tables()) == """
    For the translator: road closure T1

    1. Place name: add 'Farrar Road' to places.csv, in both languages.

    2. Place name: add 'farrar road' to places.csv, in both languages.

    """
  expect sheet(draft) == ["T1,place,Farrar Road,Farrar Road,,,"]
}

test "a template's own difference has no row, as no answer could mend it" {
  expect sheet(sample_draft(), tables_with(:templates, "Act,1984: \{reason},1948: \{reason}")) == []
}

test "a spreadsheet won't take a passage for a formula" {
  var draft = sample_draft()
  draft.access.write(:english, "- No parking")
  expect csv.rows(sheet(draft)[0], ',')[0][2] == "'- No parking"
}

test "the translator's list follows the draft and the tables" with scenarios {
  in_office(() => {
    first = open_form()
    first.type_text("T1\rPool Street")
    close_form(first)
    expect read_file("closure/for-translator.txt") is some(list) and list.contains("'Pool Street'")

    write_file("tables/places.csv", "english,welsh\nPool Street,Stryd y Llyn\n")
    close_form(open_form())
    expect read_file("closure/for-translator.txt") is some(later)
      and later.contains("Nothing needs")
  })
}

test "the translator's sheet follows the draft" with scenarios {
  in_office(() => {
    form = open_form()
    form.type_text("T1\rPool Street")
    wait(1s)
    expect read_file("closure/for-translator.csv")
      == "\u{feff}{headings}\r\nT1,place,Pool Street,Pool Street,,,\r\n"
  })
}
