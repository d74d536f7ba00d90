import csv
import extra/tui
import server/scenarios {
  HostProcess, becomes_true, read_file, read_file_bytes, run_command, start_command, wait,
  write_file,
}
import ./bilingual { Pair }
import ./samples {
  answered_draft, farrar, gas_works, gwaith_nwy, headings, other_row, place_row, plain_draft,
  reason_row, reviewed, sample_draft, table_files, untranslated_draft, wrong_number_row,
}
import /test/keyboard {
  backspace, end_of_line, escape, facts_key, notices_key, publish_keys, quit, reply_keys, review,
  text_key,
}

// Runs the real main on a simulated machine, where waiting takes no time. The tests of each rule
// use these helpers, and those here are just of starting the form.
// The keys that fill in the facts of `plain_draft`.
pub const plain_facts = "T1\rLove Lane\rBangor\r5/4/2027\r9/4/2027"

pub fn in_office(scene: fn()) {
  scenarios.run(main, autostart: false, () => {
    for (name, contents) in table_files { write_file("tables/{name}", contents) }
    scene()
  })
}

pub fn screen(form: HostProcess) -> Text {
  var pane = tui.Pane.new(80, 24, 0)
  _ = pane.push(form.terminal_output().bytes)
  pane.frame(0).text()
}

// Types the keys, and waits for the screen to show the text.
pub fn press(form: HostProcess, keys: Str, expected: Str) {
  form.type_text(keys)
  expect becomes_true(2s, () => screen(form).contains(expected))
}

pub fn open_form() -> HostProcess {
  form = start_command("closure", has_terminal: true)
  press(form, "", "quit")
  form
}

// Opens the form on a closure that was saved earlier.
pub fn open_closure(saved: Draft) -> HostProcess {
  write_draft(saved)
  open_form()
}

pub fn write_draft(draft: Draft) {
  write_file("closure/draft.json", closure_folder.draft_json(draft))
}

pub fn close_form(form: HostProcess) {
  form.type_text(quit)
  expect form.wait_for_exit(5s) == 0
}

pub fn notices(issue: Int) -> List<Text> {
  ["welsh", "english"].filter_map(language => read_file("closure/issue-{issue}/{language}.txt"))
}

pub fn short_notices(issue: Int) -> List<Text> {
  ["welsh", "english"].filter_map(
    language => read_file("closure/issue-{issue}/short-{language}.txt")
  )
}

pub fn saved_draft() -> Draft {
  wait(1s)
  json.decode_saved<Draft>(read_file("closure/draft.json") else panic("it's been saved"))
}

// The sheet's rows below its headings, once there's been time to save it.
pub fn saved_sheet() -> List<Text> {
  wait(1s)
  text = read_file("closure/for-translator.csv") else panic("there's always a sheet")
  expect text.starts_with("\u{feff}{headings}\r\n")
  csv.rows(text, ',')[1..].map(row => row.join(","))
}

pub const reply_path = "closure/from-translator.csv"

pub fn write_reply(lines: [Text]) {
  write_file(reply_path, "\u{feff}{headings}\r\n{lines.join("\r\n")}\r\n")
}

pub fn take_reply(form: HostProcess, shown: Str, count: Int) {
  press(form, reply_keys, shown)
  press(form, "y", "Took {count} answer")
}

test "the same times are reviewed, and published as they were typed" with scenarios {
  in_office(() => {
    (welsh, english) = ("Dim mynediad rhwng 9am a 5pm.", "No access between 9am and 5pm.")
    form = open_form()
    press(form, plain_facts, "Ready to publish")
    press(form, "{text_key}\t\t{welsh}\t{english}", english)
    expect not screen(form).contains("only the")
    press(form, "{review}y{publish_keys}", "in issue-1")
    expect notices(1) is [cy, en]
      and cy.ends_with("Mynediad: {welsh}\n")
      and en.ends_with("Access: {english}\n")
  })
}

test "a saved review doesn't excuse times that are twelve hours apart" with scenarios {
  in_office(() => {
    var saved = sample_draft()
    saved.access = reviewed("Ar gau tan 9am.", "Closed until 9 p.m.")
    form = open_closure(saved)
    press(form, publish_keys, "only the Welsh has '9am'; only the English has '9 p.m.'")
    close_form(form)
    expect notices(1) == []
    expect read_file("closure/for-translator.txt") is some(list)
      and list.contains("1. Access: only the Welsh has '9am'; only the English has '9 p.m.'")
  })
}

test "a saved review doesn't excuse a night closure beside a day one" with scenarios {
  in_office(() => {
    var saved = sample_draft()
    saved.other = reviewed("Ar gau o 8yh tan 8yb.", "Closed from 8am to 8pm.")
    form = open_closure(saved)
    press(form, publish_keys, "the times are in a different order")
    close_form(form)
    expect notices(1) == []
    expect read_file("closure/for-translator.txt") is some(list)
      and list.contains("1. Other information: the times are in a different order")
  })
}

test "a saved phone with words opens whole, and blocks publication" with scenarios {
  in_office(() => {
    phone = each("01248 123456 (office hours)", "01248 123456 ext 22")
    saved = Draft { ..sample_draft(), phone }
    form = open_closure(saved)
    press(form, "", phone)
    expect screen(form).contains("words belong in Other information")
    press(form, publish_keys, "Before publishing")
    expect screen(form).contains("words belong in Other information")
    close_form(form)
    expect notices(1) == [] and read_file("closure/draft.json") == closure_folder.draft_json(saved)
  })
}

test "a closure's own place is published from its draft" with scenarios {
  in_office(() => {
    var saved = Draft { ..sample_draft(), streets: "Pool Street" }
    saved.own_places["pool street"] = OwnPlace {
      name: Pair { english: "Pool Street", welsh: "Pen y Llyn" },
    }

    press(open_closure(saved), publish_keys, "in issue-1")
    expect notices(1)[0].contains("ar Ben y Llyn ym Mangor")
  })
}

test "a table that's missing or wrong is named" with scenarios {
  in_office(() => {
    expect run_command("closure --tables elsewhere").stderr.contains("elsewhere/mutations.csv")
    write_file("tables/places.csv", "english,welsh\nBala,\n")
    expect run_command("closure") == scenarios.CommandResult {
      exit_code: 1,
      stderr: "notice: \"places.csv\": line 2: a name is blank\n",
    }
  })
}

test "it says so if there's no terminal" with scenarios {
  in_office(() => {
    outcome = run_command("closure")
    expect outcome.exit_code == 1 and outcome.stderr.contains("can't use the terminal")
  })
}

test "a reply is taken, reviewed and published, for this closure alone" with scenarios {
  in_office(() => {
    form = open_form()
    press(form, "T1\rLove Lane, Farrar Road\rBangor\r5/4/2027\r9/4/2027", "Not ready")
    press(form, "{text_key}\t{gas_works}", gas_works)
    sent = ["T1,reason,{gas_works},,{gas_works},,", "{farrar},,,"]
    expect saved_sheet() == sent
    write_reply([reason_row, place_row])
    (reply, places) = (read_file_bytes(reply_path), read_file("tables/places.csv"))

    press(form, reply_keys, "Take the answers")
    form.type_text(escape)
    expect saved_sheet() == sent and saved_draft() == untranslated_draft()
    expect not screen(form).contains("Take the answers")

    press(form, "iy", "Took 2 answers")
    expect saved_sheet() is [only] and only.starts_with("T1,reason,{gas_works},{gwaith_nwy},")
    press(form, "{notices_key}p", "Nothing can be published")
    press(form, "y{text_key}{review}y", "Ready to publish")
    expect saved_sheet() == [] and notices(1) == []
    close_form(form)

    again = open_form()
    press(again, publish_keys, "in issue-1")
    expect notices(1)[0].contains("ar Lôn Cariadon a Ffordd Farrar ym Mangor")
    expect notices(1)[0].contains("Rheswm: {gwaith_nwy}")
    press(again, reply_keys, "nothing to take")
    expect screen(again).count("nothing new") == 2
    press(again, "y{publish_keys}", "Nothing has changed since issue-1")
    expect read_file_bytes(reply_path) == reply and read_file("tables/places.csv") == places

    another = start_command("another", has_terminal: true)
    press(another, "", "quit")
    press(another, "T2\rFarrar Road\r", "'Farrar Road' isn't in the list")
  })
}

test "a passage whose English I've changed is left alone, and the place is taken" with scenarios {
  in_office(() => {
    form = open_closure(untranslated_draft())
    press(form, "{text_key}\t{backspace}{backspace}4.", "number 14.")
    write_reply([reason_row, place_row])
    take_reply(form, "refused: the passage has changed since it was sent", 1)
    expect saved_sheet() == ["T1,reason,Gas works at number 14.,,Gas works at number 14.,,"]
  })
}

test "so is one whose Welsh I've begun, until I clear it again" with scenarios {
  in_office(() => {
    form = open_closure(untranslated_draft())
    press(form, "{text_key}Gwaith", "Gwaith")
    write_reply([reason_row, place_row])
    take_reply(form, "refused: the passage has changed since it was sent", 1)
    expect saved_sheet() == ["T1,reason,{gas_works},Gwaith,{gas_works},Gwaith,"]

    press(form, text_key + backspace.repeat(6), "the Welsh is missing")
    take_reply(form, "1 of 2 rows", 1)
    expect saved_draft().reason.text.welsh == gwaith_nwy
  })
}

test "an answer with the wrong number is taken, and can't be reviewed" with scenarios {
  in_office(() => {
    form = open_closure(untranslated_draft())
    write_reply([wrong_number_row, place_row])
    take_reply(form, "only the Welsh has '21'; only the English has '12'", 2)
    press(form, "{text_key}{review}", "agree first")
    expect saved_sheet() is [only] and only.ends_with("Gwaith nwy ger rhif 21.,")
    expect read_file("closure/for-translator.txt") is some(list) and list.contains("1. Reason")
  })
}

test "a new place is compared in a passage that was reviewed before it came" with scenarios {
  in_office(() => {
    (english, welsh) = ("Access from Farrar Road.", "Mynediad o Heol Farrar.")
    form = open_closure(untranslated_draft())
    press(form, "{text_key}\t\t{welsh}\t{english}{review}y", "● reviewed")
    write_reply([reason_row, place_row])
    take_reply(form, "2 of 2 rows", 2)
    press(form, "{text_key}{review}y{notices_key}p", "Nothing can be published")
    expect screen(form).contains("only the English has 'Farrar Road'")
    expect saved_sheet() == ["T1,access,{english},{welsh},{english},{welsh},"]

    write_reply(["T1,access,{english},{welsh},{english},Mynediad o Ffordd Farrar.,"])
    take_reply(form, "1 of 1 row?", 1)
    press(form, "{text_key}\t\t{review}y{publish_keys}", "in issue-1")
    expect notices(1)[0].contains("Mynediad o Ffordd Farrar.")
  })
}

test "a new place's first letter changes, until it's answered again as fixed" with scenarios {
  in_office(() => {
    form = open_closure(Draft {
      ..sample_draft(),
      reference: "T1",
      streets: "Parker Street",
      town: "Penygroes",
    })

    street = "T1,place,Parker Street,Parker Street,Parker Street,Parker Street,"
    town = "T1,place,Penygroes,Penygroes,Penygroes,Pen-y-groes,"
    write_reply([street, town])
    take_reply(form, "2 of 2 rows", 2)
    press(form, publish_keys, "in issue-1")
    expect notices(1)[0].contains("ar Barker Street ym Mhen-y-groes")

    write_reply(["{street}Yes", town])
    take_reply(form, "1 of 2 rows", 1)
    press(form, publish_keys, "in issue-2")
    expect notices(2)[0].contains("ar Parker Street ym Mhen-y-groes")
  })
}

test "a new place follows the letter tables and the exceptions" with scenarios {
  in_office(() => {
    (streets, names, expected) = each(
      ("Llys Menai", "Menai Court,Llys Menai", "ar Lys Menai ym"),
      ("Tesco Lane", "Tesco Lane,Tesco Lane", "ar Tesco Lane ym"),
    )

    form = open_closure(Draft { ..sample_draft(), reference: "T1", streets })
    write_reply(["T1,place,{streets},{streets},{names},"])
    press(form, "{reply_keys}y{publish_keys}", "in issue-1")
    expect notices(1)[0].contains(expected)
  })
}

test "a new place is suggested at once, and I'm asked if it shares a name" with scenarios {
  in_office(() => {
    form = open_closure(untranslated_draft())
    write_reply(["{farrar},Farrar Road,Ffordd Deiniol,"])
    take_reply(form, "1 of 1 row?", 1)
    press(form, "{facts_key}\t, farr", "Farrar Road / Ffordd Deiniol")
    press(
      form,
      backspace.repeat(4) + "Ffordd Deiniol\t",
      "could be 'Deiniol Road / Ffordd Deiniol' or",
    )
  })
}

test "a bad row is refused with its reason, and the other row is still taken" with scenarios {
  in_office(() => {
    (bad, good, reason) = each<(List<Text>, Text, Text)>(
      ([reason_row.replace("T1", "T2")], place_row, "its reference isn't this closure's"),
      ([reason_row.replace("reason", "phone")], place_row, "its item isn't"),
      (["T1,reason,{gas_works},,,{gwaith_nwy},"], place_row, "the English answer is blank"),
      ([reason_row, reason_row], place_row, "another row is for the same passage"),
      (["{farrar},Sackville Road,Ffordd Sackville,"], reason_row, "neither answer is the name"),
      (
        ["{farrar},Farrar Road,Ffordd Farrar 2,"],
        reason_row,
        "'Farrar Road' and 'Ffordd Farrar 2'",
      ),
      (
        ["{farrar},Farrar Road,\"Ffordd Farrar, Bangor\","],
        reason_row,
        "a name can't have a comma",
      ),
      (["{place_row}maybe"], reason_row, "fixed has to be yes or blank"),
      (["T1,place,Love Lane,Love Lane,Love Lane,Lôn Serch,"], reason_row, "the tables list that"),
      ([place_row.replace("Farrar", "Sackville")], reason_row, "the facts don't give that name"),
    )

    form = open_closure(untranslated_draft())
    write_reply(bad + [good])
    take_reply(form, "refused: {reason}", 1)
    saved = saved_draft()
    if good == place_row {
      expect saved.own_places.size == 1 and saved.reason == untranslated_draft().reason
    } else {
      expect saved.own_places.is_empty() and saved.reason.text.welsh == gwaith_nwy
    }
  })
}

test "a passage of two lines comes back from another spreadsheet with no CR" with scenarios {
  in_office(() => {
    (english, welsh) =
      ("Gas works, \"phase 2\".\nExpect delays.", "Gwaith nwy, \"cam 2\".\nDisgwyliwch oedi.")
    var given = untranslated_draft()
    given.reason.write(:english, english)
    form = open_closure(given)
    (en, cy) = (english.replace("\"", "\"\""), welsh.replace("\"", "\"\""))
    write_file(
      reply_path,
      """
        fixed,welsh,english,sent_welsh,sent_english,item,reference,notes
        ,"{cy}","{en}",,"{en}",reason,T1,Done

        ,Ffordd Farrar,Farrar Road,Farrar Road,Farrar Road,place,T1,

        """.replace("\n", "\r\n"),
    )
    take_reply(form, "2 of 2 rows", 2)
    press(form, "{text_key}{review}y{publish_keys}", "in issue-1")
    expect notices(1)[0].ends_with("Rheswm: {welsh}\n")
    expect notices(1)[1].ends_with("Reason: {english}\n")
    expect not notices(1).any(notice => notice.has('\r'))
  })
}

test "a reply that can't be read changes nothing, and the form stays open" with scenarios {
  in_office(() => {
    start = "{headings}\n{reason_row}\n"
    (reply, reason) = each<(List<u8>?, Text)>(
      (none, "isn't in the closure's folder"),
      (concat([start, "{farrar},Farrar Road,L", [0xf4], "n Farrar,\n"]), "isn't in UTF-8"),
      (concat([start, "{farrar},Farrar Road,\"Ffordd,\n"]), "isn't CSV: a quote isn't closed"),
      (concat([start.replace("sent_welsh", "sent")]), "has no heading 'sent_welsh'"),
    )

    form = open_closure(untranslated_draft())
    if reply is some(contents) { write_file(reply_path, contents) }
    press(form, reply_keys, "from-translator.csv {reason}")
    form.type_text("y")
    expect saved_draft() == untranslated_draft()
    close_form(form)
  })
}

test "y takes the rows that were shown, even if the reply has changed since" with scenarios {
  in_office(() => {
    form = open_closure(untranslated_draft())
    write_reply([reason_row, place_row])
    press(form, reply_keys, "2 of 2 rows")
    write_reply([place_row.replace("Ffordd", "Heol"), other_row])
    expect saved_draft() == untranslated_draft()
    press(form, "y", "Took 2 answers")
    expect saved_draft() == answered_draft()
  })
}

test "after any crash, every good row is kept or none is" with scenarios {
  set_time_limit(120s)
  in_office(() => {
    form = open_closure(untranslated_draft())
    write_reply([reason_row, "T2,other,,,No buses.,Dim bysiau.,", place_row])
    press(form, reply_keys, "2 of 3 rows")
    simulate(() => {
      form.type_text("y")
      wait(1s)
    })

    form.signal(:kill)
    _ = form.wait_for_exit(5s)
    kept = saved_draft()
    expect kept == untranslated_draft() or kept == answered_draft()

    // The sheet catches up when the closure is opened again, and the reply can still be taken.
    again = open_form()
    expect saved_sheet().size == if kept == answered_draft() { 1 } else { 2 }
    press(again, "{reply_keys}y", "Took")
    expect saved_draft() == answered_draft()
  })
}

fn twice_named_town() -> Draft {
  Draft { ..plain_draft(), town: "Penygroes", diversions: "Pen-y-groes" }
}

fn town_row(sent: Str, answer: Str) -> Text { "T1,place,{sent},{sent},Penygroes,{answer}" }

fn town_rows(answer: Str) -> List<Text> {
  ["Penygroes", "Pen-y-groes"].map(sent => town_row(sent, answer))
}

fn expect_corrected_town(form: HostProcess) {
  press(form, publish_keys, "in issue-1")
  expect notices(1)[0].contains("ym Mhen-y-groes")
    and short_notices(1)[0].contains("ym Mhen-y-groes")
  close_form(form)

  again = open_form()
  press(again, publish_keys, "Nothing has changed since issue-1")
  press(again, reply_keys, "nothing to take")
  expect screen(again).contains("nothing new") and not screen(again).contains("refused")
}

test "either of a place's rows corrects its capitals or fixed" with scenarios {
  in_office(() => {
    form = open_closure(twice_named_town())
    write_reply(town_rows(each("Pen-y-groes,yes", "pen-y-groes,")))
    take_reply(form, "2 of 2 rows", 2)
    write_reply([each(town_rows("Pen-y-groes,"))])
    take_reply(form, "1 of 1 row?", 1)
    expect_corrected_town(form)
  })
}

test "a correction reaches the notices, though the place's other row is refused" with scenarios {
  in_office(() => {
    form = open_closure(twice_named_town())
    write_reply(town_rows("Pen-y-groes,yes"))
    take_reply(form, "2 of 2 rows", 2)
    press(
      form,
      "{facts_key}{"\t".repeat(7)}{end_of_line}{backspace.repeat(11)}Penygroes",
      "Ready to publish",
    )
    expect saved_draft().diversions == "Penygroes"
    write_reply(town_rows("Pen-y-groes,"))
    take_reply(form, "refused: the facts don't give that name", 1)
    expect_corrected_town(form)
  })
}

test "a saved draft that has a slip beside its correction is mended by that row" with scenarios {
  in_office(() => {
    corrected = each("Penygroes", "Pen-y-groes")
    var saved = twice_named_town()
    for sent in ["Penygroes", "Pen-y-groes"] {
      name = Pair { english: "Penygroes", welsh: "Pen-y-groes" }
      saved.own_places[sent.lower_ascii()] = OwnPlace { name, is_fixed: sent != corrected }
    }

    form = open_closure(saved)
    write_reply([town_row(corrected, "Pen-y-groes,")])
    press(form, reply_keys, "1 of 1 row?")
    expect screen(form).cut_text("After:").0.contains("fixed")
    press(form, "y", "Took 1 answer")
    expect_corrected_town(form)
  })
}
