// The translator's reply as a whole. passage_answers.tests and place_answers.tests have each kind
// of row.
import extra/term_ui as ui
import server/scenarios { read_file, read_file_bytes, start_command, wait, write_file }
import ./app { App }
import ./main {
  close_form, in_office, notices, open_closure, open_form, press, reply_path, saved_draft,
  saved_sheet, screen, take_reply, write_reply,
}
import ./samples {
  answered_draft, farrar, gas_works, gwaith_nwy, headings, other_row, place_row, reason_row,
  sample_tables, untranslated_draft, wrong_number_row,
}
import ./view { Form, shows_in_order }
import /test/keyboard {
  down, escape, every_key, notices_key, publish_keys, reply_keys, review, text_key,
}

pub fn reply(lines: [Text], draft: Draft = untranslated_draft()) -> Preview {
  preview(worksheet.read("{headings}\n{lines.join("\n")}"), draft, sample_tables())
}

// Why a row is refused. It has to change nothing, and leave a good row to be taken.
pub fn refusal(line: Str) -> Refusal? {
  taken = reply([line, other_row])
  [:refused(why), :new_wording(:other, _)] = taken.verdicts else return none
  expect taken.after == reply([other_row]).after
  why
}

test refusal {
  "T2,reason,{gas_works},,{gas_works},{gwaith_nwy},"     => :other_closure
  ",reason,{gas_works},,{gas_works},{gwaith_nwy},"       => :other_closure
  "T2,other,,,Buses.,Bysiau.,"                           => :other_closure
  "T1,phone,,,1,1,"                                      => :unknown_item
  "T1,reason,{gas_works},,,{gwaith_nwy},"                => :blank(:english)
  "T1,reason,{gas_works},,{gas_works},\u{200b} ,"        => :blank(:welsh)
  "T1,reason,{gas_works},,{gas_works},rhif \u{202e}21,"  => :control_character(:welsh)
  "T1,reason,{gas_works},,\x1b{gas_works},{gwaith_nwy}," => :control_character(:english)
  "T1,reason,{gas_works},,{gas_works},Nwy\t12,"          => none
}

test "a bad row is refused with its reason, and the other row is still taken" with scenarios {
  in_office(() => {
    (bad, good, reason) = each<(List<Text>, Text, Text)>(
      ([reason_row.replace("T1", "T2")], place_row, "its reference isn't this closure's"),
      ([reason_row.replace("reason", "phone")], place_row, "its item isn't"),
      (["T1,reason,{gas_works},,,{gwaith_nwy},"], place_row, "the English answer is blank"),
      ([reason_row, reason_row], place_row, "another row is for the same passage"),
      (["{farrar},Sackville Road,Ffordd Sackville,"], reason_row, "neither answer is the name"),
      (
        ["{farrar},Farrar Road,Ffordd Farrar 2,"],
        reason_row,
        "'Farrar Road' and 'Ffordd Farrar 2'",
      ),
      (
        ["{farrar},Farrar Road,\"Ffordd Farrar, Bangor\","],
        reason_row,
        "a name can't have a comma",
      ),
      (["{place_row}maybe"], reason_row, "fixed has to be yes or blank"),
      (["T1,place,Love Lane,Love Lane,Love Lane,Lôn Serch,"], reason_row, "the tables list that"),
      ([place_row.replace("Farrar", "Sackville")], reason_row, "the facts don't give that name"),
    )

    form = open_closure(untranslated_draft())
    write_reply(bad + [good])
    take_reply(form, "refused: {reason}", 1)
    saved = saved_draft()
    if good == place_row {
      expect saved.own_places.size == 1 and saved.reason == untranslated_draft().reason
    } else {
      expect saved.own_places.is_empty() and saved.reason.text.welsh == gwaith_nwy
    }
  })
}

test "a reply that can't be read changes nothing, and the form stays open" with scenarios {
  in_office(() => {
    start = "{headings}\n{reason_row}\n"
    (reply, reason) = each<(List<u8>?, Text)>(
      (none, "isn't in the closure's folder"),
      (concat([start, "{farrar},Farrar Road,L", [0xf4], "n Farrar,\n"]), "isn't in UTF-8"),
      (concat([start, "{farrar},Farrar Road,\"Ffordd,\n"]), "isn't CSV: a quote isn't closed"),
      (concat([start.replace("sent_welsh", "sent")]), "has no heading 'sent_welsh'"),
    )

    form = open_closure(untranslated_draft())
    if reply is some(contents) { write_file(reply_path, contents) }
    press(form, reply_keys, "from-translator.csv {reason}")
    form.type_text("y")
    expect saved_draft() == untranslated_draft()
    close_form(form)
  })
}

test "a reply is taken, reviewed and published, for this closure alone" with scenarios {
  in_office(() => {
    form = open_form()
    press(form, "T1\rLove Lane, Farrar Road\rBangor\r5/4/2027\r9/4/2027", "Not ready")
    press(form, "{text_key}\t{gas_works}", gas_works)
    sent = ["T1,reason,{gas_works},,{gas_works},,", "{farrar},,,"]
    expect saved_sheet() == sent
    write_reply([reason_row, place_row])
    (reply, places) = (read_file_bytes(reply_path), read_file("tables/places.csv"))

    press(form, reply_keys, "Take the answers")
    form.type_text(escape)
    expect saved_sheet() == sent and saved_draft() == untranslated_draft()
    expect not screen(form).contains("Take the answers")

    press(form, "iy", "Took 2 answers")
    expect saved_sheet() is [only] and only.starts_with("T1,reason,{gas_works},{gwaith_nwy},")
    press(form, "{notices_key}p", "Nothing can be published")
    press(form, "y{text_key}{review}y", "Ready to publish")
    expect saved_sheet() == [] and notices(1) == []
    close_form(form)

    again = open_form()
    press(again, publish_keys, "in issue-1")
    expect notices(1)[0].contains("ar Lôn Cariadon a Ffordd Farrar ym Mangor")
    expect notices(1)[0].contains("Rheswm: {gwaith_nwy}")
    press(again, reply_keys, "nothing to take")
    expect screen(again).count("nothing new") == 2
    press(again, "y{publish_keys}", "Nothing has changed since issue-1")
    expect read_file_bytes(reply_path) == reply and read_file("tables/places.csv") == places

    another = start_command("another", has_terminal: true)
    press(another, "", "quit")
    press(another, "T2\rFarrar Road\r", "'Farrar Road' isn't in the list")
  })
}

fn Form.start_with_reply(edit self, lines: [Text]) {
  @app = App { draft: untranslated_draft(), page: :to_do }
  @session = ui.Session.new((80, 24))
  @reply = "{headings}\n{lines.join("\n")}"
}

test "each good row is shown before and after, with any difference" {
  var form = Form {}
  form.start_with_reply([wrong_number_row, place_row])
  expect shows_in_order(form.press("i"), [
    "1. Reason",
    "Before:",
    "Gas works at number 12.",
    "After:",
    "Gwaith nwy ger rhif 21.",
    "Gas works at number 12.",
    "only the Welsh has '21'; only the English has '12'",
    "2. Place: Farrar Road",
    "Before: not listed",
    "After:",
    "Ffordd Farrar",
    "Farrar Road",
  ])

  expect form.press("y").contains("Took 2 answers.")
  form.reply = form.reply.replace("Ffordd Farrar,", "Heol Farrar,yes") + "\nT1,phone,,,1,1,"
  expect shows_in_order(form.press("i"), [
    "1. Reason",
    "nothing new",
    "Before:",
    "Ffordd Farrar",
    "After:",
    "Heol Farrar",
    "fixed",
    "3. 'phone'",
    "refused: its item isn't",
    "1 of 3 rows",
  ])
}

test "every line of a long reply can be scrolled to, and the question stays in view" {
  lines = List.filled_by(40, number => "Llinell {number}.")
  refused = List.filled_by(20, number => "T2,place,Street {number}.,,,,")
  var form = Form {}
  form.start_with_reply(["T1,other,,,Lines.,\"{lines.join("\n")}\","] + refused)
  var seen = form.press("i")
  for _ in 0..150 {
    screen = form.press(down)
    expect screen.contains("1 of 21 rows?")
    seen.add(screen)
  }

  expect lines.all(line => seen.contains(line))
  expect every number in 0..20 { seen.contains("Place: Street {number}.") }
}

test "a reply with no rows has nothing to take" {
  var form = Form {}
  form.start_with_reply([])
  expect form.press("i").contains("There's nothing to take.")
  expect form.press("y").contains("Took 0 answers.") and form.app.draft == untranslated_draft()
}

test "only y takes the answers, and no key reaches the form behind them" {
  var form = Form {}
  for key in every_key() {
    form.start_with_reply([wrong_number_row, place_row])
    expect form.press("i").contains("Take the answers in 2 of 2 rows?")
    screen = form.press(key)
    expect (form.app.draft == untranslated_draft()) == (key != "y") and form.app.page is :to_do
    expect form.app.draft.reason.needs_translator()
    if key is "y" | "n" or key == escape { expect not screen.contains("Take the answers") }
  }
}

test "y takes the rows that were shown, even if the reply has changed since" with scenarios {
  in_office(() => {
    form = open_closure(untranslated_draft())
    write_reply([reason_row, place_row])
    press(form, reply_keys, "2 of 2 rows")
    write_reply([place_row.replace("Ffordd", "Heol"), other_row])
    expect saved_draft() == untranslated_draft()
    press(form, "y", "Took 2 answers")
    expect saved_draft() == answered_draft()
  })
}

test "after any crash, every good row is kept or none is" with scenarios {
  set_time_limit(120s)
  in_office(() => {
    form = open_closure(untranslated_draft())
    write_reply([reason_row, "T2,other,,,No buses.,Dim bysiau.,", place_row])
    press(form, reply_keys, "2 of 3 rows")
    simulate(() => {
      form.type_text("y")
      wait(1s)
    })

    form.signal(:kill)
    _ = form.wait_for_exit(5s)
    kept = saved_draft()
    expect kept == untranslated_draft() or kept == answered_draft()

    // The sheet catches up when the closure is opened again, and the reply can still be taken.
    again = open_form()
    expect saved_sheet().size == if kept == answered_draft() { 1 } else { 2 }
    press(again, "{reply_keys}y", "Took")
    expect saved_draft() == answered_draft()
  })
}
