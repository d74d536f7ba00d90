// Which of the translator's rows for places are taken, and how a later one corrects an earlier one.
import io
import server/scenarios { HostProcess, start_command, write_file }
import ./answers { Refusal, refusal, reply }
import ./bilingual { Pair }
import ./draft { Draft, Fact }
import ./main {
  close_form, in_office, notices, open_closure, open_form, press, saved_draft, saved_sheet, screen,
  short_notices, take_reply, write_reply,
}
import ./places { OwnPlace }
import ./samples {
  farrar, farrar_road, headings, place_row, plain_draft, reason_row, sample_draft, sample_tables,
  table_files, untranslated_draft,
}
import ./worksheet
import /test/keyboard {
  backspace, end_of_line, facts_key, notices_key, publish_keys, reply_keys, review, text_key,
}

test "a place is refused for each thing that can be wrong with it" {
  (line, why) = each<(Text, Refusal)>(
    ("{farrar},,,", :blank(:welsh)),
    ("{farrar},Farrar Road,Ffordd \u{202e}Farrar,", :control_character(:welsh)),
    ("{farrar},Sackville Road,Ffordd Sackville,", :neither_name),
    (
      "{farrar},Farrar Road,Ffordd Farrar 2,",
      :bad_name("'Farrar Road' and 'Ffordd Farrar 2' have different numbers"),
    ),
    (
      "{farrar},Farrar Road,\"Ffordd Farrar, Bangor\",",
      :bad_name("a name can't have a comma or a control character"),
    ),
    ("{place_row}maybe", :bad_fixed),
    ("{place_row}no", :bad_fixed),
    ("T1,place,Farrar Road,Heol Farrar,Farrar Road,Heol Farrar,", :sent_two_names),
    ("T1,place,Love Lane,Love Lane,Love Lane,Lôn Serch,", :listed_already),
    ("T1,place,Sackville Road,Sackville Road,Sackville Road,Ffordd Sackville,", :not_in_facts),
    ("T1,place,Farrar,Farrar,Farrar,Farrar,", :not_in_facts),
  )

  expect refusal(line) == why
}

test "a place can be in any of the facts, in either language and any capitals" {
  typed = each("farrar  ROAD", "Ffordd Far\u{ad}rar")
  var draft = Draft { reference: "T1" }
  draft.fact(each(Fact.streets, :town, :diversions)) = " {typed}"
  line = "T1,place,{typed},{typed}, Farrar  Road ,Ffordd Far\u{200b}rar, "
  expect reply([line], draft).after.own_places.values() == [farrar_road()]
}

test "a name that the tables list twice can't be answered" {
  draft = Draft { reference: "T1", diversions: "Bala\nMold, Church Street" }
  expect reply(["T1,place,Church Street,Church Street,Church Street,Lôn y Llan,"], draft).verdicts
    == [:refused(:listed_already)]
}

test "rows for the same place are all refused, however its name is spelled" {
  second = each(place_row, "T1,place,farrar  road,farrar road,Farrar Road,Heol Farrar,")
  expect reply([place_row, reason_row, second]).verdicts
    is [:refused(:repeated), :new_wording(_, _), :refused(:repeated)]
}

test "a place that the facts give by both its names is taken, if its two rows agree" {
  draft = Draft { ..untranslated_draft(), diversions: "Ffordd Farrar" }
  twin = "T1,place,Ffordd Farrar,Ffordd Farrar,Farrar Road,Ffordd Farrar,"
  after = reply([place_row, twin], draft).after
  listed = sample_tables().with_places(after.own_places.values()).places
  expect listed.look_up(each("Farrar Road", "Ffordd Farrar")) == :found(farrar_road().name)
  expect reply([place_row, "{twin}yes"], draft).verdicts
    == [:refused(:repeated), :refused(:repeated)]
}

test "a closure's own place is published from its draft" with scenarios {
  in_office(() => {
    var saved = Draft { ..sample_draft(), streets: "Pool Street" }
    saved.own_places["pool street"] = OwnPlace {
      name: Pair { english: "Pool Street", welsh: "Pen y Llyn" },
    }

    press(open_closure(saved), publish_keys, "in issue-1")
    expect notices(1)[0].contains("ar Ben y Llyn ym Mangor")
  })
}

test "a new place follows the letter tables and the exceptions" with scenarios {
  in_office(() => {
    (streets, names, expected) = each(
      ("Llys Menai", "Menai Court,Llys Menai", "ar Lys Menai ym"),
      ("Tesco Lane", "Tesco Lane,Tesco Lane", "ar Tesco Lane ym"),
    )

    form = open_closure(Draft { ..sample_draft(), reference: "T1", streets })
    write_reply(["T1,place,{streets},{streets},{names},"])
    press(form, "{reply_keys}y{publish_keys}", "in issue-1")
    expect notices(1)[0].contains(expected)
  })
}

test "a new place is suggested at once, and I'm asked if it shares a name" with scenarios {
  in_office(() => {
    form = open_closure(untranslated_draft())
    write_reply(["{farrar},Farrar Road,Ffordd Deiniol,"])
    take_reply(form, "1 of 1 row?", 1)
    press(form, "{facts_key}\t, farr", "Farrar Road / Ffordd Deiniol")
    press(
      form,
      backspace.repeat(4) + "Ffordd Deiniol\t",
      "could be 'Deiniol Road / Ffordd Deiniol' or",
    )
  })
}

test "a new place is compared in a passage that was reviewed before it came" with scenarios {
  in_office(() => {
    (english, welsh) = ("Access from Farrar Road.", "Mynediad o Heol Farrar.")
    form = open_closure(untranslated_draft())
    press(form, "{text_key}\t\t{welsh}\t{english}{review}y", "● reviewed")
    write_reply([reason_row, place_row])
    take_reply(form, "2 of 2 rows", 2)
    press(form, "{text_key}{review}y{notices_key}p", "Nothing can be published")
    expect screen(form).contains("only the English has 'Farrar Road'")
    expect saved_sheet() == ["T1,access,{english},{welsh},{english},{welsh},"]

    write_reply(["T1,access,{english},{welsh},{english},Mynediad o Ffordd Farrar.,"])
    take_reply(form, "1 of 1 row?", 1)
    press(form, "{text_key}\t\t{review}y{publish_keys}", "in issue-1")
    expect notices(1)[0].contains("Mynediad o Ffordd Farrar.")
  })
}

test "a later answer for the same sent name replaces the first" {
  first = reply(["{farrar},Farrar Road,Fordd Farar,"]).after
  second = reply([place_row.replace(farrar, farrar.replace("Road", "ROAD"))], first).after
  expect second.own_places.values() == [farrar_road()]
  expect reply([place_row], second).verdicts == [:nothing_new]

  third = reply([place_row + each("yes", "Yes", " YES ")], second).after
  expect third.own_places.values() == [farrar_road(is_fixed: true)]
  expect reply([place_row], third).after == second
}

test "a new place's first letter changes, until it's answered again as fixed" with scenarios {
  in_office(() => {
    form = open_closure(Draft {
      ..sample_draft(),
      reference: "T1",
      streets: "Parker Street",
      town: "Penygroes",
    })

    street = "T1,place,Parker Street,Parker Street,Parker Street,Parker Street,"
    town = "T1,place,Penygroes,Penygroes,Penygroes,Pen-y-groes,"
    write_reply([street, town])
    take_reply(form, "2 of 2 rows", 2)
    press(form, publish_keys, "in issue-1")
    expect notices(1)[0].contains("ar Barker Street ym Mhen-y-groes")

    write_reply(["{street}Yes", town])
    take_reply(form, "1 of 2 rows", 1)
    press(form, publish_keys, "in issue-2")
    expect notices(2)[0].contains("ar Parker Street ym Mhen-y-groes")
  })
}

fn twice_named_town() -> Draft {
  Draft { ..plain_draft(), town: "Penygroes", diversions: "Pen-y-groes" }
}

fn town_row(sent: Str, answer: Str) -> Text { "T1,place,{sent},{sent},Penygroes,{answer}" }

fn town_rows(answer: Str) -> List<Text> {
  ["Penygroes", "Pen-y-groes"].map(sent => town_row(sent, answer))
}

fn expect_corrected_town(form: HostProcess) {
  press(form, publish_keys, "in issue-1")
  expect notices(1)[0].contains("ym Mhen-y-groes")
    and short_notices(1)[0].contains("ym Mhen-y-groes")
  close_form(form)

  again = open_form()
  press(again, publish_keys, "Nothing has changed since issue-1")
  press(again, reply_keys, "nothing to take")
  expect screen(again).contains("nothing new") and not screen(again).contains("refused")
}

test "either of a place's rows corrects its capitals or fixed" with scenarios {
  in_office(() => {
    form = open_closure(twice_named_town())
    write_reply(town_rows(each("Pen-y-groes,yes", "pen-y-groes,")))
    take_reply(form, "2 of 2 rows", 2)
    write_reply([each(town_rows("Pen-y-groes,"))])
    take_reply(form, "1 of 1 row?", 1)
    expect_corrected_town(form)
  })
}

test "a correction reaches the notices, though the place's other row is refused" with scenarios {
  in_office(() => {
    form = open_closure(twice_named_town())
    write_reply(town_rows("Pen-y-groes,yes"))
    take_reply(form, "2 of 2 rows", 2)
    press(
      form,
      "{facts_key}{"\t".repeat(7)}{end_of_line}{backspace.repeat(11)}Penygroes",
      "Ready to publish",
    )
    expect saved_draft().diversions == "Penygroes"
    write_reply(town_rows("Pen-y-groes,"))
    take_reply(form, "refused: the facts don't give that name", 1)
    expect_corrected_town(form)
  })
}

test "a saved draft that has a slip beside its correction is mended by that row" with scenarios {
  in_office(() => {
    corrected = each("Penygroes", "Pen-y-groes")
    var saved = twice_named_town()
    for sent in ["Penygroes", "Pen-y-groes"] {
      name = Pair { english: "Penygroes", welsh: "Pen-y-groes" }
      saved.own_places[sent.lower_ascii()] = OwnPlace { name, is_fixed: sent != corrected }
    }

    form = open_closure(saved)
    write_reply([town_row(corrected, "Pen-y-groes,")])
    press(form, reply_keys, "1 of 1 row?")
    expect screen(form).cut_text("After:").0.contains("fixed")
    press(form, "y", "Took 1 answer")
    expect_corrected_town(form)
  })
}

test "a sent name's own row wins over another row's correction, in either order" {
  draft = reply(town_rows("Pen-y-groes,yes"), twice_named_town()).after
  rows: List<Text> = [town_row("Penygroes", "Y Groes,"), town_row("Pen-y-groes", "Pen-y-groes,")]
  taken = reply(each(rows, rows.reversed()), draft)
  renamed = OwnPlace { name: Pair { english: "Penygroes", welsh: "Y Groes" } }
  corrected = OwnPlace { name: Pair { english: "Penygroes", welsh: "Pen-y-groes" } }
  expect taken.after.own_places.values() == [renamed, corrected]
  expect taken.replaced_by(each(renamed, corrected)) == [OwnPlace { ..corrected, is_fixed: true }]
}

// Ways to answer for one town, and what each makes of it after yn.
table Version | cells: Str                  | phrase: Str {
  right       | "Penygroes,Pen-y-groes,"    | "ym Mhen-y-groes"
  fixed       | "Penygroes,Pen-y-groes,yes" | "yn Pen-y-groes"
  small       | "penygroes,pen-y-groes,"    | "ym mhen-y-groes"
  capitals    | "Penygroes,Pen-Y-Groes,yes" | "yn Pen-Y-Groes"
}

table Sent | typed: Str {
  english  | "Penygroes"
  welsh    | "Pen-y-groes"
}

test "a place is written as its latest answer says, whichever name each was sent under" (
  replies: List<(Sent, Version)>,
) {
  shared_tables = sample_tables()
  var draft = Draft { ..reply([place_row]).after, town: "Penygroes", diversions: "Pen-y-groes" }
  for (name, version) in replies {
    rows = worksheet.read("{headings}\nT1,place,{name.typed},{name.typed},{version.cells}")
    draft = answers.preview(rows, draft, shared_tables).after
    tables = shared_tables.with_places(draft.own_places.values())
    expect tables.places.look_up(draft.town) is :found(town)
      and tables.grammar.phrase("yn ", town.welsh) == version.phrase
    expect answers.preview(rows, draft, shared_tables).verdicts == [:nothing_new]
    expect draft.own_places.get("farrar road") == farrar_road()
  }
}

test "a new street that's given by both its names is seen to be repeated once it's answered"
    with scenarios {
  in_office(() => {
    form = open_closure(Draft { ..plain_draft(), streets: "Farrar Road, Ffordd Farrar" })
    expect saved_sheet().size == 2
    write_reply([place_row, "T1,place,Ffordd Farrar,Ffordd Farrar,Farrar Road,Ffordd Farrar,"])
    take_reply(form, "2 of 2 rows", 2)
    expect screen(form).contains("gives 'Farrar Road / Ffordd Farrar' more than once")
    press(form, "{notices_key}p", "Nothing can be published")
    form.type_text("y")
    expect saved_sheet() == [] and notices(1) == []
  })
}

test "I choose, if the tables come to list an answered place with another partner" with scenarios {
  in_office(() => {
    first = open_closure(Draft { ..plain_draft(), streets: "Farrar Road" })
    write_reply([place_row])
    take_reply(first, "1 of 1 row?", 1)
    close_form(first)

    for (name, contents) in table_files { write_file("newer/{name}", contents) }
    io.append_lines("newer/places.csv", "Farrar Road,Heol Farrar\n")
    form = start_command("closure --tables newer", has_terminal: true)
    press(form, "", "quit")
    press(form, "{notices_key}p", "Nothing can be published")
    unwrapped = screen(form).replace("│", " ").words().list().join(" ")
    expect unwrapped.contains(
      "could be 'Farrar Road / Heol Farrar' or 'Farrar Road / Ffordd Farrar'"
    )

    press(form, "{facts_key}\t{backspace.repeat(11)}Ffordd Farrar{publish_keys}", "in issue-1")
    expect notices(1)[0].contains("ar Ffordd Farrar ym Mangor")
    expect notices(1)[1].contains("on Farrar Road in Bangor")
  })
}
