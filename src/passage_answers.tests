// An answer replaces a passage only if that's still as it was sent, and never counts as a review.
import server/scenarios { read_file, write_file }
import ./answers { reply }
import ./bilingual { Language, Pair }
import ./draft { Draft, Topic }
import ./main {
  in_office, notices, open_closure, press, reply_path, saved_draft, saved_sheet, take_reply,
  write_reply,
}
import ./samples {
  farrar_road, gas_works, gwaith_nwy, other_row, place_row, plain_draft, reason_row, reviewed,
  sample_tables, untranslated_draft, wrong_number_row,
}
import ./translator
import ./worksheet { Row }
import /test/keyboard { backspace, publish_keys, review, text_key }

test "an answer replaces both languages, and then needs a review" {
  topic = each(Topic.all)
  var draft = untranslated_draft()
  draft.passage(topic) = reviewed("Nwy.", "Gas.")
  draft.passage(topic).write(:english, "Watter.")
  after = reply([" T1 , {topic.name} ,Watter.,Nwy.,Water.,Dŵr.,maybe"], draft).after

  draft.passage(topic).write(:english, "Water.")
  draft.passage(topic).write(:welsh, "Dŵr.")
  expect after == draft and after.passage(topic).status() is :both_edited
}

test "an answer that's in the form already has nothing new, and its review stands" {
  draft = Draft { ..untranslated_draft(), reason: reviewed(gwaith_nwy, gas_works) }
  taken = reply([reason_row], draft)
  expect taken.verdicts == [:nothing_new] and taken.after == draft and taken.good_count() == 0
}

test "a stale passage that comes back as it was sent is still stale" {
  var draft = Draft { ..untranslated_draft(), reason: reviewed("Nwy.", "Gas.") }
  draft.reason.write(:english, "Gas!")
  taken = reply(["T1,reason,Gas!,Nwy.,Gas!,Nwy.,"], draft)
  expect taken.verdicts == [:nothing_new] and taken.after.reason.status() == :stale(:welsh)
}

test "an answer doesn't replace a passage that has changed in either language" {
  (language, text) = each<(Language, Text)>(
    (:english, "Gas works at number 14."),
    (:english, "{gas_works} "),
    (:english, gas_works.lower_ascii()),
    (:english, ""),
    (:welsh, "Gwaith"),
  )

  var draft = untranslated_draft()
  draft.reason.write(language, text)
  taken = reply([reason_row], draft)
  expect taken.verdicts == [:refused(:changed_since_sent)] and taken.after == draft
}

test "a passage whose English I've changed is left alone, and the place is taken" with scenarios {
  in_office(() => {
    form = open_closure(untranslated_draft())
    press(form, "{text_key}\t{backspace}{backspace}4.", "number 14.")
    write_reply([reason_row, place_row])
    take_reply(form, "refused: the passage has changed since it was sent", 1)
    expect saved_sheet() == ["T1,reason,Gas works at number 14.,,Gas works at number 14.,,"]
  })
}

test "a passage whose Welsh I've begun is left alone, until I clear it again" with scenarios {
  in_office(() => {
    form = open_closure(untranslated_draft())
    press(form, "{text_key}Gwaith", "Gwaith")
    write_reply([reason_row, place_row])
    take_reply(form, "refused: the passage has changed since it was sent", 1)
    expect saved_sheet() == ["T1,reason,{gas_works},Gwaith,{gas_works},Gwaith,"]

    press(form, text_key + backspace.repeat(6), "the Welsh is missing")
    take_reply(form, "1 of 2 rows", 1)
    expect saved_draft().reason.text.welsh == gwaith_nwy
  })
}

test "the kind of line ending never counts as a difference" {
  (ours, theirs) = (each("\n", "\r\n", "\r"), each("\n", "\r\n", "\r"))
  var draft = untranslated_draft()
  draft.reason.write(:english, "Gas.{ours}Sorry.")
  english = "\"Gas.{theirs}Sorry.\""
  taken = reply(["T1,reason,{english},,{english},\"Nwy.{theirs}Sori.\","], draft)
  expect taken.after.reason.text == Pair { english: "Gas.\nSorry.", welsh: "Nwy.\nSori." }
}

test "a passage of two lines comes back from another spreadsheet with no CR" with scenarios {
  in_office(() => {
    (english, welsh) =
      ("Gas works, \"phase 2\".\nExpect delays.", "Gwaith nwy, \"cam 2\".\nDisgwyliwch oedi.")
    var draft = untranslated_draft()
    draft.reason.write(:english, english)
    form = open_closure(draft)
    (en, cy) = (english.replace("\"", "\"\""), welsh.replace("\"", "\"\""))
    write_file(
      reply_path,
      """
        fixed,welsh,english,sent_welsh,sent_english,item,reference,notes
        ,"{cy}","{en}",,"{en}",reason,T1,Done

        ,Ffordd Farrar,Farrar Road,Farrar Road,Farrar Road,place,T1,

        """.replace("\n", "\r\n"),
    )
    take_reply(form, "2 of 2 rows", 2)
    press(form, "{text_key}{review}y{publish_keys}", "in issue-1")
    expect notices(1)[0].ends_with("Rheswm: {welsh}\n")
    expect notices(1)[1].ends_with("Reason: {english}\n")
    expect not notices(1).any(notice => notice.has('\r'))
  })
}

test "an answer whose numbers differ is taken, and the difference is given" {
  taken = reply([wrong_number_row])
  expect taken.after.reason.text.welsh == "Gwaith nwy ger rhif 21."
  expect taken.mismatches.get(:reason) == some([:only_in(:welsh, "21"), :only_in(:english, "12")])
}

test "an answer with the wrong number is taken, and can't be reviewed" with scenarios {
  in_office(() => {
    form = open_closure(untranslated_draft())
    write_reply([wrong_number_row, place_row])
    take_reply(form, "only the Welsh has '21'; only the English has '12'", 2)
    press(form, "{text_key}{review}", "agree first")
    expect saved_sheet() is [only] and only.ends_with("Gwaith nwy ger rhif 21.,")
    expect read_file("closure/for-translator.txt") is some(list) and list.contains("1. Reason")
  })
}

test "a passage's difference allows for a place in the same reply" {
  access = "T1,access,,,From Farrar Road.,O Heol Farrar.,"
  expect reply([access]).mismatches.get(:access) == some([])
  expect reply([access, place_row]).mismatches.get(:access)
    == some([:only_in(:english, "Farrar Road")])
}

test "rows for the same passage are all refused, even if one is blank or has nothing new" {
  second = each(reason_row, "T1,reason,{gas_works},,{gas_works},,", "T1, reason,,,Gas.,Nwy.,")
  draft = each(untranslated_draft(), reply([reason_row]).after)
  taken = reply([reason_row, other_row, second], draft)
  expect taken.verdicts is [:refused(:repeated), :new_wording(:other, _), :refused(_)]
  expect taken.after.reason == draft.reason
}

// There are few wordings and names, so that edits and answers often meet.
table Wording | text: Str {
  blank       | ""
  gas         | "Gas, \"12\"."
  water       | "- Water\n- Gas"
}

table Street | typed: Str {
  farrar     | "Farrar Road"
  small      | "farrar road"
  in_welsh   | "Ffordd Farrar"
  listed     | "Love Lane"
}

type Step =
  | write(Topic, Language, Wording)
  | review(Topic)
  | name_streets(Street, Street)
  | send
  | receive(english: Wording, welsh: Wording, is_fixed: Bool)

fn answered(row: Row, english: Wording, in_welsh: Wording, is_fixed: Bool) -> Row {
  answer = if row.item == "place" {
    farrar_road().name
  } else {
    Pair { english: english.text, welsh: in_welsh.text }
  }

  Row { ..row, answer, fixed: if is_fixed { "yes" } else { "" } }
}

test "however edits and replies cross, just the passages I've left alone change" (
  steps: List<Step>,
) {
  shared_tables = sample_tables()
  var draft = untranslated_draft(), as_sent = untranslated_draft()
  var sheet = translator.rows(draft, shared_tables)
  for step in steps {
    match step {
      :write(topic, language, wording) => draft.passage(topic).write(language, wording.text)
      :review(topic) => _ = draft.passage(topic).review()
      :name_streets(first, second) => draft.streets = "{first.typed}, {second.typed}"
      :send => {
        as_sent = draft
        sheet = translator.rows(draft, shared_tables.with_places(draft.own_places.values()))
      }
      :receive(english, in_welsh, is_fixed) => {
        filled = sheet.map(row => answered(row, english, in_welsh, is_fixed))
        rows = worksheet.read(worksheet.write(filled))
        after = answers.preview(rows, draft, shared_tables).after
        for topic in Topic.all {
          (was, now) = (draft.passage(topic), after.passage(topic))
          is_taken = sheet.any(row => row.item == topic.name)
            and was.text == as_sent.passage(topic).text
            and english is not :blank
            and in_welsh is not :blank
          answer = Pair { english: english.text, welsh: in_welsh.text }
          expect now.text == if is_taken { answer } else { was.text }
          expect now.reviewed == was.reviewed
        }

        expect answers.preview(rows, after, shared_tables).good_count() == 0
        draft = after
      }
    }
  }
}

test "an answer that puts the reviewed wording back needs no new review" with scenarios {
  in_office(() => {
    var saved = Draft { ..plain_draft(), reason: reviewed("Gwaith nwy.", "Gas works.") }
    saved.reason.write(:english, "Gas wroks.")
    form = open_closure(saved)
    write_reply(["T1,reason,Gas wroks.,Gwaith nwy.,Gas works.,Gwaith nwy.,"])
    take_reply(form, "1 of 1 row?", 1)
    press(form, publish_keys, "in issue-1")
    expect notices(1)[1].ends_with("Reason: Gas works.\n")
  })
}
