import ./samples { headings, reviewed, sample_tables, untranslated_draft }

const sent = "Gas works at number 12."
const welsh = "Gwaith nwy ger rhif 12."
const reason_row = "T1,reason,{sent},,{sent},{welsh},"
const other_row = "T1,other,,,No buses.,Dim bysiau.,"

fn reply(lines: [Text], given: Draft = untranslated_draft()) -> Preview {
  preview(worksheet.read("{headings}\n{lines.join("\n")}"), given, sample_tables())
}

test "an answer replaces both languages, and then needs a review" {
  topic = each(Topic.all)
  var given = untranslated_draft()
  given.passage(topic) = reviewed("Nwy.", "Gas.")
  given.passage(topic).write(:english, "Watter.")
  after = reply([" T1 , {topic.name} ,Watter.,Nwy.,Water.,Dŵr.,maybe"], given).after

  given.passage(topic).write(:english, "Water.")
  given.passage(topic).write(:welsh, "Dŵr.")
  expect after == given and after.passage(topic).status() is :both_edited
}

test "an answer doesn't replace a passage that has changed in either language" {
  (language, text) = each<(Language, Text)>(
    (:english, "Gas works at number 14."),
    (:english, "{sent} "),
    (:english, sent.lower_ascii()),
    (:english, ""),
    (:welsh, "Gwaith"),
  )

  var given = untranslated_draft()
  given.reason.write(language, text)
  taken = reply([reason_row], given)
  expect taken.verdicts == [:refused(:changed_since_sent)] and taken.after == given
}

test "an answer that's in the form already has nothing new, and its review stands" {
  given = Draft { ..untranslated_draft(), reason: reviewed(welsh, sent) }
  taken = reply([reason_row], given)
  expect taken.verdicts == [:nothing_new] and taken.after == given and taken.good_count() == 0
}

test "a stale passage that comes back as it was sent is still stale" {
  var given = Draft { ..untranslated_draft(), reason: reviewed("Nwy.", "Gas.") }
  given.reason.write(:english, "Gas!")
  taken = reply(["T1,reason,Gas!,Nwy.,Gas!,Nwy.,"], given)
  expect taken.verdicts == [:nothing_new] and taken.after.reason.status() == :stale(:welsh)
}

test "the kind of line ending never counts as a difference" {
  (ours, theirs) = (each("\n", "\r\n", "\r"), each("\n", "\r\n", "\r"))
  var given = untranslated_draft()
  given.reason.write(:english, "Gas.{ours}Sorry.")
  english = "\"Gas.{theirs}Sorry.\""
  taken = reply(["T1,reason,{english},,{english},\"Nwy.{theirs}Sori.\","], given)
  expect taken.after.reason.text == Pair { english: "Gas.\nSorry.", welsh: "Nwy.\nSori." }
}

test "an answer whose numbers differ is taken, and the difference is given" {
  taken = reply([reason_row.replace("rhif 12", "rhif 21")])
  expect taken.after.reason.text.welsh == "Gwaith nwy ger rhif 21."
  expect taken.mismatches.get(:reason) == some([:only_in(:welsh, "21"), :only_in(:english, "12")])
}

// Why a row is refused. It has to change nothing, and leave a good row to be taken.
fn refusal(line: Str) -> Refusal? {
  taken = reply([line, other_row])
  [:refused(why), :new_wording(:other, _)] = taken.verdicts else return none
  expect taken.after == reply([other_row]).after
  why
}

test refusal {
  "T2,reason,{sent},,{sent},{welsh},"         => :other_closure
  ",reason,{sent},,{sent},{welsh},"           => :other_closure
  "T2,other,,,Buses.,Bysiau.,"                => :other_closure
  "T1,phone,,,1,1,"                           => :unknown_item
  "T1,reason,{sent},,,{welsh},"               => :blank(:english)
  "T1,reason,{sent},,{sent},\u{200b} ,"       => :blank(:welsh)
  "T1,reason,{sent},,{sent},rhif \u{202e}21," => :control_character(:welsh)
  "T1,reason,{sent},,\x1b{sent},{welsh},"     => :control_character(:english)
  "T1,reason,{sent},,{sent},Nwy\t12,"         => none
}

test "rows for the same passage are all refused, even if one is blank or has nothing new" {
  second = each(reason_row, "T1,reason,{sent},,{sent},,", "T1, reason,,,Gas.,Nwy.,")
  given = each(untranslated_draft(), reply([reason_row]).after)
  taken = reply([reason_row, other_row, second], given)
  expect taken.verdicts is [:refused(:repeated), :new_wording(:other, _), :refused(_)]
  expect taken.after.reason == given.reason
}
