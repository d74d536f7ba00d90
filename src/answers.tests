import ./samples {
  farrar, farrar_road, gas_works, gwaith_nwy, headings, other_row, place_row, reason_row, reviewed,
  sample_tables, untranslated_draft, wrong_number_row,
}
import ./translator

fn reply(lines: [Text], given: Draft = untranslated_draft()) -> Preview {
  preview(worksheet.read("{headings}\n{lines.join("\n")}"), given, sample_tables())
}

test "an answer replaces both languages, and then needs a review" {
  topic = each(Topic.all)
  var given = untranslated_draft()
  given.passage(topic) = reviewed("Nwy.", "Gas.")
  given.passage(topic).write(:english, "Watter.")
  after = reply([" T1 , {topic.name} ,Watter.,Nwy.,Water.,Dŵr.,maybe"], given).after

  given.passage(topic).write(:english, "Water.")
  given.passage(topic).write(:welsh, "Dŵr.")
  expect after == given and after.passage(topic).status() is :both_edited
}

test "an answer doesn't replace a passage that has changed in either language" {
  (language, text) = each<(Language, Text)>(
    (:english, "Gas works at number 14."),
    (:english, "{gas_works} "),
    (:english, gas_works.lower_ascii()),
    (:english, ""),
    (:welsh, "Gwaith"),
  )

  var given = untranslated_draft()
  given.reason.write(language, text)
  taken = reply([reason_row], given)
  expect taken.verdicts == [:refused(:changed_since_sent)] and taken.after == given
}

test "an answer that's in the form already has nothing new, and its review stands" {
  given = Draft { ..untranslated_draft(), reason: reviewed(gwaith_nwy, gas_works) }
  taken = reply([reason_row], given)
  expect taken.verdicts == [:nothing_new] and taken.after == given and taken.good_count() == 0
}

test "a stale passage that comes back as it was sent is still stale" {
  var given = Draft { ..untranslated_draft(), reason: reviewed("Nwy.", "Gas.") }
  given.reason.write(:english, "Gas!")
  taken = reply(["T1,reason,Gas!,Nwy.,Gas!,Nwy.,"], given)
  expect taken.verdicts == [:nothing_new] and taken.after.reason.status() == :stale(:welsh)
}

test "the kind of line ending never counts as a difference" {
  (ours, theirs) = (each("\n", "\r\n", "\r"), each("\n", "\r\n", "\r"))
  var given = untranslated_draft()
  given.reason.write(:english, "Gas.{ours}Sorry.")
  english = "\"Gas.{theirs}Sorry.\""
  taken = reply(["T1,reason,{english},,{english},\"Nwy.{theirs}Sori.\","], given)
  expect taken.after.reason.text == Pair { english: "Gas.\nSorry.", welsh: "Nwy.\nSori." }
}

test "an answer whose numbers differ is taken, and the difference is given" {
  taken = reply([wrong_number_row])
  expect taken.after.reason.text.welsh == "Gwaith nwy ger rhif 21."
  expect taken.mismatches.get(:reason) == some([:only_in(:welsh, "21"), :only_in(:english, "12")])
}

// Why a row is refused. It has to change nothing, and leave a good row to be taken.
fn refusal(line: Str) -> Refusal? {
  taken = reply([line, other_row])
  [:refused(why), :new_wording(:other, _)] = taken.verdicts else return none
  expect taken.after == reply([other_row]).after
  why
}

test refusal {
  "T2,reason,{gas_works},,{gas_works},{gwaith_nwy},"     => :other_closure
  ",reason,{gas_works},,{gas_works},{gwaith_nwy},"       => :other_closure
  "T2,other,,,Buses.,Bysiau.,"                           => :other_closure
  "T1,phone,,,1,1,"                                      => :unknown_item
  "T1,reason,{gas_works},,,{gwaith_nwy},"                => :blank(:english)
  "T1,reason,{gas_works},,{gas_works},\u{200b} ,"        => :blank(:welsh)
  "T1,reason,{gas_works},,{gas_works},rhif \u{202e}21,"  => :control_character(:welsh)
  "T1,reason,{gas_works},,\x1b{gas_works},{gwaith_nwy}," => :control_character(:english)
  "T1,reason,{gas_works},,{gas_works},Nwy\t12,"          => none
}

test "rows for the same passage are all refused, even if one is blank or has nothing new" {
  second = each(reason_row, "T1,reason,{gas_works},,{gas_works},,", "T1, reason,,,Gas.,Nwy.,")
  given = each(untranslated_draft(), reply([reason_row]).after)
  taken = reply([reason_row, other_row, second], given)
  expect taken.verdicts is [:refused(:repeated), :new_wording(:other, _), :refused(_)]
  expect taken.after.reason == given.reason
}

test "a place is refused for each thing that can be wrong with it" {
  (line, why) = each<(Text, Refusal)>(
    ("{farrar},,,", :blank(:welsh)),
    ("{farrar},Farrar Road,Ffordd \u{202e}Farrar,", :control_character(:welsh)),
    ("{farrar},Sackville Road,Ffordd Sackville,", :neither_name),
    (
      "{farrar},Farrar Road,Ffordd Farrar 2,",
      :bad_name("'Farrar Road' and 'Ffordd Farrar 2' have different numbers"),
    ),
    (
      "{farrar},Farrar Road,\"Ffordd Farrar, Bangor\",",
      :bad_name("a name can't have a comma or a control character"),
    ),
    ("{place_row}maybe", :bad_fixed),
    ("{place_row}no", :bad_fixed),
    ("T1,place,Farrar Road,Heol Farrar,Farrar Road,Heol Farrar,", :sent_two_names),
    ("T1,place,Love Lane,Love Lane,Love Lane,Lôn Serch,", :listed_already),
    ("T1,place,Sackville Road,Sackville Road,Sackville Road,Ffordd Sackville,", :not_in_facts),
    ("T1,place,Farrar,Farrar,Farrar,Farrar,", :not_in_facts),
  )

  expect refusal(line) == why
}

test "a place can be in any of the facts, in either language and any capitals" {
  typed = each("farrar  ROAD", "Ffordd Far\u{ad}rar")
  var given = Draft { reference: "T1" }
  given.fact(each(draft.Fact.streets, :town, :diversions)) = " {typed}"
  line = "T1,place,{typed},{typed}, Farrar  Road ,Ffordd Far\u{200b}rar, "
  expect reply([line], given).after.own_places.values() == [farrar_road()]
}

test "a name that the tables list twice can't be answered" {
  given = Draft { reference: "T1", diversions: "Bala\nMold, Church Street" }
  expect reply(["T1,place,Church Street,Church Street,Church Street,Lôn y Llan,"], given).verdicts
    == [:refused(:listed_already)]
}

test "a later answer for the same sent name replaces the first" {
  first = reply(["{farrar},Farrar Road,Fordd Farar,"]).after
  second = reply([place_row.replace(farrar, farrar.replace("Road", "ROAD"))], first).after
  expect second.own_places.values() == [farrar_road()]
  expect reply([place_row], second).verdicts == [:nothing_new]

  third = reply([place_row + each("yes", "Yes", " YES ")], second).after
  expect third.own_places.values() == [farrar_road(is_fixed: true)]
  expect reply([place_row], third).after == second
}

test "rows for the same place are all refused, however its name is spelled" {
  second = each(place_row, "T1,place,farrar  road,farrar road,Farrar Road,Heol Farrar,")
  expect reply([place_row, reason_row, second]).verdicts
    is [:refused(:repeated), :new_wording(_, _), :refused(:repeated)]
}

test "a place that the facts give by both its names is taken, if its two rows agree" {
  given = Draft { ..untranslated_draft(), diversions: "Ffordd Farrar" }
  twin = "T1,place,Ffordd Farrar,Ffordd Farrar,Farrar Road,Ffordd Farrar,"
  after = reply([place_row, twin], given).after
  listed = sample_tables().with_places(after.own_places.values()).places
  expect listed.look_up(each("Farrar Road", "Ffordd Farrar")) == :found(farrar_road().name)
  expect reply([place_row, "{twin}yes"], given).verdicts
    == [:refused(:repeated), :refused(:repeated)]
}

test "a passage's difference allows for a place in the same reply" {
  access = "T1,access,,,From Farrar Road.,O Heol Farrar.,"
  expect reply([access]).mismatches.get(:access) == some([])
  expect reply([access, place_row]).mismatches.get(:access)
    == some([:only_in(:english, "Farrar Road")])
}

// There are few wordings and names, so that edits and answers often meet.
table Wording | text: Str {
  blank       | ""
  gas         | "Gas, \"12\"."
  water       | "- Water\n- Gas"
}

table Street | typed: Str {
  farrar     | "Farrar Road"
  small      | "farrar road"
  in_welsh   | "Ffordd Farrar"
  listed     | "Love Lane"
}

type Step =
  | write(Topic, Language, Wording)
  | review(Topic)
  | name_streets(Street, Street)
  | send
  | receive(english: Wording, welsh: Wording, is_fixed: Bool)

fn answered(row: Row, english: Wording, in_welsh: Wording, is_fixed: Bool) -> Row {
  answer = if row.item == "place" {
    farrar_road().name
  } else {
    Pair { english: english.text, welsh: in_welsh.text }
  }

  Row { ..row, answer, fixed: if is_fixed { "yes" } else { "" } }
}

test "however edits and replies cross, just the passages I've left alone change" (
  steps: List<Step>,
) {
  shared_tables = sample_tables()
  var given = untranslated_draft(), as_sent = untranslated_draft()
  var sheet = translator.rows(given, shared_tables)
  for step in steps {
    match step {
      :write(topic, language, wording) => given.passage(topic).write(language, wording.text)
      :review(topic) => _ = given.passage(topic).review()
      :name_streets(first, second) => given.streets = "{first.typed}, {second.typed}"
      :send => {
        as_sent = given
        sheet = translator.rows(given, shared_tables.with_places(given.own_places.values()))
      }
      :receive(english, in_welsh, is_fixed) => {
        filled = sheet.map(row => answered(row, english, in_welsh, is_fixed))
        rows = worksheet.read(worksheet.write(filled))
        after = preview(rows, given, shared_tables).after
        for topic in Topic.all {
          (was, now) = (given.passage(topic), after.passage(topic))
          is_taken = sheet.any(row => row.item == topic.name)
            and was.text == as_sent.passage(topic).text
            and english is not :blank
            and in_welsh is not :blank
          answer = Pair { english: english.text, welsh: in_welsh.text }
          expect now.text == if is_taken { answer } else { was.text }
          expect now.reviewed == was.reviewed
        }

        expect preview(rows, after, shared_tables).good_count() == 0
        given = after
      }
    }
  }
}

// Ways to answer for one town, and what each makes of it after yn.
table Version | cells: Str                  | phrase: Str {
  right       | "Penygroes,Pen-y-groes,"    | "ym Mhen-y-groes"
  fixed       | "Penygroes,Pen-y-groes,yes" | "yn Pen-y-groes"
  small       | "penygroes,pen-y-groes,"    | "ym mhen-y-groes"
  capitals    | "Penygroes,Pen-Y-Groes,yes" | "yn Pen-Y-Groes"
}

table Sent | typed: Str {
  english  | "Penygroes"
  welsh    | "Pen-y-groes"
}

test "a place is written as its latest answer says, whichever name each was sent under" (
  replies: List<(Sent, Version)>,
) {
  shared_tables = sample_tables()
  var given = Draft { ..reply([place_row]).after, town: "Penygroes", diversions: "Pen-y-groes" }
  for (name, version) in replies {
    rows = worksheet.read("{headings}\nT1,place,{name.typed},{name.typed},{version.cells}")
    given = preview(rows, given, shared_tables).after
    supplied = shared_tables.with_places(given.own_places.values())
    expect supplied.places.look_up(given.town) is :found(town)
      and supplied.grammar.phrase("yn ", town.welsh) == version.phrase
    expect preview(rows, given, shared_tables).verdicts == [:nothing_new]
    expect given.own_places.get("farrar road") == farrar_road()
  }
}
