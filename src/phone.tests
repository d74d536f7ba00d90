// No word that's typed in the phone box reaches a notice.
import server/scenarios { read_file }
import ./app { App }
import ./approval { complaints }
import ./bilingual { Language }
import ./closure_folder
import ./draft { Draft, Fact }
import ./main { close_form, in_office, notices, open_closure, press, screen }
import ./samples { sample_draft, sample_tables }
import ./tables { Tables }
import ./translator
import ./view { Form }
import /test/keyboard { publish_keys }

test "a phone entry can have office hours" {
  draft = Draft { ..sample_draft(), phone: "01248 123456 (9am-5pm)" }
  expect complaints(draft) == []
  expect approval.approve(draft, sample_tables()) is some(approved)
    and Language.all.all(language => approved.notice(language).contains(draft.phone))
  expect translator.requests(draft, sample_tables()).is_empty()
}

// Whether the phone is published as it was typed. If it isn't, that has to be for its words.
fn is_phone_published(phone: Str, tables: Tables = sample_tables()) -> Bool {
  draft = Draft { ..sample_draft(), phone }
  expect translator.requests(draft, tables).is_empty()
  approved = approval.approve(draft, tables) else {
    expect complaints(draft, tables) is [only]
      and only.starts_with("Phone: ")
      and only.contains("words belong in Other information")
    return false
  }

  expect Language.all.all(language => approved.notice(language).ends_with(" {phone}.\n"))
  true
}

test "a phone can have figures, signs and times" {
  expect is_phone_published(each("+44 (0)1248 123456", "01248 123456 (9am-5 p.m.)"))
}

table PhonePart | text: Str        | has_word: Bool {
  number        | "01248 123456"   | false
  signs         | "+44 (0)1248 #2" | false
  clock         | "09:00-17:00"    | false
  time          | "9.30AM"         | false
  dotted_time   | "5 y.p."         | false
  word          | "swyddfa"        | true
  name          | "Bangor"         | true
  weekday       | "Llun"           | true
  letter        | "x22"            | true
  ending        | "24hr"           | true
  accent        | "â"              | true
  other_script  | "тел"            | true
  bare_half     | "(pm)"           | true
  before_time   | "from9am"        | true
  inside_time   | "9to5pm"         | true
  after_time    | "5 p.m.only"     | true
  longer_half   | "9amish"         | true
  welsh_am      | "9 am"           | true
}

test "a phone is published exactly when none of its parts has a word" {
  tables = sample_tables()
  first = each(PhonePart.all)
  for second in PhonePart.all {
    expect is_phone_published("{first.text} {second.text}", tables)
      == not (first.has_word or second.has_word)
  }
}

test "a letter is refused wherever it's put in a phone" {
  tables = sample_tables()
  phone = "+44 (0)1248 123456, 9.30am-5 p.m."
  for at in 0..=phone.size {
    expect not is_phone_published("{phone[..at]}ŵ{phone[at..]}", tables)
  }
}

test "a phone's words are refused in view, however many diversions are above it" {
  diversions = "Bala\n".repeat(each(0..8))
  var form = Form { app: App { draft: Draft { ..sample_draft(), diversions } } }
  to_phone = "\t".repeat(Int(Fact.phone))
  expect form.press(to_phone + " x").contains("words belong in Other information")

  // From the last box, Tab goes round to the first.
  expect form.press("\t").contains("Reference")
  expect form.press(to_phone).contains("words belong in Other information")
}

test "a saved phone with words opens whole, and blocks publication" with scenarios {
  in_office(() => {
    phone = each("01248 123456 (office hours)", "01248 123456 ext 22")
    saved = Draft { ..sample_draft(), phone }
    form = open_closure(saved)
    press(form, "", phone)
    expect screen(form).contains("words belong in Other information")
    press(form, publish_keys, "Before publishing")
    expect screen(form).contains("words belong in Other information")
    close_form(form)
    expect notices(1) == [] and read_file("closure/draft.json") == closure_folder.draft_json(saved)
  })
}
