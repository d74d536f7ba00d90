// Whether the two languages state the same things. dates.tests, times.tests, numbers.tests and
// names.tests try each kind of statement, with these helpers.
import ./app { App }
import ./approval
import ./bilingual { Language }
import ./draft { Draft }
import ./grammar { Grammar }
import ./lexicon { Meaning }
import ./mismatch { describe }
import ./samples { plain_draft, reviewed, sample_tables }
import ./tables { Tables }
import ./translator

// The differences, in the form's words.
pub fn compare(english: Str, welsh: Str) -> Text {
  describe(mismatches(Pair { welsh, english }, sample_tables().lexicon))
}

pub fn only_in(found: Mismatch) -> (Language, Text) {
  :only_in(language, text) = found else panic("only a passage's times have an order")
  (language, text)
}

// Whether the review is offered. A draft that was saved as reviewed has to fare the same, at
// publication and on the translator's list.
pub fn is_accepted(welsh: Str, english: Str, tables: Tables = sample_tables()) -> Bool {
  var form = App { draft: plain_draft() }
  form.draft.other.write(:welsh, welsh)
  form.draft.other.write(:english, english)
  form.start_review(:other, tables.lexicon)
  is_offered = form.dialog is not none

  saved = Draft { ..plain_draft(), other: reviewed(welsh, english) }
  expect translator.list(saved, tables).contains("1. Other information: ") == not is_offered
  match approval.approve(saved, tables) {
    none => expect not is_offered
    some(approved) => expect is_offered
      and approved.notice(:welsh).ends_with("\n{welsh}\n")
      and approved.notice(:english).ends_with("\n{english}\n")
  }

  is_offered
}

pub fn meanings_in(text: Str, language: Language, known: Lexicon) -> List<List<Meaning>> {
  find(text, language, known).map(mention => mention.meanings)
}

// A name in English, in Welsh, and in each form that the tables give the Welsh.
pub fn forms_of(name: Pair, rules: Grammar) -> List<Text> {
  [name.english, name.welsh] + rules.changed_forms(name.welsh)
}

// What can come between a figure and a month, and keeps them apart as a dash does.
pub const dividers: List<Text> = [
  " - ",
  " -",
  "- ",
  "\u{a0}\u{2011}\t",
  " -- ",
  " -\n",
  "\n- ",
  "\n-",
  "\n\n",
  "\n \u{200b}\n",
  "\r\n\r\n",
  "-\n\n",
  "\u{2028}\u{2028}",
]

// What can come between the parts of one date.
pub const wraps: List<Text> = [" ", "-", "\n", " \n  ", "\r\n", "-\n"]

test "faithful translations match" {
  (english, welsh) = each(
    ("Buses run from Cardiff to Mold.", "Bydd bysiau o Gaerdydd i'r Wyddgrug."),
    ("Parking in Bangor, off the A5.", "Parcio ym Mangor, oddi ar yr A5."),
    ("Closed on Tuesday 2nd March 2027.", "Ar gau ddydd Mawrth 2il Mawrth 2027."),
    ("From May 5, 2027 until the 21st of June", "O'r 5ed o Fai 2027 tan Fehefin yr 21ain"),
    ("Until 5 Apr", "Tan 5 Ebrill"),
    ("A 20mph limit, from 9am to 5 pm.", "Terfyn 20 mya, rhwng 9 yb a 5yh."),
    (
      "Numbers 12a and 14 may be cut off for 3 days.",
      "Am 3 diwrnod, efallai rhif 12A a 14 am sbel.",
    ),
    ("Ask May Jones on 01632 960123.", "Holwch May Jones ar 01632 960123."),
    (
      "Church Street is narrow. Avoid Church Street.",
      "Mae Heol yr Eglwys yn gul. Dylech ei hosgoi.",
    ),
  )
  expect compare(english, welsh) == ""
}

test "a different date, number or place is named" {
  expect compare("Use Love Lane.", "Defnyddiwch y Stryd Fawr.")
    == "only the Welsh has 'y Stryd Fawr'; only the English has 'Love Lane'"
  expect compare("For 3 days, or 3 nights.", "Am ychydig.") == "only the English has '3'"
}

test "near misses don't match" {
  (english, welsh) = each(
    ("5 May to 6 June", "6 Mai i 5 Mehefin"),
    ("5 May 2027 to 6 June 2028", "5 Mai 2028 i 6 Mehefin 2027"),
    ("5 Apr", "5 Maw"),
    ("on Tuesday", "ym mis Mawrth"),
    ("on Monday", "ddydd Sul"),
    ("5/4/2027", "4/5/2027"),
    ("2027-04-05", "2027-05-04"),
    ("1.5 km", "5.1 km"),
    ("9am", "9yh"),
    ("number 12a", "rhif 12b"),
    ("the A470", "y B470"),
    ("2½ miles", "2 filltir"),
    ("Holyhead Road", "Caergybi"),
  )
  expect compare(english, welsh) != ""
}

// Things that a text can state, each in words that a translator might use. No two are the same.
table Statement | welsh: Str           | english: Str {
  cardiff       | "yng Nghaerdydd"     | "in Cardiff"
  mold          | "i'r Wyddgrug"       | "to Mold"
  holyhead      | "o Gaergybi"         | "from Holyhead"
  holyhead_road | "ar Ffordd Caergybi" | "on HOLYHEAD ROAD"
  high_street   | "ar y Stryd Fawr"    | "on High Street"
  listed_road   | "ar yr A5"           | "on the A5"
  other_road    | "ar yr A470"         | "on the A470"
  five          | "rhif 5"             | "number 5"
  five_a        | "rhif 5A"            | "number 5a"
  twenty        | "20 mya"             | "20mph"
  morning       | "am 5 y.b."          | "at 5am"
  evening       | "am 5yh"             | "at 5 PM"
  may           | "ym mis Mai"         | "in May"
  fifth_of_may  | "y 5ed o Fai"        | "on 05 May"
  fifth_of_june | "ar 5 Meh"           | "on June the 5th"
  sixth_of_may  | "ar 6 Mai"           | "on May 6"
  with_year     | "ar 5 Mai 2027"      | "on May 5, 2027"
  next_year     | "ar 5 Mai 2028"      | "on the 5th of May 2028"
  tuesday       | "ddydd Mawrth"       | "on Tuesdays"
  march         | "ym mis Mawrth"      | "in March"
}

// The texts are made from what they state, so the right answer doesn't come from reading them.
fn expect_differences(in_welsh: [Statement], in_english: [Statement], known: Lexicon) {
  pair = Pair {
    welsh: in_welsh.map(stated => "Bydd ar gau {stated.welsh}").join("; "),
    english: in_english.map(stated => "It may be closed {stated.english}").join(".\n"),
  }

  expect mismatches(pair, known).map(found => only_in(found).0)
    == in_welsh.filter(stated => not in_english.has(stated)).map(_ => Language.welsh)
      + in_english.filter(stated => not in_welsh.has(stated)).map(_ => Language.english)
}

test "each statement matches its translation, and nothing else" {
  known = sample_tables().lexicon
  for welsh in Statement.all {
    for english in Statement.all { expect_differences([welsh], [english], known) }
  }
}

test "just what one language lacks is reported, whatever else both state" (
  shared: List<Statement>,
  more_welsh: List<Statement>,
  more_english: List<Statement>,
) {
  expect_differences(shared + more_welsh, more_english + shared.reversed(), sample_tables().lexicon)
}
