// The same time always matches, and one in another half of the day or another order never does.
import server/scenarios { read_file }
import ./app { App }
import ./approval { complaints }
import ./comparison { compare, is_accepted, mismatches, only_in }
import ./draft { Draft }
import ./main {
  close_form, in_office, notices, open_closure, open_form, plain_facts, press, screen,
}
import ./samples { plain_draft, reviewed, sample_draft, sample_tables, tables_with }
import ./tables { parse }
import ./translator
import ./view { Form }
import /test/keyboard { publish_keys, review, text_key }

// One way to say which half of the day a figure is in.
data Ending { text: Text, is_morning: Bool }

fn endings(language: Language) -> List<Ending> {
  morning = ["am", "a.m.", "a.m", "yb", "y.b.", "y.b"]
  after_noon = ["pm", "p.m.", "p.m", "yp", "y.p.", "y.p", "yh", "y.h.", "y.h"]
  var all = List<Ending>()
  for letters in morning[..] + after_noon[..] {
    for space in ["", " ", "\u{a0}"] {
      if language is :welsh and letters == "am" and space != "" { continue }  // It's a word.
      for cased in [copy letters, letters.upper_ascii()] {
        all.push(Ending { text: space + cased, is_morning: morning.has(letters) })
      }
    }
  }

  all
}

test "two times match exactly when they're in the same half of the day" {
  figure = each("9", "12.30", "09:00")
  known = sample_tables().lexicon
  var misjudged = List<Pair>()
  for welsh in endings(:welsh) {
    for english in endings(:english) {
      pair = Pair { welsh: "Tan {figure}{welsh.text}", english: "Until {figure}{english.text}" }
      is_same_time = welsh.is_morning == english.is_morning
      if mismatches(pair, known).is_empty() != is_same_time { misjudged.push(pair) }
    }
  }

  expect misjudged == []
}

test "what only looks like a time is a number" {
  (english, welsh) = each(
    ("Number 9 for 2 days", "Rhif 9 AM 2 ddiwrnod"),
    ("Number 9 for a while", "Rhif 9\u{a0}am sbel"),
    ("Number 12a. M Jones lives there.", "Mae M Jones yn rhif 12a."),
    ("Number 12a.Mind the gap.", "Rhif 12a"),
    ("Ask at number 9, A.M. Jones", "Holwch A.M. Jones yn rhif 9"),
    ("9 amps, or 9 a metre", "9 yr.B neu 9 y bore"),
  )
  expect compare(english, welsh) == ""
}

test "a time never matches a bare figure, or one that's written another way" {
  language = each(Language.all)
  known = sample_tables().lexicon
  for ending in endings(language) {
    for other in ["9:00", "09:00yb", "09:00yh", "9yb", "9yh"] {
      var pair = Pair.same(other)
      pair.side(language) = "9:00{ending.text}"
      expect mismatches(pair, known).map(found => only_in(found).1) == [pair.welsh, pair.english]
    }
  }
}

test "a time beside a month isn't read as a day or a year" {
  expect compare("In May 9 p.m. onward", "Ym mis Mai 9 y.b. ymlaen")
    == "only the Welsh has '9 y.b.'; only the English has '9 p.m.'"
  expect compare("From 5 May 1030 pm", "O 5 Mai 1030 yb")
    == "only the Welsh has '1030 yb'; only the English has '1030 pm'"
  expect compare("In May 9 pm onward", "Ym mis Mai 9yh ymlaen") == ""
  expect compare("Tuesday 9am", "Mawrth 9 y.b.") == ""
  expect compare("May 9 for 2 days", "Mai 9 am 2 ddiwrnod") == ""
}

const places_with_figures = "Junction 9,Cyffordd 9\nPier 9,Glanfa 9\n9pm Gate,Giât 9yb\n"

test "a listed name doesn't hide a time" {
  known = tables_with(:places, places_with_figures).lexicon
  (english, welsh, expected) = each(
    ("Junction 9 pm", "Cyffordd 9 yb", ["9 yb", "9 pm"][..]),
    ("9pm Gate", "Giât 9yb", ["9yb", "9pm"][..]),
    ("Junction 9 pm", "Glanfa 9 yh", ["Glanfa 9", "Junction 9"][..]),
    ("Junction 9 pm", "Cyffordd 9 y.h.", []),
    ("the A5 PM peak", "oriau brig y prynhawn ar yr A5", []),
  )
  texts = mismatches(Pair { welsh, english }, known).map(found => only_in(found).1)
  expect texts.map(text => text[..]) == expected
}

// What can make a date or a name out of the figure beside it.
table Neighbor | welsh: Str | english: Str {
  day          | "5"        | "5"
  month        | "Mai"      | "May"
  short_month  | "Ebr"      | "Apr"
  date         | "5 Mawrth" | "5 March"
  article      | "y"        | "the"
  of           | "o"        | "of"
  name         | "Cyffordd" | "Junction"
  rest_of_name | "Giât"     | "Gate"
  trigger      | "am"       | "for"
}

type Neighbors = List<Neighbor> where it.size <= 3

fn phrase(neighbors: Neighbors, language: Language) -> Text {
  neighbors.map(word => if language is :welsh { word.welsh } else { word.english }).join(" ")
}

test "a time is found whatever is around it" (
  before: Neighbors,
  after: Neighbors,
  language: Language,
) {
  known = tables_with(:places, places_with_figures).lexicon
  for figure in ["9", "1030"] {
    for ending in endings(language) {
      text = "{phrase(before, language)} {figure}{ending.text} {phrase(after, language)}"
      half: HalfOfDay = if ending.is_morning { :morning } else { :after_noon }
      meanings = find(text, language, known).flat_map(mention => mention.meanings)
      expect meanings.filter(meaning => meaning is :time(_, _))
        == [:time(figure: figure, half: half)]
    }
  }
}

fn can_review(welsh: Str, english: Str) -> Bool {
  var form = Form { app: App { page: :text } }
  form.press("{welsh}\t{english}{review}y").contains("● reviewed")
}

test can_review {
  "Ar gau tan 9.30 y.b.", "Closed until 9.30am."                      => true
  "Ar gau tan 9.30 y.b.", "Closed until 9.30 a.m."                    => true
  "Ar gau tan 9.30 y.b.", "Closed until 9.30 AM"                      => true
  "Ar gau tan 9.30 y.b.", "Closed until 9.30 p.m."                    => false
  "Ar gau tan 9am.", "Closed until 9."                                => false
  "Ar gau tan 9am.", "Closed until 9pm."                              => false
  "Ar gau o rif 9 am 2 ddiwrnod.", "Closed from number 9 for 2 days." => true
  "Rhwng rhifau 9 a 12a.", "Between numbers 9 and 12a."               => true
  "Rhwng rhifau 9 a 12a.", "Between numbers 9 and 12b."               => false
}

test "a review of times that are twelve hours apart is refused, and both are named" {
  var form = Form { app: App { page: :text } }
  screen = form.press("Ar gau tan 9am.\tClosed until 9 p.m.{review}")
  expect screen.contains("only the Welsh has '9am'; only the English has '9 p.m.'")
  expect screen.contains("agree first") and form.app.dialog is none
}

test "the same times are reviewed, and published as they were typed" with scenarios {
  in_office(() => {
    (welsh, english) = ("Dim mynediad rhwng 9am a 5pm.", "No access between 9am and 5pm.")
    form = open_form()
    press(form, plain_facts, "Ready to publish")
    press(form, "{text_key}\t\t{welsh}\t{english}", english)
    expect not screen(form).contains("only the")
    press(form, "{review}y{publish_keys}", "in issue-1")
    expect notices(1) is [cy, en]
      and cy.ends_with("Mynediad: {welsh}\n")
      and en.ends_with("Access: {english}\n")
  })
}

test "a saved review doesn't excuse times that are twelve hours apart" with scenarios {
  in_office(() => {
    var saved = sample_draft()
    saved.access = reviewed("Ar gau tan 9am.", "Closed until 9 p.m.")
    form = open_closure(saved)
    press(form, publish_keys, "only the Welsh has '9am'; only the English has '9 p.m.'")
    close_form(form)
    expect notices(1) == []
    expect read_file("closure/for-translator.txt") is some(list)
      and list.contains("1. Access: only the Welsh has '9am'; only the English has '9 p.m.'")
  })
}

test "a template can give a time" {
  tables =
    tables_with(:templates, "Office,Our office opens at 9am.,Mae ein swyddfa yn agor am 9am.")
  expect complaints(sample_draft(), tables) == []
  expect approval.approve(sample_draft(), tables) is some(approved)
    and approved.notice(:welsh).ends_with("Mae ein swyddfa yn agor am 9am.\n")
    and approved.notice(:english).ends_with("Our office opens at 9am.\n")
}

test "a template's times don't cover for a passage's" {
  var files = samples.sheets()
  files[:templates] = files.get_or_insert(:templates, "").replace(`{access}`, `{access} (9am-9pm)`)
  tables = parse(files)
  var draft = Draft { ..sample_draft(), access: reviewed("Ar gau tan 9am.", "Closed until 9 p.m.") }
  complaint = "Access: only the Welsh has '9am'; only the English has '9 p.m.'"
  expect complaints(draft, tables) == [complaint]
  expect translator.list(draft, tables).contains(complaint)

  draft.access = reviewed("Ar gau tan 9yh.", "Closed until 9 p.m.")
  expect complaints(draft, tables) == []
}

test "times have to be in the same order, and given as often" {
  expect not is_accepted("Ar gau o 8yh tan 8yb.", "Closed from 8am to 8pm.")
  expect is_accepted("Ar gau o 8yh tan 8yb.", "Closed from 8pm to 8am.")
  expect not is_accepted("Ar gau 20:00-06:00.", "Closed 06:00-20:00.")
  expect not is_accepted("Ar gau o 8yh. Dim bysiau o 8yh.", "Closed, with no buses, from 8pm.")
}

test "a passage's numbers may change places around a time" {
  expect is_accepted(
    "Bydd 2 lôn ar gau o 9yb am 3 diwrnod.",
    "For 3 days from 9am, 2 lanes will be closed.",
  )
}

// No two of these are the same time.
table TimeWording | welsh: Str        | english: Str {
  morning         | "8yb"             | "8 a.m."
  evening         | "8 y.h."          | "8PM"
  clock           | "20:00"           | "20:00"
  midnight        | "24:00 o'r gloch" | "24:00hrs"
  both            | "8:00yh"          | "8:00 pm"
  in_name         | "Cyffordd 9 yh"   | "Junction 9 pm"
}

test "two lists of times are accepted exactly when they're the same list" {
  (one, other) = (each(TimeWording.all), each(TimeWording.all))
  if Int(one) >= Int(other) { return }
  tables = tables_with(:places, "Junction 9,Cyffordd 9\n")
  lists: List<List<TimeWording>> = [
    [one, other],
    [other, one],
    [one, one, other],
    [one, other, one],
  ]
  for in_welsh in lists {
    for in_english in lists {
      welsh = "Bws 5 ym Mangor: {in_welsh.map(time => time.welsh).join(" tan ")}"
      english = "{in_english.map(time => time.english).join(" - ")}, in Bangor, bus 5"
      expect is_accepted(welsh, english, tables) == (in_welsh == in_english)
    }
  }
}

test "a template may give its times in another order" {
  tables = tables_with(:templates, `Late,{start_time} to {end_time},{end_time} o {start_time}`)
  draft = Draft { ..plain_draft(), start_time: "20:00", end_time: "6:00" }
  expect approval.approve(draft, tables) is some(approved)
    and approved.notice(:welsh).ends_with("06:00 o 20:00\n")
}

test "a review of times in another order is refused, and the form says why" {
  var form = Form { app: App { page: :text } }
  screen = form.press("Ar gau o 8yh tan 8yb.\tClosed from 8am to 8pm.{review}")
  expect screen.contains("the times are in a different order") and form.app.dialog is none
}

test "a saved review doesn't excuse a night closure beside a day one" with scenarios {
  in_office(() => {
    var saved = sample_draft()
    saved.other = reviewed("Ar gau o 8yh tan 8yb.", "Closed from 8am to 8pm.")
    form = open_closure(saved)
    press(form, publish_keys, "the times are in a different order")
    close_form(form)
    expect notices(1) == []
    expect read_file("closure/for-translator.txt") is some(list)
      and list.contains("1. Other information: the times are in a different order")
  })
}
