import ./samples { sample_tables, tables_with }

fn compare(english: Str, welsh: Str) -> Text {
  describe(mismatches(Pair { welsh, english }, sample_tables().lexicon))
}

fn Mismatch.unmatched(self) -> (Language, Text) {
  :only_in(language, text) = self else panic("only a passage's times have an order")
  (language, text)
}

test "faithful translations match" {
  (english, welsh) = each(
    ("Buses run from Cardiff to Mold.", "Bydd bysiau o Gaerdydd i'r Wyddgrug."),
    ("Parking in Bangor, off the A5.", "Parcio ym Mangor, oddi ar yr A5."),
    ("Closed on Tuesday 2nd March 2027.", "Ar gau ddydd Mawrth 2il Mawrth 2027."),
    ("From May 5, 2027 until the 21st of June", "O'r 5ed o Fai 2027 tan Fehefin yr 21ain"),
    ("Until 5 Apr", "Tan 5 Ebrill"),
    ("A 20mph limit, from 9am to 5 pm.", "Terfyn 20 mya, rhwng 9 yb a 5yh."),
    (
      "Numbers 12a and 14 may be cut off for 3 days.",
      "Am 3 diwrnod, efallai rhif 12A a 14 am sbel.",
    ),
    ("Ask May Jones on 01632 960123.", "Holwch May Jones ar 01632 960123."),
    (
      "Church Street is narrow. Avoid Church Street.",
      "Mae Heol yr Eglwys yn gul. Dylech ei hosgoi.",
    ),
  )
  expect compare(english, welsh) == ""
}

test "a different date, number or place is named" {
  expect compare("Use Love Lane.", "Defnyddiwch y Stryd Fawr.")
    == "only the Welsh has 'y Stryd Fawr'; only the English has 'Love Lane'"
  expect compare("For 3 days, or 3 nights.", "Am ychydig.") == "only the English has '3'"
}

test "near misses don't match" {
  (english, welsh) = each(
    ("5 May to 6 June", "6 Mai i 5 Mehefin"),
    ("5 May 2027 to 6 June 2028", "5 Mai 2028 i 6 Mehefin 2027"),
    ("5 Apr", "5 Maw"),
    ("on Tuesday", "ym mis Mawrth"),
    ("on Monday", "ddydd Sul"),
    ("5/4/2027", "4/5/2027"),
    ("2027-04-05", "2027-05-04"),
    ("1.5 km", "5.1 km"),
    ("9am", "9yh"),
    ("number 12a", "rhif 12b"),
    ("the A470", "y B470"),
    ("2½ miles", "2 filltir"),
    ("Holyhead Road", "Caergybi"),
  )
  expect compare(english, welsh) != ""
}

test "postcodes that differ in their last letters don't match" {
  expect compare("Depot, LL57 2DG", "Depo, LL57 2DT")
    == "only the Welsh has '2DT'; only the English has '2DG'"
}

test "a slip in any one character of a code is noticed" {
  code = each("LL57 2DG", "sa1 3sn", "SW1A 2AA", "LL572DG", "A470", "T12AB", "X5", "12a")
  at = each(0..code.size)
  if code[at] == ' ' { return }
  slip = code[..at] + (if code[at].is_digit() { "8" } else { "Q" }) + code[at + 1..]
  expect compare("See {code}.", "Gweler {code.upper_ascii()}.") == ""
  expect compare("See {code}.", "Gweler {slip}.") != ""
}

test "a unit or an ordinal after a code is still translated" {
  (english, welsh) = each(
    ("A470 2km ahead", "A470 2 gilomedr ymlaen"),
    ("the A5 2nd exit", "yr A5 2il allanfa"),
    ("in LL57, 2km away", "yn LL57, 2 gilomedr i ffwrdd"),
    ("LL57 20mph zone", "parth LL57 20mya"),
  )
  expect compare(english, welsh) == ""
}

test "different dates don't match for being written with hyphens, or cut short" {
  expect compare("From 5-4-2027", "O 4-5-2027") != ""
  expect compare("From Oct. 5", "O Tach. 5") != ""
}

test "a word that looks like a month doesn't take the figure after it" {
  expect compare("Until 5 May", "Hyd 5 Mai") == ""
  expect compare("Length 200 metres", "Hyd 200 metr") == ""
  expect compare("Tuesday night 6 April", "Nos Fawrth 6 Ebrill") == ""
  expect compare("6 March to 9 April", each("Mawrth 6 - Ebrill 9", "Mawrth 6\nEbrill 9")) == ""
}

// Ways to write a date: D is its day, M its month's number, N its name, S its short name, and Y its
// year.
const date_forms: List<Text> = [
  "D/M/Y", "D.M.Y", "D-M-Y", "0D-M-Y", "Y-M-D", "Y/M/D", "D N Y", "N D, Y", "D S Y", "D S. Y",
  "S D Y", "S. D, Y", "D-S-Y", "D/S/Y", "D.S.Y", "S/D/Y", "D/N/Y", "D/9 S", "S Y (D)",
]

fn date_in(form: Str, day: Int, month: Int, language: Language) -> Text {
  name = calendar.months[month - 1].side(language)
  form.char_list()
    .map(char => match char {
      'D' => "{day}"
      'M' => "{month}"
      'N' => copy name
      'S' if name == "Hydref" and form.starts_with("S ") => "Hyd."  // Or else it's "until".
      'S' => copy name[..3]
      'Y' => "2027"
      else => "{char}"
    })
    .join("")
}

test "two dates that are written one way match exactly when they're the same day" {
  form = each(date_forms)
  known = sample_tables().lexicon
  days = [4, 5].flat_map(day => List.filled_by(12, index => (day, index + 1)))
  var misjudged = List<Pair>()
  for one in days {
    for other in days {
      pair = Pair {
        welsh: "Tan {date_in(form, one.0, one.1, :welsh)}.",
        english: "Until {date_in(form, other.0, other.1, :english)}.",
      }

      if mismatches(pair, known).is_empty() != (one == other) { misjudged.push(pair) }
    }
  }

  expect misjudged == []
}

test "a number that's added to one language is always noticed" (text: Text, number: u16) {
  if text.contains("{number}") { return }
  known = sample_tables().lexicon
  expect not mismatches(Pair { welsh: text, english: "{text} ({number})" }, known).is_empty()
}

// One way to say which half of the day a figure is in.
data Ending { text: Text, is_morning: Bool }

fn endings(language: Language) -> List<Ending> {
  morning = ["am", "a.m.", "a.m", "yb", "y.b.", "y.b"]
  after_noon = ["pm", "p.m.", "p.m", "yp", "y.p.", "y.p", "yh", "y.h.", "y.h"]
  var all = List<Ending>()
  for letters in morning[..] + after_noon[..] {
    for space in ["", " ", "\u{a0}"] {
      if language is :welsh and letters == "am" and space != "" { continue }  // It's a word.
      for cased in [copy letters, letters.upper_ascii()] {
        all.push(Ending { text: space + cased, is_morning: morning.has(letters) })
      }
    }
  }

  all
}

test "two times match exactly when they're in the same half of the day" {
  figure = each("9", "12.30", "09:00")
  known = sample_tables().lexicon
  var misjudged = List<Pair>()
  for welsh in endings(:welsh) {
    for english in endings(:english) {
      pair = Pair { welsh: "Tan {figure}{welsh.text}", english: "Until {figure}{english.text}" }
      is_same_time = welsh.is_morning == english.is_morning
      if mismatches(pair, known).is_empty() != is_same_time { misjudged.push(pair) }
    }
  }

  expect misjudged == []
}

test "what only looks like a time is a number" {
  (english, welsh) = each(
    ("Number 9 for 2 days", "Rhif 9 AM 2 ddiwrnod"),
    ("Number 9 for a while", "Rhif 9\u{a0}am sbel"),
    ("Number 12a. M Jones lives there.", "Mae M Jones yn rhif 12a."),
    ("Number 12a.Mind the gap.", "Rhif 12a"),
    ("Ask at number 9, A.M. Jones", "Holwch A.M. Jones yn rhif 9"),
    ("9 amps, or 9 a metre", "9 yr.B neu 9 y bore"),
  )
  expect compare(english, welsh) == ""
}

test "a time never matches a bare figure, or one that's written another way" {
  language = each(Language.all)
  known = sample_tables().lexicon
  for ending in endings(language) {
    for other in ["9:00", "09:00yb", "09:00yh", "9yb", "9yh"] {
      var pair = Pair.same(other)
      pair.side(language) = "9:00{ending.text}"
      expect mismatches(pair, known).map(found => found.unmatched().1) == [pair.welsh, pair.english]
    }
  }
}

test "a time beside a month isn't read as a day or a year" {
  expect compare("In May 9 p.m. onward", "Ym mis Mai 9 y.b. ymlaen")
    == "only the Welsh has '9 y.b.'; only the English has '9 p.m.'"
  expect compare("From 5 May 1030 pm", "O 5 Mai 1030 yb")
    == "only the Welsh has '1030 yb'; only the English has '1030 pm'"
  expect compare("In May 9 pm onward", "Ym mis Mai 9yh ymlaen") == ""
  expect compare("Tuesday 9am", "Mawrth 9 y.b.") == ""
  expect compare("May 9 for 2 days", "Mai 9 am 2 ddiwrnod") == ""
}

const places_with_figures = "Junction 9,Cyffordd 9\nPier 9,Glanfa 9\n9pm Gate,Giât 9yb\n"

test "a listed name doesn't hide a time" {
  known = tables_with(:places, places_with_figures).lexicon
  (english, welsh, expected) = each(
    ("Junction 9 pm", "Cyffordd 9 yb", ["9 yb", "9 pm"][..]),
    ("9pm Gate", "Giât 9yb", ["9yb", "9pm"][..]),
    ("Junction 9 pm", "Glanfa 9 yh", ["Glanfa 9", "Junction 9"][..]),
    ("Junction 9 pm", "Cyffordd 9 y.h.", []),
    ("the A5 PM peak", "oriau brig y prynhawn ar yr A5", []),
  )
  texts = mismatches(Pair { welsh, english }, known).map(found => found.unmatched().1)
  expect texts.map(text => text[..]) == expected
}

// What can make a date or a name out of the figure beside it.
table Neighbor | welsh: Str | english: Str {
  day          | "5"        | "5"
  month        | "Mai"      | "May"
  short_month  | "Ebr"      | "Apr"
  date         | "5 Mawrth" | "5 March"
  article      | "y"        | "the"
  of           | "o"        | "of"
  name         | "Cyffordd" | "Junction"
  rest_of_name | "Giât"     | "Gate"
  trigger      | "am"       | "for"
}

type Neighbors = List<Neighbor> where it.size <= 3

fn phrase(neighbors: Neighbors, language: Language) -> Text {
  neighbors.map(word => if language is :welsh { word.welsh } else { word.english }).join(" ")
}

test "a time is found whatever is around it" (
  before: Neighbors,
  after: Neighbors,
  language: Language,
) {
  known = tables_with(:places, places_with_figures).lexicon
  for figure in ["9", "1030"] {
    for ending in endings(language) {
      text = "{phrase(before, language)} {figure}{ending.text} {phrase(after, language)}"
      half: HalfOfDay = if ending.is_morning { :morning } else { :after_noon }
      meanings = find(text, language, known).flat_map(mention => mention.meanings)
      expect meanings.filter(meaning => meaning is :time(_, _))
        == [:time(figure: figure, half: half)]
    }
  }
}

// Things that a text can state, each in words that a translator might use. No two are the same.
table Statement | welsh: Str           | english: Str {
  cardiff       | "yng Nghaerdydd"     | "in Cardiff"
  mold          | "i'r Wyddgrug"       | "to Mold"
  holyhead      | "o Gaergybi"         | "from Holyhead"
  holyhead_road | "ar Ffordd Caergybi" | "on HOLYHEAD ROAD"
  high_street   | "ar y Stryd Fawr"    | "on High Street"
  listed_road   | "ar yr A5"           | "on the A5"
  other_road    | "ar yr A470"         | "on the A470"
  five          | "rhif 5"             | "number 5"
  five_a        | "rhif 5A"            | "number 5a"
  twenty        | "20 mya"             | "20mph"
  morning       | "am 5 y.b."          | "at 5am"
  evening       | "am 5yh"             | "at 5 PM"
  may           | "ym mis Mai"         | "in May"
  fifth_of_may  | "y 5ed o Fai"        | "on 05 May"
  fifth_of_june | "ar 5 Meh"           | "on June the 5th"
  sixth_of_may  | "ar 6 Mai"           | "on May 6"
  with_year     | "ar 5 Mai 2027"      | "on May 5, 2027"
  next_year     | "ar 5 Mai 2028"      | "on the 5th of May 2028"
  tuesday       | "ddydd Mawrth"       | "on Tuesdays"
  march         | "ym mis Mawrth"      | "in March"
}

// The texts are made from what they state, so the right answer doesn't come from reading them.
fn expect_differences(in_welsh: [Statement], in_english: [Statement], known: Lexicon) {
  pair = Pair {
    welsh: in_welsh.map(stated => "Bydd ar gau {stated.welsh}").join("; "),
    english: in_english.map(stated => "It may be closed {stated.english}").join(".\n"),
  }

  expect mismatches(pair, known).map(found => found.unmatched().0)
    == in_welsh.filter(stated => not in_english.has(stated)).map(_ => Language.welsh)
      + in_english.filter(stated => not in_welsh.has(stated)).map(_ => Language.english)
}

test "each statement matches its translation, and nothing else" {
  known = sample_tables().lexicon
  for welsh in Statement.all {
    for english in Statement.all { expect_differences([welsh], [english], known) }
  }
}

test "just what one language lacks is reported, whatever else both state" (
  shared: List<Statement>,
  more_welsh: List<Statement>,
  more_english: List<Statement>,
) {
  expect_differences(shared + more_welsh, more_english + shared.reversed(), sample_tables().lexicon)
}

// What can come straight before a figure.
table Lead  | welsh: Str   | english: Str {
  until     | "Hyd"        | "Until"
  until_the | "Hyd y"      | "Until the"
  from      | "O"          | "From"
  tuesday   | "Mawrth"     | "Tuesday"
  night     | "Nos Fawrth" | "Tuesday night"
  monday    | "Dydd Llun"  | "Monday"
}

test "a date is read the same whatever leads up to it" {
  lead = each(Lead.all)
  known = sample_tables().lexicon
  for month in calendar.months {
    for other in calendar.months {
      pair = Pair {
        welsh: "{lead.welsh} 6 {month.welsh}",
        english: "{lead.english} 6 {other.english}",
      }

      expect mismatches(pair, known).is_empty() == (month == other)
    }
  }
}

// The reference and the phone are the same text in both notices.
test "a text with a month in either language agrees with itself" {
  (form, language) = (each(date_forms), each(Language.all))
  known = sample_tables().lexicon
  for month in 1..=12 {
    reference = "TRO {date_in(form, 5, month, language)}".upper_ascii()
    expect mismatches(Pair.same(reference), known) == []
  }
}

// The parts that dates, codes and times are made of, to be put together in any order.
const pieces: List<Text> = [
  "5", "31", "2027", "5ed", "9pm", "LL57", "2DG", "Mai", "Oct", "Hyd", "Mawrth", "dydd", "o", "y",
  " ", "\n", "-", "/", ".", ". ", ",", "½", "ŵ",
]

test "any jumble of a date's parts agrees with itself, and not once a figure is added" (
  picks: List<u8>,
) {
  text = picks.map(pick => pieces[pick % pieces.size]).join("")
  known = sample_tables().lexicon
  expect mismatches(Pair.same(text), known) == []
  expect mismatches(Pair { welsh: "{text} 8", english: text }, known) != []
}

test "each listed place matches its other name, and no other place's" {
  supplied = sample_tables()
  for place in supplied.places.all {
    for other in supplied.places.all {
      pair = Pair { welsh: "Ger {place.welsh}.", english: "Near {other.english}." }
      expect mismatches(pair, supplied.lexicon).size
        == if place.english == other.english { 0 } else { 2 }
    }
  }
}

test "Borth isn't Porth after a word that makes no such change" {
  known = tables_with(:places, "Porth,Porth\nBorth,Borth\n").lexicon
  expect describe(mismatches(Pair { welsh: "Parcio yn Borth", english: "Park in Porth" }, known))
    == "only the Welsh has 'Borth'; only the English has 'Porth'"
}

// Some mutation makes each of these into another. Tesco is listed as never changing.
const lookalikes: List<Text> = [
  "Porth", "Borth", "Forth", "Morth", "Phorth", "Celli", "Gelli", "Elli", "Tesco", "Desco",
]

test "a name passes for another only if it's spelled as that one would be" {
  supplied = tables_with(:places, lookalikes.map(name => "{name},{name}\n").join(""))
  var misjudged = List<Pair>()
  for word, _ in supplied.grammar.triggers {
    for name in lookalikes {
      welsh = supplied.grammar.phrase("{word} ", name)
      for english in lookalikes {
        fits = welsh.ends_with(" {english}") or welsh == supplied.grammar.phrase("{word} ", english)
        pair = Pair { welsh, english }
        if mismatches(pair, supplied.lexicon).is_empty() != fits { misjudged.push(pair) }
      }
    }
  }

  expect misjudged == []
}

test "each month and weekday matches its other name, and no other's" {
  known = sample_tables().lexicon
  names = calendar.months.map(month => Pair { ..month, welsh: "mis {month.welsh}" })
    + calendar.weekdays[..]
  for name in names {
    for other in names {
      pair = Pair { welsh: "Tan {name.welsh}.", english: "Until {other.english}." }
      expect mismatches(pair, known).size == if name == other { 0 } else { 2 }
    }
  }
}

const joiners: List<Text> = [" ", "  ", "\u{a0}", "\t", "/", " / ", ")", ") ", "] "]

test "two numbers match exactly when they have the same groups in the same order" {
  (welsh_gap, english_gap) = (each(joiners), each(joiners))
  known = sample_tables().lexicon
  numbers: List<List<Text>> = [
    ["0300", "12", "21"],
    ["0300", "21", "12"],
    ["12", "0300", "21"],
    ["0300", "12", "21", "21"],
    ["0300", "1221"],
    ["0300", "1", "221"],
    ["0300", "12"],
  ]

  for in_welsh in numbers {
    for in_english in numbers {
      pair = Pair {
        welsh: "Ffoniwch {in_welsh.join(welsh_gap)}.",
        english: "Call {in_english.join(english_gap)}.",
      }

      expect mismatches(pair, known).is_empty() == (in_welsh == in_english)
    }
  }
}

test "figures with anything else between them may change places" {
  gap = each(", ", "; ", ". ", " - ", " (", " & ", " x ", "\n", " /\r\n", "\u{2028}")
  expect compare("Buses 62{gap}67", "Bysiau 67{gap}62") == ""
  expect compare("Buses 62{gap}67", "Bysiau 62 67") != ""
}

test "a number is named whole" {
  expect compare("Call (0300) 321 123 (or 999).", "Ffoniwch 0300 123 321 (neu 999).")
    == "only the Welsh has '0300 123 321'; only the English has '(0300) 321 123'"
}

// Each starts or ends with a figure that's its own, or with a name that might take one.
table Owner   | welsh: Str      | english: Str {
  time        | "9 yb"          | "9 am"
  clock       | "20:00"         | "20:00"
  date        | "5 Mai"         | "May 5"
  with_year   | "5 Mai 2027"    | "5 May 2027"
  of_month    | "5 o Fai"       | "5 of May"
  month       | "Mai 2027"      | "May 2027"
  short_month | "Tach. 2027/28" | "Nov 2027/28"
  days        | "5/6 Tachwedd"  | "Nov 5/6"
  weekday     | "dydd Mawrth"   | "Tuesday"
  name_end    | "Cyffordd 9"    | "Junction 9"
  name_start  | "3 Coron"       | "3 Crowns"
  house       | "12a"           | "12A"
  road        | "A470"          | "A470"
}

test "a number is the same number beside whatever has its own figures" {
  owner = each(Owner.all)
  known = tables_with(:places, "Junction 9,Cyffordd 9\n3 Crowns,3 Coron\n").lexicon
  for number in ["101 123 321", "101 321 123", "123 101 321"] {
    for pair in [
      Pair { welsh: "{owner.welsh} 101 123 321", english: "{number}, {owner.english}" },
      Pair { welsh: "101 123 321 {owner.welsh}", english: "{owner.english}, {number}" },
      Pair { welsh: "101 123 321, {owner.welsh}", english: "{owner.english} {number}" },
      Pair { welsh: "{owner.welsh}, 101 123 321", english: "{number} {owner.english}" },
    ] {
      expect mismatches(pair, known).is_empty() == (number == "101 123 321")
    }
  }
}

test "a name that's also a month doesn't take a group that can't be a year" {
  expect compare("Ask May 1234 5678", "Holwch May 5678 1234") != ""
  expect compare("Ask May 0300 123 321", "0300 123 321: holwch May") == ""
  expect compare("Tuesday 2027 / 14", "Dydd Mawrth 2027 / 14") == ""
}

// A name in English, in Welsh, and in each form that the tables give the Welsh.
fn forms_of(name: Pair, rules: Grammar) -> List<Text> {
  [name.english, name.welsh] + rules.changed_forms(name.welsh)
}

test "a month straight after a day is that month in any capitals, unless it's may" {
  day = each("5 ", "31ain ", "05-", "5/", "5-9 ", "5/6 ", "101 5/6 ")
  supplied = sample_tables()
  for month in calendar.months {
    for form in forms_of(month, supplied.grammar) {
      for other in calendar.months {
        pair = Pair {
          welsh: "Ar {day}{form.lower_ascii()} 2027.",
          english: "On {day}{other.english} 2027.",
        }

        expect mismatches(pair, supplied.lexicon).is_empty() == (month == other and form != "May")
      }
    }
  }
}

test "a weekday's full name is that day in any capitals" {
  supplied = sample_tables()
  for day in calendar.weekdays {
    for form in forms_of(day, supplied.grammar) + ["{day.english}s"] {
      for other in calendar.weekdays {
        pair = Pair { welsh: "Tan {form.lower_ascii()}.", english: "Until {other.english}." }
        expect mismatches(pair, supplied.lexicon).size == if day == other { 0 } else { 2 }
      }
    }
  }
}

test "any other name with no capital is just words" {
  (text, states) = each(
    ("in june", ""),
    ("june 5", "5"),
    ("the 5th of june", "5"),
    ("5, march", "5"),
    ("32 march", "32"),
    ("5a march", "5a"),
    ("5pm march", "5pm"),
    ("5/4/2027 march", "5/4/2027"),
    ("the April 5 march", "5 Ebrill"),
    ("5 apr", "5"),
    ("5 maw", "5"),
    ("ym mis mai", ""),
    ("nos lun, sul, iau", ""),
    ("5 love lane", "5"),
  )
  expect compare(text, states) == "" and compare(states, text) == ""
}

// Each weekday's names, in Welsh and then in English.
const weekday_names: List<(Text, Text)> = [
  ("Llun", "Monday Mon"),
  ("Mawrth Maw", "Tuesday Tue Tues"),
  ("Mercher Mer", "Wednesday Wed"),
  ("Iau", "Thursday Thu Thur Thurs"),
  ("Gwener Gwe", "Friday Fri"),
  ("Sadwrn Sad", "Saturday Sat"),
  ("Sul", "Sunday Sun"),
]

test "two weekdays match exactly when they're the same day, however short their names" {
  (lead, date) = (each("", "dydd "), each("", " 6 Ebrill", ". 6 Ebrill"))
  known = sample_tables().lexicon
  for one, (in_welsh, _) in weekday_names {
    for other, (_, in_english) in weekday_names {
      for welsh in in_welsh.words() {
        for english in in_english.words() {
          pair = Pair { welsh: lead + welsh + date, english: english.upper_ascii() + date }
          expect mismatches(pair, known).size == if one == other { 0 } else { 2 }
        }
      }
    }
  }
}

test "Maw is read as Mawrth is" {
  form = each("Maw", "dydd Maw", "mis Maw", "nos Faw", "5 Maw", "Maw 5", "Maw 2027", "Maw 6 Ebrill")
  (language, known) = (each(Language.all), sample_tables().lexicon)
  short = find(form, language, known).map(mention => Set.of(mention.meanings))
  full = find(form.replace("aw", "awrth"), language, known)
  expect short == full.map(mention => Set.of(mention.meanings))
}

test "a short weekday is just a word with no capital, or in the other language" {
  expect compare("We sat in the sun. Sad news from Mer.", "Ynys Mon, y Sun, ffordd mer") == ""
  expect compare("Short Lane is on the Web.", "Mae Lôn Fer ar y We.") == ""
}

test "a longer listed name wins over a short weekday" {
  known = tables_with(:places, "Sun Street,Stryd yr Haul\nWeb Lane,Gwe Isaf\n").lexicon
  expect mismatches(
    Pair { welsh: "Stryd yr Haul, Gwe Isaf", english: "Sun Street, Web Lane" },
    known,
  ) == []
  expect mismatches(Pair { welsh: "Sul", english: "Sun Street" }, known).size == 2
}

// What can come between a figure and a month, and keeps them apart as a dash does.
const dividers: List<Text> = [
  " - ",
  " -",
  "- ",
  "\u{a0}\u{2011}\t",
  " -- ",
  " -\n",
  "\n- ",
  "\n-",
  "\n\n",
  "\n \u{200b}\n",
  "\r\n\r\n",
  "-\n\n",
  "\u{2028}\u{2028}",
]

// What can come between the parts of one date.
const wraps: List<Text> = [" ", "-", "\n", " \n  ", "\r\n", "-\n"]

fn meanings_in(text: Str, language: Language, known: Lexicon) -> List<List<Meaning>> {
  find(text, language, known).map(mention => mention.meanings)
}

test "a hyphen with a space, or a blank line, divides a date's parts just as a dash does" (
  picks: List<(u8, Bool)>,
  language: Language,
) {
  parts = [
    "5", "31", "5/6", "2027", "5ed", "Mai", "mai", "Oct", "Oct.", "Hyd", "Mawrth", "mis", "o", "y",
  ]
  text = picks
    .map(((pick, is_divided)) => "{if is_divided { "–" } else { " " }}{parts[pick % parts.size]}")
    .join("")
  known = sample_tables().lexicon
  for divider in dividers {
    expect meanings_in(text.replace("–", divider), language, known)
      == meanings_in(text, language, known)
  }
}

type Day = Int where 1 <= it <= 31
type Month = Int where 1 <= it <= 12

// A line of a list, such as "Phase 3 - May 5". `form` and `divider` choose how it's written.
data Phase { number: Day, day: Day, month: Month, form: u8, divider: u8 }

test "each line of a list states its own number and its own date" (
  list: List<Phase>,
  language: Language,
) {
  forms: List<Text> = ["D N", "N D", "D S", "S D", "S. D", "N y D", "D o N", "N-D"]
  gaps = dividers + ["\n", "\r\n", " \n "]
  var text = "", stated = List<List<Meaning>>()
  for phase in list {
    var form = forms[phase.form % forms.size]
    if phase.month == 5 { form = form.replace(".", "") }  // May isn't cut short.
    date = date_in(form, phase.day, phase.month, language)
    text.add("Cam {phase.number}{gaps[phase.divider % gaps.size]}{date}\n")
    stated.push([:number(figure: "{phase.number}", letter: "")])
    stated.push([:date(day: phase.day, month: phase.month, year: none)])
  }

  expect meanings_in(text, language, sample_tables().lexicon) == stated
}

test "a date is the same date wherever it wraps" {
  form = each(
    "5_May 2027",
    "5 May_2027",
    "May_5, 2027",
    "5th_of May 2027",
    "5ed o_Fai 2027",
    "May the_5th 2027",
  )
  expect meanings_in(form.replace("_", each(wraps)), each(Language.all), sample_tables().lexicon)
    == [[:date(day: 5, month: 5, year: "2027")]]
}

test "a wrapped date keeps its day, unless its month has another on its own line" {
  after = each(" 9am", " 2027", " - 9 May", ", 9 May", "\n9 May", " 62", " 12a", " to 9 May")
  expect compare("From 5\nApril{after}", "From 5 April{after}") == ""
  expect compare("Phase 1\nApril 5/6", "Cam 1: 5/6 Ebrill") == ""
}

test "Hyd and mis aren't read with a word that's set apart from them" {
  expect compare("For 5 months - May", "Am 5 mis - Mai") == ""
  expect compare("5/6 Oct\n\n5 buses", "5/6 Hyd\n\n5 bws") == ""
}

// The first two have the same words, and the last two have other marks between theirs.
const marked_places = """
  Quarry Road - North,Clos y Chwarel - Gogledd
  Quarry Road North,Clos y Chwarel Gogledd
  St. Asaph,Llanelwy
  Mill Lane (East),Lôn y Felin (Dwyrain)

  """

// Whether the whole text is read as this one place.
fn is_read_as_place(text: Str, place: Pair, known: Lexicon) -> Bool {
  reader = Reader.new(text, :welsh, known)
  known.match_at(reader.words, 0, :welsh) is some(name)
    and name.end == reader.words.size
    and name.meanings.has(:place(place))
}

test "a name is read across a wrap or a hyphen that it's listed with, and no other divider" {
  supplied = tables_with(:places, marked_places)
  var misjudged = List<Text>()
  for place in supplied.places.all {
    for name in forms_of(place, supplied.grammar) {
      parts = words.split(name)
      for at in 1..parts.size {
        (start, end) = (parts[at - 1].end, parts[at].start)
        marks = name[start..end].replace("-", "").replace(" ", "")
        for gap in dividers + wraps {
          is_own_hyphen =
            name[start..end].has('-') and words.tidy(gap).has('-') and gap.count("\n") < 2
          text = name[..start] + marks + gap + name[end..]
          if is_read_as_place(text, place, supplied.lexicon) != (wraps.has(gap) or is_own_hyphen) {
            misjudged.push(text)
          }
        }
      }
    }
  }

  expect misjudged == []
}
