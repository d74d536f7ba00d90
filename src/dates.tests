// A day, its month and its year are one date, however it's written and wherever it wraps.
import ./approval { complaints }
import ./comparison { compare, dividers, forms_of, is_accepted, meanings_in, mismatches, wraps }
import ./draft { Draft }
import ./samples { plain_draft, reviewed, sample_draft, sample_tables }

test "different dates don't match for being written with hyphens, or cut short" {
  expect compare("From 5-4-2027", "O 4-5-2027") != ""
  expect compare("From Oct. 5", "O Tach. 5") != ""
}

test "a word that looks like a month doesn't take the figure after it" {
  expect compare("Until 5 May", "Hyd 5 Mai") == ""
  expect compare("Length 200 metres", "Hyd 200 metr") == ""
  expect compare("Tuesday night 6 April", "Nos Fawrth 6 Ebrill") == ""
  expect compare("6 March to 9 April", each("Mawrth 6 - Ebrill 9", "Mawrth 6\nEbrill 9")) == ""
}

// Ways to write a date: D is its day, M its month's number, N its name, S its short name, and Y its
// year.
const date_forms: List<Text> = [
  "D/M/Y", "D.M.Y", "D-M-Y", "0D-M-Y", "Y-M-D", "Y/M/D", "D N Y", "N D, Y", "D S Y", "D S. Y",
  "S D Y", "S. D, Y", "D-S-Y", "D/S/Y", "D.S.Y", "S/D/Y", "D/N/Y", "D/9 S", "S Y (D)",
]

fn date_in(form: Str, day: Int, month: Int, language: Language) -> Text {
  name = calendar.months[month - 1].side(language)
  form.char_list()
    .map(char => match char {
      'D' => "{day}"
      'M' => "{month}"
      'N' => copy name
      'S' if name == "Hydref" and form.starts_with("S ") => "Hyd."  // Or else it's "until".
      'S' => copy name[..3]
      'Y' => "2027"
      else => "{char}"
    })
    .join("")
}

test "two dates that are written one way match exactly when they're the same day" {
  form = each(date_forms)
  known = sample_tables().lexicon
  days = [4, 5].flat_map(day => List.filled_by(12, index => (day, index + 1)))
  var misjudged = List<Pair>()
  for one in days {
    for other in days {
      pair = Pair {
        welsh: "Tan {date_in(form, one.0, one.1, :welsh)}.",
        english: "Until {date_in(form, other.0, other.1, :english)}.",
      }

      if mismatches(pair, known).is_empty() != (one == other) { misjudged.push(pair) }
    }
  }

  expect misjudged == []
}

// What can come straight before a figure.
table Lead  | welsh: Str   | english: Str {
  until     | "Hyd"        | "Until"
  until_the | "Hyd y"      | "Until the"
  from      | "O"          | "From"
  tuesday   | "Mawrth"     | "Tuesday"
  night     | "Nos Fawrth" | "Tuesday night"
  monday    | "Dydd Llun"  | "Monday"
}

test "a date is read the same whatever leads up to it" {
  lead = each(Lead.all)
  known = sample_tables().lexicon
  for month in calendar.months {
    for other in calendar.months {
      pair = Pair {
        welsh: "{lead.welsh} 6 {month.welsh}",
        english: "{lead.english} 6 {other.english}",
      }

      expect mismatches(pair, known).is_empty() == (month == other)
    }
  }
}

// The reference and the phone are the same text in both notices.
test "a text with a month in either language agrees with itself" {
  (form, language) = (each(date_forms), each(Language.all))
  known = sample_tables().lexicon
  for month in 1..=12 {
    reference = "TRO {date_in(form, 5, month, language)}".upper_ascii()
    expect mismatches(Pair.same(reference), known) == []
  }
}

// The parts that dates, codes and times are made of, to be put together in any order.
const pieces: List<Text> = [
  "5", "31", "2027", "5ed", "9pm", "LL57", "2DG", "Mai", "Oct", "Hyd", "Mawrth", "dydd", "o", "y",
  " ", "\n", "-", "/", ".", ". ", ",", "½", "ŵ",
]

test "any jumble of a date's parts agrees with itself, and not once a figure is added" (
  picks: List<u8>,
) {
  text = picks.map(pick => pieces[pick % pieces.size]).join("")
  known = sample_tables().lexicon
  expect mismatches(Pair.same(text), known) == []
  expect mismatches(Pair { welsh: "{text} 8", english: text }, known) != []
}

test "a month straight after a day is that month in any capitals, unless it's may" {
  day = each("5 ", "31ain ", "05-", "5/", "5-9 ", "5/6 ", "101 5/6 ")
  tables = sample_tables()
  for month in calendar.months {
    for form in forms_of(month, tables.grammar) {
      for other in calendar.months {
        pair = Pair {
          welsh: "Ar {day}{form.lower_ascii()} 2027.",
          english: "On {day}{other.english} 2027.",
        }

        expect mismatches(pair, tables.lexicon).is_empty() == (month == other and form != "May")
      }
    }
  }
}

test "a hyphen with a space, or a blank line, divides a date's parts just as a dash does" (
  picks: List<(u8, Bool)>,
  language: Language,
) {
  parts = [
    "5", "31", "5/6", "2027", "5ed", "Mai", "mai", "Oct", "Oct.", "Hyd", "Mawrth", "mis", "o", "y",
  ]
  text = picks
    .map(((pick, is_divided)) => "{if is_divided { "–" } else { " " }}{parts[pick % parts.size]}")
    .join("")
  known = sample_tables().lexicon
  for divider in dividers {
    expect meanings_in(text.replace("–", divider), language, known)
      == meanings_in(text, language, known)
  }
}

type DayOfMonth = Int where 1 <= it <= 31
type Month = Int where 1 <= it <= 12

// A line of a list, such as "Phase 3 - May 5". `form` and `divider` choose how it's written.
data Phase { number: DayOfMonth, day: DayOfMonth, month: Month, form: u8, divider: u8 }

test "each line of a list states its own number and its own date" (
  list: List<Phase>,
  language: Language,
) {
  forms: List<Text> = ["D N", "N D", "D S", "S D", "S. D", "N y D", "D o N", "N-D"]
  gaps = dividers + ["\n", "\r\n", " \n "]
  var text = "", stated = List<List<Meaning>>()
  for phase in list {
    var form = forms[phase.form % forms.size]
    if phase.month == 5 { form = form.replace(".", "") }  // May isn't cut short.
    date = date_in(form, phase.day, phase.month, language)
    text.add("Cam {phase.number}{gaps[phase.divider % gaps.size]}{date}\n")
    stated.push([:number(figure: "{phase.number}", letter: "")])
    stated.push([:date(day: phase.day, month: phase.month, year: none)])
  }

  expect meanings_in(text, language, sample_tables().lexicon) == stated
}

test "a date is the same date wherever it wraps" {
  form = each(
    "5_May 2027",
    "5 May_2027",
    "May_5, 2027",
    "5th_of May 2027",
    "5ed o_Fai 2027",
    "May the_5th 2027",
  )
  expect meanings_in(form.replace("_", each(wraps)), each(Language.all), sample_tables().lexicon)
    == [[:date(day: 5, month: 5, year: "2027")]]
}

test "a wrapped date keeps its day, unless its month has another on its own line" {
  after = each(" 9am", " 2027", " - 9 May", ", 9 May", "\n9 May", " 62", " 12a", " to 9 May")
  expect compare("From 5\nApril{after}", "From 5 April{after}") == ""
  expect compare("Phase 1\nApril 5/6", "Cam 1: 5/6 Ebrill") == ""
}

test "Hyd and mis aren't read with a word that's set apart from them" {
  expect compare("For 5 months - May", "Am 5 mis - Mai") == ""
  expect compare("5/6 Oct\n\n5 buses", "5/6 Hyd\n\n5 bws") == ""
}

const phases = "Phase 1 - April 5\nPhase 2 - April 12\nPhase 3 - May 5"

test "a date doesn't take the number of its phase or its bus" {
  gap = each(" - ", "\n")
  (welsh, english, is_faithful) = each(
    ("Cam 1 - Ebrill 5\nCam 2 - Ebrill 12\nCam 3 - Mai 12", phases, false),
    ("Cam 1 - 5 Ebrill\nCam 2 - 12 Ebrill\nCam 3 - 5 Mai", phases, true),
    ("Bws 5 - 9 Ebrill", "Bus 5 - April 9", true),
    ("Bws 9 - 5 Ebrill", "Bus 5 - April 9", false),
    ("Cam 1 - Mawrth 6 Ebrill", "Phase 1 - Tuesday 6 April", true),
  )
  expect is_accepted(welsh.replace(" - ", gap), english.replace(" - ", gap)) == is_faithful
}

test "the dates that differ in a list of phases are named" {
  gap = each(" - ", "\n")
  welsh = "Cam 1 - Ebrill 5\nCam 2 - Ebrill 12\nCam 3 - Mai 12"
  other = reviewed(welsh.replace(" - ", gap), phases.replace(" - ", gap))
  expect approval.problems(Draft { ..plain_draft(), other }, sample_tables())
      .map(problem => problem.describe())
    == ["only the Welsh has 'Mai 12'; only the English has 'May 5'"]
}

test "a date may have hyphens, or wrap over one line break, but not over a blank line" {
  expect is_accepted("Ar 5 Ebrill 2027.", each("On 5-Apr-2027.", "On 5\nApril 2027."))
  expect is_accepted("5 - 9 Ebrill", "5 to 9 April")
  expect is_accepted("5 Ebrill - 9 Mai", "April 5 - May 9")
  expect not is_accepted("Ar 5\nEbrill a 6\nMai", "On 6\nApril and 5\nMay")
  expect not is_accepted("Ar 5 Ebrill", "On 5\n\nApril")
}

test "a reference can have a short month" {
  expect complaints(Draft { ..sample_draft(), reference: "TRO-DEC-12" }) == []
}

test "a spaced hyphen doesn't keep a year from its date" {
  expect is_accepted("5 Mai 2000", "5 May - 2000 homes")
  expect not is_accepted("2000 o gartrefi, 5 Mai", "5 May - 2000 homes")
  expect is_accepted("2000 o gartrefi, 5 Mai", "2000 homes, 5 May")
}

// Whether each text has its date, with this gap in it:
// - `plain`: 5_May is 5 May.
// - `with_of`: 5_of May is 5 May.
// - `hyd`: Hyd_5 is 5 October, and not "until 5".
// - `tuesday`: Mawrth 6_Ebrill is Tuesday 6 April, and not 6 March and then April.
table Between     | text: Str  | plain: Bool | with_of: Bool | hyd: Bool | tuesday: Bool {
  space           | " "        | true        | true          | false     | true
  carriage_return | "\r"       | true        | true          | false     | true
  line_separator  | "\u{2028}" | true        | true          | false     | true
  line_feed       | "\n"       | true        | true          | false     | false
  hyphen          | "-"        | true        | true          | true      | false
  slash           | "/"        | true        | false         | true      | false
  full_stop       | "."        | true        | false         | true      | false
  stop_and_space  | ". "       | false       | false         | true      | false
  spaced_hyphen   | " - "      | false       | false         | false     | false
  blank_line      | "\r\r"     | false       | false         | false     | false
}

fn has_date(text: Str, day: Int, month: Int) -> Bool {
  meanings_in(text, :welsh, sample_tables().lexicon)
    .has([:date(day: day, month: month, year: none)])
}

test "each part of a date has its own gaps that it can be read across" {
  gap = each(Between.all)
  expect has_date("5{gap.text}May", 5, 5) == gap.plain
  expect has_date("5{gap.text}of May", 5, 5) == gap.with_of
  expect has_date("Hyd{gap.text}5", 5, 10) == gap.hyd
  expect has_date("Mawrth 6{gap.text}Ebrill", 6, 4) == gap.tuesday
}
