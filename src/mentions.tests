import ./comparison { compare, dividers, forms_of, meanings_in, wraps }
import ./samples { sample_tables, tables_with }

test "postcodes that differ in their last letters don't match" {
  expect compare("Depot, LL57 2DG", "Depo, LL57 2DT")
    == "only the Welsh has '2DT'; only the English has '2DG'"
}

test "a slip in any one character of a code is noticed" {
  code = each("LL57 2DG", "sa1 3sn", "SW1A 2AA", "LL572DG", "A470", "T12AB", "X5", "12a")
  at = each(0..code.size)
  if code[at] == ' ' { return }
  slip = code[..at] + (if code[at].is_digit() { "8" } else { "Q" }) + code[at + 1..]
  expect compare("See {code}.", "Gweler {code.upper_ascii()}.") == ""
  expect compare("See {code}.", "Gweler {slip}.") != ""
}

test "a unit or an ordinal after a code is still translated" {
  (english, welsh) = each(
    ("A470 2km ahead", "A470 2 gilomedr ymlaen"),
    ("the A5 2nd exit", "yr A5 2il allanfa"),
    ("in LL57, 2km away", "yn LL57, 2 gilomedr i ffwrdd"),
    ("LL57 20mph zone", "parth LL57 20mya"),
  )
  expect compare(english, welsh) == ""
}

test "different dates don't match for being written with hyphens, or cut short" {
  expect compare("From 5-4-2027", "O 4-5-2027") != ""
  expect compare("From Oct. 5", "O Tach. 5") != ""
}

test "a word that looks like a month doesn't take the figure after it" {
  expect compare("Until 5 May", "Hyd 5 Mai") == ""
  expect compare("Length 200 metres", "Hyd 200 metr") == ""
  expect compare("Tuesday night 6 April", "Nos Fawrth 6 Ebrill") == ""
  expect compare("6 March to 9 April", each("Mawrth 6 - Ebrill 9", "Mawrth 6\nEbrill 9")) == ""
}

// Ways to write a date: D is its day, M its month's number, N its name, S its short name, and Y its
// year.
const date_forms: List<Text> = [
  "D/M/Y", "D.M.Y", "D-M-Y", "0D-M-Y", "Y-M-D", "Y/M/D", "D N Y", "N D, Y", "D S Y", "D S. Y",
  "S D Y", "S. D, Y", "D-S-Y", "D/S/Y", "D.S.Y", "S/D/Y", "D/N/Y", "D/9 S", "S Y (D)",
]

fn date_in(form: Str, day: Int, month: Int, language: Language) -> Text {
  name = calendar.months[month - 1].side(language)
  form.char_list()
    .map(char => match char {
      'D' => "{day}"
      'M' => "{month}"
      'N' => copy name
      'S' if name == "Hydref" and form.starts_with("S ") => "Hyd."  // Or else it's "until".
      'S' => copy name[..3]
      'Y' => "2027"
      else => "{char}"
    })
    .join("")
}

test "two dates that are written one way match exactly when they're the same day" {
  form = each(date_forms)
  known = sample_tables().lexicon
  days = [4, 5].flat_map(day => List.filled_by(12, index => (day, index + 1)))
  var misjudged = List<Pair>()
  for one in days {
    for other in days {
      pair = Pair {
        welsh: "Tan {date_in(form, one.0, one.1, :welsh)}.",
        english: "Until {date_in(form, other.0, other.1, :english)}.",
      }

      if mismatches(pair, known).is_empty() != (one == other) { misjudged.push(pair) }
    }
  }

  expect misjudged == []
}

test "a number that's added to one language is always noticed" (text: Text, number: u16) {
  if text.contains("{number}") { return }
  known = sample_tables().lexicon
  expect not mismatches(Pair { welsh: text, english: "{text} ({number})" }, known).is_empty()
}

// What can come straight before a figure.
table Lead  | welsh: Str   | english: Str {
  until     | "Hyd"        | "Until"
  until_the | "Hyd y"      | "Until the"
  from      | "O"          | "From"
  tuesday   | "Mawrth"     | "Tuesday"
  night     | "Nos Fawrth" | "Tuesday night"
  monday    | "Dydd Llun"  | "Monday"
}

test "a date is read the same whatever leads up to it" {
  lead = each(Lead.all)
  known = sample_tables().lexicon
  for month in calendar.months {
    for other in calendar.months {
      pair = Pair {
        welsh: "{lead.welsh} 6 {month.welsh}",
        english: "{lead.english} 6 {other.english}",
      }

      expect mismatches(pair, known).is_empty() == (month == other)
    }
  }
}

// The reference and the phone are the same text in both notices.
test "a text with a month in either language agrees with itself" {
  (form, language) = (each(date_forms), each(Language.all))
  known = sample_tables().lexicon
  for month in 1..=12 {
    reference = "TRO {date_in(form, 5, month, language)}".upper_ascii()
    expect mismatches(Pair.same(reference), known) == []
  }
}

// The parts that dates, codes and times are made of, to be put together in any order.
const pieces: List<Text> = [
  "5", "31", "2027", "5ed", "9pm", "LL57", "2DG", "Mai", "Oct", "Hyd", "Mawrth", "dydd", "o", "y",
  " ", "\n", "-", "/", ".", ". ", ",", "½", "ŵ",
]

test "any jumble of a date's parts agrees with itself, and not once a figure is added" (
  picks: List<u8>,
) {
  text = picks.map(pick => pieces[pick % pieces.size]).join("")
  known = sample_tables().lexicon
  expect mismatches(Pair.same(text), known) == []
  expect mismatches(Pair { welsh: "{text} 8", english: text }, known) != []
}

test "each listed place matches its other name, and no other place's" {
  supplied = sample_tables()
  for place in supplied.places.all {
    for other in supplied.places.all {
      pair = Pair { welsh: "Ger {place.welsh}.", english: "Near {other.english}." }
      expect mismatches(pair, supplied.lexicon).size
        == if place.english == other.english { 0 } else { 2 }
    }
  }
}

test "Borth isn't Porth after a word that makes no such change" {
  known = tables_with(:places, "Porth,Porth\nBorth,Borth\n").lexicon
  expect describe(mismatches(Pair { welsh: "Parcio yn Borth", english: "Park in Porth" }, known))
    == "only the Welsh has 'Borth'; only the English has 'Porth'"
}

// Some mutation makes each of these into another. Tesco is listed as never changing.
const lookalikes: List<Text> = [
  "Porth", "Borth", "Forth", "Morth", "Phorth", "Celli", "Gelli", "Elli", "Tesco", "Desco",
]

test "a name passes for another only if it's spelled as that one would be" {
  supplied = tables_with(:places, lookalikes.map(name => "{name},{name}\n").join(""))
  var misjudged = List<Pair>()
  for word, _ in supplied.grammar.triggers {
    for name in lookalikes {
      welsh = supplied.grammar.phrase("{word} ", name)
      for english in lookalikes {
        fits = welsh.ends_with(" {english}") or welsh == supplied.grammar.phrase("{word} ", english)
        pair = Pair { welsh, english }
        if mismatches(pair, supplied.lexicon).is_empty() != fits { misjudged.push(pair) }
      }
    }
  }

  expect misjudged == []
}

test "each month and weekday matches its other name, and no other's" {
  known = sample_tables().lexicon
  names = calendar.months.map(month => Pair { ..month, welsh: "mis {month.welsh}" })
    + calendar.weekdays[..]
  for name in names {
    for other in names {
      pair = Pair { welsh: "Tan {name.welsh}.", english: "Until {other.english}." }
      expect mismatches(pair, known).size == if name == other { 0 } else { 2 }
    }
  }
}

const joiners: List<Text> = [" ", "  ", "\u{a0}", "\t", "/", " / ", ")", ") ", "] "]

test "two numbers match exactly when they have the same groups in the same order" {
  (welsh_gap, english_gap) = (each(joiners), each(joiners))
  known = sample_tables().lexicon
  numbers: List<List<Text>> = [
    ["0300", "12", "21"],
    ["0300", "21", "12"],
    ["12", "0300", "21"],
    ["0300", "12", "21", "21"],
    ["0300", "1221"],
    ["0300", "1", "221"],
    ["0300", "12"],
  ]

  for in_welsh in numbers {
    for in_english in numbers {
      pair = Pair {
        welsh: "Ffoniwch {in_welsh.join(welsh_gap)}.",
        english: "Call {in_english.join(english_gap)}.",
      }

      expect mismatches(pair, known).is_empty() == (in_welsh == in_english)
    }
  }
}

test "figures with anything else between them may change places" {
  gap = each(", ", "; ", ". ", " - ", " (", " & ", " x ", "\n", " /\r\n", "\u{2028}")
  expect compare("Buses 62{gap}67", "Bysiau 67{gap}62") == ""
  expect compare("Buses 62{gap}67", "Bysiau 62 67") != ""
}

test "a number is named whole" {
  expect compare("Call (0300) 321 123 (or 999).", "Ffoniwch 0300 123 321 (neu 999).")
    == "only the Welsh has '0300 123 321'; only the English has '(0300) 321 123'"
}

// Each starts or ends with a figure that's its own, or with a name that might take one.
table Owner   | welsh: Str      | english: Str {
  time        | "9 yb"          | "9 am"
  clock       | "20:00"         | "20:00"
  date        | "5 Mai"         | "May 5"
  with_year   | "5 Mai 2027"    | "5 May 2027"
  of_month    | "5 o Fai"       | "5 of May"
  month       | "Mai 2027"      | "May 2027"
  short_month | "Tach. 2027/28" | "Nov 2027/28"
  days        | "5/6 Tachwedd"  | "Nov 5/6"
  weekday     | "dydd Mawrth"   | "Tuesday"
  name_end    | "Cyffordd 9"    | "Junction 9"
  name_start  | "3 Coron"       | "3 Crowns"
  house       | "12a"           | "12A"
  road        | "A470"          | "A470"
}

test "a number is the same number beside whatever has its own figures" {
  owner = each(Owner.all)
  known = tables_with(:places, "Junction 9,Cyffordd 9\n3 Crowns,3 Coron\n").lexicon
  for number in ["101 123 321", "101 321 123", "123 101 321"] {
    for pair in [
      Pair { welsh: "{owner.welsh} 101 123 321", english: "{number}, {owner.english}" },
      Pair { welsh: "101 123 321 {owner.welsh}", english: "{owner.english}, {number}" },
      Pair { welsh: "101 123 321, {owner.welsh}", english: "{owner.english} {number}" },
      Pair { welsh: "{owner.welsh}, 101 123 321", english: "{number} {owner.english}" },
    ] {
      expect mismatches(pair, known).is_empty() == (number == "101 123 321")
    }
  }
}

test "a name that's also a month doesn't take a group that can't be a year" {
  expect compare("Ask May 1234 5678", "Holwch May 5678 1234") != ""
  expect compare("Ask May 0300 123 321", "0300 123 321: holwch May") == ""
  expect compare("Tuesday 2027 / 14", "Dydd Mawrth 2027 / 14") == ""
}

test "a month straight after a day is that month in any capitals, unless it's may" {
  day = each("5 ", "31ain ", "05-", "5/", "5-9 ", "5/6 ", "101 5/6 ")
  supplied = sample_tables()
  for month in calendar.months {
    for form in forms_of(month, supplied.grammar) {
      for other in calendar.months {
        pair = Pair {
          welsh: "Ar {day}{form.lower_ascii()} 2027.",
          english: "On {day}{other.english} 2027.",
        }

        expect mismatches(pair, supplied.lexicon).is_empty() == (month == other and form != "May")
      }
    }
  }
}

test "a weekday's full name is that day in any capitals" {
  supplied = sample_tables()
  for day in calendar.weekdays {
    for form in forms_of(day, supplied.grammar) + ["{day.english}s"] {
      for other in calendar.weekdays {
        pair = Pair { welsh: "Tan {form.lower_ascii()}.", english: "Until {other.english}." }
        expect mismatches(pair, supplied.lexicon).size == if day == other { 0 } else { 2 }
      }
    }
  }
}

test "any other name with no capital is just words" {
  (text, states) = each(
    ("in june", ""),
    ("june 5", "5"),
    ("the 5th of june", "5"),
    ("5, march", "5"),
    ("32 march", "32"),
    ("5a march", "5a"),
    ("5pm march", "5pm"),
    ("5/4/2027 march", "5/4/2027"),
    ("the April 5 march", "5 Ebrill"),
    ("5 apr", "5"),
    ("5 maw", "5"),
    ("ym mis mai", ""),
    ("nos lun, sul, iau", ""),
    ("5 love lane", "5"),
  )
  expect compare(text, states) == "" and compare(states, text) == ""
}

// Each weekday's names, in Welsh and then in English.
const weekday_names: List<(Text, Text)> = [
  ("Llun", "Monday Mon"),
  ("Mawrth Maw", "Tuesday Tue Tues"),
  ("Mercher Mer", "Wednesday Wed"),
  ("Iau", "Thursday Thu Thur Thurs"),
  ("Gwener Gwe", "Friday Fri"),
  ("Sadwrn Sad", "Saturday Sat"),
  ("Sul", "Sunday Sun"),
]

test "two weekdays match exactly when they're the same day, however short their names" {
  (lead, date) = (each("", "dydd "), each("", " 6 Ebrill", ". 6 Ebrill"))
  known = sample_tables().lexicon
  for one, (in_welsh, _) in weekday_names {
    for other, (_, in_english) in weekday_names {
      for welsh in in_welsh.words() {
        for english in in_english.words() {
          pair = Pair { welsh: lead + welsh + date, english: english.upper_ascii() + date }
          expect mismatches(pair, known).size == if one == other { 0 } else { 2 }
        }
      }
    }
  }
}

test "Maw is read as Mawrth is" {
  form = each("Maw", "dydd Maw", "mis Maw", "nos Faw", "5 Maw", "Maw 5", "Maw 2027", "Maw 6 Ebrill")
  (language, known) = (each(Language.all), sample_tables().lexicon)
  short = find(form, language, known).map(mention => Set.of(mention.meanings))
  full = find(form.replace("aw", "awrth"), language, known)
  expect short == full.map(mention => Set.of(mention.meanings))
}

test "a short weekday is just a word with no capital, or in the other language" {
  expect compare("We sat in the sun. Sad news from Mer.", "Ynys Mon, y Sun, ffordd mer") == ""
  expect compare("Short Lane is on the Web.", "Mae Lôn Fer ar y We.") == ""
}

test "a longer listed name wins over a short weekday" {
  known = tables_with(:places, "Sun Street,Stryd yr Haul\nWeb Lane,Gwe Isaf\n").lexicon
  expect mismatches(
    Pair { welsh: "Stryd yr Haul, Gwe Isaf", english: "Sun Street, Web Lane" },
    known,
  ) == []
  expect mismatches(Pair { welsh: "Sul", english: "Sun Street" }, known).size == 2
}

test "a hyphen with a space, or a blank line, divides a date's parts just as a dash does" (
  picks: List<(u8, Bool)>,
  language: Language,
) {
  parts = [
    "5", "31", "5/6", "2027", "5ed", "Mai", "mai", "Oct", "Oct.", "Hyd", "Mawrth", "mis", "o", "y",
  ]
  text = picks
    .map(((pick, is_divided)) => "{if is_divided { "–" } else { " " }}{parts[pick % parts.size]}")
    .join("")
  known = sample_tables().lexicon
  for divider in dividers {
    expect meanings_in(text.replace("–", divider), language, known)
      == meanings_in(text, language, known)
  }
}

type Day = Int where 1 <= it <= 31
type Month = Int where 1 <= it <= 12

// A line of a list, such as "Phase 3 - May 5". `form` and `divider` choose how it's written.
data Phase { number: Day, day: Day, month: Month, form: u8, divider: u8 }

test "each line of a list states its own number and its own date" (
  list: List<Phase>,
  language: Language,
) {
  forms: List<Text> = ["D N", "N D", "D S", "S D", "S. D", "N y D", "D o N", "N-D"]
  gaps = dividers + ["\n", "\r\n", " \n "]
  var text = "", stated = List<List<Meaning>>()
  for phase in list {
    var form = forms[phase.form % forms.size]
    if phase.month == 5 { form = form.replace(".", "") }  // May isn't cut short.
    date = date_in(form, phase.day, phase.month, language)
    text.add("Cam {phase.number}{gaps[phase.divider % gaps.size]}{date}\n")
    stated.push([:number(figure: "{phase.number}", letter: "")])
    stated.push([:date(day: phase.day, month: phase.month, year: none)])
  }

  expect meanings_in(text, language, sample_tables().lexicon) == stated
}

test "a date is the same date wherever it wraps" {
  form = each(
    "5_May 2027",
    "5 May_2027",
    "May_5, 2027",
    "5th_of May 2027",
    "5ed o_Fai 2027",
    "May the_5th 2027",
  )
  expect meanings_in(form.replace("_", each(wraps)), each(Language.all), sample_tables().lexicon)
    == [[:date(day: 5, month: 5, year: "2027")]]
}

test "a wrapped date keeps its day, unless its month has another on its own line" {
  after = each(" 9am", " 2027", " - 9 May", ", 9 May", "\n9 May", " 62", " 12a", " to 9 May")
  expect compare("From 5\nApril{after}", "From 5 April{after}") == ""
  expect compare("Phase 1\nApril 5/6", "Cam 1: 5/6 Ebrill") == ""
}

test "Hyd and mis aren't read with a word that's set apart from them" {
  expect compare("For 5 months - May", "Am 5 mis - Mai") == ""
  expect compare("5/6 Oct\n\n5 buses", "5/6 Hyd\n\n5 bws") == ""
}

// The first two have the same words, and the last two have other marks between theirs.
const marked_places = """
  Quarry Road - North,Clos y Chwarel - Gogledd
  Quarry Road North,Clos y Chwarel Gogledd
  St. Asaph,Llanelwy
  Mill Lane (East),Lôn y Felin (Dwyrain)

  """

// Whether the whole text is read as this one place.
fn is_read_as_place(text: Str, place: Pair, known: Lexicon) -> Bool {
  reader = Reader.new(text, :welsh, known)
  known.match_at(reader.words, 0, :welsh) is some(name)
    and name.end == reader.words.size
    and name.meanings.has(:place(place))
}

test "a name is read across a wrap or a hyphen that it's listed with, and no other divider" {
  supplied = tables_with(:places, marked_places)
  var misjudged = List<Text>()
  for place in supplied.places.all {
    for name in forms_of(place, supplied.grammar) {
      parts = words.split(name)
      for at in 1..parts.size {
        (start, end) = (parts[at - 1].end, parts[at].start)
        marks = name[start..end].replace("-", "").replace(" ", "")
        for gap in dividers + wraps {
          is_own_hyphen =
            name[start..end].has('-') and words.tidy(gap).has('-') and gap.count("\n") < 2
          text = name[..start] + marks + gap + name[end..]
          if is_read_as_place(text, place, supplied.lexicon) != (wraps.has(gap) or is_own_hyphen) {
            misjudged.push(text)
          }
        }
      }
    }
  }

  expect misjudged == []
}
