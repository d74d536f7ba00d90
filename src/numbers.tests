// Numbers match only with the same figures, letters and groups.
import ./approval { complaints }
import ./comparison { compare, is_accepted, mismatches }
import ./samples { sample_draft, sample_tables, tables_with }

test "a number that's added to one language is always noticed" (text: Text, number: u16) {
  if text.contains("{number}") { return }
  known = sample_tables().lexicon
  expect not mismatches(Pair { welsh: text, english: "{text} ({number})" }, known).is_empty()
}

test "postcodes that differ in their last letters don't match" {
  expect compare("Depot, LL57 2DG", "Depo, LL57 2DT")
    == "only the Welsh has '2DT'; only the English has '2DG'"
}

test "a slip in any one character of a postcode, road or house number is noticed" {
  label = each("LL57 2DG", "sa1 3sn", "SW1A 2AA", "LL572DG", "A470", "T12AB", "X5", "12a")
  at = each(0..label.size)
  if label[at] == ' ' { return }
  slip = label[..at] + (if label[at].is_digit() { "8" } else { "Q" }) + label[at + 1..]
  expect compare("See {label}.", "Gweler {label.upper_ascii()}.") == ""
  expect compare("See {label}.", "Gweler {slip}.") != ""
}

test "a unit or an ordinal after a postcode or a road number is still translated" {
  (english, welsh) = each(
    ("A470 2km ahead", "A470 2 gilomedr ymlaen"),
    ("the A5 2nd exit", "yr A5 2il allanfa"),
    ("in LL57, 2km away", "yn LL57, 2 gilomedr i ffwrdd"),
    ("LL57 20mph zone", "parth LL57 20mya"),
  )
  expect compare(english, welsh) == ""
}

const joiners: List<Text> = [" ", "  ", "\u{a0}", "\t", "/", " / ", ")", ") ", "] "]

test "two numbers match exactly when they have the same groups in the same order" {
  (welsh_gap, english_gap) = (each(joiners), each(joiners))
  known = sample_tables().lexicon
  numbers: List<List<Text>> = [
    ["0300", "12", "21"],
    ["0300", "21", "12"],
    ["12", "0300", "21"],
    ["0300", "12", "21", "21"],
    ["0300", "1221"],
    ["0300", "1", "221"],
    ["0300", "12"],
  ]

  for in_welsh in numbers {
    for in_english in numbers {
      pair = Pair {
        welsh: "Ffoniwch {in_welsh.join(welsh_gap)}.",
        english: "Call {in_english.join(english_gap)}.",
      }

      expect mismatches(pair, known).is_empty() == (in_welsh == in_english)
    }
  }
}

test "the groups of a number have to be in the same order" {
  expect not is_accepted("Ffoniwch 0300 123 321.", "Call 0300 321 123.")
  expect is_accepted("Ffoniwch 0300 123 321.", "Call (0300) 123 321.")
  expect not is_accepted("Ar 5 / 4 / 2027.", "On 4 / 5 / 2027.")
}

test "a template's own number has to have its groups in order" {
  expect complaints(sample_draft(), tables_with(:templates, "Help,Call 101 12,Ffoniwch 12 101"))
    == ["Help: only the Welsh has '12 101'; only the English has '101 12'"]
}

test "figures with anything else between them may change places" {
  gap = each(", ", "; ", ". ", " - ", " (", " & ", " x ", "\n", " /\r\n", "\u{2028}")
  expect compare("Buses 62{gap}67", "Bysiau 67{gap}62") == ""
  expect compare("Buses 62{gap}67", "Bysiau 62 67") != ""
}

test "a number is named whole" {
  expect compare("Call (0300) 321 123 (or 999).", "Ffoniwch 0300 123 321 (neu 999).")
    == "only the Welsh has '0300 123 321'; only the English has '(0300) 321 123'"
}

test "a time, a date or a list isn't part of the number beside it" {
  expect is_accepted("Ffoniwch 0300 123 321 9yb-5yp.", "From 9am to 5pm, call 0300 123 321.")
  expect is_accepted("Ar 5 Mai 2027 12 bws.", "12 buses on 5 May 2027.")
  expect is_accepted("Bysiau 5, 62 a 67.", "Buses 62, 5 and 67.")
}

// Each starts or ends with a figure that's its own, or with a name that might take one.
table Owner   | welsh: Str      | english: Str {
  time        | "9 yb"          | "9 am"
  clock       | "20:00"         | "20:00"
  date        | "5 Mai"         | "May 5"
  with_year   | "5 Mai 2027"    | "5 May 2027"
  of_month    | "5 o Fai"       | "5 of May"
  month       | "Mai 2027"      | "May 2027"
  short_month | "Tach. 2027/28" | "Nov 2027/28"
  days        | "5/6 Tachwedd"  | "Nov 5/6"
  weekday     | "dydd Mawrth"   | "Tuesday"
  name_end    | "Cyffordd 9"    | "Junction 9"
  name_start  | "3 Coron"       | "3 Crowns"
  house       | "12a"           | "12A"
  road        | "A470"          | "A470"
}

test "a number is the same number beside whatever has its own figures" {
  owner = each(Owner.all)
  known = tables_with(:places, "Junction 9,Cyffordd 9\n3 Crowns,3 Coron\n").lexicon
  for number in ["101 123 321", "101 321 123", "123 101 321"] {
    for pair in [
      Pair { welsh: "{owner.welsh} 101 123 321", english: "{number}, {owner.english}" },
      Pair { welsh: "101 123 321 {owner.welsh}", english: "{owner.english}, {number}" },
      Pair { welsh: "101 123 321, {owner.welsh}", english: "{owner.english} {number}" },
      Pair { welsh: "{owner.welsh}, 101 123 321", english: "{number} {owner.english}" },
    ] {
      expect mismatches(pair, known).is_empty() == (number == "101 123 321")
    }
  }
}

test "a name that's also a month doesn't take a group that can't be a year" {
  expect compare("Ask May 1234 5678", "Holwch May 5678 1234") != ""
  expect compare("Ask May 0300 123 321", "0300 123 321: holwch May") == ""
  expect compare("Tuesday 2027 / 14", "Dydd Mawrth 2027 / 14") == ""
}
